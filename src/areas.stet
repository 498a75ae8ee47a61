// Decides which areas the table has, and which of them each district's land is in.
import decimal
import graph
import time { Date }
import ./heirs { goes_whole_to, is_heir }
import ./register { District, Link, Register, has_ended_by }

part proofs/areas

// The map's districts that have to be shown together. They're positions in the register, in order
// of their codes.
pub data Area { districts: List<Size> }

// An area's share of a district, out of `all_parts`.
pub data Share { area: Size, parts: Int }

// `shares` has an entry for each district in the register, past or present. A district with a
// single share lies wholly in that area.
pub type Layout { pub readonly areas: List<Area>, pub readonly shares: List<List<Share>> }
  claim every shares in @shares { divides_land(shares) and is_among(shares, @areas.size) }

// The shares add up to the whole district, and are for different areas, in order.
pub spec fn divides_land(shares: [Share]) -> Bool {
  shares.sum(share => share.parts) == all_parts
    and (every share in shares { share.parts >= 0 })
    and every j in 0..shares.size {
      every i in 0..j { shares[i].area < shares[j].area }
    }
}

pub spec fn is_among(shares: [Share], area_count: Int) -> Bool {
  every share in shares { share.area < area_count }
}

pub spec fn reaches(shares: [Share], area: Int) -> Bool {
  any share in shares { share.area == area }
}

// How much of a district is in an area, out of `all_parts`.
pub spec fn parts_in(shares: [Share], area: Int) -> Int {
  if shares.find_where(share => share.area == area) is some(at) { shares[at].parts } else { 0 }
}

// What to do about a district that was split: group its pieces, or estimate their shares.
pub type Method = group | estimate

// Weights are multiplied along a chain of changes at this precision, so that a count is only
// rounded once, however many changes it goes through.
pub const all_parts = 1_000_000_000_000_000_000

spec fn has_weights(links: [Link]) -> Bool {
  every link in links { link.weight is not none }
}

// Without estimates, no district may be shared out. With them, one may be if it has ended by the
// map's date, and no weight has to be guessed.
spec fn may_share_out(districts: [District], id: Int, map_date: Date, method: Method) -> Bool {
  method is :estimate
    and 0 <= id < districts.size
    and has_ended_by(districts[id], map_date)
    and (has_weights(districts[id].links)
      or any heir in id + 1..districts.size { goes_whole_to(districts, id, heir, map_date) })
}

// Any way to make the figures comparable. A district is either in a group, along with all that its
// land went to, or is in none because it's shared out.
spec fn is_comparable(
  groups: [Size?],
  districts: [District],
  map_date: Date,
  method: Method,
) -> Bool {
  groups.size == districts.size and every id, district in districts {
    if groups[id] is none {
      may_share_out(districts, id, map_date, method)
    } else {
      every link in district.links { link.to < groups.size and groups[link.to] == groups[id] }
    }
  }
}

// A district's land is in the areas of its successors, and in no others.
spec fn follows_links(own: [Share], links: [Link], shares: [List<Share>]) -> Bool {
  (every link in links {
    link.to < shares.size and every share in shares[link.to] { reaches(own, share.area) }
  })
    and every share in own {
      any link in links {
        link.to < shares.size and reaches(shares[link.to], share.area)
      }
    }
}

// Its successors are all divided alike, and so is it, as it would be by any weights.
spec fn matches_successors(own: [Share], links: [Link], shares: [List<Share>]) -> Bool {
  links.size > 0 and every link in links { link.to < shares.size and shares[link.to] == own }
}

spec fn weight_of(link: Link) -> Int {
  if link.weight is some(weight) { weight.units } else { 0 }
}

spec fn weighted_parts(links: [Link], shares: [List<Share>], area: Int) -> Int {
  links.sum(link => weight_of(link) * parts_in(shares.get(link.to) else [], area))
}

// An area's share of a district is the average of its shares of the successors, by their weights.
// Rounding may move it by two parts in `all_parts` for each successor.
spec fn follows_weights(own: [Share], links: [Link], shares: [List<Share>]) -> Bool {
  total = links.sum(weight_of)
  total > 0 and every share in own {
    -2 * links.size * total
      <= share.parts * total - weighted_parts(links, shares, share.area)
      <= 2 * links.size * total
  }
}

// Lays out the smallest comparable areas, on the districts of `map_date`.
pub fn lay_out(register: Register, map_date: Date, method: Method) -> Layout {
  claim result.shares.size == register.districts.size

  // **The same land.** A district that can't be shared out, as none can unless estimates are asked
  // for, lies wholly in one area, and so does all that its land went to.
  claim every id, district in register.districts {
    if not may_share_out(register.districts, id, map_date, method) {
      result.shares[id].size == 1
        and every link in district.links { result.shares[link.to] == result.shares[id] }
    }
  }

  claim every id, district in register.districts {
    if district.end is not none {
      follows_links(result.shares[id], district.links, result.shares)
    }
  }

  // **Together again.** If all of a district's land comes together in another, the two are divided
  // in just the same way.
  claim every id in 0..register.districts.size {
    every heir in id..register.districts.size {
      if goes_whole_to(register.districts, id, heir, map_date) {
        result.shares[id] == result.shares[heir]
      }
    }
  }

  // **By the weights.** A district that's in several areas is divided as its successors are.
  claim every id, district in register.districts {
    if result.shares[id].size > 1 {
      matches_successors(result.shares[id], district.links, result.shares)
        or (has_weights(district.links)
          and follows_weights(result.shares[id], district.links, result.shares))
    }
  }

  // **The map.** The areas list the districts of its date and no others, each where its land is.
  claim every id, district in register.districts {
    if district.exists_on(map_date) {
      result.areas[result.shares[id][0].area].districts.count_of(id) == 1
    }
  }

  claim every a, area in result.areas {
    area.districts.size > 0 and every id in area.districts {
      id < register.districts.size
        and register.districts[id].exists_on(map_date)
        and result.shares[id].size == 1
        and result.shares[id][0].area == a
    }
  }

  // **Smallest.** Districts only share an area if there's no way to keep them apart.
  claim every other: List<Size?> {
    if is_comparable(other, register.districts, map_date, method) {
      every area in result.areas {
        every id in area.districts { other[id] == other[area.districts[0]] }
      }
    }
  }

  heir_of: List<Size?> = if method is :estimate { heirs.find(register, map_date) } else { [] }
  is_whole = kept_whole(register, heir_of, map_date, method)
  ties = ties_of(register, is_whole)
  groups = smallest_groups(register.districts.size, ties)
  (areas, area_of_group) = gather(on_map(register, map_date), groups)

  prove every other: List<Size?> {
    if is_comparable(other, register.districts, map_date, method) {
      every a in 0..groups.size {
        every b in 0..groups.size {
          if is_whole[a] and is_whole[b] and groups[a] == groups[b] { other[a] == other[b] }
        }
      }
    }
  } by {
    spec numbers = other.map(group => group else 0)
    prove keeps_ties(numbers, ties)
  }

  // Going backward, a district's successors have their shares before it needs them.
  var shares = List.filled(register.districts.size, List<Share>())
  for id in reverse 0..register.districts.size {
    invariant shares.size == register.districts.size
    invariant every done in id..shares.size {
      divides_land(shares[done]) and is_among(shares[done], areas.size)
    }

    invariant every done in id..shares.size {
      if is_whole[done] {
        shares[done].size == 1
          and area_of_group.get(groups[done]) == shares[done][0].area
          and shares[done][0].parts == all_parts
      }
    }

    invariant every done in id..shares.size {
      if not is_whole[done] and heir_of[done] is none {
        follows_links(shares[done], register.districts[done].links, shares)
      }
    }

    invariant every done in id..shares.size {
      if not is_whole[done] {
        if heir_of[done] is some(heir) {
          shares[done] == shares[heir]
        } else {
          follows_weights(shares[done], register.districts[done].links, shares)
        }
      }
    }

    spec later = shares
    shares[id] = if is_whole[id] {
      area = area_of_group.get(groups[id]) else panic("all land is on the map")
      [Share { area, parts: all_parts }]
    } else if heir_of[id] is some(heir) {
      shares[heir]
    } else {
      inherited_shares(register.districts[id].links, shares)
    }

    prove every done in id..shares.size {
      if follows_weights(shares[done], register.districts[done].links, later) {
        follows_weights(shares[done], register.districts[done].links, shares)
      }
    } by {
      only_successors_matter(shares[done], register.districts[done].links, later, shares)
    }
  }

  prove copies_shares(register.districts, is_whole, heir_of, shares, map_date)
  prove every id in 0..shares.size {
    every heir in id..shares.size {
      if goes_whole_to(register.districts, id, heir, map_date) { shares[id] == shares[heir] }
    }
  } by {
    shares_carry(register, is_whole, heir_of, shares, map_date, id, heir)
  }

  prove every id, district in register.districts {
    if not is_whole[id] and heir_of[id] is not none {
      matches_successors(shares[id], district.links, shares)
        and follows_links(shares[id], district.links, shares)
    }
  } by {
    if not is_whole[id] and heir_of[id] is some(heir) {
      prove goes_whole_to(register.districts, id, heir, map_date)
      prove every link in district.links {
        link.to <= heir and goes_whole_to(register.districts, link.to, heir, map_date)
      }

      matching_follows_links(shares[id], district.links, shares)
    }
  }

  Layout { areas, shares }
}

// Returns the districts of a date, in order of their codes.
fn on_map(register: Register, date: Date) -> List<Size> {
  claim every id in result {
    id < register.districts.size and register.districts[id].exists_on(date)
  }

  claim every id, district in register.districts {
    if district.exists_on(date) { result.has(id) }
  }

  claim every j in 0..result.size {
    every i in 0..j { result[i] != result[j] }
  }

  register.codes_on(date).values().sorted_by(id => register.districts[id].code)
}

// Makes an area of each group's districts. Also returns the position of each group's area.
fn gather(ids: [Size], groups: [Size]) -> (List<Area>, Map<Size, Size>) {
  proved require every id in ids { id < groups.size }
  proved require every j in 0..ids.size {
    every i in 0..j { ids[i] != ids[j] }
  }

  claim is_gathered(ids, groups, result.0, result.1)

  var areas = List<Area>(), area_of_group = Map<Size, Size>()
  for at, id in ids {
    invariant is_gathered(ids[..at], groups, areas, area_of_group)

    prove not ids[..at].has(id)
    area = area_of_group.get_or_insert(groups[id], areas.size)
    if area == areas.size { areas.push(Area { districts: [] }) }
    prove not areas[area].districts.has(id)
    areas[area].districts.push(id)
  }

  (areas, area_of_group)
}

// Whether a district's figures can be passed on to its heir, or by weights to its successors.
// Weights only lead forward in time, so they can't bring figures back to the map's date.
fn can_be_shared_out(district: District, heir: Size?, map_date: Date) -> Bool {
  district.end is some(end)
    and end <= map_date
    and (heir is not none or district.links.all(link => link.weight is not none))
}

// Says which districts have to lie wholly in one area. If one does, so do all its successors.
fn kept_whole(register: Register, heir_of: [Size?], map_date: Date, method: Method) -> List<Bool> {
  proved require if method is :estimate {
    heir_of.size == register.districts.size
      and every id, heir in heir_of { is_heir(register.districts, id, heir, map_date) }
  }

  claim result.size == register.districts.size
  claim every id, district in register.districts {
    if result[id] {
      every link in district.links { result[link.to] }
    } else {
      may_share_out(register.districts, id, map_date, method)
    }
  }

  // No district is kept whole unless it has to be.
  claim every other: List<Size?> {
    if is_comparable(other, register.districts, map_date, method) {
      every id in 0..result.size {
        if result[id] { other[id] is not none }
      }
    }
  }

  var is_whole = List.filled_by(
    register.districts.size,
    id => method is :group or not can_be_shared_out(register.districts[id], heir_of[id], map_date),
  )
  for id, district in register.districts {
    // The prover can find these, but they show why one pass is enough: links only lead forward.
    invariant is_whole.size == register.districts.size

    // A district that can't be shared out stays whole.
    invariant every k in 0..is_whole.size {
      is_whole[k] or may_share_out(register.districts, k, map_date, method)
    }

    // The districts that are done never need another look.
    invariant every k in 0..id {
      if is_whole[k] {
        every link in register.districts[k].links { is_whole[link.to] }
      }
    }

    // So far, each whole district has to be.
    invariant every other: List<Size?> {
      if is_comparable(other, register.districts, map_date, method) {
        every k in 0..is_whole.size {
          if is_whole[k] { other[k] is not none }
        }
      }
    }

    if not is_whole[id] { continue }
    for link in district.links { is_whole[link.to] = true }
  }

  is_whole
}

fn inherited_shares(links: [Link], shares: [List<Share>]) -> List<Share> {
  proved require every link in links { link.to < shares.size and divides_land(shares[link.to]) }

  claim divides_land(result)
  claim follows_links(result, links, shares)
  claim follows_weights(result, links, shares)

  weights = links.map(link => (link.weight else panic("it can be shared out")).units)
  pieces = decimal.split_by_weights(all_parts, weights) else panic("the weights add up to about 1")
  spec total = weights.sum()
  prove total == links.sum(weight_of)
  var by_area = Map<Size, Int>()
  for i, link in links {
    invariant by_area.values().sum() == pieces[..i].sum()
    invariant every area, parts in by_area {
      parts >= 0 and any done in links[..i] { reaches(shares[done.to], area) }
    }

    invariant every done in links[..i] {
      every share in shares[done.to] { by_area.has(share.area) }
    }

    invariant every area: Size {
      -2 * i * total
        <= (by_area.get(area) else 0) * total - weighted_parts(links[..i], shares, area)
        <= 2 * i * total
    }

    spec earlier = by_area
    pass_on(edit by_area, pieces[i], shares[link.to])
    prove every area: Size {
      -2 * total
        <= ((by_area.get(area) else 0) - (earlier.get(area) else 0)) * total
          - weight_of(link) * parts_in(shares[link.to], area)
        <= 2 * total
    } by {
      parts_are_bounded(shares[link.to], area)
      two_roundings(
        (by_area.get(area) else 0) - (earlier.get(area) else 0),
        pieces[i],
        parts_in(shares[link.to], area),
        weight_of(link),
        total,
      )
    }

    prove every area: Size {
      weighted_parts(links[..i + 1], shares, area)
        == weighted_parts(links[..i], shares, area)
          + weight_of(link) * parts_in(shares[link.to], area)
    }
  }

  in_order(by_area)
}

// Adds a piece of a district to the areas that share the successor it went to.
fn pass_on(edit by_area: Map<Size, Int>, piece: Int, shares: [Share]) {
  proved require piece >= 0 and divides_land(shares)
  proved require every _, parts in by_area { parts >= 0 }
  claim every _, parts in by_area { parts >= 0 }
  claim by_area.values().sum() == (old by_area).values().sum() + piece
  claim every area: Size {
    by_area.has(area) == ((old by_area).has(area) or reaches(shares, area))
  }

  claim every area: Size {
    -all_parts
      < ((by_area.get(area) else 0) - ((old by_area).get(area) else 0)) * all_parts
        - piece * parts_in(shares, area)
      < all_parts
  }

  pieces = share_out(piece, shares)
  for j, parts in pieces {
    invariant every k in 0..j {
      by_area.get(shares[k].area) == ((old by_area).get(shares[k].area) else 0) + pieces[k]
    }

    invariant every area: Size {
      reaches(shares[..j], area) or by_area.get(area) == (old by_area).get(area)
    }

    by_area.get_or_insert(shares[j].area, 0) += parts
  }
}

fn in_order(by_area: Map<Size, Int>) -> List<Share> {
  claim result.sum(share => share.parts) == by_area.values().sum()
  claim every share in result { by_area.get(share.area) == share.parts }
  claim every area, _ in by_area { reaches(result, area) }
  claim every j in 0..result.size {
    every i in 0..j { result[i].area < result[j].area }
  }

  by_area.map((area, parts) => Share { area, parts }).sorted_by(share => share.area)
}

// Splits an amount into a whole number for each share, by the largest remainder method.
pub fn share_out(amount: Int, shares: [Share]) -> List<Int> {
  claim result.size == shares.size and result.sum() == amount
  claim if amount >= 0 {
    every piece in result { piece >= 0 }
  }

  // Each piece is less than one away from its exact share.
  claim every i in 0..shares.size {
    whole = shares.sum(share => share.parts)
    -whole < result[i] * whole - amount * shares[i].parts < whole
  }

  decimal.split_by_weights(amount, shares.map(share => share.parts))
    else panic("a district's shares add up to all_parts")
}

// Two districts that have to be in the same group.
data Tie { from: Size, to: Size }

fn ties_of(register: Register, is_whole: [Bool]) -> List<Tie> {
  claim every from, district in register.districts {
    if is_whole[from] {
      every link in district.links { result.has(Tie { from, to: link.to }) }
    }
  }

  claim every tie in result {
    tie.from < register.districts.size
      and is_whole[tie.from]
      and any link in register.districts[tie.from].links { link.to == tie.to }
  }

  var ties = List<Tie>()
  for from, district in register.districts {
    if not is_whole[from] { continue }
    for link in district.links { ties.push(Tie { from, to: link.to }) }
  }

  ties
}

spec fn keeps_ties(groups: [Size], ties: [Tie]) -> Bool {
  every tie in ties {
    tie.from < groups.size and tie.to < groups.size and groups[tie.from] == groups[tie.to]
  }
}

// Returns a group number for each of `count` districts.
fn smallest_groups(count: Size, ties: [Tie]) -> List<Size> {
  require every tie in ties { tie.from < count and tie.to < count }
  claim result.size == count and keeps_ties(result, ties)

  // **Smallest.** Two districts only share a group if every way of keeping the ties joins them.
  claim every other: List<Size> {
    if other.size == count and keeps_ties(other, ties) {
      every a in 0..count {
        every b in 0..count {
          if result[a] == result[b] { other[a] == other[b] }
        }
      }
    }
  }

  var sets = graph.UnionFind.new()
  for at, tie in ties {
    invariant every done in ties[..at] {
      sets.smallest_in_set(done.from) == sets.smallest_in_set(done.to)
    }

    invariant every other: List<Size> {
      if other.size == count and keeps_ties(other, ties) {
        every k in 0..count { other[sets.smallest_in_set(k)] == other[k] }
      }
    }

    _ = sets.union(tie.from, tie.to)
  }

  sets.labels(count)
}
