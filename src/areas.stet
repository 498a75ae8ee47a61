// Decides which areas the table has, and which of them each district's land is in.
import decimal
import graph
import time { Date }
import ./register { District, Link, Register }

// The map's districts that have to be shown together. They're positions in the register, in order
// of their codes.
pub data Area { districts: List<Size> }

// An area's share of a district, relative to the district's other shares.
pub data Share { area: Size, parts: Int }

// `shares` has an entry for each district in the register, past or present. A district with a
// single share lies wholly in that area.
pub data Layout { areas: List<Area>, shares: List<List<Share>> }

// What to do about a district that was split: group its pieces, or estimate their shares.
pub type Method = group | estimate

// Weights are multiplied along a chain of changes at this precision, so that a count is only
// rounded once, however many changes it goes through.
const all_parts = 1_000_000_000_000_000_000

// Lays out the smallest comparable areas, on the districts of `map_date`.
pub fn lay_out(register: Register, map_date: Date, method: Method) -> Layout {
  // **The same land.** Unless estimates are asked for, every district lies wholly in one area, and
  // no land ever passes from one area to another.
  claim if method is :group {
    every id, district in register.districts {
      result.shares[id].size == 1
        and every link in district.links { result.shares[link.to] == result.shares[id] }
    }
  }

  is_whole = kept_whole(register, map_date, method)
  groups = smallest_groups(register.districts.size, ties_of(register, is_whole))

  var areas = List<Area>(), area_of_group = Map<Size, Size>()
  for id in register.codes_on(map_date).values().sorted_by(id => register.districts[id].code) {
    area = area_of_group.get_or_insert(groups[id], areas.size)
    if area == areas.size { areas.push(Area { districts: [] }) }
    areas[area].districts.push(id)
  }

  // Going backward, a district's successors have their shares before it needs them.
  var shares = List.filled(register.districts.size, List<Share>())
  for id in reverse 0..register.districts.size {
    shares[id] = if is_whole[id] {
      area = area_of_group.get(groups[id]) else panic("all land is on the map")
      [Share { area, parts: all_parts }]
    } else {
      inherited_shares(register.districts[id].links, shares)
    }
  }

  Layout { areas, shares }
}

// Whether a district's figures can be passed on to its successors. Weights only lead forward in
// time, so they can't bring figures back to the map's date.
fn can_be_shared_out(district: District, map_date: Date) -> Bool {
  district.end is some(end)
    and end <= map_date
    and (district.links.size == 1 or district.links.all(link => link.weight is not none))
}

// Says which districts have to lie wholly in one area. If one does, so do all its successors.
fn kept_whole(register: Register, map_date: Date, method: Method) -> List<Bool> {
  claim result.size == register.districts.size
  claim if method is :group {
    every is_whole in result { is_whole }
  }

  var is_whole = register.districts.map(
    district => method is :group or not can_be_shared_out(district, map_date)
  )
  for id, district in register.districts {
    if not is_whole[id] { continue }
    for link in district.links { is_whole[link.to] = true }
  }

  is_whole
}

fn inherited_shares(links: [Link], shares: [List<Share>]) -> List<Share> {
  if links is [only] { return shares[only.to] }

  weights = links.map(link => (link.weight else panic("it can be shared out")).units)
  pieces = decimal.split_by_weights(all_parts, weights) else panic("the weights add up to about 1")
  var by_area = Map<Size, Int>()
  for i, link in links {
    for j, parts in share_out(pieces[i], shares[link.to]) {
      by_area.get_or_insert(shares[link.to][j].area, 0) += parts
    }
  }

  by_area.map((area, parts) => Share { area, parts }).sorted_by(share => share.area)
}

// Splits an amount into a whole number for each share, by the largest remainder method.
pub fn share_out(amount: Int, shares: [Share]) -> List<Int> {
  claim result.size == shares.size and result.sum() == amount

  // Each piece is less than one away from its exact share.
  claim every i in 0..shares.size {
    whole = shares.map(share => share.parts).sum()
    -whole < result[i] * whole - amount * shares[i].parts < whole
  }

  decimal.split_by_weights(amount, shares.map(share => share.parts))
    else panic("a district's shares add up to all_parts")
}

// Two districts that have to be in the same group.
data Tie { from: Size, to: Size }

fn ties_of(register: Register, is_whole: [Bool]) -> List<Tie> {
  claim every from, district in register.districts {
    if is_whole[from] {
      every link in district.links { result.has(Tie { from, to: link.to }) }
    }
  }

  var ties = List<Tie>()
  for from, district in register.districts {
    if not is_whole[from] { continue }
    for link in district.links { ties.push(Tie { from, to: link.to }) }
  }

  ties
}

spec fn keeps_ties(groups: [Size], ties: [Tie]) -> Bool {
  every tie in ties {
    tie.from < groups.size and tie.to < groups.size and groups[tie.from] == groups[tie.to]
  }
}

// Returns a group number for each of `count` districts.
fn smallest_groups(count: Size, ties: [Tie]) -> List<Size> {
  require every tie in ties { tie.from < count and tie.to < count }
  claim result.size == count and keeps_ties(result, ties)

  // **Smallest.** Two districts only share a group if every way of keeping the ties joins them.
  claim every other: List<Size> {
    if other.size == count and keeps_ties(other, ties) {
      every a in 0..count {
        every b in 0..count {
          if result[a] == result[b] { other[a] == other[b] }
        }
      }
    }
  }

  var sets = graph.UnionFind.new()
  for at, tie in ties {
    invariant every done in ties[..at] {
      sets.smallest_in_set(done.from) == sets.smallest_in_set(done.to)
    }

    invariant every other: List<Size> {
      if other.size == count and keeps_ties(other, ties) {
        every k in 0..count { other[sets.smallest_in_set(k)] == other[k] }
      }
    }

    _ = sets.union(tie.from, tie.to)
  }

  sets.labels(count)
}
