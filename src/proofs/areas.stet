// What the proof of `lay_out` knows partway through.
part of areas

// Each group of `ids` has an area of its own, which lists each of its districts once.
spec fn is_gathered(
  ids: [Size],
  groups: [Size],
  areas: [Area],
  area_of_group: Map<Size, Size>,
) -> Bool {
  (every group, area in area_of_group {
    area < areas.size
      and every other, its_area in area_of_group { other == group or its_area != area }
  })
    and (every id in ids {
      id < groups.size
        and area_of_group.get(groups[id]) is some(a)
        and a < areas.size
        and areas[a].districts.count_of(id) == 1
    })
    and every a, area in areas {
      area.districts.size > 0 and every id in area.districts {
        ids.has(id) and id < groups.size and area_of_group.get(groups[id]) == a
      }
    }
}

// An area has from none of a district to all of it.
proof fn parts_are_bounded(shares: [Share], area: Int) {
  require divides_land(shares)
  claim 0 <= parts_in(shares, area) <= all_parts
}

// A weight is rounded to a `piece` of the district, and then the piece's `parts` in some area are
// rounded to `passed`. Each rounding is by less than one part.
proof fn two_roundings(passed: Int, piece: Int, parts: Int, weight: Int, total: Int) {
  require 0 <= parts <= all_parts and total > 0
  require -total < piece * total - all_parts * weight < total
  require -all_parts < passed * all_parts - piece * parts < all_parts
  claim -2 * total <= passed * total - weight * parts <= 2 * total
  prove -total * parts <= (piece * total - all_parts * weight) * parts <= total * parts
}

proof fn only_successors_matter(
  own: [Share],
  links: [Link],
  before: [List<Share>],
  after: [List<Share>],
) {
  require follows_weights(own, links, before)
  require every link in links {
    link.to < before.size and link.to < after.size and before[link.to] == after[link.to]
  }

  claim follows_weights(own, links, after)
}

// A district has the shares of all its successors if it's kept whole, or else those of any heir.
spec fn copies_shares(
  districts: [District],
  is_whole: [Bool],
  heir_of: [Size?],
  shares: [List<Share>],
  date: Date,
) -> Bool {
  is_whole.size == districts.size
    and shares.size == districts.size
    and every id, district in districts {
      if is_whole[id] {
        every link in district.links { link.to < shares.size and shares[link.to] == shares[id] }
      } else {
        id < heir_of.size
          and is_heir(districts, id, heir_of[id], date)
          and if heir_of[id] is some(heir) { shares[heir] == shares[id] }
      }
    }
}

// Those equal shares carry along a whole chain of changes.
proof fn shares_carry(
  register: Register,
  is_whole: [Bool],
  heir_of: [Size?],
  shares: [List<Share>],
  date: Date,
  from: Int,
  to: Int,
) {
  require copies_shares(register.districts, is_whole, heir_of, shares, date)
  require 0 <= from <= to < shares.size
  claim if goes_whole_to(register.districts, from, to, date) { shares[from] == shares[to] }

  decreases to - from

  if from < to and goes_whole_to(register.districts, from, to, date) {
    if is_whole[from] {
      shares_carry(
        register,
        is_whole,
        heir_of,
        shares,
        date,
        register.districts[from].links[0].to,
        to,
      )
    } else if heir_of[from] is some(heir) {
      shares_carry(register, is_whole, heir_of, shares, date, heir, to)
    }
  }
}

proof fn matching_follows_links(own: [Share], links: [Link], shares: [List<Share>]) {
  require matches_successors(own, links, shares)
  claim follows_links(own, links, shares)
}
