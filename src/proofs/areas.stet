// What the proof of `lay_out` knows partway through.
part of areas

// Each group of `ids` has an area of its own, which lists each of its districts once.
spec fn is_gathered(
  ids: [Size],
  groups: [Size],
  areas: [Area],
  area_of_group: Map<Size, Size>,
) -> Bool {
  (every group, area in area_of_group {
    area < areas.size
      and every other, its_area in area_of_group { other == group or its_area != area }
  })
    and (every id in ids {
      id < groups.size
        and area_of_group.get(groups[id]) is some(a)
        and a < areas.size
        and areas[a].districts.count_of(id) == 1
    })
    and every a, area in areas {
      area.districts.size > 0 and every id in area.districts {
        ids.has(id) and id < groups.size and area_of_group.get(groups[id]) == a
      }
    }
}

// An area has from none of a district to all of it.
proof fn parts_are_bounded(shares: [Share], area: Int) {
  require divides_land(shares)
  claim 0 <= parts_in(shares, area) <= all_parts
}

// A weight is rounded to a `piece` of the district, and then the piece's `parts` in some area are
// rounded to `passed`. Each rounding is by less than one part.
proof fn two_roundings(passed: Int, piece: Int, parts: Int, weight: Int, total: Int) {
  require 0 <= parts <= all_parts and total > 0
  require -total < piece * total - all_parts * weight < total
  require -all_parts < passed * all_parts - piece * parts < all_parts
  claim -2 * total <= passed * total - weight * parts <= 2 * total
  prove -total * parts <= (piece * total - all_parts * weight) * parts <= total * parts
}

proof fn only_successors_matter(
  own: [Share],
  links: [Link],
  before: [List<Share>],
  after: [List<Share>],
) {
  require follows_weights(own, links, before)
  require every link in links {
    link.to < before.size and link.to < after.size and before[link.to] == after[link.to]
  }

  claim follows_weights(own, links, after)
}
