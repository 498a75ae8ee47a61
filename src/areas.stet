// Decides which areas the table has, and which of them each district's land is in.
import graph
import time { Date }
import ./register { Register }

// The map's districts that have to be shown together. They're positions in the register, in order
// of their codes.
pub data Area { districts: List<Size> }

// `area_of` has an entry for each district in the register, past or present.
pub data Layout { areas: List<Area>, area_of: List<Size> }

// Lays out the smallest comparable areas, on the districts of `map_date`.
pub fn lay_out(register: Register, map_date: Date) -> Layout {
  var ties = List<Tie>()
  for from, district in register.districts {
    for link in district.links { ties.push(Tie { from, to: link.to }) }
  }

  groups = smallest_groups(register.districts.size, ties)
  var areas = List<Area>(), area_of_group = Map<Size, Size>()
  for id in register.codes_on(map_date).values().sorted_by(id => register.districts[id].code) {
    area = area_of_group.get_or_insert(groups[id], areas.size)
    if area == areas.size { areas.push(Area { districts: [] }) }
    areas[area].districts.push(id)
  }

  area_of = groups.map(group => area_of_group.get(group) else panic("all land is on the map"))
  Layout { areas, area_of }
}

// Two districts that have to be in the same group.
data Tie { from: Size, to: Size }

spec fn keeps_ties(groups: [Size], ties: [Tie]) -> Bool {
  every tie in ties {
    tie.from < groups.size and tie.to < groups.size and groups[tie.from] == groups[tie.to]
  }
}

// Returns a group number for each of `count` districts.
fn smallest_groups(count: Size, ties: [Tie]) -> List<Size> {
  require every tie in ties { tie.from < count and tie.to < count }
  claim result.size == count and keeps_ties(result, ties)

  // **Smallest.** Two districts only share a group if every way of keeping the ties joins them.
  claim every other: List<Size> {
    if other.size == count and keeps_ties(other, ties) {
      every a in 0..count {
        every b in 0..count {
          if result[a] == result[b] { other[a] == other[b] }
        }
      }
    }
  }

  var sets = graph.UnionFind.new()
  for at, tie in ties {
    invariant every done in ties[..at] {
      sets.smallest_in_set(done.from) == sets.smallest_in_set(done.to)
    }

    invariant every k in 0..count { 0 <= sets.smallest_in_set(k) < count }
    invariant every other: List<Size> {
      if other.size == count and keeps_ties(other, ties) {
        every k in 0..count { other[sets.smallest_in_set(k)] == other[k] }
      }
    }

    _ = sets.union(tie.from, tie.to)
  }

  sets.labels(count)
}
