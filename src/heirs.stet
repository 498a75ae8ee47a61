// A district's heir is the first later district to have all of its land. That's its only successor,
// or the one in which the pieces of its split come together again. Figures can pass to an heir
// without any weights.
import time { Date }
import ./register { District, Register, has_ended_by }

// All the land of the district `from` has come together in `to` by this date, along with any other
// land. So every chain of changes out of `from` gets there.
pub spec fn goes_whole_to(districts: [District], from: Int, to: Int, date: Date) -> Bool {
  decreases districts.size - from

  from == to
    or (0 <= from < to < districts.size
      and has_ended_by(districts[from], date)
      and every link in districts[from].links {
        from < link.to <= to and goes_whole_to(districts, link.to, to, date)
      })
}

// The district's land comes together in its heir, and wherever the heir's does, and nowhere else.
pub spec fn is_heir(districts: [District], id: Int, heir: Size?, date: Date) -> Bool {
  (if heir is some(later) { id < later < districts.size }) and every to in id + 1..districts.size {
    goes_whole_to(districts, id, to, date) == leads_to(districts, heir, to, date)
  }
}

pub spec fn leads_to(districts: [District], from: Size?, to: Int, date: Date) -> Bool {
  from is some(id) and goes_whole_to(districts, id, to, date)
}

// Returns each district's heir, if it has one by this date.
pub fn find(register: Register, date: Date) -> List<Size?> {
  claim result.size == register.districts.size
  claim every id, heir in result { is_heir(register.districts, id, heir, date) }

  // Going backward, a district's successors have their heirs before it needs them.
  var heirs = List.filled<Size?>(register.districts.size, none)
  for id in reverse 0..register.districts.size { heirs[id] = heir_of(register, id, heirs, date) }

  heirs
}

fn heir_of(register: Register, id: Size, heirs: [Size?], date: Date) -> Size? {
  proved require id < heirs.size == register.districts.size
  proved require every later in id + 1..heirs.size {
    is_heir(register.districts, later, heirs[later], date)
  }

  claim is_heir(register.districts, id, result, date)

  district = register.districts[id]
  if (try district.end) > date { return none }

  var heir: Size? = district.links[0].to
  for at in 1..district.links.size {
    invariant if heir is some(later) { id < later < heirs.size }
    invariant every to in 0..heirs.size {
      leads_to(register.districts, heir, to, date) == every link in district.links[..at] {
        goes_whole_to(register.districts, link.to, to, date)
      }
    }

    heir = meeting_place(
      try heir,
      district.links[at].to,
      heirs,
      proof_only(register.districts),
      proof_only(date),
    )
  }

  heir
}

// Returns the first district that has all the land of both of these. An heir comes later in the
// register, so whichever is behind can move on to its own without passing that district.
fn meeting_place(
  first: Size,
  second: Size,
  heirs: [Size?],
  districts: ProofOnly<[District]>,
  date: ProofOnly<Date>,
) -> Size? {
  proved require max(first, second) < heirs.size == districts.size
  proved require every id in min(first, second)..heirs.size {
    is_heir(districts, id, heirs[id], date)
  }

  claim if result is some(place) { first <= place < heirs.size }
  claim every to in 0..heirs.size {
    leads_to(districts, result, to, date)
      == (goes_whole_to(districts, first, to, date) and goes_whole_to(districts, second, to, date))
  }

  var behind = min(first, second), ahead = max(first, second)
  while behind != ahead {
    invariant min(first, second) <= behind <= ahead < heirs.size and first <= ahead
    invariant every to in 0..heirs.size {
      (goes_whole_to(districts, behind, to, date) and goes_whole_to(districts, ahead, to, date))
        == (goes_whole_to(districts, first, to, date)
          and goes_whole_to(districts, second, to, date))
    }

    behind = try heirs[behind]
    if behind > ahead { swap(edit behind, edit ahead) }
  }

  ahead
}
