// What the proofs of `replay` and its helpers know partway through.
part of register

// `living` has the districts in `from..to` that haven't ended, and no others.
spec fn lists_living(living: Map<Code, Size>, districts: [District], from: Int, to: Int) -> Bool {
  0 <= from <= to <= districts.size
    and (every code, id in living {
      from <= id < to and districts[id].code == code and districts[id].end is none
    })
    and every id in from..to {
      if districts[id].end is none { living.get(districts[id].code) == id }
    }
}

spec fn changed_before(districts: [District], date: Date) -> Bool {
  every district in districts {
    district.start < date and if district.end is some(end) { end < date } else { true }
  }
}

spec fn changed_by(districts: [District], date: Date) -> Bool {
  every district in districts {
    district.start <= date and if district.end is some(end) { end <= date } else { true }
  }
}

// The districts from position `from` on have only just started.
spec fn are_new(districts: [District], from: Int, date: Date) -> Bool {
  from >= 0 and every id in from..districts.size {
    districts[id].start == date and districts[id].end is none and districts[id].links.size == 0
  }
}

// Districts are only added, or ended.
spec fn keeps_history(before: [District], after: [District]) -> Bool {
  after.size >= before.size and every id, district in before {
    after[id].code == district.code
      and after[id].start == district.start
      and (district.end is none or after[id] == district)
  }
}

// Later changes never undo a link.
proof fn links_last(before: [District], after: [District]) {
  require keeps_history(before, after) and land_passes_on(before)
  claim every transfer: Transfer {
    if has_link_for(before, transfer) { has_link_for(after, transfer) }
  }

  claim every id: Size {
    if has_predecessor(before, id) { has_predecessor(after, id) }
  }
}

// Sorted transfers fall into days that are in order, with no date twice.
proof fn days_rise(transfers: [Transfer]) {
  require every i in 1..transfers.size { transfers[i - 1].date <= transfers[i].date }

  spec days = transfers.chunks_by(transfer => transfer.date)
  claim every i in 1..days.size { days[i - 1][0].date < days[i][0].date }

  decreases transfers.size

  if transfers.size > 0 { days_rise(transfers[days[0].size..]) }
}

// Cutting the transfers into days loses none.
proof fn days_cover(transfers: [Transfer]) {
  spec days = transfers.chunks_by(transfer => transfer.date)
  claim days.sum(day => day.size) == transfers.size
  claim every transfer in transfers {
    any day in days { day.has(transfer) }
  }

  decreases transfers.size

  if transfers.size > 0 { days_cover(transfers[days[0].size..]) }
}

// If every transfer has a weight, `check_outflow` adds up what `account_for_all` does.
proof fn sums_of_weights(outflow: [Transfer]) {
  require every transfer in outflow { transfer.weight is not none }

  spec weights = outflow.filter_map(transfer => transfer.weight)
  spec listed = outflow.map(transfer => transfer.weight)
  claim weights.size == listed.size
  claim weights.sum(weight => weight.units) == listed.sum(weight => weight?.units else 0)
  claim listed.sum(weight => weight?.units else 0) >= 0
  claim weights.sum(weight => half_unit(weight.units))
    == listed.sum(weight => half_unit(weight?.units else 0))

  decreases outflow.size

  if outflow.size > 0 { sums_of_weights(outflow[..outflow.size - 1]) }
}
