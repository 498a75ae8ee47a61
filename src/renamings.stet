// Finds the codes whose names change with no boundary change recorded. Each may just have been
// renamed, but an unrecorded swap or reuse of a code looks the same, so the user has to check.
import time { Date }
import ./register { Code, Listing, Transfer }

pub data Renaming { code: Code, earlier: Date, old_name: Text, later: Date, new_name: Text }

pub fn Renaming.message(self) -> Text {
  "check {@code}: it is {@old_name} on {@earlier} and {@new_name} on {@later}, "
    + "with no change recorded"
}

// It's the last day of a year that has none of the dates, but has some before and after it.
pub spec fn ends_skipped_year(day: Date, dates: [Date]) -> Bool {
  day.month == 12
    and day.day == 31
    and (any date in dates { date.year < day.year })
    and (any date in dates { date.year > day.year })
    and every date in dates { date.year != day.year }
}

// One recorded change excuses a code's new name however far apart two dates are. So names are also
// compared on these, to leave no year out.
pub fn skipped_year_ends(dates: [Date]) -> List<Date> {
  claim every day: Date { result.has(day) == ends_skipped_year(day, dates) }
  claim every year: time.Year {
    if (any date in dates { date.year <= year }) and (any date in dates { date.year >= year }) {
      (any date in dates { date.year == year }) or result.has(Date { year, month: 12, day: 31 })
    }
  }

  years = dates.map(date => date.year)
  first = years.min() else return []
  last = years.max() else return []
  var ends = List<Date>()
  for year in first..last {
    invariant every day: Date {
      ends.has(day) == (day.year < year and ends_skipped_year(day, dates))
    }

    if not years.has(year) { ends.push(Date { year, month: 12, day: 31 }) }
  }

  ends
}

// A change leaves the code after the earlier date, and through the later one.
pub spec fn has_change(code: Code, earlier: Date, later: Date, transfers: [Transfer]) -> Bool {
  any transfer in transfers { transfer.from == code and earlier < transfer.date <= later }
}

// The two lists give the code these different names, and no change leaves it in between.
pub spec fn is_unexplained(
  renaming: Renaming,
  old_names: Map<Code, Text>,
  new_names: Map<Code, Text>,
  transfers: [Transfer],
) -> Bool {
  old_names.get(renaming.code) == renaming.old_name
    and new_names.get(renaming.code) == renaming.new_name
    and renaming.old_name != renaming.new_name
    and not has_change(renaming.code, renaming.earlier, renaming.later, transfers)
}

pub spec fn has_date(listings: [Listing], date: Date) -> Bool {
  any listing in listings { listing.date == date }
}

// Its dates are neighbors among the listings', and their names show it to be unexplained.
pub spec fn needs_check(renaming: Renaming, listings: [Listing], transfers: [Transfer]) -> Bool {
  listings.find_where(listing => listing.date == renaming.earlier) is some(i)
    and listings.find_where(listing => listing.date == renaming.later) is some(j)
    and renaming.earlier < renaming.later
    and not (any listing in listings { renaming.earlier < listing.date < renaming.later })
    and is_unexplained(renaming, listings[i].names, listings[j].names, transfers)
}

// The listings may be in any order. The result is in order of code, and then of date.
pub fn find(listings: [Listing], transfers: [Transfer]) -> List<Renaming> {
  require every j in 0..listings.size {
    every i in 0..j { listings[i].date != listings[j].date }
  }

  // **None passes in silence,** and none is made up.
  claim every renaming: Renaming {
    result.has(renaming) == needs_check(renaming, listings, transfers)
  }

  dates = listings.map(listing => listing.date)
  var found = List<Renaming>()
  for at, earlier in listings {
    invariant every renaming: Renaming {
      found.has(renaming)
        == (has_date(listings[..at], renaming.earlier)
          and needs_check(renaming, listings, transfers))
    }

    later = dates.filter(date => date > earlier.date).min() else continue
    next = dates.find(later) else panic("it's one of the dates")
    found.append(between(earlier, listings[next], transfers))
  }

  found.sort_by(renaming => (renaming.code[..], renaming.earlier))
  found
}

fn between(earlier: Listing, later: Listing, transfers: [Transfer]) -> List<Renaming> {
  claim every renaming: Renaming {
    result.has(renaming)
      == (renaming.earlier == earlier.date
        and renaming.later == later.date
        and is_unexplained(renaming, earlier.names, later.names, transfers))
  }

  var changed = Set<Code>()
  for at, transfer in transfers {
    invariant every code: Code {
      changed.has(code) == has_change(code, earlier.date, later.date, transfers[..at])
    }

    if earlier.date < transfer.date <= later.date { changed.add(transfer.from) }
  }

  var found = List<Renaming>()
  for code, old_name in earlier.names {
    invariant every renaming: Renaming {
      found.has(renaming)
        == (not _rest.has(renaming.code)
          and renaming.earlier == earlier.date
          and renaming.later == later.date
          and is_unexplained(renaming, earlier.names, later.names, transfers))
    }

    if later.names.get(code) is some(new_name) and new_name != old_name and not changed.has(code) {
      found.push(Renaming { code, earlier: earlier.date, old_name, later: later.date, new_name })
    }
  }

  found
}
