// Fetches the history of the boundaries that a table needs, and checks it against the official
// lists of districts.
import system
import tasks
import time { Date }
import ./failure { Failure }
import ./geography { Geography }
import ./register { Listing, Register, Transfer }
import ./renamings { Renaming, ends_skipped_year, has_date }
import ./service

// Returns the register from the first of these dates to the last. If a district was renamed, its
// name is that of the map's date. Also returns the renamings, which may hide changes that the
// register lacks.
pub fn fetch(
  surveyor: Geography,
  figure_dates: [Date],
  map_date: Date,
) -> (Register, List<Renaming>) {
  // The lists and the changes are for just the figures' dates and the map's. The map's is last, so
  // its names are kept.
  claim before checked_register(listings, transfers, dates) {
    dates == dates_used(figure_dates, map_date)
      and (any fetch_listings(_, asked) returned fetched {
        asked == dates and identical(fetched, listings)
      })
      and any fetch_transfers(_, asked) returned fetched { asked == dates and fetched == transfers }
  }

  // Names are compared by the same lists and changes.
  claim before renamings.find(listings, transfers) {
    any checked_register(checked, replayed, _) returned _ {
      identical(checked, listings) and replayed == transfers
    }
  }

  claim if succeeds {
    (any checked_register returned history { history == result.0 })
      and any renamings.find returned found { found == result.1 }
  }

  used = dates_used(figure_dates, map_date)
  listings = fetch_listings(surveyor, used)
  transfers = fetch_transfers(surveyor, used)
  history = checked_register(listings, transfers, used) catch e {
    reason = system.unquoted_line(e.message())
    fail Failure(:contradiction, "the register of boundary changes doesn't add up: {reason}")
  }

  (history, renamings.find(listings, transfers))
}

// Returns each date once, in order, except that the map's is last.
fn dates_used(figure_dates: [Date], map_date: Date) -> List<Date> {
  claim result.last() == map_date
  claim every date in result { date == map_date or figure_dates.has(date) }
  claim every date in figure_dates { result.has(date) }

  Set.of(figure_dates).keys().filter(date => date != map_date).sorted() + [map_date]
}

// The listings begin with those of the dates used, in the same order, and no later one is for such
// a date.
spec fn begin_with(listings: [Listing], used: [Date]) -> Bool {
  used.size <= listings.size and every i, listing in listings {
    if i < used.size { listing.date == used[i] } else { not used.has(listing.date) }
  }
}

// Returns the list of each date that's used, and then of the end of each year that they skip.
fn fetch_listings(surveyor: Geography, used: [Date]) -> List<Listing> {
  claim if succeeds { begin_with(result, used) }
  claim if succeeds {
    every date: Date {
      has_date(result, date) == (used.has(date) or ends_skipped_year(date, used))
    }
  }

  // **Names are checked in every year,** from the earliest date that's used to the latest.
  claim if succeeds {
    every year: time.Year {
      if (any date in used { date.year <= year }) and (any date in used { date.year >= year }) {
        any listing in result { listing.date.year == year }
      }
    }
  }

  // Each is the service's own list for its date.
  claim if succeeds {
    every listing in result {
      any Geography.districts(_, on) returned names {
        on == listing.date and identical(names, listing.names)
      }
    }
  }

  // These are two rounds of calls, so that a failure on a date that's used is the one reported.
  on_dates_used = fetch_each(surveyor, used)
  on_year_ends = fetch_each(surveyor, renamings.skipped_year_ends(used))
  on_dates_used + on_year_ends
}

fn fetch_each(surveyor: Geography, dates: [Date]) -> List<Listing> {
  claim if succeeds {
    result.size == dates.size and every i, listing in result { listing.date == dates[i] }
  }

  claim if succeeds {
    every listing in result {
      any Geography.districts(_, on) returned names {
        on == listing.date and identical(names, listing.names)
      }
    }
  }

  tasks.map(dates, max_tasks: service.max_calls, date => {
    names = surveyor.districts(date) catch e {
      fail Failure(
        :not_fetched,
        "can't get the districts of {date} from the geography service: {e}",
      )
    }

    Listing { date, names }
  })
}

spec fn is_earliest(date: Date, dates: [Date]) -> Bool {
  dates.has(date) and every other in dates { date <= other }
}

spec fn is_latest(date: Date, dates: [Date]) -> Bool {
  dates.has(date) and every other in dates { other <= date }
}

// Returns the changes from the earliest of the dates to the latest. Any more would make groups
// larger than they have to be.
fn fetch_transfers(surveyor: Geography, used: [Date]) -> List<Transfer> {
  claim if succeeds {
    any Geography.transfers(_, after, through) returned fetched {
      fetched == result and is_earliest(after, used) and is_latest(through, used)
    }
  }

  first = used.min() else panic("the map has a date")
  last = used.max() else panic("the map has a date")
  surveyor.transfers(first, last) catch e {
    fail Failure(:not_fetched, "can't get the boundary changes from the geography service: {e}")
  }
}

// Follows the changes from the earliest date that's used, and checks the result against each list.
fn checked_register(listings: [Listing], transfers: [Transfer], used: [Date]) -> Register {
  proved require begin_with(listings, used)
  proved require every transfer in transfers {
    any date in used { date < transfer.date }
  }

  claim before register.replay(start, _, replayed) {
    is_earliest(start, used) and replayed == transfers
  }

  // **Every date is checked,** against its own list.
  claim if succeeds {
    every listing in listings {
      register.agrees_with(result.districts, listing.date, listing.names)
    }
  }

  // Names are taken from the lists of just the dates that are used, and the last date's are kept.
  claim before Register.take_names(_, date, names) {
    used.has(date)
      and any listing in listings { listing.date == date and identical(listing.names, names) }
  }

  claim if succeeds {
    every date in used {
      any Register.take_names(_, named, _) returned _ { named == date }
    }
  }

  claim if succeeds {
    last Register.take_names(_, named, _) returned _ and named == used.last()
  }

  first = listings[used.find_min_by(date => date) else panic("the map has a date")]
  var history = register.replay(first.date, Set.of(first.names.keys()), transfers)
  for at, listing in listings {
    // Taking names moves no boundary, so the lists that have passed still agree.
    invariant every done in listings[..at] {
      register.agrees_with(history.districts, done.date, done.names)
    }

    invariant every date in used[..min(at, used.size)] {
      any Register.take_names(_, named, _) returned _ { named == date }
    }

    invariant if at > 0 {
      last Register.take_names(_, named, _) returned _ and named == used[min(at, used.size) - 1]
    }

    if used.has(listing.date) {
      history.take_names(listing.date, listing.names)
    } else {
      history.check_codes(listing.date, listing.names)
    }
  }

  history
}
