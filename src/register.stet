// The register of boundary changes. A code alone doesn't identify a district, because codes outlive
// boundary changes and get reused. So here a district is a code together with the dates between
// which its land stayed the same, and every change ends some districts and starts others.
import time { Date }

part proofs/register

pub type Code = Text where is_code(it), "must be a code, with no spaces"

pub fn is_code(text: Str) -> Bool { not text.is_empty() and text.bytes.all(byte => byte > ' ') }

// The fraction of a district that goes to one of its successors.
pub type Fraction = Decimal(9)
pub type Weight = Fraction where 0 <= it <= 1

// On `date`, land passed from the district that had the code `from` until then, to the one that has
// the code `to` from then on.
pub data Transfer { date: Date, from: Code, to: Code, weight: Weight? = none }

// The official list of a date's districts, with the name for each code.
pub data Listing { date: Date, names: Map<Code, Text> }

// `to` is a position in `Register.districts`.
pub data Link { to: Size, weight: Weight? }

// `end` is the first day without the district, and `links` says where its land went on that day.
pub data District {
  code: Code,
  name: Text = "",  // is set by `Register.take_names`
  start: Date,
  end: Date? = none,
  links: List<Link> = [],
}

pub fn District.exists_on(self, date: Date) -> Bool {
  @start <= date and not (@end is some(end) and end <= date)
}

pub spec fn has_ended_by(district: District, date: Date) -> Bool {
  district.end is some(end) and end <= date
}

// A code has one district at a time.
pub spec fn codes_take_turns(districts: [District]) -> Bool {
  every later in 0..districts.size {
    every earlier in 0..later {
      if districts[earlier].code == districts[later].code {
        has_ended_by(districts[earlier], districts[later].start)
      }
    }
  }
}

// A district lasts at least a day. When it ends, and only then, its land goes to districts that
// start on that day, and that come after it in the list.
pub spec fn land_passes_on(districts: [District]) -> Bool {
  every id, district in districts {
    (district.end is none) == (district.links.size == 0)
      and not has_ended_by(district, district.start)
      and every link in district.links {
        id < link.to < districts.size and district.end == districts[link.to].start
      }
  }
}

// Half a unit in a weight's last place, in billionths. It's taken to have from two to six places.
pub spec fn half_unit(billionths: Int) -> Int {
  if billionths % 10_000_000 == 0 { return 5_000_000 }
  if billionths % 1_000_000 == 0 { return 500_000 }
  if billionths % 100_000 == 0 { return 50_000 }
  if billionths % 10_000 == 0 { return 5_000 }
  500
}

// **No piece is lost.** If a district has all its weights, they account for all its land. Only a
// split's weights can be rounded, so only they may miss 1, and by no more than rounding explains.
pub spec fn account_for_all(weights: [Weight?]) -> Bool {
  billionths = weights.sum(weight => weight?.units else 0)
  rounding = weights.sum(weight => half_unit(weight?.units else 0))
  weights.size == 0
    or weights.has(none)
    or billionths == 1_000_000_000
    or (weights.size > 1 and billionths > 0 and -rounding <= billionths - 1_000_000_000 <= rounding)
}

pub spec fn weights_add_up(districts: [District]) -> Bool {
  every district in districts { account_for_all(district.links.map(link => link.weight)) }
}

pub type Register { pub readonly districts: List<District> }
  claim codes_take_turns(@districts)
  claim land_passes_on(@districts)
  claim weights_add_up(@districts)

pub type Contradiction =
  | unknown_source(code: Text, date: Date)
  | code_in_use(code: Text, date: Date)
  | repeated_transfer(from: Text, to: Text, date: Date)
  | bad_weights(code: Text, date: Date, total: Fraction)
  | unexplained_district(code: Text, date: Date)
  | vanished_district(code: Text, date: Date)

pub fn Contradiction.message(self) -> Text {
  match self {
    :unknown_source(code, date) => "land leaves {code} on {date}, but no district had that code"
    :code_in_use(code, date) =>
      "{code} gains land on {date}, but the register doesn't say where its own land went"
    :repeated_transfer(from, to, date) => "the change from {from} to {to} on {date} is listed twice"
    :bad_weights(code, date, total) =>
      "the weights for {code} on {date} add up to {total.text().without_trailing_zeros()}, not 1"
    :unexplained_district(code, date) =>
      "{code} is listed on {date}, but by the recorded changes it didn't exist then"
    :vanished_district(code, date) => "{code} isn't listed on {date}, but no change has ended it"
  }
}

// ## Building the register

// The link leads from the district that had the transfer's first code until its date, to the one
// that has its second code from then on.
pub spec fn stands_for(
  districts: [District],
  from: District,
  link: Link,
  transfer: Transfer,
) -> Bool {
  from.code == transfer.from
    and from.end == transfer.date
    and link.to < districts.size
    and districts[link.to].code == transfer.to
    and districts[link.to].start == transfer.date
    and link.weight == transfer.weight
}

pub spec fn has_link_for(districts: [District], transfer: Transfer) -> Bool {
  any from in districts {
    any link in from.links { stands_for(districts, from, link, transfer) }
  }
}

pub spec fn links_come_from(districts: [District], transfers: [Transfer]) -> Bool {
  every from in districts {
    every link in from.links {
      any transfer in transfers { stands_for(districts, from, link, transfer) }
    }
  }
}

pub spec fn has_predecessor(districts: [District], id: Int) -> Bool {
  any from in districts {
    any link in from.links { link.to == id }
  }
}

// Starts from the districts that existed on `start`, and follows the later transfers, which may be
// in any order.
pub fn replay(start: Date, codes: Set<Code>, transfers: [Transfer]) -> Register {
  proved require every transfer in transfers { start < transfer.date }

  // It starts with just the districts that it was given, and no later one comes from nowhere.
  claim if succeeds {
    every code in codes {
      any district in result.districts { district.code == code and district.start == start }
    }
  }

  claim if succeeds {
    every id, district in result.districts {
      if id < codes.size {
        district.start == start and codes.has(district.code)
      } else {
        has_predecessor(result.districts, id)
      }
    }
  }

  // **Code and date.** Each transfer becomes a link between the right two districts, and there are
  // no other links.
  claim if succeeds {
    every transfer in transfers { has_link_for(result.districts, transfer) }
  }

  claim if succeeds { links_come_from(result.districts, transfers) }
  claim if succeeds {
    result.districts.sum(district => district.links.size) == transfers.size
  }

  var districts = List<District>(), current = Map<Code, Size>()
  sorted_codes = codes.keys().sorted()
  for at, code in sorted_codes {
    invariant districts.size == at
    invariant every id, district in districts {
      district.code == sorted_codes[id]
        and district.start == start
        and district.end is none
        and district.links.size == 0
    }

    invariant lists_living(current, districts, 0, districts.size)

    current[code] = districts.size
    districts.push(District { code, start })
  }

  spec first = districts
  in_order = transfers.sorted_by(transfer => (transfer.date, transfer.from[..], transfer.to[..]))
  days = in_order.chunks_by(transfer => transfer.date)
  proof days_rise(in_order)
  prove every day in days {
    day.size > 0 and every transfer in day {
      transfer.date == day[0].date and start < transfer.date and transfers.has(transfer)
    }
  }

  for at, day in days {
    invariant lists_living(current, districts, 0, districts.size)
    invariant codes_take_turns(districts) and land_passes_on(districts)
    invariant weights_add_up(districts)
    invariant changed_by(districts, if at == 0 { start } else { days[at - 1][0].date })
    invariant every done in days[..at] {
      every transfer in done { has_link_for(districts, transfer) }
    }

    invariant links_come_from(districts, transfers)
    invariant keeps_history(first, districts)
    invariant every id in codes.size..districts.size { has_predecessor(districts, id) }
    invariant districts.sum(district => district.links.size) == days[..at].sum(done => done.size)

    spec earlier = districts
    apply_day(edit districts, edit current, day[0].date, day, proof_only(transfers))
    proof links_last(earlier, districts)
  }

  prove every transfer in transfers { in_order.has(transfer) }
  proof days_cover(in_order)
  prove every code in codes {
    any i in 0..first.size { first[i].code == code and districts[i].code == code }
  }

  Register { districts }
}

// A day's transfers all happen at once, so that a code can be given up and reused on the same day.
// Its claims carry `replay`'s invariants through one day.
fn apply_day(
  edit districts: List<District>,
  edit current: Map<Code, Size>,
  date: Date,
  day: [Transfer],
  transfers: ProofOnly<[Transfer]>,
) {
  proved require lists_living(current, districts, 0, districts.size)
  proved require codes_take_turns(districts) and land_passes_on(districts)
  proved require weights_add_up(districts)
  proved require changed_before(districts, date)
  proved require every transfer in day { transfer.date == date and transfers.has(transfer) }
  proved require links_come_from(districts, transfers)
  claim if succeeds { lists_living(current, districts, 0, districts.size) }
  claim if succeeds { codes_take_turns(districts) }
  claim if succeeds { land_passes_on(districts) }
  claim if succeeds { weights_add_up(districts) }
  claim if succeeds { changed_by(districts, date) }
  claim if succeeds { keeps_history(old districts, districts) }
  claim if succeeds { links_come_from(districts, transfers) }
  claim if succeeds {
    every id in (old districts).size..districts.size { has_predecessor(districts, id) }
  }

  claim if succeeds {
    every transfer in day { has_link_for(districts, transfer) }
  }

  claim if succeeds {
    districts.sum(district => district.links.size)
      == (old districts).sum(district => district.links.size) + day.size
  }

  spec count = districts.size
  var started = Map<Code, Size>()
  outflows = day.chunks_by(transfer => transfer.from)
  for at, outflow in outflows {
    // Until the day is over, `current` only has older districts, and `started` has the new ones.
    invariant lists_living(current, districts, 0, count)
      and lists_living(started, districts, count, districts.size)
    invariant changed_by(districts, date)
    invariant keeps_history(old districts, districts)
    invariant links_come_from(districts, transfers)
    invariant every done in outflows[..at] {
      every transfer in done { has_link_for(districts, transfer) }
    }

    invariant districts.sum(district => district.links.size)
      == (old districts).sum(district => district.links.size)
        + outflows[..at].sum(done => done.size)

    check_outflow(outflow)
    ended = current.swap_remove(outflow[0].from)
      else fail Contradiction.unknown_source(outflow[0].from, date)
    spec earlier = districts
    links = start_successors(edit districts, edit started, date, outflow, proof_only(count))
    prove links.map(link => link.weight) == outflow.map(transfer => transfer.weight)
    districts[ended].end = date
    districts[ended].links = links
    proof links_last(earlier, districts)
    prove every i in 0..outflow.size {
      stands_for(districts, districts[ended], districts[ended].links[i], outflow[i])
    }

    prove every id in earlier.size..districts.size {
      any link in districts[ended].links { link.to == id }
    }
  }

  for code, _ in started {
    if current.has(code) { fail Contradiction.code_in_use(code, date) }
  }

  spec survivors = current
  for code, id in started {
    invariant every other: Code {
      current.get(other)
        == if started.has(other) and not _rest.has(other) {
          started.get(other)
        } else {
          survivors.get(other)
        }
    }

    current[code] = id
  }

  prove every id in 0..count {
    if districts[id].end is none {
      survivors.get(districts[id].code) == id
        and not started.has(districts[id].code)
        and current.get(districts[id].code) == id
    }
  }
}

// Returns a link for each transfer, and starts its target if no other transfer has. There were
// `count` districts before this day.
fn start_successors(
  edit districts: List<District>,
  edit started: Map<Code, Size>,
  date: Date,
  outflow: [Transfer],
  count: ProofOnly<Int>,
) -> List<Link> {
  proved require lists_living(started, districts, count, districts.size)
  proved require are_new(districts, count, date)
  claim lists_living(started, districts, count, districts.size)
  claim are_new(districts, count, date)
  claim districts.size >= (old districts).size
    and every id, district in old districts { districts[id] == district }
  claim districts.sum(district => district.links.size)
    == (old districts).sum(district => district.links.size)
  claim every id in (old districts).size..districts.size {
    any link in result { link.to == id }
  }

  claim result.size == outflow.size
  claim every i, link in result {
    count <= link.to < districts.size
      and districts[link.to].code == outflow[i].to
      and link.weight == outflow[i].weight
  }

  var links = List<Link>()
  for transfer in outflow {
    if not started.has(transfer.to) {
      started[transfer.to] = districts.size
      districts.push(District { code: transfer.to, start: date })
    }

    links.push(Link { to: started[transfer.to], weight: transfer.weight })
  }

  links
}

// Checks all the transfers out of one district, which are in order of their targets.
fn check_outflow(outflow: [Transfer]) {
  spec adds_up = account_for_all(outflow.map(transfer => transfer.weight))
  spec has_repeat = any i in 1..outflow.size { outflow[i].to == outflow[i - 1].to }
  claim succeeds == (adds_up and not has_repeat)

  first = outflow[0]
  for i in 1..outflow.size {
    if outflow[i].to == outflow[i - 1].to {
      fail Contradiction.repeated_transfer(first.from, outflow[i].to, first.date)
    }
  }

  weights = outflow.filter_map(transfer => transfer.weight)
  if weights.size < outflow.size { return }
  proof sums_of_weights(outflow)

  total: Fraction = weights.sum()
  tolerance = if weights.size > 1 { weights.sum(max_rounding) } else { 0 }
  prove if weights.size > 1 { tolerance == weights.sum(weight => half_unit(weight.units)) }
  if total == 0 or (total - 1).abs().units > tolerance {
    fail Contradiction.bad_weights(first.from, first.date, total)
  }
}

// How far rounding may have moved a published weight, in billionths. Trailing zeros may have been
// dropped, so it counts as having at least two places. Places after the sixth aren't relied on.
fn max_rounding(weight: Weight) -> Int {
  claim result == half_unit(weight.units)

  var last_place = 10_000_000
  while last_place > 1000 and weight.units % last_place != 0 { last_place /= 10 }
  last_place / 2
}

// ## Reading and checking it

// Says which district had each code on a date.
pub fn Register.codes_on(self, date: Date) -> Map<Code, Size> {
  // **Code and date.** A code only leads to a district that had it on this very date.
  claim every code, id in result {
    id < @districts.size and @districts[id].code == code and @districts[id].start <= date
  }

  claim every _, id in result {
    if @districts[id].end is some(end) { date < end }
  }

  // And every district of that date is found under its code.
  claim every id, district in @districts {
    if district.start <= date and not has_ended_by(district, date) {
      result.get(district.code) == id
    }
  }

  var ids = Map<Code, Size>()
  for id, district in @districts {
    if district.exists_on(date) { ids[district.code] = id }
  }

  ids
}

// The list has the codes of the districts that exist on this date, and no others.
pub spec fn agrees_with(districts: [District], date: Date, names: Map<Code, Text>) -> Bool {
  (every district in districts {
    if district.exists_on(date) { names.has(district.code) }
  })
    and every code, _ in names {
      any district in districts { district.code == code and district.exists_on(date) }
    }
}

// They differ in their names, if at all.
pub spec fn same_boundaries(before: [District], after: [District]) -> Bool {
  after.size == before.size and every id, district in before {
    after[id].code == district.code
      and after[id].start == district.start
      and after[id].end == district.end
      and after[id].links == district.links
  }
}

// Checks the register against the official list of a date's districts, which shows up changes that
// were never recorded.
pub fn Register.check_codes(self, date: Date, names: Map<Code, Text>) {
  // The list is accepted if it has just the codes that the register has on that date, and not
  // otherwise.
  claim succeeds == agrees_with(@districts, date, names)

  ids = @codes_on(date)
  for code, _ in names {
    if not ids.has(code) { fail Contradiction.unexplained_district(code, date) }
  }

  for code, _ in ids {
    if not names.has(code) { fail Contradiction.vanished_district(code, date) }
  }
}

// Takes the districts' names from a date's list, once its codes have passed `check_codes`.
pub fn Register.take_names(edit self, date: Date, names: Map<Code, Text>) {
  claim succeeds == agrees_with(old @districts, date, names)

  // Those districts get their names, and nothing else changes.
  claim same_boundaries(old @districts, @districts)
  claim if succeeds {
    every id, district in @districts {
      if district.exists_on(date) {
        names.get(district.code) == district.name
      } else {
        district.name == (old @districts)[id].name
      }
    }
  }

  @check_codes(date, names)
  for edit district in @districts {
    if district.exists_on(date) { district.name = names[district.code] }
  }
}
