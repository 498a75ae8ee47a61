// The register of boundary changes. A code alone doesn't identify a district, because codes outlive
// boundary changes and get reused. So here a district is a code together with the dates between
// which its land stayed the same, and every change ends some districts and starts others.
import time { Date }

pub type Code = Text where is_code(it), "must be a code, with no spaces"

pub fn is_code(text: Str) -> Bool { not text.is_empty() and text.bytes.all(byte => byte > ' ') }

// The fraction of a district that goes to one of its successors.
pub type Fraction = Decimal(9)
pub type Weight = Fraction where 0 <= it <= 1

// Published weights are rounded, so they may miss 1 by this much. A wider gap means a lost piece.
const weight_tolerance: Fraction = 0.02

// On `date`, land passed from the district that had the code `from` until then, to the one that has
// the code `to` from then on.
pub data Transfer { date: Date, from: Code, to: Code, weight: Weight? = none }

// `to` is a position in `Register.districts`.
pub data Link { to: Size, weight: Weight? }

// `end` is the first day without the district, and `links` says where its land went on that day.
pub data District {
  code: Code,
  name: Text = "",  // is set by `Register.confirm`
  start: Date,
  end: Date? = none,
  links: List<Link> = [],
}

pub fn District.exists_on(self, date: Date) -> Bool {
  @start <= date and not (@end is some(end) and end <= date)
}

// A district always comes before the ones that it links to.
pub type Register { pub readonly districts: List<District> }

pub type Contradiction =
  | unknown_source(code: Text, date: Date)
  | code_in_use(code: Text, date: Date)
  | repeated_transfer(from: Text, to: Text, date: Date)
  | bad_weights(code: Text, date: Date, total: Fraction)
  | unexplained_district(code: Text, date: Date)
  | vanished_district(code: Text, date: Date)

pub fn Contradiction.message(self) -> Text {
  match self {
    :unknown_source(code, date) => "land leaves {code} on {date}, but no district had that code"
    :code_in_use(code, date) =>
      "{code} gains land on {date}, but the register doesn't say where its own land went"
    :repeated_transfer(from, to, date) => "the change from {from} to {to} on {date} is listed twice"
    :bad_weights(code, date, total) =>
      "the weights for {code} on {date} add up to {total.text().without_trailing_zeros()}, not 1"
    :unexplained_district(code, date) =>
      "{code} is listed on {date}, but by the recorded changes it didn't exist then"
    :vanished_district(code, date) => "{code} isn't listed on {date}, but no change has ended it"
  }
}

// Starts from the districts that existed on `start`, and follows the later transfers, which may be
// in any order.
pub fn replay(start: Date, codes: Set<Code>, transfers: [Transfer]) -> Register {
  var districts = List<District>(), current = Map<Code, Size>()
  for code in codes.keys().sorted() {
    current[code] = districts.size
    districts.push(District { code, start })
  }

  in_order = transfers.sorted_by(transfer => (transfer.date, transfer.from[..], transfer.to[..]))
  for day in in_order.chunks_by(transfer => transfer.date) {
    apply_day(edit districts, edit current, day)
  }

  Register { districts }
}

// A day's transfers all happen at once, so that a code can be given up and reused on the same day.
fn apply_day(edit districts: List<District>, edit current: Map<Code, Size>, day: [Transfer]) {
  var started = Map<Code, Size>()
  for outflow in day.chunks_by(transfer => transfer.from) {
    check_outflow(outflow)
    date = outflow[0].date
    ended = current.swap_remove(outflow[0].from)
      else fail Contradiction.unknown_source(outflow[0].from, date)
    districts[ended].end = date

    for transfer in outflow {
      if not started.has(transfer.to) {
        started[transfer.to] = districts.size
        districts.push(District { code: transfer.to, start: date })
      }

      districts[ended].links.push(Link { to: started[transfer.to], weight: transfer.weight })
    }
  }

  for code, id in started {
    if current.has(code) { fail Contradiction.code_in_use(code, districts[id].start) }
    current[code] = id
  }
}

// Checks all the transfers out of one district, which are in order of their targets.
fn check_outflow(outflow: [Transfer]) {
  first = outflow[0]
  for i in 1..outflow.size {
    if outflow[i].to == outflow[i - 1].to {
      fail Contradiction.repeated_transfer(first.from, outflow[i].to, first.date)
    }
  }

  weights = outflow.filter_map(transfer => transfer.weight)
  total: Fraction = weights.sum()
  if weights.size == outflow.size and (total - 1).abs() > weight_tolerance {
    fail Contradiction.bad_weights(first.from, first.date, total)
  }
}

// Says which district had each code on a date.
pub fn Register.codes_on(self, date: Date) -> Map<Code, Size> {
  // **Code and date.** A code only leads to a district that had it on this very date.
  claim every code, id in result {
    id < @districts.size and @districts[id].code == code and @districts[id].start <= date
  }

  claim every _, id in result {
    if @districts[id].end is some(end) { date < end }
  }

  claim every district in @districts {
    if district.exists_on(date) { result.has(district.code) }
  }

  var ids = Map<Code, Size>()
  for id, district in @districts {
    if district.exists_on(date) { ids[district.code] = id }
  }

  ids
}

// Checks the register against the official list of a date's districts, which shows up changes that
// were never recorded, and takes the districts' names from that list.
pub fn Register.confirm(edit self, date: Date, names: Map<Code, Text>) {
  ids = @codes_on(date)
  for code, _ in names {
    if not ids.has(code) { fail Contradiction.unexplained_district(code, date) }
  }

  for code, id in ids {
    @districts[id].name = names.get(code) else fail Contradiction.vanished_district(code, date)
  }
}
