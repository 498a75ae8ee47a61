// The geography service, which lists the districts of any date and the changes between two dates.
import json { Json }
import time { Date }
import web
import ./register { Code, Fraction, Transfer, Weight }
import ./service { BadReply }

pub type Geography { api: web.Client }

pub fn at(url: Url) -> Geography { Geography { api: service.client(url) } }

data DistrictRow { code: Code, name: Text }
data DistrictPage is Json { districts: List<DistrictRow>, next: Text? = none }

// Returns the name for each code that was in use on a date.
pub fn Geography.districts(self, date: Date) -> Map<Code, Text> {
  pages = service.all_pages<DistrictPage>(
    @api,
    "/districts?on={date}",
    page => page.next,
    page => page.districts.map(row => Text(row.code)),
  )
  var names = Map<Code, Text>()
  for page in pages {
    for row in page.districts {
      if names.has(row.code) { fail BadReply { message: "it lists {row.code} twice" } }
      names[row.code] = row.name
    }
  }

  if names.is_empty() { fail BadReply { message: "it lists none" } }
  names
}

// A weight is read as a float, since a third is often published with more places than Weight has.
type PublishedWeight = F64 where 0.0 <= it <= 1.0, "must be from 0 to 1"

data ChangeRow { date: Date, from: Code, to: Code, weight: PublishedWeight? = none }
data ChangePage is Json { changes: List<ChangeRow>, next: Text? = none }

fn rounded(weight: PublishedWeight) -> Weight {
  Weight(Fraction.from_float(weight, :half_even) else panic("a weight is from 0 to 1"))
}

// Returns the transfers that turn the boundaries of `after` into those of `through`.
pub fn Geography.transfers(self, after: Date, through: Date) -> List<Transfer> {
  claim if succeeds {
    every transfer in result { after < transfer.date <= through }
  }

  pages = service.all_pages<ChangePage>(
    @api,
    "/changes?after={after}&through={through}",
    page => page.next,
    page => page.changes.map(row => "{row.date} {row.from} {row.to}"),
  )
  var transfers = List<Transfer>()
  for page in pages {
    for row in page.changes {
      // A change from outside the period would make groups larger than they have to be.
      if not after < row.date <= through { continue }
      weight = row.weight.map(published => rounded(published))
      transfers.push(Transfer { date: row.date, from: row.from, to: row.to, weight })
    }
  }

  transfers
}
