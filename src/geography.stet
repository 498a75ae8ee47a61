// The geography service, which lists the districts of any date and the changes between two dates.
import json { Json }
import time { Date }
import ./register { Code, Fraction, Transfer, Weight }
import ./service { BadReply }

pub type Geography { api: service.Client }

pub fn at(url: Url) -> Geography { Geography { api: service.client(url, "GEOGRAPHY_URL") } }

data DistrictRow { code: Code, name: Text }
data DistrictPage is Json { districts: List<DistrictRow>, next: Text? = none }

spec fn has_rows(names: Map<Code, Text>, rows: [DistrictRow]) -> Bool {
  every row in rows { names.get(row.code) == row.name }
}

// Returns the name for each code that was in use on a date.
pub fn Geography.districts(self, date: Date) -> Map<Code, Text> {
  // It has each row's name under its code, and nothing else.
  claim if succeeds {
    any service.all_pages<DistrictPage> returned fetched {
      (every page in fetched { has_rows(result, page.districts) })
        and result.size == fetched.sum(page => page.districts.size)
    }
  }

  pages = service.all_pages<DistrictPage>(
    @api,
    "/districts?on={date}",
    page => page.next,
    page => page.districts.map(row => Text(row.code)),
  )
  var names = Map<Code, Text>()
  for at, page in pages {
    invariant names.size == pages[..at].sum(done => done.districts.size)

    for i, row in page.districts {
      invariant every done in pages[..at] { has_rows(names, done.districts) }
      invariant has_rows(names, page.districts[..i])
      invariant names.size == pages[..at].sum(done => done.districts.size) + i

      if names.has(row.code) { fail BadReply { message: "it lists {row.code} twice" } }
      names[row.code] = row.name
    }
  }

  if names.is_empty() { fail BadReply { message: "it lists none" } }
  names
}

// A weight is read as a float, since a third is often published with more places than Weight has.
type PublishedWeight = F64 where 0.0 <= it <= 1.0, "must be from 0 to 1"

data ChangeRow { date: Date, from: Code, to: Code, weight: PublishedWeight? = none }
data ChangePage is Json { changes: List<ChangeRow>, next: Text? = none }

fn rounded(weight: PublishedWeight) -> Weight {
  Weight(Fraction.from_float(weight, :half_even) else panic("a weight is from 0 to 1"))
}

fn ChangeRow.transfer(self) -> Transfer {
  claim result.date == @date and result.from == @from and result.to == @to
  claim if @weight is some(published) {
    result.weight == rounded(published)
  } else {
    result.weight is none
  }

  Transfer {
    date: @date,
    from: @from,
    to: @to,
    weight: @weight.map(published => rounded(published)),
  }
}

// Returns the transfers that turn the boundaries of `after` into those of `through`.
pub fn Geography.transfers(self, after: Date, through: Date) -> List<Transfer> {
  claim if succeeds {
    every transfer in result { after < transfer.date <= through }
  }

  // No change in the period is lost or altered, and none is made up.
  claim if succeeds {
    any service.all_pages<ChangePage> returned fetched {
      rows = fetched.flat_map(page => page.changes)
      (every row in rows {
        if after < row.date <= through { result.has(row.transfer()) }
      })
        and every transfer in result {
          any row in rows { transfer == row.transfer() }
        }
    }
  }

  pages = service.all_pages<ChangePage>(
    @api,
    "/changes?after={after}&through={through}",
    page => page.next,
    page => page.changes.map(row => "{row.date} {row.from} {row.to}"),
  )

  // A change from outside the period would make groups larger than they have to be.
  pages
    .flat_map(page => page.changes)
    .filter(row => after < row.date <= through)
    .map(row => row.transfer())
}
