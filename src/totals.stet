// Adds up figures into areas, and works out rates from the totals.
import ./areas { Layout }
import ./figures { Source, published_amount }

// `known` adds up the published parts, so it's only the area's count if there are no `gaps`.
pub type Total {
  pub readonly known: i128 = 0,
  pub readonly has_published_part: Bool = false,
  pub readonly gaps: List<Source> = [],  // the withheld and missing figures that it needs
}

pub fn Total.count(self) -> i128? {
  claim if @gaps.is_empty() { result == @known } else { result is none }

  if @gaps.is_empty() { @known } else { none }
}

fn Total.add(edit self, source: Source) {
  match source.figure {
    :published(count) => {
      @known += count
      @has_published_part = true
    }
    :withheld | :missing => @gaps.push(source)
  }
}

// Returns a total for each of the layout's areas.
pub fn add_up(layout: Layout, sources: [Source]) -> List<Total> {
  claim result.size == layout.areas.size

  // **Nothing is made or lost.**
  claim result.sum(total => total.known) == sources.sum(source => published_amount(source.figure))

  // **Withheld is never zero.** An area that needs an unpublished figure has no count.
  claim every source in sources {
    source.figure is :published(_) or not result[layout.area_of[source.district]].gaps.is_empty()
  }

  var totals = List.filled(layout.areas.size, Total {})
  for source in sources { totals[layout.area_of[source.district]].add(source) }
  totals
}

// A rate is for this many of its base, as in "per 1,000 people".
pub type Scale = u32 where it >= 1

pub const rate_places = 2

// Returns the rate in hundredths.
pub fn rate(count: Total, base: Total, scale: Scale) -> i128? {
  claim (result is not none) == (count.gaps.is_empty() and base.gaps.is_empty() and base.known > 0)

  // **From counts.** It's the nearest hundredth to count / base * scale, and a half rounds up.
  claim if result is some(hundredths) and count.known >= 0 {
    -base.known < 2 * (hundredths * base.known - count.known * scale * 100) <= base.known
  }

  numerator = (try count.count()) * scale * 100
  denominator = try base.count()
  if denominator <= 0 { return none }
  (2 * numerator + denominator) / (2 * denominator)
}
