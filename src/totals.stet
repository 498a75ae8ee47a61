// Adds up figures into areas, and works out rates from the totals.
import ./areas { Layout, Share }
import ./figures { Source, published_amount }

// `known` adds up the published parts, so it's only the area's count if there are no `gaps`.
pub type Total {
  pub readonly known: i128 = 0,
  pub readonly has_published_part: Bool = false,
  pub readonly gaps: List<Source> = [],          // the withheld and missing figures that it needs
  pub readonly estimated_from: List<Size> = [],  // the districts whose counts it has a share of
}

pub fn Total.count(self) -> i128? {
  claim if @gaps.is_empty() { result == @known } else { result is none }

  if @gaps.is_empty() { @known } else { none }
}

// Every area with some of the source's land has a gap if the figure is unpublished, and is marked
// as an estimate if it only got a share of the count.
spec fn is_marked(totals: [Total], source: Source, shares: [Share]) -> Bool {
  every share in shares {
    share.area < totals.size and match source.figure {
      :published(_) => shares.size == 1 or totals[share.area].estimated_from.size > 0
      :withheld | :missing => totals[share.area].gaps.size > 0
    }
  }
}

spec fn keeps_marks(before: [Total], after: [Total]) -> Bool {
  after.size == before.size and every area in 0..before.size {
    after[area].gaps.size >= before[area].gaps.size
      and after[area].estimated_from.size >= before[area].estimated_from.size
  }
}

spec fn has_no_estimates(totals: [Total]) -> Bool {
  every total in totals { total.estimated_from.is_empty() }
}

// Adds one district's figure to the areas that share its land.
fn add_source(edit totals: List<Total>, source: Source, shares: [Share]) {
  claim is_marked(totals, source, shares) and keeps_marks(old totals, totals)
  claim if shares.size == 1 and has_no_estimates(old totals) { has_no_estimates(totals) }

  :published(count) = source.figure else {
    for share in shares { totals[share.area].gaps.push(source) }
    return
  }

  for i, piece in areas.share_out(count, shares) {
    edit total = totals[shares[i].area]
    total.known += piece
    total.has_published_part = true
    if shares.size > 1 { total.estimated_from.push(source.district) }
  }
}

// Returns a total for each of the layout's areas.
pub fn add_up(layout: Layout, sources: [Source]) -> List<Total> {
  claim result.size == layout.areas.size

  // **Nothing is made or lost.**
  claim result.sum(total => total.known) == sources.sum(source => published_amount(source.figure))

  // **Withheld is never zero, and estimates say so.**
  claim every source in sources {
    source.district < layout.shares.size
      and is_marked(result, source, layout.shares[source.district])
  }

  // There's no gap without an unpublished figure, and no estimate without a shared district.
  claim every total in result {
    every gap in total.gaps { gap.figure is not :published(_) }
  }

  claim if every shares in layout.shares { shares.size == 1 } { has_no_estimates(result) }

  var totals = List.filled(layout.areas.size, Total {})
  for source in sources {
    add_source(edit totals, source, layout.shares[source.district])
  }

  totals
}

// A rate is for this many of its base, as in "per 1,000 people".
pub type Scale = u32 where it >= 1

pub const rate_places = 2

// Returns the rate in hundredths.
pub fn rate(count: Total, base: Total, scale: Scale) -> i128? {
  claim (result is not none) == (count.gaps.is_empty() and base.gaps.is_empty() and base.known > 0)

  // **From counts.** It's the nearest hundredth to count / base * scale, and a half rounds up.
  claim if result is some(hundredths) and count.known >= 0 {
    -base.known < 2 * (hundredths * base.known - count.known * scale * 100) <= base.known
  }

  numerator = (try count.count()) * scale * 100
  denominator = try base.count()
  if denominator <= 0 { return none }
  (2 * numerator + denominator) / (2 * denominator)
}
