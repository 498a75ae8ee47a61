// Adds up figures into areas, and works out rates from the totals.
import ./areas { Layout, Share, all_parts, divides_land, parts_in, reaches }
import ./figures { Source, published_amount }

part proofs/totals

// `known` adds up the published parts, so it's only the area's count if there are no `gaps`.
pub type Total {
  pub readonly known: i128 = 0,
  pub readonly rounded_off: i128 = 0,  // the unrounded shares less `known`, out of `all_parts`
  pub readonly has_published_part: Bool = false,
  pub readonly gaps: List<Source> = [],          // the withheld and missing figures that it needs
  pub readonly estimated_from: List<Size> = [],  // the districts whose counts it has a share of
}

pub fn Total.count(self) -> i128? {
  claim if @gaps.is_empty() { result == @known } else { result is none }

  if @gaps.is_empty() { @known } else { none }
}

// The sum of the total's unrounded shares of the published figures, times `all_parts`.
pub spec fn unrounded(total: Total) -> Int { total.known * all_parts + total.rounded_off }

// A share has only 18 places, so three sixths can fall just short of a half. So a sum is rounded up
// from a trillionth below one.
const trillionth = all_parts / 1_000_000_000_000
const nearly_half = all_parts / 2 - trillionth

pub spec fn second_count_of(total: Total) -> Int {
  (unrounded(total) + all_parts - nearly_half).floor_div(all_parts)
}

// Returns what `known` would be if the shares were added up first, and then rounded once.
pub fn Total.second_count(self) -> i128 {
  claim result == second_count_of(self)

  // It's the nearest whole number, and a half goes up. So does a sum within a trillionth of one.
  // These don't use the code's constants, so that a slip in those is caught.
  spec half = all_parts / 2
  spec leeway = all_parts / 1_000_000_000_000
  claim -half - leeway <= unrounded(self) - result * all_parts < half - leeway

  @known + (@rounded_off + all_parts - nearly_half).floor_div(all_parts)
}

// Counts a source in the total, which has `parts` of its land, out of `all_parts`. If the figure is
// published, `piece` is the whole number that those parts were rounded to. `is_split` says that
// some share of the district is outside the total, even one of no parts.
fn Total.add(edit self, source: Source, piece: Int, parts: Int, is_split: Bool) {
  :published(count) = source.figure else {
    @gaps.push(source)
    return
  }

  @known += piece
  @rounded_off += i128(count) * parts - i128(piece) * all_parts
  @has_published_part = true
  if is_split { @estimated_from.push(source.district) }
}

// Returns a piece for each share. Those of an unpublished figure are never counted.
fn pieces_of(source: Source, shares: [Share]) -> List<Int> {
  proved require divides_land(shares)
  claim result.size == shares.size and result.sum() == published_amount(source.figure)
  claim every i, piece in result {
    piece >= 0
      and -all_parts
        < piece * all_parts - published_amount(source.figure) * shares[i].parts
        < all_parts
  }

  :published(count) = source.figure else return List.filled(shares.size, 0)
  areas.share_out(count, shares)
}

pub spec fn has_no_estimates(totals: [Total]) -> Bool {
  every total in totals { total.estimated_from.is_empty() }
}

spec fn shares_of(layout: Layout, source: Source) -> [Share] {
  layout.shares.get(source.district) else []
}

spec fn leaves_gap(source: Source, shares: [Share], area: Int) -> Bool {
  source.figure is not :published(_) and reaches(shares, area)
}

spec fn gives_count(source: Source, shares: [Share], area: Int) -> Bool {
  source.figure is :published(_) and reaches(shares, area)
}

spec fn gives_estimate(source: Source, shares: [Share], area: Int) -> Bool {
  gives_count(source, shares, area) and shares.size > 1
}

// An area's unrounded part of a count, times `all_parts`.
spec fn exact_part(source: Source, shares: [Share], area: Int) -> Int {
  published_amount(source.figure) * parts_in(shares, area)
}

// The area's total is made of the figures for its own land. Whole districts count exactly, and
// each share of a split one is off by less than one.
pub spec fn is_total_of(total: Total, layout: Layout, sources: [Source], area: Int) -> Bool {
  exact = sources.sum(source => exact_part(source, shares_of(layout, source), area))
  estimates = sources.filter(source => gives_estimate(source, shares_of(layout, source), area))
  rounding = estimates.size * (all_parts - 1)
  total.known >= 0
    and -rounding <= total.known * all_parts - exact <= rounding
    and unrounded(total) == exact
    and total.estimated_from == estimates.map(source => source.district)
    and total.gaps == sources.filter(source => leaves_gap(source, shares_of(layout, source), area))
    and total.has_published_part
      == (sources.count(source => gives_count(source, shares_of(layout, source), area)) > 0)
}

// Adds one district's figure to the areas that share its land.
fn add_source(edit totals: List<Total>, source: Source, shares: [Share]) {
  proved require divides_land(shares)
  claim totals.size == (old totals).size
  claim totals.sum(total => total.known)
    == (old totals).sum(total => total.known) + published_amount(source.figure)
  claim every area, total in totals { has_added((old totals)[area], total, source, shares, area) }

  for i, piece in pieces_of(source, shares) {
    invariant has_added_up_to(old totals, totals, source, shares, i)

    totals[shares[i].area].add(source, piece, shares[i].parts, is_split: shares.size > 1)
  }
}

// Returns a total for each of the layout's areas.
pub fn add_up(layout: Layout, sources: [Source]) -> List<Total> {
  claim result.size == layout.areas.size

  // **Each count goes to its own land.** So does each gap, and each estimate says that it is one.
  claim every area, total in result { is_total_of(total, layout, sources, area) }

  // **Nothing is made or lost.**
  claim result.sum(total => total.known) == sources.sum(source => published_amount(source.figure))

  // `is_total_of` would overlook a source that the layout doesn't have.
  claim every source in sources { source.district < layout.shares.size }

  var totals = List.filled(layout.areas.size, Total {})
  for at, source in sources {
    // The prover can find this one, but only by a long search.
    invariant totals.sum(total => total.known)
      == sources[..at].sum(done => published_amount(done.figure))
    invariant every area, total in totals { is_total_of(total, layout, sources[..at], area) }

    add_source(edit totals, source, layout.shares[source.district])
  }

  totals
}

// Returns one total for all the districts, without sharing any of them out.
pub fn whole_country(sources: [Source]) -> Total {
  // **Each figure is counted once,** so nothing is estimated.
  claim is_country_total(result, sources)

  var total = Total {}
  for source in sources {
    whole = if source.figure is :published(count) { count } else { 0 }
    total.add(source, whole, all_parts, is_split: false)
  }

  total
}

pub spec fn is_country_total(total: Total, sources: [Source]) -> Bool {
  total.known == sources.sum(source => published_amount(source.figure))
    and total.rounded_off == 0
    and total.gaps == sources.filter(source => source.figure is not :published(_))
    and total.estimated_from.is_empty()
}

spec fn chosen_shares(shares: [Share], is_chosen: [Bool]) -> [Share] {
  shares.filter(share => is_chosen.get(share.area) == true)
}

spec fn chosen_parts(shares: [Share], is_chosen: [Bool]) -> Int {
  chosen_shares(shares, is_chosen).sum(share => share.parts)
}

spec fn is_chosen_gap(source: Source, shares: [Share], is_chosen: [Bool]) -> Bool {
  source.figure is not :published(_) and chosen_shares(shares, is_chosen).size > 0
}

// How many rounded pieces of a count are chosen. If they all are, it's whole, and has no rounding.
spec fn rounded_pieces(source: Source, shares: [Share], is_chosen: [Bool]) -> Int {
  pieces = chosen_shares(shares, is_chosen).size
  if source.figure is :published(_) and pieces < shares.size { pieces } else { 0 }
}

// The total is made of the figures for the chosen land. A district whose pieces are all chosen
// counts exactly, and each chosen piece of any other is off by less than one.
pub spec fn is_chosen_total(
  total: Total,
  layout: Layout,
  sources: [Source],
  is_chosen: [Bool],
) -> Bool {
  exact = sources.sum(
    source => published_amount(source.figure) * chosen_parts(shares_of(layout, source), is_chosen)
  )
  rounding = sources.sum(source => rounded_pieces(source, shares_of(layout, source), is_chosen))
    * (all_parts - 1)
  estimates =
    sources.filter(source => rounded_pieces(source, shares_of(layout, source), is_chosen) > 0)
  total.known >= 0
    and -rounding <= total.known * all_parts - exact <= rounding
    and unrounded(total) == exact
    and total.estimated_from == estimates.map(source => source.district)
    and total.gaps
      == sources.filter(source => is_chosen_gap(source, shares_of(layout, source), is_chosen))
}

// Returns one total for the areas that `is_chosen` marks. Adding up their own totals would give the
// same count, but would repeat a shared gap, and call a count an estimate even if it's all there.
pub fn chosen_together(layout: Layout, sources: [Source], is_chosen: [Bool]) -> Total {
  require is_chosen.size == layout.areas.size

  // **Each figure is counted once,** if any of its land is chosen.
  claim is_chosen_total(result, layout, sources, is_chosen)

  // **Choosing everything gives the country.**
  claim if not is_chosen.has(false) { is_country_total(result, sources) }

  var total = Total {}
  for at, source in sources {
    invariant is_chosen_total(total, layout, sources[..at], is_chosen)
    invariant if not is_chosen.has(false) { is_country_total(total, sources[..at]) }

    add_chosen(edit total, source, layout.shares[source.district], is_chosen)
  }

  total
}

// Adds as much of one district's figure as is in the chosen areas.
fn add_chosen(edit total: Total, source: Source, shares: [Share], is_chosen: [Bool]) {
  proved require divides_land(shares)
  claim has_added_chosen(old total, total, source, shares, is_chosen)

  chosen = chosen_positions(shares, is_chosen)
  if chosen.is_empty() { return }

  // The count is shared among all its areas, so that the pieces are those in the areas' rows.
  pieces = pieces_of(source, shares)
  piece = chosen.sum(i => pieces[i])
  parts = chosen.sum(i => shares[i].parts)
  proof chosen_pieces_add_up(shares, pieces, chosen, published_amount(source.figure))
  total.add(source, piece, parts, is_split: chosen.size < shares.size)
}

fn chosen_positions(shares: [Share], is_chosen: [Bool]) -> List<Size> {
  claim are_positions_in(result, shares)
  claim result.size == chosen_shares(shares, is_chosen).size
  claim result.sum(i => shares[i].parts) == chosen_parts(shares, is_chosen)

  var positions = List<Size>()
  for i, share in shares {
    if is_chosen[share.area] { positions.push(i) }
  }

  positions
}

// Adds up an area's totals for the years of a period.
pub fn pool(years: [Total]) -> Total {
  // **A period adds up to its years,** and has every one of their gaps and estimates.
  claim result.known == years.sum(year => year.known)
  claim unrounded(result) == years.sum(year => unrounded(year))
  claim result.gaps == years.flat_map(year => year.gaps)
  claim result.gaps.is_empty() == every year in years { year.gaps.is_empty() }
  claim result.estimated_from.is_empty() == has_no_estimates(years)

  var period = Total {}
  for year in years {
    period.known += year.known
    period.rounded_off += year.rounded_off
    period.has_published_part = period.has_published_part or year.has_published_part
    period.gaps.extend(year.gaps)
    period.estimated_from.extend(year.estimated_from)
  }

  period
}

// A rate is for this many of its base, as in "per 1,000 people".
pub type Scale = Int where 1 <= it <= 4_294_967_295, "must be from 1 to 4294967295"

// Returns the rate in hundredths.
pub fn rate(count: Total, base: Total, scale: Scale) -> i128? {
  claim (result is not none) == (count.gaps.is_empty() and base.gaps.is_empty() and base.known > 0)

  // **From counts.** It's the nearest hundredth to count / base * scale, and a half rounds up.
  claim if result is some(hundredths) and count.known >= 0 {
    -base.known < 2 * (hundredths * base.known - count.known * scale * 100) <= base.known
  }

  numerator = (try count.count()) * scale * 100
  denominator = try base.count()
  if denominator <= 0 { return none }
  (2 * numerator + denominator) / (2 * denominator)
}
