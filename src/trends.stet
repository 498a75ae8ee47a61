// Works out how a rate changed between two periods. Nothing is rounded until the end, and since a
// count times a base may not fit in 128 bits, the arithmetic is on integers of any size.
//
// Each thing that's uncertain has a low end and a high end. A period has a low and a high *count*,
// those give a low and a high *rise*, and those are rounded to the change's `low` and `high`. The
// *limit* is always --withheld-max.
import big { Integer }
import ./areas { all_parts }
import ./totals { Scale, Total, second_count_of, unrounded }

part proofs/trends

// An area's totals for all the years of a period.
pub data Period { count: Total, base: Total }

pub spec fn has_base(period: Period) -> Bool {
  period.base.gaps.is_empty() and period.base.known > 0
}

pub spec fn has_rate(period: Period) -> Bool { period.count.gaps.is_empty() and has_base(period) }

// The rise with these two counts: the rate after less the rate before, times both bases.
pub spec fn exact_rise(before: Period, after: Period, count_before: Int, count_after: Int) -> Int {
  count_after * before.base.known - count_before * after.base.known
}

// It's the nearest hundredth to the fraction, and a half goes away from zero.
pub spec fn is_rounded(hundredths: Integer, numerator: Int, denominator: Int) -> Bool {
  error = 2 * (hundredths.value() * denominator - numerator * 100)
  if numerator >= 0 {
    -denominator < error <= denominator
  } else {
    -denominator <= error < denominator
  }
}

// It's the change in rate that an `exact_rise` stands for.
pub spec fn is_change(
  hundredths: Integer,
  rise: Int,
  before: Period,
  after: Period,
  scale: Scale,
) -> Bool {
  is_rounded(hundredths, rise * scale, before.base.known * after.base.known)
}

// Returns the rate after less the rate before, in hundredths.
pub fn change(before: Period, after: Period, scale: Scale) -> Integer? {
  // **Withheld is never a number.**
  claim (result is not none) == (has_rate(before) and has_rate(after))

  // **From counts,** and rounded once.
  claim if result is some(hundredths) {
    rise = exact_rise(before, after, before.count.known, after.count.known)
    is_change(hundredths, rise, before, after, scale)
  }

  rise = try rise_with(before, after, before.count.count(), after.count.count())
  change_from(rise, before, after, scale)
}

// Returns the change as a percentage of the rate before, in hundredths.
pub fn percent(before: Period, after: Period) -> Integer? {
  claim (result is not none) == (has_rate(before) and has_rate(after) and before.count.known > 0)
  claim if result is some(hundredths) {
    rise = exact_rise(before, after, before.count.known, after.count.known)
    is_rounded(hundredths, rise * 100, before.count.known * after.base.known)
  }

  rise = try rise_with(before, after, before.count.count(), after.count.count())
  if before.count.known <= 0 { return none }
  rounded(rise.mul_int(100), product(before.count.known, after.base.known))
}

pub const largest_limit = 4_294_967_295

// The limit: the user's word that no withheld count is larger than this.
pub type WithheldMax = Int where 1 <= it <= largest_limit

pub type Direction = up | down | same | unknown

// The two ends of what a change could be, in hundredths. Each is none if it has no such end.
pub data Bounds { low: Integer?, high: Integer?, direction: Direction }

// Each of the count's gaps is a withheld figure, and the user has given a limit.
spec fn has_high_count(count: Total, withheld_max: WithheldMax?) -> Bool {
  every gap in count.gaps { gap.figure is :withheld and withheld_max is not none }
}

spec fn room_in_gaps(count: Total, withheld_max: WithheldMax?) -> Int {
  count.gaps.size * (if withheld_max is some(limit) { limit } else { 0 })
}

spec fn low_count_of(count: Total) -> Int { min(count.known, second_count_of(count)) }

spec fn high_count_of(count: Total, withheld_max: WithheldMax?) -> Int {
  max(count.known, second_count_of(count)) + room_in_gaps(count, withheld_max)
}

spec fn low_rise_of(before: Period, after: Period, withheld_max: WithheldMax?) -> Int {
  exact_rise(before, after, high_count_of(before.count, withheld_max), low_count_of(after.count))
}

spec fn high_rise_of(before: Period, after: Period, withheld_max: WithheldMax?) -> Int {
  exact_rise(before, after, low_count_of(before.count), high_count_of(after.count, withheld_max))
}

// Returns what's certain about the change, whatever the unpublished counts are, and whether a
// period's shares are rounded before they're added up or after.
pub fn bounds(before: Period, after: Period, scale: Scale, withheld_max: WithheldMax?) -> Bounds {
  spec has_low = has_base(before) and has_base(after) and has_high_count(before.count, withheld_max)
  spec has_high = has_base(before) and has_base(after) and has_high_count(after.count, withheld_max)

  // **No wider than they have to be.** Each is the change if one period has its high count, and the
  // other has its low one.
  claim (result.low is not none) == has_low and (result.high is not none) == has_high
  claim if result.low is some(low) {
    is_change(low, low_rise_of(before, after, withheld_max), before, after, scale)
  }

  claim if result.high is some(high) {
    is_change(high, high_rise_of(before, after, withheld_max), before, after, scale)
  }

  // The direction goes by the rises, which aren't rounded.
  claim (result.direction is :up) == (has_low and low_rise_of(before, after, withheld_max) > 0)
  claim (result.direction is :down) == (has_high and high_rise_of(before, after, withheld_max) < 0)
  claim (result.direction is :same)
    == (has_low
      and has_high
      and low_rise_of(before, after, withheld_max) == 0
      and high_rise_of(before, after, withheld_max) == 0)

  low_rise =
    rise_with(before, after, high_count(before.count, withheld_max), low_count(after.count))
  high_rise =
    rise_with(before, after, low_count(before.count), high_count(after.count, withheld_max))
  Bounds {
    low: low_rise.map(rise => change_from(rise, before, after, scale)),
    high: high_rise.map(rise => change_from(rise, before, after, scale)),
    direction: direction_of(low_rise?.sign(), high_rise?.sign()),
  }
}

// Returns the smaller of a period's two counts, with its unpublished figures at 0.
fn low_count(count: Total) -> i128 {
  claim result == low_count_of(count)

  min(count.known, count.second_count())
}

// Returns the larger of a period's two counts, with its withheld figures at the limit. It's none if
// the limit doesn't cover every gap.
fn high_count(count: Total, withheld_max: WithheldMax?) -> i128? {
  claim (result is not none) == has_high_count(count, withheld_max)
  claim if result is some(high) { high == high_count_of(count, withheld_max) }

  published = max(count.known, count.second_count())
  if count.gaps.is_empty() { return published }
  if count.gaps.any(gap => gap.figure is not :withheld) { return none }
  published + i128(count.gaps.size) * (try withheld_max)
}

table direction_of(low_sign: Int?, high_sign: Int?) -> Direction {
  some(1) | _        => :up
  _       | some(-1) => :down
  some(0) | some(0)  => :same
  _       | _        => :unknown
}

// A row's share of a count that was unpublished: as a whole number, and out of `all_parts`.
pub spec data Fill { rounded: Int, unrounded: Int }

// `published` is what the period would have been, had its unpublished counts been given as `fills`.
pub spec fn could_be(
  period: Period,
  published: Period,
  fills: [Fill],
  withheld_max: WithheldMax?,
) -> Bool {
  published.base == period.base
    and published.count.gaps.is_empty()
    and published.count.known == period.count.known + fills.sum(fill => fill.rounded)
    and unrounded(published.count) == unrounded(period.count) + fills.sum(fill => fill.unrounded)
    and fills.size == period.count.gaps.size
    and every i, gap in period.count.gaps {
      fills[i].rounded >= 0
        and fills[i].unrounded >= 0
        and if gap.figure is :withheld and withheld_max is some(limit) {
          fills[i].rounded <= limit and fills[i].unrounded <= limit * all_parts
        }
    }
}

// **What's certain stays true,** whatever the unpublished counts turn out to be.
pub proof fn bounds_survive_publication(
  before: Period,
  after: Period,
  true_before: Period,
  true_after: Period,
  fills_before: [Fill],
  fills_after: [Fill],
  scale: Scale,
  withheld_max: WithheldMax?,
) {
  require could_be(before, true_before, fills_before, withheld_max)
  require could_be(after, true_after, fills_after, withheld_max)

  spec stated = bounds(before, after, scale, withheld_max)

  claim if stated.low is some(low) {
    change(true_before, true_after, scale) is some(actual) and low.value() <= actual.value()
  }

  claim if stated.high is some(high) {
    change(true_before, true_after, scale) is some(actual) and actual.value() <= high.value()
  }

  claim stated.direction is :unknown
    or stated.direction == bounds(true_before, true_after, scale, withheld_max).direction

  spec rise = exact_rise(true_before, true_after, true_before.count.known, true_after.count.known)
  spec bases = before.base.known * after.base.known
  counts_stay_in_range(before, true_before, fills_before, withheld_max)
  counts_stay_in_range(after, true_after, fills_after, withheld_max)
  if has_base(before) and has_base(after) {
    spec counts = (true_before.count.known, true_after.count.known)
    spec for_low = (high_count_of(true_before.count, withheld_max), low_count_of(true_after.count))
    spec for_high = (low_count_of(true_before.count), high_count_of(true_after.count, withheld_max))
    rise_grows(before, after, for_low, counts)
    rise_grows(before, after, counts, for_high)
    if has_high_count(before.count, withheld_max) {
      rise_grows(
        before,
        after,
        (high_count_of(before.count, withheld_max), low_count_of(after.count)),
        for_low,
      )
    }

    if has_high_count(after.count, withheld_max) {
      rise_grows(
        before,
        after,
        for_high,
        (low_count_of(before.count), high_count_of(after.count, withheld_max)),
      )
    }
  }

  if change(true_before, true_after, scale) is some(actual) {
    if stated.low is some(low) {
      rounding_keeps_order(
        low,
        actual,
        low_rise_of(before, after, withheld_max),
        rise,
        scale,
        bases,
      )
    }

    if stated.high is some(high) {
      spec high_rise = high_rise_of(before, after, withheld_max)
      rounding_keeps_order(actual, high, rise, high_rise, scale, bases)
    }
  }
}

// **Rounding never makes a rise or a fall.** The range and the direction are true of either count
// in each period.
pub proof fn bounds_allow_for_either_count(
  before: Period,
  after: Period,
  count_before: Int,
  count_after: Int,
  actual: Integer,
  scale: Scale,
  withheld_max: WithheldMax?,
) {
  require count_before == before.count.known or count_before == second_count_of(before.count)
  require count_after == after.count.known or count_after == second_count_of(after.count)

  spec stated = bounds(before, after, scale, withheld_max)
  spec rise = exact_rise(before, after, count_before, count_after)

  claim if stated.direction is :up { rise > 0 }
  claim if stated.direction is :down { rise < 0 }
  claim if stated.direction is :same { rise == 0 }
  claim if is_change(actual, rise, before, after, scale) {
    (if stated.low is some(low) { low.value() <= actual.value() })
      and if stated.high is some(high) { actual.value() <= high.value() }
  }

  spec bases = before.base.known * after.base.known
  if is_change(actual, rise, before, after, scale) {
    if stated.low is some(low) {
      rounding_keeps_order(
        low,
        actual,
        low_rise_of(before, after, withheld_max),
        rise,
        scale,
        bases,
      )
    }

    if stated.high is some(high) {
      spec high_rise = high_rise_of(before, after, withheld_max)
      rounding_keeps_order(actual, high, rise, high_rise, scale, bases)
    }
  }
}

// Where there's a change, and each period's two counts agree, both bounds equal it.
pub proof fn known_change_is_its_own_bounds(
  before: Period,
  after: Period,
  scale: Scale,
  withheld_max: WithheldMax?,
) {
  require second_count_of(before.count) == before.count.known
  require second_count_of(after.count) == after.count.known
  claim if change(before, after, scale) is some(actual) {
    stated = bounds(before, after, scale, withheld_max)
    stated.low is some(low)
      and stated.high is some(high)
      and low.value() == actual.value()
      and high.value() == actual.value()
      and stated.direction is not :unknown
  }
}

fn rise_with(before: Period, after: Period, count_before: i128?, count_after: i128?) -> Integer? {
  claim if has_base(before)
      and has_base(after)
      and count_before is some(earlier)
      and count_after is some(later) {
    result is some(rise) and rise.value() == exact_rise(before, after, earlier, later)
  } else {
    result is none
  }

  base_before = try before.base.count()
  base_after = try after.base.count()
  if base_before <= 0 or base_after <= 0 { return none }
  product(try count_after, base_before).sub(product(try count_before, base_after))
}

fn change_from(rise: Integer, before: Period, after: Period, scale: Scale) -> Integer {
  proved require has_base(before) and has_base(after)
  claim is_change(result, rise.value(), before, after, scale)

  rounded(rise.mul_int(scale), product(before.base.known, after.base.known))
}

fn rounded(numerator: Integer, denominator: Integer) -> Integer {
  proved require denominator.value() > 0
  claim is_rounded(result, numerator.value(), denominator.value())

  numerator.mul_int(100).div_rounded(denominator, :half_up) else panic("the denominator isn't 0")
}

fn product(a: i128, b: i128) -> Integer {
  claim result.value() == a * b

  Integer.from_i128(a).mul(Integer.from_i128(b))
}
