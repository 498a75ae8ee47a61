// Works out how a rate changed between two periods. Nothing is rounded until the end, and since a
// count times a base may not fit in 128 bits, the arithmetic is on integers of any size.
//
// Each thing that's uncertain has a low end and a high end. A period has a low and a high *count*,
// those give a low and a high *rise*, and those are rounded to the change's `low` and `high`. The
// *limit* is always --withheld-max.
import big { Integer }
import ./areas { all_parts }
import ./totals { Scale, Total, second_count_of, unrounded }

part proofs/trends

// An area's totals for all the years of a period.
pub data Period { count: Total, base: Total }

pub spec fn has_base(period: Period) -> Bool {
  period.base.gaps.is_empty() and period.base.known > 0
}

pub spec fn has_rate(period: Period) -> Bool { period.count.gaps.is_empty() and has_base(period) }

// The rise with these two counts: the rate after less the rate before, times both bases.
pub spec fn exact_rise(before: Period, after: Period, count_before: Int, count_after: Int) -> Int {
  count_after * before.base.known - count_before * after.base.known
}

// It's the nearest hundredth to the fraction, and a half goes away from zero.
pub spec fn is_rounded(hundredths: Integer, numerator: Int, denominator: Int) -> Bool {
  error = 2 * (hundredths.value() * denominator - numerator * 100)
  if numerator >= 0 {
    -denominator < error <= denominator
  } else {
    -denominator <= error < denominator
  }
}

// It's the change in rate that an `exact_rise` stands for.
pub spec fn is_change(
  hundredths: Integer,
  rise: Int,
  before: Period,
  after: Period,
  scale: Scale,
) -> Bool {
  is_rounded(hundredths, rise * scale, before.base.known * after.base.known)
}

// Returns the rate after less the rate before, in hundredths.
pub fn change(before: Period, after: Period, scale: Scale) -> Integer? {
  // **Withheld is never a number.**
  claim (result is not none) == (has_rate(before) and has_rate(after))

  // **From counts,** and rounded once.
  claim if result is some(hundredths) {
    rise = exact_rise(before, after, before.count.known, after.count.known)
    is_change(hundredths, rise, before, after, scale)
  }

  rise = try rise_with(before, after, before.count.count(), after.count.count())
  change_from(rise, before, after, scale)
}

// Returns the change as a percentage of the rate before, in hundredths.
pub fn percent(before: Period, after: Period) -> Integer? {
  claim (result is not none) == (has_rate(before) and has_rate(after) and before.count.known > 0)
  claim if result is some(hundredths) {
    rise = exact_rise(before, after, before.count.known, after.count.known)
    is_rounded(hundredths, rise * 100, before.count.known * after.base.known)
  }

  rise = try rise_with(before, after, before.count.count(), after.count.count())
  if before.count.known <= 0 { return none }
  rounded(rise.mul_int(100), product(before.count.known, after.base.known))
}

fn rise_with(before: Period, after: Period, count_before: i128?, count_after: i128?) -> Integer? {
  claim if has_base(before)
      and has_base(after)
      and count_before is some(earlier)
      and count_after is some(later) {
    result is some(rise) and rise.value() == exact_rise(before, after, earlier, later)
  } else {
    result is none
  }

  base_before = try before.base.count()
  base_after = try after.base.count()
  if base_before <= 0 or base_after <= 0 { return none }
  product(try count_after, base_before).sub(product(try count_before, base_after))
}

fn change_from(rise: Integer, before: Period, after: Period, scale: Scale) -> Integer {
  proved require has_base(before) and has_base(after)
  claim is_change(result, rise.value(), before, after, scale)

  rounded(rise.mul_int(scale), product(before.base.known, after.base.known))
}

fn rounded(numerator: Integer, denominator: Integer) -> Integer {
  proved require denominator.value() > 0
  claim is_rounded(result, numerator.value(), denominator.value())

  numerator.mul_int(100).div_rounded(denominator, :half_up) else panic("the denominator isn't 0")
}

fn product(a: i128, b: i128) -> Integer {
  claim result.value() == a * b

  Integer.from_i128(a).mul(Integer.from_i128(b))
}

// ## What's certain about a change

pub const largest_limit = 4_294_967_295

// The limit: the user's word that no withheld count is larger than this.
pub type WithheldMax = Int where 1 <= it <= largest_limit

pub type Direction = up | down | same | unknown

// The two ends of what a change could be, in hundredths. Each is none if there's no such end.
pub data Bounds { low: Integer?, high: Integer?, direction: Direction }

// Each of the count's gaps is a withheld figure, and the user has given a limit.
spec fn has_high_count(count: Total, withheld_max: WithheldMax?) -> Bool {
  every gap in count.gaps { gap.figure is :withheld and withheld_max is not none }
}

spec fn room_in_gaps(count: Total, withheld_max: WithheldMax?) -> Int {
  count.gaps.size * (if withheld_max is some(limit) { limit } else { 0 })
}

spec fn low_count_of(count: Total) -> Int { min(count.known, second_count_of(count)) }

spec fn high_count_of(count: Total, withheld_max: WithheldMax?) -> Int {
  max(count.known, second_count_of(count)) + room_in_gaps(count, withheld_max)
}

spec fn low_rise_of(before: Period, after: Period, withheld_max: WithheldMax?) -> Int {
  exact_rise(before, after, high_count_of(before.count, withheld_max), low_count_of(after.count))
}

spec fn high_rise_of(before: Period, after: Period, withheld_max: WithheldMax?) -> Int {
  exact_rise(before, after, low_count_of(before.count), high_count_of(after.count, withheld_max))
}

// Returns what's certain about the change, whatever the unpublished counts are, and whether a
// period's shares are rounded before they're added up or after.
pub fn bounds(before: Period, after: Period, scale: Scale, withheld_max: WithheldMax?) -> Bounds {
  spec has_low = has_base(before) and has_base(after) and has_high_count(before.count, withheld_max)
  spec has_high = has_base(before) and has_base(after) and has_high_count(after.count, withheld_max)

  // **No wider than they have to be.** Each is the change if one period has its high count, and the
  // other has its low one.
  claim (result.low is not none) == has_low and (result.high is not none) == has_high
  claim if result.low is some(low) {
    is_change(low, low_rise_of(before, after, withheld_max), before, after, scale)
  }

  claim if result.high is some(high) {
    is_change(high, high_rise_of(before, after, withheld_max), before, after, scale)
  }

  // The direction goes by the rises, which aren't rounded.
  claim (result.direction is :up) == (has_low and low_rise_of(before, after, withheld_max) > 0)
  claim (result.direction is :down) == (has_high and high_rise_of(before, after, withheld_max) < 0)
  claim (result.direction is :same)
    == (has_low
      and has_high
      and low_rise_of(before, after, withheld_max) == 0
      and high_rise_of(before, after, withheld_max) == 0)

  // So a change can't be both up and down.
  prove if has_low and has_high {
    low_rise_of(before, after, withheld_max) <= high_rise_of(before, after, withheld_max)
  } by {
    if has_low and has_high {
      rise_grows(
        before,
        after,
        (high_count_of(before.count, withheld_max), low_count_of(after.count)),
        (low_count_of(before.count), high_count_of(after.count, withheld_max)),
      )
    }
  }

  low_rise =
    rise_with(before, after, high_count(before.count, withheld_max), low_count(after.count))
  high_rise =
    rise_with(before, after, low_count(before.count), high_count(after.count, withheld_max))
  Bounds {
    low: low_rise.map(rise => change_from(rise, before, after, scale)),
    high: high_rise.map(rise => change_from(rise, before, after, scale)),
    direction: direction_of(low_rise?.sign(), high_rise?.sign()),
  }
}

// Returns the smaller of a period's two counts, with its unpublished figures at 0.
fn low_count(count: Total) -> i128 {
  claim result == low_count_of(count)

  min(count.known, count.second_count())
}

// Returns the larger of a period's two counts, with its withheld figures at the limit. It's none if
// the limit doesn't cover every gap.
fn high_count(count: Total, withheld_max: WithheldMax?) -> i128? {
  claim (result is not none) == has_high_count(count, withheld_max)
  claim if result is some(high) { high == high_count_of(count, withheld_max) }

  published = max(count.known, count.second_count())
  if count.gaps.is_empty() { return published }
  if count.gaps.any(gap => gap.figure is not :withheld) { return none }
  published + i128(count.gaps.size) * (try withheld_max)
}

table direction_of(low_sign: Int?, high_sign: Int?) -> Direction {
  some(1) | _        => :up
  _       | some(-1) => :down
  some(0) | some(0)  => :same
  _       | _        => :unknown
}
