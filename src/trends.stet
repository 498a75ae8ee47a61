// Works out how a rate changed between two periods. Nothing is rounded until the end, and since a
// count times a base may not fit in 128 bits, the arithmetic is on integers of any size.
import big { Integer }
import ./totals { Scale, Total }

// An area's totals for all the years of a period.
pub data Period { count: Total, base: Total }

pub spec fn has_base(period: Period) -> Bool {
  period.base.gaps.is_empty() and period.base.known > 0
}

pub spec fn has_rate(period: Period) -> Bool { period.count.gaps.is_empty() and has_base(period) }

// With these two counts, the rate after less the rate before, times both bases.
pub spec fn exact_rise(before: Period, after: Period, count_before: Int, count_after: Int) -> Int {
  count_after * before.base.known - count_before * after.base.known
}

// It's the nearest hundredth to the fraction, and a half goes away from zero.
pub spec fn is_rounded(hundredths: Integer, numerator: Int, denominator: Int) -> Bool {
  error = 2 * (hundredths.value() * denominator - numerator * 100)
  if numerator >= 0 {
    -denominator < error <= denominator
  } else {
    -denominator <= error < denominator
  }
}

// It's the change in rate that an `exact_rise` stands for.
pub spec fn is_change(
  hundredths: Integer,
  rise: Int,
  before: Period,
  after: Period,
  scale: Scale,
) -> Bool {
  is_rounded(hundredths, rise * scale, before.base.known * after.base.known)
}

// Returns the rate after less the rate before, in hundredths.
pub fn change(before: Period, after: Period, scale: Scale) -> Integer? {
  // **Withheld is never a number.**
  claim (result is not none) == (has_rate(before) and has_rate(after))

  // **From counts,** and rounded once.
  claim if result is some(hundredths) {
    rise = exact_rise(before, after, before.count.known, after.count.known)
    is_change(hundredths, rise, before, after, scale)
  }

  rise = try rise_with(before, after, before.count.count(), after.count.count())
  change_from(rise, before, after, scale)
}

// Returns the change as a percentage of the rate before, in hundredths.
pub fn percent(before: Period, after: Period) -> Integer? {
  claim (result is not none) == (has_rate(before) and has_rate(after) and before.count.known > 0)
  claim if result is some(hundredths) {
    rise = exact_rise(before, after, before.count.known, after.count.known)
    is_rounded(hundredths, rise * 100, before.count.known * after.base.known)
  }

  rise = try rise_with(before, after, before.count.count(), after.count.count())
  if before.count.known <= 0 { return none }
  rounded(rise.mul_int(100), product(before.count.known, after.base.known))
}

fn rise_with(before: Period, after: Period, count_before: i128?, count_after: i128?) -> Integer? {
  claim if has_base(before)
      and has_base(after)
      and count_before is some(earlier)
      and count_after is some(later) {
    result is some(rise) and rise.value() == exact_rise(before, after, earlier, later)
  } else {
    result is none
  }

  base_before = try before.base.count()
  base_after = try after.base.count()
  if base_before <= 0 or base_after <= 0 { return none }
  product(try count_after, base_before).sub(product(try count_before, base_after))
}

fn change_from(rise: Integer, before: Period, after: Period, scale: Scale) -> Integer {
  proved require has_base(before) and has_base(after)
  claim is_change(result, rise.value(), before, after, scale)

  rounded(rise.mul_int(scale), product(before.base.known, after.base.known))
}

fn rounded(numerator: Integer, denominator: Integer) -> Integer {
  proved require denominator.value() > 0
  claim is_rounded(result, numerator.value(), denominator.value())

  numerator.mul_int(100).div_rounded(denominator, :half_up) else panic("the denominator isn't 0")
}

fn product(a: i128, b: i128) -> Integer {
  claim result.value() == a * b

  Integer.from_i128(a).mul(Integer.from_i128(b))
}
