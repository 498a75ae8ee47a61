// What `bounds` guarantees to a reader of the table, and then the lemmas that those proofs use.
part of trends

// A row's share of a count that was unpublished: as a whole number, and out of `all_parts`.
pub spec data Fill { rounded: Int, unrounded: Int }

// `published` is what the period would have been, had its unpublished counts been given as `fills`.
pub spec fn could_be(
  period: Period,
  published: Period,
  fills: [Fill],
  withheld_max: WithheldMax?,
) -> Bool {
  published.base == period.base
    and published.count.gaps.is_empty()
    and published.count.known == period.count.known + fills.sum(fill => fill.rounded)
    and unrounded(published.count) == unrounded(period.count) + fills.sum(fill => fill.unrounded)
    and fills.size == period.count.gaps.size
    and every i, gap in period.count.gaps {
      fills[i].rounded >= 0
        and fills[i].unrounded >= 0
        and if gap.figure is :withheld and withheld_max is some(limit) {
          fills[i].rounded <= limit and fills[i].unrounded <= limit * all_parts
        }
    }
}

// **What's certain stays true,** whatever the unpublished counts turn out to be.
pub proof fn bounds_survive_publication(
  before: Period,
  after: Period,
  true_before: Period,
  true_after: Period,
  fills_before: [Fill],
  fills_after: [Fill],
  scale: Scale,
  withheld_max: WithheldMax?,
) {
  require could_be(before, true_before, fills_before, withheld_max)
  require could_be(after, true_after, fills_after, withheld_max)

  spec stated = bounds(before, after, scale, withheld_max)

  claim if stated.low is some(low) {
    change(true_before, true_after, scale) is some(actual) and low.value() <= actual.value()
  }

  claim if stated.high is some(high) {
    change(true_before, true_after, scale) is some(actual) and actual.value() <= high.value()
  }

  claim stated.direction is :unknown
    or stated.direction == bounds(true_before, true_after, scale, withheld_max).direction

  spec rise = exact_rise(true_before, true_after, true_before.count.known, true_after.count.known)
  counts_stay_in_range(before, true_before, fills_before, withheld_max)
  counts_stay_in_range(after, true_after, fills_after, withheld_max)
  if has_base(before) and has_base(after) {
    spec counts = (true_before.count.known, true_after.count.known)
    spec for_low = (high_count_of(true_before.count, withheld_max), low_count_of(true_after.count))
    spec for_high = (low_count_of(true_before.count), high_count_of(true_after.count, withheld_max))
    rise_grows(before, after, for_low, counts)
    rise_grows(before, after, counts, for_high)
    if has_high_count(before.count, withheld_max) {
      rise_grows(
        before,
        after,
        (high_count_of(before.count, withheld_max), low_count_of(after.count)),
        for_low,
      )
    }

    if has_high_count(after.count, withheld_max) {
      rise_grows(
        before,
        after,
        for_high,
        (low_count_of(before.count), high_count_of(after.count, withheld_max)),
      )
    }
  }

  if change(true_before, true_after, scale) is some(actual) {
    change_is_in_bounds(before, after, rise, actual, scale, withheld_max)
  }
}

// **Rounding never makes a rise or a fall.** The range and the direction are true of either count
// in each period.
pub proof fn bounds_allow_for_either_count(
  before: Period,
  after: Period,
  count_before: Int,
  count_after: Int,
  actual: Integer,
  scale: Scale,
  withheld_max: WithheldMax?,
) {
  require count_before == before.count.known or count_before == second_count_of(before.count)
  require count_after == after.count.known or count_after == second_count_of(after.count)

  spec stated = bounds(before, after, scale, withheld_max)
  spec rise = exact_rise(before, after, count_before, count_after)

  claim if stated.direction is :up { rise > 0 }
  claim if stated.direction is :down { rise < 0 }
  claim if stated.direction is :same { rise == 0 }
  claim if is_change(actual, rise, before, after, scale) {
    (if stated.low is some(low) { low.value() <= actual.value() })
      and if stated.high is some(high) { actual.value() <= high.value() }
  }

  if is_change(actual, rise, before, after, scale) {
    change_is_in_bounds(before, after, rise, actual, scale, withheld_max)
  }
}

// Where there's a change, and each period's two counts agree, both bounds equal it.
pub proof fn known_change_is_its_own_bounds(
  before: Period,
  after: Period,
  scale: Scale,
  withheld_max: WithheldMax?,
) {
  require second_count_of(before.count) == before.count.known
  require second_count_of(after.count) == after.count.known
  claim if change(before, after, scale) is some(actual) {
    stated = bounds(before, after, scale, withheld_max)
    stated.low is some(low)
      and stated.high is some(high)
      and low.value() == actual.value()
      and high.value() == actual.value()
      and stated.direction is not :unknown
  }
}

// ## Lemmas

proof fn counts_stay_in_range(
  period: Period,
  published: Period,
  fills: [Fill],
  withheld_max: WithheldMax?,
) {
  require could_be(period, published, fills, withheld_max)
  claim published.count.known >= period.count.known
  claim low_count_of(published.count) >= low_count_of(period.count)
  claim if has_high_count(period.count, withheld_max) {
    high_count_of(published.count, withheld_max) <= high_count_of(period.count, withheld_max)
  }

  if has_high_count(period.count, withheld_max) {
    fills_add_up(fills, if withheld_max is some(limit) { limit } else { 0 })
  }
}

proof fn fills_add_up(fills: [Fill], limit: Int) {
  require every fill in fills {
    fill.rounded <= limit and fill.unrounded <= limit * all_parts
  }

  claim fills.sum(fill => fill.rounded) <= fills.size * limit
  claim fills.sum(fill => fill.unrounded) <= fills.size * limit * all_parts

  decreases fills.size

  if fills.size > 0 { fills_add_up(fills[..fills.size - 1], limit) }
}

// A smaller count before, or a larger one after, can only make the rise larger.
proof fn rise_grows(before: Period, after: Period, from: (Int, Int), to: (Int, Int)) {
  require has_base(before) and has_base(after) and to.0 <= from.0 and to.1 >= from.1
  claim exact_rise(before, after, from.0, from.1) <= exact_rise(before, after, to.0, to.1)
}

// A rise that's from the low one to the high one is rounded to a change from `low` to `high`.
proof fn change_is_in_bounds(
  before: Period,
  after: Period,
  rise: Int,
  actual: Integer,
  scale: Scale,
  withheld_max: WithheldMax?,
) {
  spec stated = bounds(before, after, scale, withheld_max)
  spec low_rise = low_rise_of(before, after, withheld_max)
  spec high_rise = high_rise_of(before, after, withheld_max)

  require is_change(actual, rise, before, after, scale)

  claim if stated.low is some(low) and low_rise <= rise { low.value() <= actual.value() }
  claim if stated.high is some(high) and rise <= high_rise { actual.value() <= high.value() }

  spec bases = before.base.known * after.base.known
  if stated.low is some(low) and low_rise <= rise {
    rounding_keeps_order(low, actual, low_rise, rise, scale, bases)
  }

  if stated.high is some(high) and rise <= high_rise {
    rounding_keeps_order(actual, high, rise, high_rise, scale, bases)
  }
}

proof fn rounding_keeps_order(
  lower: Integer,
  upper: Integer,
  smaller: Int,
  larger: Int,
  scale: Scale,
  denominator: Int,
) {
  require smaller <= larger
  require is_rounded(lower, smaller * scale, denominator)
  require is_rounded(upper, larger * scale, denominator)
  claim lower.value() <= upper.value()
}
