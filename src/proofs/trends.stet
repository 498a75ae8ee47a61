// The facts behind `bounds_survive_publication`.
part of trends

proof fn counts_stay_in_range(
  period: Period,
  published: Period,
  fills: [Fill],
  withheld_max: WithheldMax?,
) {
  require could_be(period, published, fills, withheld_max)
  claim published.count.known >= period.count.known
  claim low_count_of(published.count) >= low_count_of(period.count)
  claim if has_high_count(period.count, withheld_max) {
    high_count_of(published.count, withheld_max) <= high_count_of(period.count, withheld_max)
  }

  if has_high_count(period.count, withheld_max) {
    fills_add_up(fills, if withheld_max is some(limit) { limit } else { 0 })
  }
}

proof fn fills_add_up(fills: [Fill], limit: Int) {
  require every fill in fills {
    fill.rounded <= limit and fill.unrounded <= limit * all_parts
  }

  claim fills.sum(fill => fill.rounded) <= fills.size * limit
  claim fills.sum(fill => fill.unrounded) <= fills.size * limit * all_parts

  decreases fills.size

  if fills.size > 0 { fills_add_up(fills[..fills.size - 1], limit) }
}

// A smaller count before, or a larger one after, can only make the rise larger.
proof fn rise_grows(before: Period, after: Period, from: (Int, Int), to: (Int, Int)) {
  require has_base(before) and has_base(after) and to.0 <= from.0 and to.1 >= from.1
  claim exact_rise(before, after, from.0, from.1) <= exact_rise(before, after, to.0, to.1)
}

proof fn rounding_keeps_order(
  lower: Integer,
  upper: Integer,
  smaller: Int,
  larger: Int,
  scale: Scale,
  denominator: Int,
) {
  require smaller <= larger
  require is_rounded(lower, smaller * scale, denominator)
  require is_rounded(upper, larger * scale, denominator)
  claim lower.value() <= upper.value()
}
