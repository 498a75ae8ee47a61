// The two facts behind `bounds_survive_publication`.
part of trends

proof fn stays_within_limit(
  period: Period,
  published: Period,
  fills: [Int],
  withheld_max: WithheldMax?,
) {
  require could_be(period, published, fills, withheld_max)
  claim published.count.known >= period.count.known
  claim if is_limited(period.count, withheld_max) {
    published.count.known <= limit_of(period.count, withheld_max)
  }
}

proof fn rounding_keeps_order(
  lower: Integer,
  upper: Integer,
  smaller: Int,
  larger: Int,
  scale: Scale,
  denominator: Int,
) {
  require smaller <= larger
  require is_rounded(lower, smaller * scale, denominator)
  require is_rounded(upper, larger * scale, denominator)
  claim lower.value() <= upper.value()
}
