// What the proofs of `add_up` and `chosen_together` know partway through.
part of totals

// What `is_total_of` says of all the sources, for just one more.
spec fn has_added(before: Total, after: Total, source: Source, shares: [Share], area: Int) -> Bool {
  is_estimate = gives_estimate(source, shares, area)
  rounding = if is_estimate { all_parts - 1 } else { 0 }
  after.known >= before.known
    and -rounding
      <= (after.known - before.known) * all_parts - exact_part(source, shares, area)
      <= rounding
    and unrounded(after) == unrounded(before) + exact_part(source, shares, area)
    and after.estimated_from
      == (if is_estimate {
        before.estimated_from + [source.district]
      } else {
        before.estimated_from
      })
    and after.gaps
      == (if leaves_gap(source, shares, area) { before.gaps + [source] } else { before.gaps })
    and after.has_published_part == (before.has_published_part or gives_count(source, shares, area))
}

// The source has been added to the areas of its first `done` shares, and no other area has changed.
spec fn has_added_up_to(
  before: [Total],
  after: [Total],
  source: Source,
  shares: [Share],
  done: Int,
) -> Bool {
  0 <= done <= shares.size
    and after.size == before.size
    and (every share in shares[..done] {
      area = share.area
      area < after.size and has_added(before[area], after[area], source, shares, area)
    })
    and every area, total in after { reaches(shares[..done], area) or total == before[area] }
}

// It's what these shares of the count come to, but for rounding each one.
spec fn is_near(part: Int, count: Int, shares: [Share]) -> Bool {
  rounding = shares.size * (all_parts - 1)
  error = part * all_parts - count * shares.sum(share => share.parts)
  -rounding <= error <= rounding
}
