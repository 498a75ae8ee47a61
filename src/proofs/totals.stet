// What the proofs of `add_up` and `chosen_together` know partway through.
part of totals

// What `is_total_of` says of all the sources, for just one more.
spec fn has_added(before: Total, after: Total, source: Source, shares: [Share], area: Int) -> Bool {
  is_estimate = gives_estimate(source, shares, area)
  rounding = if is_estimate { all_parts - 1 } else { 0 }
  after.known >= before.known
    and -rounding
      <= (after.known - before.known) * all_parts - exact_part(source, shares, area)
      <= rounding
    and unrounded(after) == unrounded(before) + exact_part(source, shares, area)
    and after.estimated_from
      == (if is_estimate {
        before.estimated_from + [source.district]
      } else {
        before.estimated_from
      })
    and after.gaps
      == (if leaves_gap(source, shares, area) { before.gaps + [source] } else { before.gaps })
    and after.has_published_part == (before.has_published_part or gives_count(source, shares, area))
}

// The source has been added to the areas of its first `done` shares, and no other area has changed.
spec fn has_added_up_to(
  before: [Total],
  after: [Total],
  source: Source,
  shares: [Share],
  done: Int,
) -> Bool {
  0 <= done <= shares.size
    and after.size == before.size
    and (every share in shares[..done] {
      area = share.area
      area < after.size and has_added(before[area], after[area], source, shares, area)
    })
    and every area, total in after { reaches(shares[..done], area) or total == before[area] }
}

// What `is_chosen_total` says of all the sources, for just one more.
spec fn has_added_chosen(
  before: Total,
  after: Total,
  source: Source,
  shares: [Share],
  is_chosen: [Bool],
) -> Bool {
  exact = published_amount(source.figure) * chosen_parts(shares, is_chosen)
  pieces = rounded_pieces(source, shares, is_chosen)
  rounding = pieces * (all_parts - 1)
  after.known >= before.known
    and -rounding <= (after.known - before.known) * all_parts - exact <= rounding
    and unrounded(after) == unrounded(before) + exact
    and after.estimated_from
      == (if pieces > 0 {
        before.estimated_from + [source.district]
      } else {
        before.estimated_from
      })
    and after.gaps
      == (if is_chosen_gap(source, shares, is_chosen) {
        before.gaps + [source]
      } else {
        before.gaps
      })
}

// They're positions in the list, in order. If there's one for each share, none is skipped.
spec fn are_positions_in(positions: [Size], shares: [Share]) -> Bool {
  positions.size <= shares.size
    and (every i in positions { i < shares.size })
    and if positions.size == shares.size {
      every k, i in positions { i == k }
    }
}

// Some of a count's pieces are what their shares of it come to, but for rounding each one. All of
// them are the count.
proof fn chosen_pieces_add_up(shares: [Share], pieces: [Int], chosen: [Size], count: Int) {
  require pieces.size == shares.size and are_positions_in(chosen, shares)
  require every i, piece in pieces {
    piece >= 0 and -all_parts < piece * all_parts - count * shares[i].parts < all_parts
  }

  spec piece = chosen.sum(i => pieces[i])
  spec error = piece * all_parts - count * chosen.sum(i => shares[i].parts)
  claim piece >= 0 and -chosen.size * (all_parts - 1) <= error <= chosen.size * (all_parts - 1)
  claim if chosen.size == shares.size { piece == pieces.sum() }

  decreases chosen.size

  if chosen.size > 0 {
    chosen_pieces_add_up(shares, pieces, chosen[..chosen.size - 1], count)
  }
}
