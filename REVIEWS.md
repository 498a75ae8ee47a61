# Reviews

## 2027-01-08, at 086820c
**No bug found.** All of this was tried on the built program:
- 3,000 random histories of merges, splits, reused codes and withheld figures, with every option that
  shapes the table, against a separate model in exact fractions. Every area, number, direction and
  status matched, and each row that `--only` kept was unchanged.
- Options at and past their limits, counts up to 2^63, odd JSON, replies either side of 16 MB, and
  names, codes, series and page tokens with quotes, line breaks, formulas or non-ASCII letters.
- Services that stall, drop calls, cut replies short, fail every call once or limit the call rate.
- `--out` through a link, with a write that fails partway, and from eight runs at once.
- Ten years of 240,000 districts (about 20 s), 100 years of 10,000 (12 s), and 36,000 that all trade
  land with four neighbors every year (30 s with `--estimate`). None took over 1.4 GB.

### For the owner to decide
These follow README.md and NOTES.md, but could mislead a reader. Each exits with 0. Worst first:

1. **`--compare` can lose the warning of an unrecorded swap.** Ash (A) builds 100 homes a year and
   Birch (B) builds 10, each for 10,000 people. The register has A to A and B to B in 2017, and lacks
   their swap of codes in 2020. `--from 2015 --to 2024` warns of both codes. With `--compare 2` there's
   no warning, and Birch is `down` 90% and Ash `up` 900%, both `exact`, though neither changed. Any
   change that leaves a code between the periods hides its new name. Should names be checked in
   those years too?
2. **A lost piece can pass as `exact`.** Ash splits into 20 pieces of 0.05, and the register lacks
   the one that went to Birch, though it has Birch's change to itself. The other 19 add up to 0.95,
   which passes as rounding. Birch is `up` 900% from the land it gained, with no footnote or warning.
   A piece of any size can be lost if the rest has no weight. Should a total that isn't 1 get a
   warning?
3. **An estimate gets a range of no width, and a firm direction.** Ash has 100 homes, and splits
   0.5 to East and 0.5 to West, which then have 90 and 10, on 10,000 people each. With `--estimate`,
   East is `up` by 4.00 to 4.00 and West is `down`, even if they had 90 and 10 all along. The rows
   say `estimated`, but a map colored by `direction` won't. With a withheld count too, only the
   footnote says so.
4. **`chosen districts` can be more than was chosen.** In the demo, `--from 2015 --to 2024
   --compare 2 --total --by-district --only D1` shows only East Vale, but the total has West Vale
   too. The footnote says so. This is the open question in NOTES.md.
5. **A second `--only` silently replaces the first.** `--only D1 --only D2` keeps just D2, so a
   patch's total would leave out D1. Should the lists be joined, or refused?
