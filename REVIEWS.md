# Reviews

## 2027-01-08, at 086820c
**No bug found.** All of this was tried on the built program:
- 3,000 random histories of merges, splits, reused codes and withheld figures, with every option that
  shapes the table, against a separate model in exact fractions. Every area, number, direction and
  status matched, and each row that `--only` kept was unchanged.
- Options at and past their limits, counts up to 2^63, odd JSON, replies either side of 16 MB, and
  names, codes, series and page tokens with quotes, line breaks, formulas or non-ASCII letters.
- Services that stall, drop calls, cut replies short, fail every call once or limit the call rate.
- `--out` through a link, with a write that fails partway, and from eight runs at once.
- Ten years of 240,000 districts (about 20 s), 100 years of 10,000 (12 s), and 36,000 that all trade
  land with four neighbors every year (30 s with `--estimate`). None took over 1.4 GB.

### For the owner to decide
These follow README.md and NOTES.md, but could mislead a reader. Each exits with 0. Worst first:

1. **`--compare` can lose the warning of an unrecorded swap.** Ash (A) builds 100 homes a year and
   Birch (B) builds 10, each for 10,000 people. The register has A to A and B to B in 2017, and lacks
   their swap of codes in 2020. `--from 2015 --to 2024` warns of both codes. With `--compare 2` there's
   no warning, and Birch is `down` 90% and Ash `up` 900%, both `exact`, though neither changed. Any
   change that leaves a code between the periods hides its new name. Should names be checked in
   those years too?
2. **A lost piece can pass as `exact`.** Ash splits into 20 pieces of 0.05, and the register lacks
   the one that went to Birch, though it has Birch's change to itself. The other 19 add up to 0.95,
   which passes as rounding. Birch is `up` 900% from the land it gained, with no footnote or warning.
   A piece of any size can be lost if the rest has no weight. Should a total that isn't 1 get a
   warning?
3. **An estimate gets a range of no width, and a firm direction.** Ash has 100 homes, and splits
   0.5 to East and 0.5 to West, which then have 90 and 10, on 10,000 people each. With `--estimate`,
   East is `up` by 4.00 to 4.00 and West is `down`, even if they had 90 and 10 all along. The rows
   say `estimated`, but a map colored by `direction` won't. With a withheld count too, only the
   footnote says so.
4. **`chosen districts` can be more than was chosen.** In the demo, `--from 2015 --to 2024
   --compare 2 --total --by-district --only D1` shows only East Vale, but the total has West Vale
   too. The footnote says so. This is the open question in NOTES.md.
5. **A second `--only` silently replaces the first.** `--only D1 --only D2` keeps just D2, so a
   patch's total would leave out D1. Should the lists be joined, or refused?

## 2027-01-08, at f27ab2a
**No bug found.** This review looked where the one above didn't, on the built program:
- Addresses with a path, a key or a password, and HTTPS with good and bad certificates. Replies that
  are gzipped, chunked, redirected or not UTF-8, kept-alive connections that close, and `Retry-After`.
  Each gave the right table, or an error and none. No error showed the key or the password.
- `--out` to a named pipe, a folder, a dangling or looping link, a hard link and a private file, and
  a full or closed standard output. Four signals, each during fetching and saving, left the old file.
- 36,000 warnings to a reader that stalls for 15 s. None was lost.
- Map dates on both sides of each change in the demo, and long before and after its figures.
- Up to 295,000 changes spread over every day of nine years (6 s, 1.2 GB), a split into 100,000
  pieces, 3,000 districts that merge and split again, and a comparison of 2,000 years.

### For the owner to decide
The five above still stand. These are new, and each exits with 0. Worst first:

1. **Rounding small shares can pile up, and make a rise from nothing.** Ten districts each build 40
   homes a year for 10,000 people, and in 2020 each gives 0.01 of itself to Newtown, which then builds
   4 a year for 1,000 people. By the weights, its rate was 4.00 all along. With `--from 2015 --to 2024
   --estimate --compare 5`, it has 0 homes before in place of 20, and is `up` from 0.00 to 4.00,
   since all fifty shares of 0.4 round down. Likewise, if 20 districts with one home each merge, and
   then split 0.51 to 0.49, one piece gets all 20. That follows the rule that each source is rounded by
   itself, and the rows say `estimated`. But README.md's "the pieces of a split get about the same
   rate" isn't true here. Should a footnote say when rounding could be much of a count?
2. **A withheld figure under any other flag becomes zero.** `{"code": "A", "count": 0, "suppressed":
   true}`, or the same with `"Withheld"`, is read as a published 0. After a year of 100 homes, the row
   is `down` 100% and `exact`, with no warning. That reply is outside README.md's contract, but one
   slip in an adapter would send it. Should a field that the program doesn't know be refused?
3. **A service that ignores `year` passes.** If it sends the demo's 2024 figures for every year, even
   with `"year": 2024` in each reply, `--compare 3` calls every district `same` and `exact`. Should
   a reply have to name its year, or identical years get a warning?
4. **A swap between two districts of the same name passes,** as README.md says. Two Newtons that
   build 100 and 10 homes, and swap codes unrecorded, are `down` 90% and `up` 900%, both `exact`.

Smaller things, none of which gives a wrong table:
- If every call fails once and then works, retries stop after about 20 s, and the run exits with 3.
- A last page with `"next": ""`, a figure with `"withheld": null` and any redirect each exit with 3.
  The message for a redirect tells the user to set `Request.max_redirects`, which they can't.
- Ctrl-C during a save leaves a hidden file, ending in `.saving~`, beside the old table.
