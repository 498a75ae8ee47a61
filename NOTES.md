# Notes

## Rules that must always hold
1. Each area in the table is the same land in every year, and no group is larger than it has to be.
2. A figure goes to the district that had its code on its date, and never to another that had the
   same code earlier or later.
3. Counts add up exactly. The whole shares of a count add up to their source, and a period's counts
   add up to its years'.
4. A figure that's withheld, or has a flag that the program doesn't know, never becomes zero or any
   other number in a count, a rate, `change` or `percent`, even with `--withheld-max`. Every total
   that needs a withheld figure is marked incomplete.
5. Every rate and change is worked out from the counts in its own row, and never from other rates.
6. Nothing is estimated unless the user asks, no weight is guessed, and every estimate says that it
   is one.
7. If a service fails, or the services contradict each other, the user gets an error and no table.
8. A split's weights are accepted just when rounding explains their total, and that total isn't 0.
9. A code that changes its name between the dates used, with no change recorded, never passes in
   silence. Names are checked in every calendar year, from the earliest date used to the latest.
10. Had the unpublished counts been published, within the user's limit, `change` would lie from
    `change_low` to `change_high`, and any direction but `unknown` would be the same. Such a
    direction is also true of the periods' second counts, whose shares are added up before they're
    rounded.
11. Each row that `--only` keeps is exactly as it is without `--only`, and in the same order.

## Other rules

### Options
- `--scale` and `--withheld-max` are from 1 to 4294967295.
- Several `--only` lists are joined in order. Of any other repeated option, the last is used.
- If a pipe's reader stops early, as `head` does, the run ends quietly with 141.

### Reading the services
- Up to four calls are made at once. Each is tried up to three times, for 30 seconds each.
- Up to 100 pages in a row may have no new rows. An empty `next` is a token like any other.
- A redirect (301, 302, 303, 307 or 308) isn't followed. The run exits with 3, and says whether to
  check `STATISTICS_URL` or `GEOGRAPHY_URL`.
- A figure that's marked as withheld is withheld, whatever stands in for its count. Any other
  negative count is refused, with exit 3.
- A figure's unknown field is refused with exit 3 whatever its value, even `false` or `null`, and even
  if there's no count. The message names the code and the field, or the first of several. Unknown
  fields anywhere else are ignored, and `"withheld": null` is refused.
- A figure that has the same field twice is refused with exit 3, even if it's withheld.
- A figure with no count is unpublished. A whole year that the service doesn't have, or for which it
  lists no figures, is an error.
- Land can't enter or leave the country. A district that appears from nowhere or vanishes is
  refused, with exit 1.
- A split's weights may miss 1 by half a unit in each one's last decimal place, added up. Places are
  counted after rounding to nine and dropping trailing zeros, and are taken to be from two to six. So
  0, 1, 0.5 and 0.13 each allow 0.005, and 0.612 allows 0.0005.

### Areas and estimates
- Any transfer of land ties two districts into a group, even if its weight is 0.
- Weights only lead forward in time. Changes after `--map-date` are grouped, even with `--estimate`.
- A split whose pieces rejoin goes whole to that district even if it has weights. They're still
  checked, but aren't used. Every piece has to get there, even one of weight 0. It isn't enough for
  the pieces to be shared among the same districts by the same weights.
- Weights are rounded to nine places, and multiplied along a chain of changes to 18. A count is
  rounded once, at the end, and if remainders are equal to 18 places, the earlier area's goes up.
- A piece of weight 0 needs its source's withheld figure, so its total is incomplete.

### The table
- A rate has two places, and a half rounds up. A base of 0 gives a blank rate and a footnote.
- Areas are in order of their lowest codes, and a group's id is made from that code.
- A district that was renamed has its name of the map's date. One that isn't on the map has its name
  of the latest date that the figures use while it existed.
- A name or a footnote lists up to four districts. Of more, it lists three and counts the rest.
- A cell that a spreadsheet would run as a formula gets a `'` in front.

### Warnings
- The lists for the ends of skipped years have no say in the table's areas, names or date, but a
  failed call for one still exits with 3.
- On each two neighboring dates that are checked, a code gets a warning if its names differ at all,
  and no change leaves it after the first date and through the second. A change to itself counts.
- Each warning is given once, on one line, in order of code and then of date.
- In a warning, line breaks and other characters that a terminal would act on are escaped, as in
  `\x0a`. Tabs are kept, and no name is cut short.
- After the table and any warnings are written, a line on standard error gives the map's date.

### With `--compare`
- The figures for the years between the periods aren't fetched, and have no say in the areas or the
  map's date.
- `change`, `percent`, `change_low` and `change_high` are rounded once, to two places, and a half
  goes away from zero. A negative has no `'` and no quotes, and there's no `-0.00`.
- `percent` is blank for a rate before that's exactly 0, and not for one that only rounds to 0.00.
- A second count's half goes up. Shares have 18 places, so three sixths can fall just short of a
  half, and a sum that's within a trillionth of one is taken to be one.
- A row allows for all of `--withheld-max` once for each withheld count that it needs, whatever its
  share, in each year. Its footnote gives the limit if its low or high rests on it.
- A footnote has a group's sentence, then the yearly ones, then any about a 0, and then the limit.
  Yearly sentences that first appear in the same year are in the order of that year's own footnote.
- A footnote mentions a period's base of 0, or a rate before of 0, even if the cell would have been
  blank anyway. It doesn't mention a single year's base of 0, since that costs the period nothing.
- The rows that `--total` adds have no group's sentence, and list no districts.

### With `--only`
- A group's rows are kept if any of its districts is chosen. With `--by-district`, only the chosen
  districts' own rows are. The codes' order doesn't matter, and a repeated one counts once.
- A split district makes `chosen districts` an estimate if any piece is left out, even one of
  weight 0.
- If its groups have districts that weren't chosen, the footnote of `chosen districts` begins as in
  "Also includes West Vale (D5), to cover the same land every year."
- A list can't have an empty code or a space, and any character below a space counts as one.
- An unknown code exits with 2, and the first in the list as it was typed is named. Codes are looked
  up once the register has passed its checks, so a failed service or a broken register is reported
  first.
