# Notes

## Open questions
- **Which services?** SPEC.md names none, so this project defines a small JSON API for each. A real
  agency's API would need an adapter.
- **What if a split has no published weights, and estimates were asked for?** Nothing is guessed.
  Its pieces stay together as a group, and the rest of the map is still estimated.
- **Does a piece whose weight is 0 need its source's withheld figure?** It's taken to, since the
  weight is only an estimate. So its total is incomplete.
- **Can a count be negative,** as net additions to housing can? It's refused, because services also
  use numbers such as -1 to mean "withheld".
- **Can land enter or leave the country?** The register can't say so, so a district that appears
  from nowhere or vanishes is refused.

## Rules that must always hold
1. Each area in the table is the same land in every year, and no group is larger than it has to be.
2. A figure goes to the district that had its code on its date, and never to another that had the
   same code earlier or later.
3. Sharing out a count never makes or loses a home: the whole shares add up exactly to their source.
4. A withheld figure never becomes zero. Every total that needs it is marked incomplete.
5. A rate is worked out from the counts in its own row, and never from other rates.
6. Nothing is estimated unless I ask, and every estimate says that it is one.
7. If a service fails, or the services contradict each other, I get an error and no table.
