# Notes

## Open questions about the spec
None.

## Rules that must always hold
1. The features are the ones that my data really has, with the right birth and death scales.
2. At every scale, the alternating count of living features, leftovers included, equals the
   alternating count of simplices built.
3. Each example loop, and each outline of a loop or a void, is closed, and uses only what is present
   at its birth. It is never filled in while its feature is alive, and an outline is filled in at
   the death.
4. Living features show different holes: at any scale within the limit, no selection of the living
   loops' outlines, or of the living voids', adds up to something filled in.
5. A feature is marked as open-ended exactly when it's still alive at the scale limit.
6. The noise threshold keeps every feature that's known to outlast it, and no other.
7. Two items share a group exactly when edges present at that scale connect them, and there are as
   many groups as living clusters.
8. I get the whole answer within my limits, with no more simplices than my size limit, or a failure
   that says why. I never get part of one, and good data that's within my limits is never refused.
9. Stopping early only lowers the scale limit, and every rule here goes by the lowered one. Data
   that fits has the same features with it on or off.
10. Each pair is measured only once.

## Other rules
- A feature that would be born and die at the same scale isn't listed, so copies of an item make one
  cluster from the start.
- Clusters with the same death, and open-ended ones, are listed in order of their first members.
- A lifetime is the death less the birth, with ordinary rounding.
- An open-ended feature outlasts the threshold only once it's seen to, even the last cluster. So a
  threshold above the scale limit keeps nothing.
- Counts at a scale past the limit are those at the limit. Below 0, or at NaN, every count is 0 and
  there are no groups.
- Edges of equal length are added in the order of their items' positions. That can decide which
  example cycle or outline a loop or void gets, but never a birth or a death.
- An example cycle has as few edges as any that the loop's own edge closes. Where several are that
  short, it may be any of them.
- If there are more items than `max_simplices`, that's reported before any distance is measured.
  Otherwise item 0's pairs are measured in order, then item 1's, and so on. The first bad distance,
  or failure of my own function, ends the call, even if the data is also too large.
- Stopping early takes no longer than being refused and asking again.
- With no scale limit, 20,000 points in a cube are refused or stop early at 100 million simplices in
  under 1 GB, whatever their order.
- A sparse network's loops and voids take at most three times as long as its edges alone.
- On 300 points of a sphere or 1,000 of a torus, finding the features and outlining the few that
  last takes at most three times as long as finding them alone.
