# Notes

## Open questions about the spec
- **Clusters, loops and voids alone can't balance the alternating count.** Five items that are all
  joined make 5 - 10 + 10 - 5 = 0, yet have one cluster, no loop and no void. The fifth tetrahedron
  fills nothing, and starts a feature of dimension 3 that only a simplex of five items could end.
  Such *leftovers* are counted at every scale, so the rule holds exactly. They aren't listed as
  features, since there are millions and they come from where the building stops, not from the data.
- **What is the limit on "size"?** It's taken as the number of simplices. The other reading, the
  largest simplex to build, is offered too. Going over the number fails, and doesn't cut the answer
  short.
- **Does an open-ended feature always outlast the noise threshold?** Here it only does once it has
  been seen to, since one that's born just under the scale limit may well be noise. So a threshold
  above `max_scale` keeps nothing, not even the one cluster that can never die.
- **Must a loop's example cycle be filled in when that loop dies?** The spec asks only that it's
  closed and present at the birth, so it's the shortest ring that the birth's edge closes. Say that
  an edge of length 2 splits a ring of seven into a square and a pentagon, which are filled at 9 and
  at 3. The loop from 2 to 3 is then shown by the square. The alternative is a cycle that's filled
  at the death, but that can need several separate rings, so `cycle` would become a list of them.
- **Should a lifetime be compared with the noise threshold exactly?** It's the death less the birth,
  as floats subtract, so one within a rounding of the threshold may fall on either side. With a
  threshold of 0.4 - 0.1, a loop from 0.1 to 0.4000000000000001 is kept at a scale limit of 0.4, and
  dropped at a larger one. An exact comparison would mend that, but would have a loop from 0.3 to
  0.8 outlast 0.5.

## Rules that must always hold
1. The features are the ones that my data really has, with the right birth and death scales.
2. At every scale, the alternating count of living features, leftovers included, equals the
   alternating count of simplices built.
3. Each example loop is closed, and uses only edges present at its birth. It goes around a real hole
   for as long as its loop is alive.
4. A feature is marked as open-ended exactly when it's still alive at the scale limit.
5. The noise threshold keeps every feature that's known to outlast it, and no other.
6. I get the whole answer within my limits, or a failure that says why. I never get part of one,
   and good data that's within my limits is never refused.

## Other rules
- Edges of equal length are added in the order of their items' positions. That can decide which
  example cycle a loop gets, but never a birth or a death.
- A feature that would be born and die at the same scale isn't listed, so copies of an item make one
  cluster from the start.
- Counts at a scale past the limit are those at the limit.
- If there are more items than `max_simplices`, that's reported before any distance is measured.
  Otherwise a bad distance is reported first, even if the data is also too large.
