# Notes

## Open questions about the spec
None.

## Rules that must always hold
1. The features are the ones that my data really has, with the right birth and death scales.
2. At every scale, the alternating count of living features, leftovers included, equals the
   alternating count of simplices built.
3. Each example loop is closed, and uses only edges present at its birth. It goes around a real hole
   for as long as its loop is alive.
4. A feature is marked as open-ended exactly when it's still alive at the scale limit.
5. The noise threshold keeps every feature that's known to outlast it, and no other.
6. I get the whole answer within my limits, or a failure that says why. I never get part of one,
   and good data that's within my limits is never refused.
7. A loop's or void's outline is closed, and uses only what is present at its birth. It is never
   filled in while the feature is alive, and is filled in at its death.
8. Living features show different holes: at any scale within the limit, no selection of the living
   loops' outlines, or of the living voids', adds up to something filled in.
9. Two items share a group exactly when edges present at that scale connect them, and there are as
   many groups as living clusters.
10. A barcode never has more simplices than my size limit.
11. Each pair is measured only once, even when it stops early.
12. Data that fits has the same features with stopping early on or off, and programs that don't turn
    it on work unchanged, and are no slower.

## Other rules
- Leftovers are the alternating count's last term. They're counted, and not listed as features.
- Size is the number of simplices. Outlines and groups don't count against it.
- With `stop_early`, data that's too large gets the whole barcode up to the longest edge at whose
  length it still fits, or up to 0 if there's no such edge. That's the barcode's scale limit, and
  the one that every rule here goes by. Its other limits are those that were given.
- When stopping early, edges of equal length are added together or not at all. Items at 0, 1 and 2
  with a size limit of 4 get a scale limit of 0, and not 1.
- Data that's too large at scale 0 is refused, even when stopping early.
- A refusal costs about what it takes to measure the pairs and count up to the size limit. Stopping
  early costs about that plus asking for the scale that it reaches, and takes no longer than being
  refused and asking again. The size limit doesn't bound the time of data that fits.
- With no scale limit, 20,000 points in a cube are refused or stop early at 100 million simplices in
  under 1 GB, whatever their order.
- A sparse network's loops and voids take at most three times as long as its edges alone.
- An open-ended feature outlasts the threshold only once it's seen to, even the last cluster. So a
  threshold above `max_scale` keeps nothing.
- An example cycle is one ring, and may outlive its loop. It has as few edges as any that the loop's
  own edge closes. Where several are that short, it may be any of them.
- A lifetime is the death less the birth, with ordinary rounding.
- Edges of equal length are added in the order of their items' positions. That can decide which
  example cycle or outline a loop or void gets, but never a birth or a death.
- A feature that would be born and die at the same scale isn't listed, so copies of an item make one
  cluster from the start.
- Counts and groups at a scale past the limit are those at the limit. Below 0, or at NaN, there are
  no groups.
- If there are more items than `max_simplices`, that's reported before any distance is measured.
  Otherwise a bad distance is reported first, even if the data is also too large.
- Each feature has its own outline, which is the same whichever others are picked.
- A cluster's outline is its members: those connected at the scale limit if it's open-ended, and
  otherwise by edges strictly shorter than its death. Where several merge at one scale, the one with
  the most members lives on, or on a tie the one with the earliest item. Clusters with the same
  death, and open-ended ones, are listed in order of their first members.
- A loop's outline is one or more rings, with no edge used twice. It's just the example cycle if the
  loop is open-ended, or that cycle is filled in at its death.
- A void's outline is a shell of triangles, in ascending order with no repeats.
- Outlines and groups measure no pair again, and don't slow a program that doesn't ask for them. On
  300 points of a sphere or 1,000 of a torus, finding the features and outlining the few that last
  takes at most three times as long as finding them alone.
