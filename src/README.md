# How the package works

## A call of `find`
1. `find`, in holes.stet, makes a `Budget` (budget.stet) of the limits and the number of items.
2. pairs.stet measures every pair, and keeps the edges that are near enough. It has tally.stet count
   their simplices, and returns a refusal with the edges if they don't fit.
3. On a refusal, `find` fails, or `stop_early` keeps the shorter edges and lowers the scale limit.
4. The edges become a `Graph` (graph.stet), and sweep.stet adds them shortest first. complex.stet
   builds each edge's triangles and tetrahedra, matrix.stet reduces their columns, and ledger.stet
   records which features they start and end.
5. `barcode_of` sorts the features, and cycles.stet finds an example cycle for each loop.

## Later calls
Groups and clusters' members come from clusters.stet. For a loop's or a void's outline,
outlines.stet has replay.stet build the simplices again, and then rings.stet or shells.stet puts it
together.

budget.stet and outlines.stet import `Limits` and `Feature` from holes.stet. Don't move those or
`Kind` out of that file: a program that has saved one of them would no longer build.

## What's never run
rips.stet, cliques.stet, chains.stet, fence.stet and paths.stet have only spec functions and lemmas.
The first says what the data's own simplices, groups and holes are, and the others support it. Keep
them apart from the code that they check, however alike they look. The files in proofs/, here and at
the project's top, are never run either, and nor is proved.stet.

## Tests
A module's own tests are beside it. Those in tests/ use only the public calls, and share the data,
helpers and checks in tests/support/. Its model.tests and textbook.tests work out the same answers
in two slow ways, and must call nothing of the package's.

The scripts in test/ check the costs, and that other programs can use the package. `sh .ci/run` runs
them with the proofs and the tests. Run the longer ones in slow/ by hand, from the project's top.
[bench/README.md](../bench/README.md) says how to time a change.
