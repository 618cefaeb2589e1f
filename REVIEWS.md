# Reviews

## 2027-01-08, of 118d484

One bug, which is about time and memory. I saw no wrong answer and no panic.

### Bug: finding that data is too large can take minutes and gigabytes, where seconds would do

**Input.** 2,000 hashes of 64 bits, whose distance is the number of bits that differ.

```stet
var rng = random.new(1)
hashes = List.filled_by(2000, _ => List.filled_by(64, _ => Int(rng.below(2))))
limits = Limits { max_scale: 64.0, max_simplices: 2_000_000, stop_early: true }
barcode = holes.find(hashes, (a, b) => {
  var differing = 0
  for i in 0..64 { differing += Int(a[i] != b[i]) }
  F64(differing)
}, limits)
```

**Right answer.** The barcode up to scale 25, in a few seconds. The data has 838,499 simplices at 25
and 4,335,626 at 26, so every size limit between those has that same answer. The package finds it in
1.5 s when it's asked for scale 25, and plain Python counts the simplices at 26 in 2 s.

**What it did.**

| `max_scale` | `max_simplices` | `stop_early` | Answer | Time | Memory |
|-:|-:|-|-|-:|-:|
| 25 | 2 million | off | the barcode up to 25 | 1.5 s | 57 MB |
| 64 | 1 million | on | the same | 2.8 s | 186 MB |
| 64 | 1.5 million | on | the same | 124 s | 3.3 GB |
| 64 | 2 million | on | none when I ended it | over 9 minutes | 4.3 GB |
| 64 | 1.5 million | off | `TooLarge` at 26 | 119 s | 3.3 GB |

Ratings do it too. Take 1,000 items, with `rng = random.new(1)` and a table of 1,000 rows of 1,000
draws of `1 + rng.below(5)`, where the distance is `table[a][b]`. With a scale limit of 5 and a size
limit of 1 million, stopping early takes 2 minutes and 1.2 GB to return just the 1,000 items at scale
0. Asking for scale 0 takes 2 ms. The refusal, with the choice off, takes 2 minutes as well.

README.md does call random distances the hard case, and the ticket's bound is met, since being refused
is as slow. But here the answer itself is cheap, and the user set the limit to cap what a call costs.

### For the owner to decide

README.md or NOTES.md names each of these. I tried them, and they behave as written there.

1. **With ties, stopping early can give no edges at all.** The ticket says to stop before the first
   edge that doesn't fit, but all edges of that length are left out (NOTES.md, question 1). A grid of
   100 by 100 with a size limit of 29,000 has room for 19,000 of its 19,800 shortest edges. It gets a
   scale limit of 0, and 10,000 clusters. I'd keep this, since part of a scale would show false holes.
2. **Copies of an item can get data refused even with `stop_early`** (question 2), which the ticket
   asks for only when there are too many items. 1,000 items on a line, of which 80 are at one place,
   are refused at scale 0 with a size limit of 1 million. Repeated rows are common in real data.
3. **The size limit doesn't bound the time, even for the simplices that are kept.** 1,000 random unit
   vectors in 100 dimensions took 7 minutes and 1.3 GB to stop early at 5 million simplices. With
   3,000 it held 8.8 GB when I ended it after 100 s. 2,000 points in a cube of 10 dimensions take 2 s
   at that limit. README.md warns of "random distances", which someone with vectors may not think
   that they have.
4. **After stopping early, a noise threshold can keep nothing,** not even a cluster, since the caller
   chose it without knowing the scale limit. Items at 0, 1, 3 and 7, with a size limit of 7, stop at
   2, and nothing outlasts 2.5. That follows from the ticket, and from a rule that's already settled.

### What I tried

- 20,000 data sets of up to 26 items, through a program that imports the package, against my own
  textbook reduction. They had many ties, copies, rings, spheres, grids, and distances of -0,
  subnormal size, the largest float and infinity. I varied every limit, with size limits at and just
  under the exact count. Births, deaths, order, counts, leftovers, refusals, the scale reached,
  thresholds, groups and the number of distances measured all agreed. Every cycle and outline met its
  rules, and each outline was the same alone as with the others.
- Negative and NaN distances past the place where it stops, and a lifetime within a rounding of the
  threshold.
- The time and memory of about 45 larger sets, of up to 30,000 items: grids, boxes and tubes both in
  order and shuffled, rings, spheres, a torus, networks, bit strings, vectors, and equal distances.
  Apart from those above, each took under 30 s, but for one with 1.7 billion simplices, at 50 s.

## 2027-01-08, a second review, of 91e12a5

One more bug, which is about time. I saw no wrong answer and no panic. The code hasn't changed since
the review above, so its bug still stands.

### Bug: a large sparse network takes minutes, where seconds would do

**Input.** 100,000 people, each of whom knows up to 8 who joined earlier. Two who know each other are
1 apart, and all others are infinitely far apart. That makes 903,450 simplices, so it fits.

```stet
var rng = random.new(1)
n = 100_000
knows = List.filled_by(n, b => List.filled_by(min(b, 8), _ => rng.below(b)))
limits = Limits { max_scale: 1.0, max_simplices: 1_000_000 }
barcode = holes.find(List.filled_by(n, i => i), (a, b) => {
  if knows[b].has(a) { 1.0 } else { F64.infinity() }
}, limits)
```

**Right answer.** 696,258 loops, whose cycles have at most 7 edges each, in not much more than the
43 s that it takes to measure the pairs. Given the links, plain Python finds as many loops, with
cycles of the same total length, in 79 s. A few lines of C++ find a shortest cycle for every edge
that closes one in 7 s.

**What it did.** It gave that answer after 9.5 minutes. Twice the people take four times as long.

| People | Simplices | Time | With `max_dimension: 1` |
|-:|-:|-:|-:|
| 25,000 | 228,000 | 37 s | |
| 50,000 | 453,000 | 134 s | 15 s |
| 100,000 | 903,000 | 571 s | 43 s |

A network of 30,000 with a few popular members, and a different length for each link, took 93 s for
279,000 simplices. Meshes, roads and images of 40,000 items took 3 s.

README.md does say that 20,000 items with random distances take 31 s. But someone with a network of
friends or citations has just one distance, and the same table has 100,000 points, with 20 times the
simplices, at 35 s. No limit avoids the wait and still gives the loops.

### For the owner to decide

1. **Stopping early with no scale limit can take 35 times the memory that its answer needs.** That's
   the ticket's own case: 20,000 items, and no idea of the scale. Take that many random points in a
   unit cube, and a size limit of 100 million. All three of these give a barcode up to 0.1039.

   | `max_scale` | `stop_early` | Time | Memory |
   |-:|-|-:|-:|
   | infinite | on | 77 s | 9.5 GB |
   | 0.15 | on | 49 s | 368 MB |
   | the scale that it reaches | off | 26 s | 267 MB |

   README.md gives the cost, at about 100 bytes for each simplex allowed, but under "Speed" and not
   under "Stopping early". Its table also has 2.6 billion simplices in 244 MB, so a user may well
   think that a limit of 100 million is modest, and then run out of memory on a laptop.

### What I tried

- 3,845 data sets of 27 to 220 items, which is past the 26 of the review above, against my own
  textbook reduction. They were hubs with over 64 triangles on an edge, near-multipartite data,
  rings, spheres in 3 to 5 dimensions, copies, bit strings, porous grids and Klein bottles, with and
  without ties, and about 4 in 10 stopped early. Births, deaths, order, counts, the scale reached and
  clusters' members all agreed. Each of 520,000 outlines was closed, present at its birth and filled
  in just at its death, and living ones showed different holes at the scales that I sampled.
- The time of outlines on about 45 sets of up to 64,000 items: shells, pipes, foams, tori, grey
  images and volumes, a Lorenz attractor, clouds in up to 50 dimensions, ratings and networks.
  Outlining always took less time than finding. I ended two runs after 2 minutes, while they were
  still finding: a solid grid, in order and shuffled, with billions of tetrahedra.
- A released program that imports the package. README.md's three examples print what it shows. Also
  fine: items of a `unique` type, a distance function that prints, fails or calls `find` itself, no
  items, a scale of -0, the largest size limit, a position picked twice, and outlines from several
  tasks at once.
- I didn't try a build for JavaScript or another language.
