# Reviews

## 2027-01-08, of 118d484

One bug, which is about time and memory. I saw no wrong answer and no panic.

### Bug: finding that data is too large can take minutes and gigabytes, where seconds would do

**Input.** 2,000 hashes of 64 bits, whose distance is the number of bits that differ.

```stet
var rng = random.new(1)
hashes = List.filled_by(2000, _ => List.filled_by(64, _ => Int(rng.below(2))))
limits = Limits { max_scale: 64.0, max_simplices: 2_000_000, stop_early: true }
barcode = holes.find(hashes, (a, b) => {
  var differing = 0
  for i in 0..64 { differing += Int(a[i] != b[i]) }
  F64(differing)
}, limits)
```

**Right answer.** The barcode up to scale 25, in a few seconds. The data has 838,499 simplices at 25
and 4,335,626 at 26, so every size limit between those has that same answer. The package finds it in
1.5 s when it's asked for scale 25, and plain Python counts the simplices at 26 in 2 s.

**What it did.**

| `max_scale` | `max_simplices` | `stop_early` | Answer | Time | Memory |
|-:|-:|-|-|-:|-:|
| 25 | 2 million | off | the barcode up to 25 | 1.5 s | 57 MB |
| 64 | 1 million | on | the same | 2.8 s | 186 MB |
| 64 | 1.5 million | on | the same | 124 s | 3.3 GB |
| 64 | 2 million | on | none when I ended it | over 9 minutes | 4.3 GB |
| 64 | 1.5 million | off | `TooLarge` at 26 | 119 s | 3.3 GB |

Ratings do it too. Take 1,000 items, with `rng = random.new(1)` and a table of 1,000 rows of 1,000
draws of `1 + rng.below(5)`, where the distance is `table[a][b]`. With a scale limit of 5 and a size
limit of 1 million, stopping early takes 2 minutes and 1.2 GB to return just the 1,000 items at scale
0. Asking for scale 0 takes 2 ms. The refusal, with the choice off, takes 2 minutes as well.

README.md does call random distances the hard case, and the ticket's bound is met, since being refused
is as slow. But here the answer itself is cheap, and the user set the limit to cap what a call costs.

### For the owner to decide

README.md or NOTES.md names each of these. I tried them, and they behave as written there.

1. **With ties, stopping early can give no edges at all.** The ticket says to stop before the first
   edge that doesn't fit, but all edges of that length are left out (NOTES.md, question 1). A grid of
   100 by 100 with a size limit of 29,000 has room for 19,000 of its 19,800 shortest edges. It gets a
   scale limit of 0, and 10,000 clusters. I'd keep this, since part of a scale would show false holes.
2. **Copies of an item can get data refused even with `stop_early`** (question 2), which the ticket
   asks for only when there are too many items. 1,000 items on a line, of which 80 are at one place,
   are refused at scale 0 with a size limit of 1 million. Repeated rows are common in real data.
3. **The size limit doesn't bound the time, even for the simplices that are kept.** 1,000 random unit
   vectors in 100 dimensions took 7 minutes and 1.3 GB to stop early at 5 million simplices. With
   3,000 it held 8.8 GB when I ended it after 100 s. 2,000 points in a cube of 10 dimensions take 2 s
   at that limit. README.md warns of "random distances", which someone with vectors may not think
   that they have.
4. **After stopping early, a noise threshold can keep nothing,** not even a cluster, since the caller
   chose it without knowing the scale limit. Items at 0, 1, 3 and 7, with a size limit of 7, stop at
   2, and nothing outlasts 2.5. That follows from the ticket, and from a rule that's already settled.

### What I tried

- 20,000 data sets of up to 26 items, through a program that imports the package, against my own
  textbook reduction. They had many ties, copies, rings, spheres, grids, and distances of -0,
  subnormal size, the largest float and infinity. I varied every limit, with size limits at and just
  under the exact count. Births, deaths, order, counts, leftovers, refusals, the scale reached,
  thresholds, groups and the number of distances measured all agreed. Every cycle and outline met its
  rules, and each outline was the same alone as with the others.
- Negative and NaN distances past the place where it stops, and a lifetime within a rounding of the
  threshold.
- The time and memory of about 45 larger sets, of up to 30,000 items: grids, boxes and tubes both in
  order and shuffled, rings, spheres, a torus, networks, bit strings, vectors, and equal distances.
  Apart from those above, each took under 30 s, but for one with 1.7 billion simplices, at 50 s.
