# The benchmark

To build it and time a row of these tables, run this from the project's top:

    stet build bench/main.stet -o tmp/bench
    tmp/bench sphere --items 200

It prints the answer, and then the processor time and peak memory so far. With `--outline` it prints
both again after outlining. `--help` lists the options, and shapes.stet describes the shapes. The
scripts in test/ and slow/ run it through run.sh, and hold it to the bounds in NOTES.md.

These times are on one core, while the machine's other cores were busy. They can vary by half.

## Data that fits

| Data | Arguments | Simplices | Time | Memory |
|-|-|-:|-:|-:|
| 200 points on a sphere | `sphere --items 200` | 66 million | 3 s | 20 MB |
| 500 points on a sphere | `sphere --items 500` | 2.6 billion | 106 s | 257 MB |
| 1,000 points on a sphere, with no voids | `sphere --items 1000 --max-dimension 2` | 167 million | 7 s | 71 MB |
| 100,000 points in a cube | `cube --items 100000 --max-scale 0.04` | 18 million | 47 s | 305 MB |
| A sparse network of 100,000 people | `network --items 100000 --max-scale 1` | 900,000 | 75 s | 192 MB |
| 20,000 items with random distances, with no voids | `tangle --items 20000 --max-scale 0.0005 --max-dimension 2` | 120,000 | 4 s | 31 MB |
| 300 items with random distances | `tangle --items 300 --max-scale 0.4` | 1.7 million | 13 s | 123 MB |
| 400 items with random distances | `tangle --items 400 --max-scale 0.4` | 4.9 million | 237 s | 556 MB |
| 1,000 unit vectors in 100 dimensions | `vectors --items 1000 --max-scale 1.3276` | 1 million | 386 s | 1.4 GB |

Tetrahedra are never stored, so they cost only time. Measuring the pairs is nearly all of the
network's time. The last three rows have thousands of features alive at once.

## Data that's too large

| Arguments | Refusal | With `--stop-early` | Memory |
|-|-:|-:|-:|
| `hashes --items 2000 --max-simplices 1500000` | 0.3 s | 2 s | 60 MB |
| `cube --items 20000 --max-simplices 100000000` | 18 s | 51 s | 302 MB |
| `hashes --items 20000 --max-simplices 100000000` | 51 s | | 368 MB |

Compared with being refused and asking again, stopping early saves the second measuring.

| Arguments | With `--ask-again` | With `--stop-early` |
|-|-:|-:|
| `cube --items 20000 --max-simplices 200000` | 3.3 s | 1.9 s |
| `cube --items 20000 --max-simplices 1000000` | 4.6 s | 3.4 s |
| `sphere --items 1000 --max-dimension 2 --max-simplices 50000000` | 4.2 s | 3.7 s |

Simplices are counted before any is built. Data that fits is counted too, unless it's far under the
limit, which adds up to about a tenth to its time.

While src/pairs.stet measures, it counts again from time to time, and drops the edges that can no
longer fit. It holds up to twice as many as were left at the last check, or one for every 16
simplices allowed if that's more. So a large size limit with a scale limit that's far too high takes
several counts, as for the 20,000 hashes. It takes the most when later items keep being closer
together than earlier ones, as in the shape `countdown`.

## Outlines

`find` does no extra work for outlines or groups, but a barcode keeps the edges for them, at 56
bytes or more each. The sphere's and the torus's scale limits are just past their voids' deaths,
which is the worst case for outlining a few features.

| Arguments | Outlines | Finding | Outlining | Memory |
|-|-:|-:|-:|-:|
| `sphere --items 300 --max-scale 1.7 --outline 0.5` | 2 | 4.4 s | 3.1 s | 28 MB |
| `torus --items 1000 --max-scale 1.82 --outline 0.5` | 8 | 8.4 s | 8.1 s | 67 MB |
| `cube --items 100000 --max-scale 0.04 --outline 0` | 170,000 | 47 s | 17 s | 585 MB |
| `tangle --items 300 --max-scale 0.4 --outline 0` | 14,000 | 13 s | 23 s | 650 MB |
| `tangle --items 1000 --max-scale 0.09 --outline 0.02` | 26,000 | 6 s | 130 s | 6.7 GB |
