#!/bin/sh
# Adds the package to a new program, as README.md says to, and releases and runs that program. Its
# release proves parts of the package again for its own distance function, which here has a cache.
set -eu

package=$PWD
work=$(mktemp -d)
trap 'rm -rf "$work"' EXIT
cd "$work"
stet new importer tool empty
cd importer
stet add "$package" local/holes

rm -f src/main.tests
cat > src/main.stet <<'STET'
import local/holes { Limits }

fn main() {
  limits = Limits { max_scale: 10.0, max_simplices: 1_000 }
  var sizes = Map<Text, Int>()
  barcode = holes.find(["ox", "cat", "horse"], (a, b) => {
    first = sizes.get_or_insert_by(a, () => a.char_count())
    second = sizes.get_or_insert_by(b, () => b.char_count())
    F64((first - second).abs())
  }, limits)

  Console.print("{barcode.count_alive(:cluster, 1.0)} clusters, {sizes.size} words counted")
  for outline in barcode.outlines(barcode.positions_outlasting(1.5)) {
    if outline is :members(items) { Console.print("{items} of {barcode.groups(1.0)}") }
  }

  small = Limits { ..limits, max_simplices: 7, stop_early: true }
  stopped = holes.find([0.0, 1.0, 3.0, 7.0], (a, b) => (a - b).abs(), small)
  Console.print("stopped at {stopped.limits.max_scale}")
}
STET

stet release
test "$(out/main)" = "2 clusters, 3 words counted
[2] of [[0, 1], [2]]
[0, 1, 2] of [[0, 1], [2]]
stopped at 2"
