// Checks the outlines of loops and voids against their rules, with the textbook's list of
// simplices.

import bitset { BitSet }
import holes { Barcode, Feature, Kind, Outline }
import ./calls { every_outline }
import ./textbook { Simplex }

// A chain has the positions of some simplices in the textbook's list.
data Hole { feature: Feature, outline: Outline, chain: BitSet }

// Chains of which none is a sum of others. Each is kept under its last simplex.
type Basis = Map<Size, BitSet>

pub fn check_outlines(simplices: [List<Simplex>], barcode: Barcode) {
  outlines = every_outline(barcode)
  for kind in Kind.all[1..barcode.limits.max_dimension] {
    rows = simplices[kind.dimension]
    var row_of = Map<List<Size>, Size>(), shown = List<Hole>()
    for row, simplex in rows { row_of[simplex.items] = row }
    for position, feature in barcode.features {
      if feature.kind != kind { continue }
      outline = outlines[position]
      chain = chain_of(pieces_of(outline), row_of)
      expect is_closed(pieces_of(outline))
      expect chain.list().all(row => rows[row].scale <= feature.birth)
      shown.push(Hole { feature, outline, chain })
    }

    check_lives(shown, simplices[kind.dimension + 1], row_of, barcode.limits.max_scale)
  }

  // An outline doesn't depend on what else is picked.
  for position in 0..outlines.size by 1 + outlines.size / 12 {
    expect barcode.outlines([position]) == [outlines[position]]
  }
}

// As the scale grows, more is filled in. So living holes are hardest to tell apart just before a
// death, and at the limit.
fn check_lives(shown: [Hole], fillers: [Simplex], row_of: Map<List<Size>, Size>, limit: F64) {
  var filled = Basis(), ended = 0
  for ties in fillers.chunks_by(simplex => simplex.scale) {
    scale = ties[0].scale
    dying = shown.filter(hole => hole.feature.death == :at(scale))
    if not dying.is_empty() { check_distinct(shown, scale.nextafter(0.0), filled) }

    for simplex in ties {
      rest = reduced(chain_of(faces_of(simplex.items), row_of), filled)
      if rest.last() is some(row) { filled[row] = rest }
    }

    ended += dying.size
    for Hole { feature, outline, chain } in dying {
      expect reduced(chain, filled).is_empty()
      if feature.kind == :loop {
        example = Outline.rings([feature.cycle])
        is_filled = reduced(chain_of(pieces_of(example), row_of), filled).is_empty()
        expect is_filled == (outline == example)
      }
    }
  }

  check_distinct(shown, limit, filled)
  lasting = shown.filter(hole => hole.feature.death is :open_ended)
  expect ended + lasting.size == shown.size
  for Hole { feature, outline, .. } in lasting {
    if feature.kind == :loop { expect outline == :rings([feature.cycle]) }
  }
}

// No living outline is filled in, and nor is any sum of them.
fn check_distinct(shown: [Hole], scale: F64, filled: Basis) {
  var earlier = Basis()
  for hole in shown {
    if not hole.feature.is_alive_at(scale) { continue }
    var rest = reduced(hole.chain, filled)
    while rest.last() is some(row) and earlier.get(row) is some(other) {
      rest.toggle_all(other)
      rest = reduced(rest, filled)
    }

    expect not rest.is_empty()
    if rest.last() is some(row) { earlier[row] = rest }
  }
}

// It comes out empty just if it's a sum of the basis's chains.
fn reduced(take chain: BitSet, basis: Basis) -> BitSet {
  while chain.last() is some(row) and basis.get(row) is some(other) { chain.toggle_all(other) }
  chain
}

// Checks how an outline is written, and returns its simplices, each with its items ascending.
pub fn pieces_of(outline: Outline) -> List<List<Size>> {
  match outline {
    :members(_) => panic("a cluster isn't a hole")
    :rings(rings) => rings.flat_map(ring => {
      expect ring.size >= 4 and ring.first() == ring.last() and Set.of(ring).size == ring.size - 1
      List.filled_by(ring.size - 1, at => ring[at..at + 2].sorted())
    })
    :shell(triangles) => {
      expect triangles.is_sorted() and triangles.all(corners => corners.is_sorted())
      triangles.map(corners => copy corners[..])
    }
  }
}

fn chain_of(pieces: [List<Size>], row_of: Map<List<Size>, Size>) -> BitSet {
  chain = BitSet.of(pieces.map(piece => row_of[piece]))
  expect chain.count() == pieces.size
  chain
}

fn faces_of(items: [Size]) -> List<List<Size>> {
  items.map(omitted => items.filter(item => item != omitted))
}

fn is_closed(pieces: [List<Size>]) -> Bool {
  pieces
    .flat_map(piece => faces_of(piece))
    .group_by(face => face)
    .all((_, copies) => copies.size % 2 == 0)
}
