// Closes triangles into a shell.
//
// The triangles that ended loops enclose nothing, yet fill in every cycle that's filled at all. So
// any other triangles can be closed by them in just one way. To find it, their columns are reduced
// as the textbook does, which unlike `Matrix` can remember what was added to what.

// A triangle's items, ascending, and the numbers of its edges.
pub data Face { corners: [Size; 3], sides: [Size; 3] }

// `edges` is the boundary of its own triangle, plus the edges of the earlier columns in `added`.
data Column { corners: [Size; 3], edges: List<Size>, added: List<Size> }

// The triangles that have ended loops.
pub type Patches {
  columns: List<Column> = [],
  // Finds a column by its last edge.
  ending_in: Map<Size, Size> = Map(),
  // Scratch space, which is empty between calls.
  sum: Sum = Sum {},
}

pub fn Patches.new() -> Patches { Patches {} }

// Adds a triangle that ended a loop.
pub fn Patches.add(edit self, face: Face) {
  (edges, added) = @reduce(face.sides)
  last = edges.first() else panic("a triangle that ends a loop closes no shell")
  @ending_in[last] = @columns.size
  @columns.push(Column { corners: face.corners, edges, added })
}

// Returns the shell, ascending, that these triangles make with some of the patches that came before
// them. They have to be different ones, that each started a void.
pub fn Patches.close(edit self, faces: [Face]) -> List<[Size; 3]> {
  (left, added) = @reduce(faces.flat_map(face => face.sides))
  if not left.is_empty() {
    panic("a triangle only starts a void if its sides were filled in")
  }

  var shell = faces.map(face => face.corners)
  @sum.add(added)
  while @sum.pop_last() is some(at) {
    shell.push(@columns[at].corners)
    @sum.add(@columns[at].added)
  }

  shell.sorted()
}

// Adds columns to a cycle until none ends in its last edge. Returns the edges that are left, last
// first, and the columns that were added.
fn Patches.reduce(edit self, cycle: [Size]) -> (List<Size>, List<Size>) {
  var left = List<Size>(), added = List<Size>()
  @sum.add(cycle)
  while @sum.pop_last() is some(edge) {
    if left.is_empty() and @ending_in.get(edge) is some(at) {
      added.push(at)
      @sum.add(@columns[at].edges[1..])
    } else {
      left.push(edge)
    }
  }

  (left, added)
}

// Numbers that are added modulo two, so that two of the same cancel. In tangled data each is added
// thousands of times, so it's only queued once, and then has its mark turned over.
type Sum { queue: Heap<Size> = Heap(), marks: List<Mark> = [] }
type Mark = unqueued | odd | even

fn Sum.add(edit self, terms: [Size]) {
  for term in terms {
    if term >= @marks.size { @marks.grow_to(term + 1, :unqueued) }
    if @marks[term] is :unqueued { @queue.push(term, is_later) }
    @marks[term] = if @marks[term] is :odd { :even } else { :odd }
  }
}

fn Sum.pop_last(edit self) -> Size? {
  loop {
    last = try @queue.pop(is_later)
    if replace(edit @marks[last], :unqueued) is :odd { return last }
  }
}

fn is_later(a: Size, b: Size) -> Bool { a > b }
