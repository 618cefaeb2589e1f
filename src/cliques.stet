// Says how many simplices some items make, for claims to compare the code's counts with. It knows
// nothing of how the code finds them, and none of it is ever run.

// The number of ways to choose `size` of the items so that every two are joined. Each way either
// leaves out the last item, or has it and chooses the rest from the items that it's joined to.
pub spec fn count(size: Int, items: [Int], joined: fn(Int, Int) -> Bool) -> Int {
  decreases items.size

  claim result >= 0
  claim if size == 1 { result == items.size }

  if size <= 0 { return 1 }
  last = items.last() else return 0
  others = items[..items.size - 1]
  count(size, others, joined) + count(size - 1, beside(last, others, joined), joined)
}

// Those of the items that are joined to this one.
pub spec fn beside(item: Int, items: [Int], joined: fn(Int, Int) -> Bool) -> [Int] {
  claim result.size <= items.size
  claim every other in result { items.has(other) and joined(other, item) }
  claim every other in items {
    if joined(other, item) { result.has(other) }
  }

  claim if is_set(items) { is_set(result) }

  items.filter(other => joined(other, item))
}

pub spec fn apart_from(item: Int, items: [Int]) -> [Int] {
  claim every other in result { items.has(other) and other != item }
  claim every other in items { other == item or result.has(other) }
  claim if not items.has(item) { result == items }
  claim if is_set(items) { is_set(result) }

  items.filter(other => other != item)
}

pub spec fn is_set(items: [Int]) -> Bool { items.all_distinct(item => item) }

pub spec fn is_mutual(items: [Int], joined: fn(Int, Int) -> Bool) -> Bool {
  every a in items {
    every b in items { joined(a, b) == joined(b, a) }
  }
}

proof fn filters_commute(items: [Int], a: Int, b: Int, joined: fn(Int, Int) -> Bool) {
  decreases items.size

  claim apart_from(a, beside(b, items, joined)) == beside(b, apart_from(a, items), joined)
  claim beside(a, beside(b, items, joined), joined) == beside(b, beside(a, items, joined), joined)

  if items.last() is some(last) {
    others = items[..items.size - 1]
    prove items == others + [last]
    filters_commute(others, a, b, joined)
  }
}

// Any item can play the part that the last one does in `count`.
proof fn take_out(size: Int, items: [Int], item: Int, joined: fn(Int, Int) -> Bool) {
  require size > 0, is_set(items), items.has(item), is_mutual(items, joined)
  decreases items.size

  claim count(size, items, joined)
    == count(size, apart_from(item, items), joined)
      + count(size - 1, beside(item, apart_from(item, items), joined), joined)

  last = items[items.size - 1]
  others = items[..items.size - 1]
  if last == item {
    prove apart_from(item, items) == others
  } else {
    rest = apart_from(item, others)
    near = beside(last, others, joined)
    prove apart_from(item, items) == rest + [last]
    take_out(size, others, item, joined)
    filters_commute(others, item, last, joined)
    if joined(last, item) {
      prove beside(item, rest + [last], joined) == beside(item, rest, joined) + [last]
      if size > 1 {
        take_out(size - 1, near, item, joined)
        filters_commute(rest, item, last, joined)
      }
    } else {
      prove beside(item, rest + [last], joined) == beside(item, rest, joined)
      prove apart_from(item, near) == near
    }
  }
}

// More items and more joins never make fewer simplices, whatever order the items are in.
pub proof fn grows(
  size: Int,
  few: [Int],
  sparse: fn(Int, Int) -> Bool,
  many: [Int],
  dense: fn(Int, Int) -> Bool,
) {
  require is_set(few), is_set(many), every item in few { many.has(item) }
  require is_mutual(many, dense)
  require every a in few {
    every b in few {
      if a != b and sparse(a, b) { dense(a, b) }
    }
  }

  decreases few.size

  claim count(size, few, sparse) <= count(size, many, dense)

  if size > 0 and few.last() is some(last) {
    others = few[..few.size - 1]
    rest = apart_from(last, many)
    take_out(size, many, last, dense)
    grows(size, others, sparse, rest, dense)
    grows(size - 1, beside(last, others, sparse), sparse, beside(last, rest, dense), dense)
  }
}

// So the same items with the same joins make the same number.
pub proof fn agree(
  size: Int,
  items: [Int],
  joined: fn(Int, Int) -> Bool,
  same_items: [Int],
  same_joined: fn(Int, Int) -> Bool,
) {
  require is_set(items), is_set(same_items)
  require every item in items { same_items.has(item) }, every item in same_items { items.has(item) }
  require is_mutual(items, joined)
  require every a in items {
    every b in items {
      if a != b { joined(a, b) == same_joined(a, b) }
    }
  }

  claim count(size, items, joined) == count(size, same_items, same_joined)

  grows(size, items, joined, same_items, same_joined)
  grows(size, same_items, same_joined, items, joined)
}

pub proof fn none_without_edges(size: Int, items: [Int], joined: fn(Int, Int) -> Bool) {
  require size >= 2,
    every a in items {
      every b in items { not joined(a, b) }
    }

  decreases items.size

  claim count(size, items, joined) == 0

  if items.last() is some(last) {
    others = items[..items.size - 1]
    none_without_edges(size, others, joined)
  }
}

// A new edge makes a simplex with each smaller one among the items that both its ends are joined
// to.
pub proof fn one_more_edge(
  size: Int,
  items: [Int],
  a: Int,
  b: Int,
  common: [Int],
  before: fn(Int, Int) -> Bool,
  after: fn(Int, Int) -> Bool,
) {
  require size >= 2, is_set(items), items.has(a), items.has(b), a != b
  require is_mutual(items, before), not before(a, b)
  require every x in items {
    every y in items {
      after(x, y) == (before(x, y) or (x == a and y == b) or (x == b and y == a))
    }
  }

  require is_set(common)
  require every item in common { items.has(item) }
  require every item in items {
    common.has(item) == (item != a and item != b and before(item, a) and before(item, b))
  }

  claim count(size, items, after) == count(size, items, before) + count(size - 2, common, after)

  rest = apart_from(a, items)
  near = beside(a, rest, after)
  take_out(size, items, a, before)
  take_out(size, items, a, after)
  take_out(size - 1, near, b, after)
  agree(size, rest, before, rest, after)
  agree(size - 1, beside(a, rest, before), before, apart_from(b, near), after)
  agree(size - 2, common, after, beside(b, apart_from(b, near), after), after)
}
