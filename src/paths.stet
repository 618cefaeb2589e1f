// Says what it is for two items to be connected. It knows nothing of how the code finds that out,
// and none of it is ever run.

pub spec data Path { items: List<Int> }

// Some path leads from a to b, with each of its items joined to the next.
pub spec fn connects(a: Int, b: Int, joined: fn(Int, Int) -> Bool) -> Bool {
  opaque

  any path: Path { leads(path, a, b, joined) }
}

spec fn leads(path: Path, a: Int, b: Int, joined: fn(Int, Int) -> Bool) -> Bool {
  path.items.size > 0
    and path.items[0] == a
    and path.items[path.items.size - 1] == b
    and every i in 1..path.items.size { joined(path.items[i - 1], path.items[i]) }
}

// The groups have each of `count` items, ascending, in order of their first members. Two items are
// in the same one just if they're connected.
pub spec fn are_groups(groups: [List<Size>], count: Int, joined: fn(Int, Int) -> Bool) -> Bool {
  is_ordered_split(groups, count) and every i, one in groups {
    every j, other in groups {
      every a in one {
        every b in other { (i == j) == connects(a, b, joined) }
      }
    }
  }
}

pub spec fn is_ordered_split(groups: [List<Size>], count: Int) -> Bool {
  (every group in groups {
    group.size > 0 and every j in 0..group.size {
      group[j] < count and every i in 0..j { group[i] < group[j] }
    }
  })
    and (every j in 0..groups.size {
      every i in 0..j { groups[i][0] < groups[j][0] }
    })
    and every item in 0..count {
      any group in groups { group.has(item) }
    }
}

pub proof fn stays_put(item: Int, joined: fn(Int, Int) -> Bool) {
  claim connects(item, item, joined)

  prove leads(Path { items: [item] }, item, item, joined)
}

pub proof fn bridges(from: Int, a: Int, b: Int, to: Int, joined: fn(Int, Int) -> Bool) {
  require connects(from, a, joined), joined(a, b), connects(b, to, joined)

  claim connects(from, to, joined)

  prove every first: Path {
    every second: Path {
      if leads(first, from, a, joined) and leads(second, b, to, joined) {
        leads(Path { items: first.items + second.items }, from, to, joined)
      }
    }
  }
}

// If no step changes an item's label, then no path does.
pub proof fn keeps_label(a: Int, b: Int, joined: fn(Int, Int) -> Bool, label: fn(Int) -> Int) {
  require connects(a, b, joined)
  require every x: Int {
    every y: Int {
      if joined(x, y) { label(x) == label(y) }
    }
  }

  claim label(a) == label(b)

  prove every path: Path {
    if leads(path, a, b, joined) { label(a) == label(b) }
  } by {
    keeps_label_along(path.items, label)
  }
}

proof fn keeps_label_along(items: [Int], label: fn(Int) -> Int) {
  require items.size > 0, every i in 1..items.size { label(items[i - 1]) == label(items[i]) }
  decreases items.size

  claim label(items[0]) == label(items[items.size - 1])

  if items.size > 1 { keeps_label_along(items[..items.size - 1], label) }
}

// More joins never part two items.
pub proof fn grows(a: Int, b: Int, sparse: fn(Int, Int) -> Bool, dense: fn(Int, Int) -> Bool) {
  require every x: Int {
    every y: Int {
      if sparse(x, y) { dense(x, y) }
    }
  }

  claim if connects(a, b, sparse) { connects(a, b, dense) }
}
