// Lays out a forest. Each subtree slides left until it nearly touches its neighbors at some level,
// and a parent is centered over its children.

// A parent comes before its children. `levels` is how far down a leaf keeps its column clear.
pub data Item { parent: Size?, width: F64, levels: Size = 1 }

// The left and right edges of a subtree at each of its levels.
type Outline = List<(F64, F64)>

// Returns the middle of each item. The leftmost edge is at 0.
pub fn centers(items: [Item], gap: F64) -> List<F64> {
  var children = List.filled(items.size, List<Size>()), roots = List<Size>()
  for i, item in items {
    if item.parent is some(parent) { children[parent].push(i) } else { roots.push(i) }
  }

  var outlines = List.filled(items.size, Outline()), offsets = List.filled(items.size, 0.0)
  for i, item in reverse items {
    below = line_up(children[i], outlines, edit offsets, gap)
    own = (-item.width / 2.0, item.width / 2.0)
    outlines[i] = List.filled(if below.is_empty() { item.levels } else { 1 }, own) + below
  }

  var left = 0.0
  for (edge, _) in line_up(roots, outlines, edit offsets, gap) { left = min(left, edge) }
  var found = List<F64>()
  for i, item in items {
    found.push(offsets[i] + if item.parent is some(parent) { found[parent] } else { -left })
  }

  found
}

// Sets the offsets of some siblings from their middle, and returns the outline of them all.
fn line_up(siblings: [Size], outlines: [Outline], edit offsets: [F64], gap: F64) -> Outline {
  var all = Outline(), at = 0.0
  for sibling in siblings {
    outline = outlines[sibling]
    for level in 0..min(all.size, outline.size) {
      at = max(at, all[level].1 + gap - outline[level].0)
    }

    offsets[sibling] = at
    for level, (left, right) in outline {
      if level < all.size { all[level].1 = right + at } else { all.push((left + at, right + at)) }
    }
  }

  middle = at / 2.0
  for sibling in siblings { offsets[sibling] -= middle }
  all.map(((left, right)) => (left - middle, right - middle))
}

test "a parent is centered, and a leaf tucks in beside a subtree" {
  parents: List<Size?> = [none, 0, 1, 1, 0]
  expect centers(parents.map(parent => Item { parent, width: 10.0 }), 2.0)
    == [17.0, 11.0, 5.0, 17.0, 23.0]
}

test "the items on each level keep their order and never overlap" (steps: List<(u8, u8)>) {
  var items = List<Item>(), path = List<Size>(), depths = List<Size>()
  for (depth, width) in steps {
    path.truncate(Int(depth) % (path.size + 1))
    items.push(Item { parent: path.last(), width: F64(width) })
    depths.push(path.size)
    path.push(items.size - 1)
  }

  found = centers(items, 4.0)
  for j, item in items {
    left = found[j] - item.width / 2.0
    expect left > -0.001
    for i in 0..j {
      if depths[i] == depths[j] { expect found[i] + items[i].width / 2.0 + 3.999 < left }
    }
  }
}
