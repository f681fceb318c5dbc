// How intricate a construction can be. Size doesn't limit that, since parts may have size 0.
import ./finite { Finite }
import ./grammar { RuleId }

// Sums stop at this, since a few rules that double each other would overflow an Int.
const huge = 1 << 40

// For each size below `sizes`, the most rules that one construction uses, or 0 if there is none.
pub fn most_parts(finite: Finite, root: RuleId, sizes: Size) -> List<Int> {
  claim result.size == sizes

  var rows = List.filled(sizes, List.filled(finite.rules.size, 0))
  for size in 0..sizes {
    for id in finite.order {
      rows[size][id] = match finite.rules[id] {
        :atom(own) => if own == size { 1 } else { 0 }
        :wrap(inner) => one_more(rows[size][inner])
        :either(first, second) => one_more(max(rows[size][first], rows[size][second]))
        :pair(left, right) => one_more(most_in_halves(rows[..=size], left, right))
      }
    }
  }

  rows.map(row => row[root])
}

fn most_in_halves(rows: [List<Int>], left: RuleId, right: RuleId) -> Int {
  var most = 0
  for share, row in rows {
    (a, b) = (row[left], rows[rows.size - 1 - share][right])
    if a > 0 and b > 0 { most = max(most, a + b) }
  }

  most
}

fn one_more(parts: Int) -> Int {
  if parts == 0 { 0 } else { min(parts + 1, huge) }
}

test "the most intricate construction of each size is found" {
  finite =
    Finite.of([:either(1, 2), :atom(2), :pair(3, 3), :wrap(4), :atom(1)]) else panic("no loop")
  expect most_parts(finite, 0, 4) == [0, 0, 6, 0]
}
