// Exact counts: a choice adds, and a pair multiplies in every way of sharing out the size.
// numbering.stet proves that `count` is the number of constructions.
import big { Nat }
import ./finite { Finite }
import ./grammar { RuleId }

pub spec fn count(finite: Finite, id: RuleId, size: Int) -> Int {
  require id < finite.rules.size, size >= 0
  decreases (size, finite.places[id], size + 2)
  claim result >= 0

  match finite.rules[id] {
    :atom(own) => if own == size { 1 } else { 0 }
    :wrap(inner) => count(finite, inner, size)
    :either(first, second) => count(finite, first, size) + count(finite, second, size)
    :pair(_, _) => pairs_below(finite, id, size, size + 1)
  }
}

// How many of a rule's pairs of this size have a left half that's smaller than `limit`.
pub spec fn pairs_below(finite: Finite, id: RuleId, size: Int, limit: Int) -> Int {
  require id < finite.rules.size, 0 <= limit <= size + 1, size >= 0
  decreases (size, finite.places[id], limit)
  claim result >= 0

  :pair(left, right) = finite.rules[id] else return 0
  if limit == 0 { return 0 }
  share = limit - 1
  earlier = pairs_below(finite, id, size, share)
  if share == 0 and not finite.may_be_empty[left] { return earlier }
  if share == size and not finite.may_be_empty[right] { return earlier }
  earlier + count(finite, left, share) * count(finite, right, size - share)
}

// Every rule's count, at each size from 0 up.
pub type Counts { pub readonly finite: Finite, pub readonly rows: List<List<Nat>> }
  claim every size, row in @rows { is_row(@finite, size, row) }

pub spec fn is_row(finite: Finite, size: Size, row: [Nat]) -> Bool {
  row.size == finite.rules.size
    and every id in 0..row.size { row[id].value() == count(finite, id, size) }
}

pub fn Counts.new(take finite: Finite) -> Counts { Counts { finite, rows: [] } }

// Counts one more size, unless a count would need more than `max_bits`. Nothing is ever rounded.
pub fn Counts.grow(edit self, max_bits: Size) -> Bool {
  claim @finite == old @finite and @rows.size == old @rows.size + if result { 1 } else { 0 }
  claim if not result { has_count_over(@finite, @rows.size, max_bits) }

  @rows.push(next_row(@finite, @rows, max_bits) else return false)
  true
}

pub spec fn has_count_over(finite: Finite, size: Size, bits: Int) -> Bool {
  any id in 0..finite.rules.size { count(finite, id, size) >= big.power(2, bits) }
}

pub fn Counts.has(self, id: RuleId, size: Size) -> Bool {
  id < @finite.rules.size and size < @rows.size
}

pub fn Counts.at(self, id: RuleId, size: Size) -> read Nat {
  require @has(id, size)
  claim result.value() == count(@finite, id, size)

  @rows[size][id]
}

// Whether a pair of this size could give `share` of it to its left half, and the rest to its right.
pub fn can_share(finite: Finite, left: RuleId, right: RuleId, size: Size, share: Size) -> Bool {
  (share > 0 or finite.may_be_empty[left]) and (share < size or finite.may_be_empty[right])
}

fn next_row(finite: Finite, rows: [List<Nat>], max_bits: Size) -> List<Nat>? {
  proved require every size, row in rows { is_row(finite, size, row) }
  claim if result is some(row) {
    is_row(finite, rows.size, row)
  } else {
    has_count_over(finite, rows.size, max_bits)
  }

  var row = List.filled(finite.rules.size, Nat.zero())
  for place, id in finite.order {
    invariant is_filled_before(finite, rows.size, row, place)

    row[id] = match finite.rules[id] {
      :atom(own) => Nat.from_u64(if own == rows.size { 1 } else { 0 })
      :wrap(inner) => row[inner]
      :either(first, second) => row[first].add(row[second])
      :pair(_, _) => count_pairs(finite, id, rows, row)
    }

    if row[id].bit_length() > max_bits {
      proof big.power_of_two_is_monotonic(max_bits, row[id].bit_length() - 1)
      return none
    }
  }

  row
}

spec fn is_filled_before(finite: Finite, size: Size, row: [Nat], place: Int) -> Bool {
  row.size == finite.rules.size and every id in 0..row.size {
    if finite.places[id] < place { row[id].value() == count(finite, id, size) }
  }
}

// `row` is the one that's being filled, for the size after those in `rows`.
fn count_pairs(finite: Finite, id: RuleId, rows: [List<Nat>], row: [Nat]) -> Nat {
  proved require id < finite.rules.size and finite.rules[id] is :pair(_, _)
  proved require every size, earlier in rows { is_row(finite, size, earlier) }
  proved require is_filled_before(finite, rows.size, row, finite.places[id])
  claim result.value() == count(finite, id, rows.size)

  :pair(left, right) = finite.rules[id] else panic("only a pair is passed")
  size = rows.size
  var total = Nat.zero()
  for share in 0..=size {
    invariant total.value() == pairs_below(finite, id, size, share)

    if not can_share(finite, left, right, size, share) { continue }
    lefts = if share == size { row[left] } else { rows[share][left] }
    rights = if share == 0 { row[right] } else { rows[size - share][right] }
    if not lefts.is_zero() and not rights.is_zero() { total = total.add(lefts.mul(rights)) }
  }

  total
}
