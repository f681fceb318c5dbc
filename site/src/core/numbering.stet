// The constructions of each size are numbered from 0, so that any one of them can be built without
// listing the others. `nth` and the two lemmas below it show that every number under `count`
// belongs to exactly one construction, and that every construction has one. So `count` is right.
import big { Nat }
import ./counts { Counts, can_share, count, pairs_below }
import ./finite { Finite, empty_is_noticed }
import ./grammar { Construction, RuleId, builds, size_of }

// A first choice comes before a second. Pairs go by the size of the left half, then by its number,
// and then by the right half's number.
pub spec fn number_of(finite: Finite, id: RuleId, construction: Construction) -> Int {
  if id >= finite.rules.size { return 0 }
  match (finite.rules[id], construction) {
    (:wrap(next), :wrap(inner)) => number_of(finite, next, inner)
    (:either(first, _), :first(inner)) => number_of(finite, first, inner)
    (:either(first, second), :second(inner)) =>
      count(finite, first, size_of(inner)) + number_of(finite, second, inner)
    (:pair(a, b), :pair(left, right)) => pairs_below(
      finite,
      id,
      size_of(construction),
      size_of(left),
    )
      + number_of(finite, a, left) * count(finite, b, size_of(right))
      + number_of(finite, b, right)
    else => 0
  }
}

// Builds the construction that has this number.
pub fn nth(counts: Counts, id: RuleId, size: Size, number: Nat) -> Construction {
  proved require counts.has(id, size) and number.value() < count(counts.finite, id, size)
  claim builds(counts.finite.rules, id, result) and size_of(result) == size
  claim number_of(counts.finite, id, result) == number.value()
  claim terminates
  claim never panics except ["deep recursion"]
  decreases (size, counts.finite.places[id])

  match counts.finite.rules[id] {
    :atom(own) => :atom(own)
    :wrap(inner) => :wrap(nth(counts, inner, size, number))
    :either(first, second) => match number.checked_sub(counts.at(first, size)) {
      none => :first(nth(counts, first, size, number))
      some(rest) => :second(nth(counts, second, size, rest))
    }
    :pair(left, right) => {
      halves = find_halves(counts, id, size, number)
      :pair(
        nth(counts, left, halves.share, halves.left),
        nth(counts, right, size - halves.share, halves.right),
      )
    }
  }
}

pub proof fn number_is_in_range(finite: Finite, id: RuleId, construction: Construction) {
  require builds(finite.rules, id, construction)
  claim 0 <= number_of(finite, id, construction) < count(finite, id, size_of(construction))

  match (finite.rules[id], construction) {
    (:wrap(next), :wrap(inner)) => number_is_in_range(finite, next, inner)
    (:either(next, _), :first(inner)) => number_is_in_range(finite, next, inner)
    (:either(_, next), :second(inner)) => number_is_in_range(finite, next, inner)
    (:pair(a, b), :pair(left, right)) => {
      number_is_in_range(finite, a, left)
      number_is_in_range(finite, b, right)
      pair_is_in_its_block(finite, id, left, right)
    }
    else => {}
  }
}

pub proof fn numbers_differ(finite: Finite, id: RuleId, one: Construction, other: Construction) {
  require builds(finite.rules, id, one), builds(finite.rules, id, other)
  require size_of(one) == size_of(other)
  require number_of(finite, id, one) == number_of(finite, id, other)
  claim one == other

  match (finite.rules[id], one, other) {
    (:wrap(next), :wrap(a), :wrap(b)) => numbers_differ(finite, next, a, b)
    (:either(next, _), :first(a), :first(b)) => numbers_differ(finite, next, a, b)
    (:either(_, next), :second(a), :second(b)) => numbers_differ(finite, next, a, b)
    (:either(first, second), :first(a), :second(b))
        | (:either(first, second), :second(b), :first(a)) => {
      number_is_in_range(finite, first, a)
      number_is_in_range(finite, second, b)
    }
    (:pair(left, right), :pair(a, b), :pair(c, d)) => {
      halves_match(finite, id, a, b, c, d)
      numbers_differ(finite, left, a, c)
      numbers_differ(finite, right, b, d)
    }
    else => {}
  }
}

// The size of a pair's left half, and the number of each half.
type Halves { share: Size, left: Nat, right: Nat }

fn find_halves(counts: Counts, id: RuleId, size: Size, number: Nat) -> Halves {
  proved require counts.has(id, size) and counts.finite.rules[id] is :pair(_, _)
  proved require number.value() < count(counts.finite, id, size)
  claim are_halves(counts.finite, id, size, number.value(), result)

  :pair(left, right) = counts.finite.rules[id] else panic("only a pair is passed")
  var rest = copy number
  for share in 0..=size {
    invariant rest.value() + pairs_below(counts.finite, id, size, share) == number.value()

    if not can_share(counts.finite, left, right, size, share) { continue }
    (lefts, rights) = (counts.at(left, share), counts.at(right, size - share))
    if lefts.is_zero() or rights.is_zero() { continue }
    rest = rest.checked_sub(lefts.mul(rights)) else {
      split = rest.div_rem(rights) else panic("it isn't zero")
      return Halves { share, left: split.quotient, right: split.remainder }
    }
  }

  panic("the number is less than the count")
}

spec fn are_halves(finite: Finite, id: RuleId, size: Size, number: Int, halves: Halves) -> Bool {
  :pair(left, right) = finite.rules[id] else return false
  if halves.share > size or not can_share(finite, left, right, size, halves.share) { return false }
  rights = count(finite, right, size - halves.share)
  halves.left.value() < count(finite, left, halves.share)
    and halves.right.value() < rights
    and number
      == pairs_below(finite, id, size, halves.share)
        + halves.left.value() * rights
        + halves.right.value()
}

// The pairs whose left halves have one size take up one block of numbers.
proof fn pair_is_in_its_block(finite: Finite, id: RuleId, left: Construction, right: Construction) {
  require builds(finite.rules, id, :pair(left, right))
  require finite.rules[id] is :pair(a, b)
    and 0 <= number_of(finite, a, left) < count(finite, a, size_of(left))
    and 0 <= number_of(finite, b, right) < count(finite, b, size_of(right))

  spec size = size_of(left) + size_of(right)
  claim pairs_below(finite, id, size, size_of(left))
    <= number_of(finite, id, :pair(left, right))
    < pairs_below(finite, id, size, size_of(left) + 1)

  :pair(a, b) = finite.rules[id] else return
  if size_of(left) == 0 { empty_is_noticed(finite, a, left) }
  if size_of(right) == 0 { empty_is_noticed(finite, b, right) }
}

// Two pairs with the same number have halves of the same sizes and numbers.
proof fn halves_match(
  finite: Finite,
  id: RuleId,
  a: Construction,
  b: Construction,
  c: Construction,
  d: Construction,
) {
  require builds(finite.rules, id, :pair(a, b)), builds(finite.rules, id, :pair(c, d))
  require size_of(a) + size_of(b) == size_of(c) + size_of(d)
  require number_of(finite, id, :pair(a, b)) == number_of(finite, id, :pair(c, d))
  claim size_of(a) == size_of(c)
  claim finite.rules[id] is :pair(left, right)
    and number_of(finite, left, a) == number_of(finite, left, c)
    and number_of(finite, right, b) == number_of(finite, right, d)

  :pair(left, right) = finite.rules[id] else return
  number_is_in_range(finite, left, a)
  pair_is_in_its_block(finite, id, a, b)
  pair_is_in_its_block(finite, id, c, d)
}
