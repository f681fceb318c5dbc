// The evidence for refusing a definition: a loop that adds nothing to the size. Going round it any
// number of times gives another construction of the same size.
import ./grammar { Construction, Rule, RuleId, builds, size_of }

// The way from a rule to one of its parts. For a pair, it has what fills the other half.
pub type Move = wrap | first | second | left(right: Construction) | right(left: Construction)
pub data Step { from: RuleId, move: Move, to: RuleId }

pub type Endless {
  pub readonly rules: List<Rule>,
  pub readonly root: RuleId,
  // The steps from the root to the loop's first rule, and the steps from there back to it.
  way_in: List<Step>,
  start: RuleId,
  pub readonly round: List<Step>,
  // What that rule builds in the end.
  seed: Construction,
}
  claim leads(@rules, @root, @way_in, @start) and builds(@rules, @start, @seed)
  claim leads(@rules, @start, @round, @start) and @round.size > 0 and added_by(@round) == 0

// Returns none unless the evidence holds.
pub fn Endless.of(
  rules: [Rule],
  root: RuleId,
  way_in: [Step],
  round: [Step],
  seed: Construction,
) -> Endless? {
  claim if result is some(endless) { endless.rules == rules and endless.root == root }

  start = (try round.first()).from
  if not leads(rules, root, way_in, start) or not builds(rules, start, seed) { return none }
  if not leads(rules, start, round, start) or size_added(round) != 0 { return none }
  Endless { rules, root, way_in, start, round, seed }
}

// Any whole number. A claim's `every n: Int` would stop at 64 bits.
pub spec data Bound { value: Int }

// Finitely many constructions would have a deepest one.
pub spec fn has_infinitely_many(rules: [Rule], id: RuleId, size: Int) -> Bool {
  every bound: Bound {
    any one: Construction {
      builds(rules, id, one) and size_of(one) == size and depth(one) >= bound.value
    }
  }
}

// The size that has infinitely many constructions.
pub fn Endless.size(self) -> Int {
  claim result == added_by(@way_in) + size_of(@seed)
  claim has_infinitely_many(@rules, @root, result)

  prove every bound: Bound {
    any one: Construction {
      builds(@rules, @root, one)
        and size_of(one) == added_by(@way_in) + size_of(@seed)
        and depth(one) >= bound.value
    }
  } by {
    prove depth(enclosed(@rules, @root, @way_in, @start, @wound(bound.value))) >= bound.value
  }

  size_added(@way_in) + measure(@seed)
}

// These all have one size, and there's no limit to their depth, so there are infinitely many.
pub fn Endless.example(self, rounds: Size) -> Construction {
  claim builds(@rules, @root, result) and size_of(result) == added_by(@way_in) + size_of(@seed)
  claim depth(result) >= rounds

  var inner = copy @seed
  for done in 0..rounds {
    // Each round gives a deeper construction of the same rule and the same size.
    invariant builds(@rules, @start, inner) and size_of(inner) == size_of(@seed)
    invariant depth(inner) >= done

    inner = enclose(@rules, @start, @round, @start, inner)
  }

  enclose(@rules, @root, @way_in, @start, inner)
}

pub spec fn depth(construction: Construction) -> Int {
  claim result >= 0

  match construction {
    :atom(_) => 0
    :wrap(inner) | :first(inner) | :second(inner) => depth(inner) + 1
    :pair(left, right) => max(depth(left), depth(right)) + 1
  }
}

pub spec fn added_by(steps: [Step]) -> Int {
  step = steps.first() else return 0
  own = if step.move is :left(other) | :right(other) { size_of(other) } else { 0 }
  own + added_by(steps[1..])
}

fn size_added(steps: [Step]) -> Int {
  claim result == added_by(steps)

  step = steps.first() else return 0
  own = if step.move is :left(other) | :right(other) { measure(other) } else { 0 }
  own + size_added(steps[1..])
}

fn measure(construction: Construction) -> Int {
  claim result == size_of(construction)

  match construction {
    :atom(size) => size
    :wrap(inner) | :first(inner) | :second(inner) => measure(inner)
    :pair(left, right) => measure(left) + measure(right)
  }
}

pub fn leads(rules: [Rule], from: RuleId, steps: [Step], to: RuleId) -> Bool {
  claim terminates

  step = steps.first() else return from == to
  step.from == from and is_allowed(rules, step) and leads(rules, step.to, steps[1..], to)
}

fn is_allowed(rules: [Rule], step: Step) -> Bool {
  rule = rules.get(step.from) else return false
  match step.move {
    :wrap => rule == :wrap(step.to)
    :first => rule is :either(next, _) and next == step.to
    :second => rule is :either(_, next) and next == step.to
    :left(right) => rule is :pair(a, b) and a == step.to and builds(rules, b, right)
    :right(left) => rule is :pair(a, b) and b == step.to and builds(rules, a, left)
  }
}

// Puts a construction of the rule `to` inside one of the rule `from`.
fn enclose(
  rules: [Rule],
  from: RuleId,
  steps: [Step],
  to: RuleId,
  take core: Construction,
) -> Construction {
  proved require leads(rules, from, steps, to) and builds(rules, to, core)
  claim builds(rules, from, result) and size_of(result) == size_of(core) + added_by(steps)
  claim depth(result) >= depth(core) + steps.size

  step = steps.first() else return core
  step.move.around(enclose(rules, step.to, steps[1..], to, core))
}

// This is `enclose` and the loop in `example` again, for any number of rounds at all.
spec fn Endless.wound(self, rounds: Int) -> Construction {
  decreases rounds
  claim builds(@rules, @start, result) and size_of(result) == size_of(@seed)
  claim depth(result) >= rounds

  if rounds <= 0 { @seed } else { enclosed(@rules, @start, @round, @start, @wound(rounds - 1)) }
}

spec fn enclosed(
  rules: [Rule],
  from: RuleId,
  steps: [Step],
  to: RuleId,
  core: Construction,
) -> Construction {
  require leads(rules, from, steps, to) and builds(rules, to, core)
  claim builds(rules, from, result) and size_of(result) == size_of(core) + added_by(steps)
  claim depth(result) >= depth(core) + steps.size

  step = steps.first() else return core
  step.move.around(enclosed(rules, step.to, steps[1..], to, core))
}

fn Move.around(self, take inner: Construction) -> Construction {
  match self {
    :wrap => :wrap(inner)
    :first => :first(inner)
    :second => :second(inner)
    :left(right) => :pair(inner, right)
    :right(left) => :pair(left, inner)
  }
}
