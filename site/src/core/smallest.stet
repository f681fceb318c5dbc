// Each rule's smallest construction. A rule that has none can never be finished.
import ./grammar { Construction, Rule, RuleId }

// Sums stop at this, since a few rules that double each other would overflow an Int.
const huge = 1 << 40

// `parts` is the number of rules that the construction uses, which breaks a tie in size.
pub data Cost is Ordered { size: Int, parts: Int }

pub fn costs(rules: [Rule]) -> List<Cost?> {
  var known = List<Cost?>.filled(rules.size, none)
  loop {
    next = rules.map(rule => cost_of(rule, known))
    if next == known { return next }
    known = next
  }
}

// Call this only for a rule whose cost has few enough parts to build.
pub fn construct(rules: [Rule], costs: [Cost?], id: RuleId) -> Construction {
  match rules[id] {
    :atom(size) => :atom(size)
    :wrap(inner) => :wrap(construct(rules, costs, inner))
    :either(a, b) if is_cheaper(costs[b], costs[a]) => :second(construct(rules, costs, b))
    :either(a, _) => :first(construct(rules, costs, a))
    :pair(a, b) => :pair(construct(rules, costs, a), construct(rules, costs, b))
  }
}

fn cost_of(rule: Rule, known: [Cost?]) -> Cost? {
  inside = match rule {
    :atom(size) => Cost { size, parts: 0 }
    :wrap(inner) => try known[inner]
    :either(a, b) => try known[if is_cheaper(known[b], known[a]) { b } else { a }]
    :pair(a, b) => {
      (left, right) = (try known[a], try known[b])
      Cost { size: left.size + right.size, parts: left.parts + right.parts }
    }
  }

  Cost { size: min(inside.size, huge), parts: min(inside.parts + 1, huge) }
}

fn is_cheaper(one: Cost?, other: Cost?) -> Bool {
  cost = one else return false
  rival = other else return true
  cost < rival
}

test "the smallest construction takes the cheaper choice, and an endless rule has none" {
  rules: List<Rule> = [:either(1, 2), :atom(3), :pair(3, 3), :atom(1), :pair(3, 4)]
  found = costs(rules)
  expect found.map(cost => cost?.size) == [2, 3, 2, 1, none]
  expect construct(rules, found, 0) == :second(:pair(:atom(1), :atom(1)))
}
