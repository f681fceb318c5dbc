// What a definition means. A notepad is compiled to a list of four kinds of rule, which refer to
// each other by position. Every claim about counts and galleries is stated with `builds` and
// `size_of`, so this file is all that a reader has to take on trust.

pub type RuleId = Size

pub type Rule =
  | atom(size: Size)
  | wrap(inner: RuleId)
  | either(first: RuleId, second: RuleId)
  | pair(left: RuleId, right: RuleId)

// One way to build an object: the choices that were made, down to its atoms.
pub type Construction =
  | atom(size: Size)
  | wrap(inner: Construction)
  | first(inner: Construction)
  | second(inner: Construction)
  | pair(left: Construction, right: Construction)

// The size of a construction is the sum of its atoms' sizes.
pub spec fn size_of(construction: Construction) -> Int {
  claim result >= 0

  match construction {
    :atom(size) => size
    :wrap(inner) | :first(inner) | :second(inner) => size_of(inner)
    :pair(left, right) => size_of(left) + size_of(right)
  }
}

// Whether following the rule `id` can give this construction.
pub fn builds(rules: [Rule], id: RuleId, construction: Construction) -> Bool {
  claim terminates

  rule = rules.get(id) else return false
  match construction {
    :atom(size) => rule == :atom(size)
    :wrap(inner) => rule is :wrap(next) and builds(rules, next, inner)
    :first(inner) => rule is :either(next, _) and builds(rules, next, inner)
    :second(inner) => rule is :either(_, next) and builds(rules, next, inner)
    :pair(left, right) => rule is :pair(a, b) and builds(rules, a, left) and builds(rules, b, right)
  }
}

// The rules that this one is made of.
pub fn Rule.parts(self) -> List<RuleId> {
  match self {
    :atom(_) => []
    :wrap(inner) => [inner]
    :either(a, b) | :pair(a, b) => [a, b]
  }
}
