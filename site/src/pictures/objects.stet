// What a construction is a picture of, and which clause built each bit of it. figures.stet is
// proved to agree with this, and the claims about ambiguity and about clicking are stated with it.
import ../core/grammar { Construction, RuleId }
import ../notation/compiler { Grammar, Label, root }
import ./figures { Kind }

// `depth` is the number of nodes that it's inside, and `clause` is the innermost clause round it.
pub spec data Bit { kind: Kind, depth: Int, clause: Int }

pub spec fn Bit.is_of_object(self) -> Bool { @kind is :piece(_) | :gap }

// Two constructions build the same object if they have the same pieces and gaps, in the same order
// and at the same depths. Which clauses built those makes no difference.
pub spec fn object_of(grammar: Grammar, built: Construction) -> [(Kind, Int)] {
  object_in(bits_of(grammar, built))
}

pub spec fn object_in(all: [Bit]) -> [(Kind, Int)] {
  all.filter(bit => bit.is_of_object()).map(bit => (bit.kind, bit.depth))
}

// They're in reading order, with a node or a clause before what's inside it.
pub spec fn bits_of(grammar: Grammar, built: Construction) -> [Bit] {
  bits(grammar, root, built, 0, 0)
}

pub spec fn bits(
  grammar: Grammar,
  id: RuleId,
  built: Construction,
  depth: Int,
  around: Int,
) -> [Bit] {
  label = grammar.labels.get(id) else return []
  clause = if label is :clause(own) { own } else { around }
  below = if label is :piece(_) | :branch(_) { depth + 1 } else { depth }
  inside: [Bit] = match (grammar.rules.get(id), built) {
    (some(:wrap(next)), :wrap(inner))
      | (some(:either(next, _)), :first(inner))
      | (some(:either(_, next)), :second(inner)) => bits(grammar, next, inner, below, clause)
    (some(:pair(a, b)), :pair(left, right)) =>
      bits(grammar, a, left, below, clause) + bits(grammar, b, right, below, clause)
    else => []
  }

  match label {
    :clause(_) => [Bit { kind: :clause, depth, clause }] + inside
    :repeat(text, _) => [Bit { kind: :repeat(text), depth, clause }] + inside
    :piece(piece) => [Bit { kind: :piece(piece), depth, clause }] + inside
    :branch(name) => [Bit { kind: :piece(:node(name)), depth, clause }] + inside
    :empty => [Bit { kind: :empty, depth, clause }] + inside
    :slot if not inside.any(bit => bit.is_of_object()) =>
      inside + [Bit { kind: :gap, depth, clause }]
    :slot | :plain | :definition(_, _) => inside
  }
}
