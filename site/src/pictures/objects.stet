// What a construction is a picture of, and which clause built each bit of it. figures.stet is
// proved to agree with this, and the claims about ambiguity and about clicking are stated with it.
import ../core/grammar { Construction, RuleId }
import ../notation/compiler { Grammar, Label, root }
import ../notation/syntax { Piece }

pub type Kind =
  // These three are the object itself. A gap is a place for a child that has been left empty, and
  // dividers go between a node's places if one of them has several children.
  | piece(Piece)
  | gap
  | divider
  // These three only say how it was built.
  | clause
  | repeat(Text)
  | empty

// `depth` is the number of nodes that it's inside, and `clause` is the innermost clause round it.
// A gap has the clause of the last step that left its place empty.
pub spec data Bit { kind: Kind, depth: Int, clause: Int }

pub spec fn Bit.is_of_object(self) -> Bool { @kind is :piece(_) | :gap | :divider }

// Two constructions build the same object if they have the same pieces, gaps and dividers, in the
// same order and at the same depths. Which clauses built those makes no difference.
pub spec fn object_of(grammar: Grammar, built: Construction) -> [(Kind, Int)] {
  object_in(bits_of(grammar, built))
}

pub spec fn object_in(all: [Bit]) -> [(Kind, Int)] {
  all.filter(bit => bit.is_of_object()).map(bit => (bit.kind, bit.depth))
}

// They're in reading order, with a node or a clause before what's inside it.
pub spec fn bits_of(grammar: Grammar, built: Construction) -> [Bit] {
  bits(grammar, root, built, 0, 0, false)
}

pub spec fn bits(
  grammar: Grammar,
  id: RuleId,
  built: Construction,
  depth: Int,
  around: Int,
  is_divided: Bool,
) -> [Bit] {
  label = grammar.labels.get(id) else return []
  clause = if label is :clause(own) { own } else { around }
  below = if label is :piece(_) | :branch(_, _) { depth + 1 } else { depth }
  divides = if label is :branch(_, _) { is_crowded(grammar, id, built) } else { is_divided }
  inside: [Bit] = match (grammar.rules.get(id), built) {
    (some(:wrap(next)), :wrap(inner))
      | (some(:either(next, _)), :first(inner))
      | (some(:either(_, next)), :second(inner)) =>
        bits(grammar, next, inner, below, clause, divides)
    (some(:pair(a, b)), :pair(left, right)) => bits(grammar, a, left, below, clause, divides)
      + bits(grammar, b, right, below, clause, divides)
    else => []
  }

  match label {
    :clause(_) => [Bit { kind: :clause, depth, clause }] + inside
    :repeat(text, _) => [Bit { kind: :repeat(text), depth, clause }] + inside
    :piece(piece) => [Bit { kind: :piece(piece), depth, clause }] + inside
    :branch(name, _) => [Bit { kind: :piece(:node(name)), depth, clause }] + inside
    :empty => [Bit { kind: :empty, depth, clause }] + inside
    :slot(is_last) => {
      is_empty = not inside.any(bit => bit.is_of_object())
      gap = Bit { kind: :gap, depth, clause: inside.last()?.clause else clause }
      filled = if is_empty { inside + [gap] } else { inside }
      if is_divided and not is_last {
        filled + [Bit { kind: :divider, depth, clause }]
      } else {
        filled
      }
    }
    :plain | :definition(_, _) => inside
  }
}

// Whether a node has several places, and one of them has several children. Only dividers between
// its places can then tell (a, aa) from (aa, a).
pub spec fn is_crowded(grammar: Grammar, id: RuleId, built: Construction) -> Bool {
  match (grammar.labels.get(id), grammar.rules.get(id), built) {
    (some(:branch(_, places)), some(:pair(_, next)), :pair(_, inner)) =>
      places > 1 and children_by_place(grammar, next, inner).any(count => count > 1)
    else => false
  }
}

// How many children each place in a row of places has.
pub spec fn children_by_place(grammar: Grammar, id: RuleId, built: Construction) -> [Int] {
  match (grammar.labels.get(id), grammar.rules.get(id), built) {
    (some(:plain), some(:pair(a, b)), :pair(left, right)) =>
      children_by_place(grammar, a, left) + children_by_place(grammar, b, right)
    else => [children(grammar, id, built)]
  }
}

// The number of pieces that aren't inside another.
pub spec fn children(grammar: Grammar, id: RuleId, built: Construction) -> Int {
  match (grammar.labels.get(id), grammar.rules.get(id), built) {
    (some(:piece(_) | :branch(_, _)), _, _) => 1
    (_, some(:wrap(next)), :wrap(inner))
      | (_, some(:either(next, _)), :first(inner))
      | (_, some(:either(_, next)), :second(inner)) => children(grammar, next, inner)
    (_, some(:pair(a, b)), :pair(left, right)) =>
      children(grammar, a, left) + children(grammar, b, right)
    else => 0
  }
}
