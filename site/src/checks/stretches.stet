// Facts about the stretch of an object that one rule builds, for the checks' proofs. Nothing here
// has to be taken on trust: `stretch_of` is proved to be objects.stet's definition without the
// clauses.
import ../core/grammar { Construction, RuleId, builds, size_of }
import ../notation/compiler { Grammar, Label, root }
import ../pictures/objects {
  Kind, bits, children, children_by_place, is_crowded, object_in, object_of,
}
import ./meaning { size_by }
import ./wellformed { WellFormed, is_own_size }

pub spec fn stretch_of(
  grammar: Grammar,
  id: RuleId,
  built: Construction,
  depth: Int,
  is_divided: Bool,
) -> [(Kind, Int)] {
  claim every it in result { it.1 >= depth }
  claim result.size == 0 or result[0].1 == depth

  label = grammar.labels.get(id) else return []
  below = if label is :piece(_) | :branch(_, _) { depth + 1 } else { depth }
  divides = if label is :branch(_, _) { is_crowded(grammar, id, built) } else { is_divided }
  inside: [(Kind, Int)] = match (grammar.rules.get(id), built) {
    (some(:wrap(next)), :wrap(inner))
      | (some(:either(next, _)), :first(inner))
      | (some(:either(_, next)), :second(inner)) => stretch_of(grammar, next, inner, below, divides)
    (some(:pair(a, b)), :pair(left, right)) =>
      stretch_of(grammar, a, left, below, divides) + stretch_of(grammar, b, right, below, divides)
    else => []
  }

  labeled(label, inside, depth, is_divided)
}

// Adds what a rule's label adds.
pub spec fn labeled(
  label: Label,
  inside: [(Kind, Int)],
  depth: Int,
  is_divided: Bool,
) -> [(Kind, Int)] {
  match label {
    :piece(piece) => [(Kind.piece(piece), depth)] + inside
    :branch(name, _) => [(Kind.piece(:node(name)), depth)] + inside
    :slot(is_last) => {
      filled: [(Kind, Int)] = if inside.size == 0 { [(Kind.gap, depth)] } else { inside }
      if is_divided and not is_last { filled + [(Kind.divider, depth)] } else { filled }
    }
    else => inside
  }
}

pub proof fn is_whole_object(grammar: Grammar, built: Construction) {
  claim object_of(grammar, built) == stretch_of(grammar, root, built, 0, false)

  is_object_in_bits(grammar, root, built, 0, 0, false)
}

proof fn is_object_in_bits(
  grammar: Grammar,
  id: RuleId,
  built: Construction,
  depth: Int,
  around: Int,
  is_divided: Bool,
) {
  claim object_in(bits(grammar, id, built, depth, around, is_divided))
    == stretch_of(grammar, id, built, depth, is_divided)

  label = grammar.labels.get(id) else return
  clause = if label is :clause(own) { own } else { around }
  below = if label is :piece(_) | :branch(_, _) { depth + 1 } else { depth }
  divides = if label is :branch(_, _) { is_crowded(grammar, id, built) } else { is_divided }
  match (grammar.rules.get(id), built) {
    (some(:wrap(next)), :wrap(inner))
      | (some(:either(next, _)), :first(inner))
      | (some(:either(_, next)), :second(inner)) =>
        is_object_in_bits(grammar, next, inner, below, clause, divides)
    (some(:pair(a, b)), :pair(left, right)) => {
      is_object_in_bits(grammar, a, left, below, clause, divides)
      is_object_in_bits(grammar, b, right, below, clause, divides)
    }
    else => {}
  }
}

// A construction's size can be read off its object.
pub proof fn size_is_in_object(form: WellFormed, built: Construction) {
  require builds(form.grammar.rules, root, built)
  claim size_of(built) == size_by(form.notes, object_of(form.grammar, built))

  is_whole_object(form.grammar, built)
  size_is_in_stretch(form, root, built, 0, false)
}

pub proof fn size_is_in_stretch(
  form: WellFormed,
  id: RuleId,
  built: Construction,
  depth: Int,
  is_divided: Bool,
) {
  require builds(form.grammar.rules, id, built), not is_own_size(form.grammar, id)
  claim size_of(built)
    == size_by(form.notes, stretch_of(form.grammar, id, built, depth, is_divided))

  match (form.grammar.labels[id], form.grammar.rules[id], built) {
    (:branch(_, _), :pair(_, row), :pair(_, inner)) =>
      size_is_in_stretch(form, row, inner, depth + 1, is_crowded(form.grammar, id, built))
    (_, :wrap(next), :wrap(inner))
      | (_, :either(next, _), :first(inner))
      | (_, :either(_, next), :second(inner)) =>
        size_is_in_stretch(form, next, inner, depth, is_divided)
    (_, :pair(a, b), :pair(left, right)) => {
      size_is_in_stretch(form, a, left, depth, is_divided)
      size_is_in_stretch(form, b, right, depth, is_divided)
    }
    else => {}
  }
}

// The number of pieces and gaps at one depth.
pub spec fn filling_of(stretch: [(Kind, Int)], depth: Int) -> Int {
  stretch.count(it => it.1 == depth and it.0 != :divider)
}

pub proof fn children_are_in_stretch(
  form: WellFormed,
  id: RuleId,
  built: Construction,
  depth: Int,
  is_divided: Bool,
) {
  require builds(form.grammar.rules, id, built), form.places[id] == 0

  spec stretch = stretch_of(form.grammar, id, built, depth, is_divided)
  claim filling_of(stretch, depth) == children(form.grammar, id, built)
  claim stretch.size == 0 or stretch[0].0 is :piece(_)

  match (form.grammar.labels[id], form.grammar.rules[id], built) {
    (:branch(_, _), _, _) => {}
    (_, :wrap(next), :wrap(inner))
      | (_, :either(next, _), :first(inner))
      | (_, :either(_, next), :second(inner)) =>
        children_are_in_stretch(form, next, inner, depth, is_divided)
    (_, :pair(a, b), :pair(left, right)) => {
      children_are_in_stretch(form, a, left, depth, is_divided)
      children_are_in_stretch(form, b, right, depth, is_divided)
    }
    else => {}
  }
}

// A row of places is crowded just when it has more pieces and gaps than places.
pub proof fn crowding_is_in_stretch(
  form: WellFormed,
  id: RuleId,
  built: Construction,
  depth: Int,
  is_divided: Bool,
) {
  require builds(form.grammar.rules, id, built), form.places[id] > 0

  spec filling = filling_of(stretch_of(form.grammar, id, built, depth, is_divided), depth)
  claim filling >= form.places[id]
  claim (filling > form.places[id])
    == children_by_place(form.grammar, id, built).any(count => count > 1)

  match (form.grammar.rules[id], built) {
    (:wrap(next), :wrap(inner)) => children_are_in_stretch(form, next, inner, depth, is_divided)
    (:pair(a, b), :pair(left, right)) => {
      crowding_is_in_stretch(form, a, left, depth, is_divided)
      crowding_is_in_stretch(form, b, right, depth, is_divided)
    }
    else => {}
  }
}
