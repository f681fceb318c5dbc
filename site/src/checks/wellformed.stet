// What the checks rely on in a compiled grammar: that its labels fit its rules, and that its sizes
// are the notepad's. The compiler isn't proved, so this is checked on every call.
import ../core/grammar { RuleId }
import ../notation/compiler { Grammar, root }
import ../notation/syntax { Notes }

pub type WellFormed {
  pub readonly notes: Notes,
  pub readonly grammar: Grammar,
  // How many of a node's places each rule builds. It's 0 for all but slots and rows of them.
  pub readonly places: List<Size>,
}
  claim @grammar.labels.size == @grammar.rules.size and @places.size == @grammar.rules.size
  claim is_ordinary(@grammar, @places, root)
  claim every id in 0..@places.size { fits(@notes, @grammar, @places, id) }

pub fn WellFormed.of(notes: Notes, grammar: Grammar) -> WellFormed {
  claim identical(result.notes, notes) and identical(result.grammar, grammar)

  // The slots in a row come before it.
  var places = List<Size>.filled(grammar.rules.size, 0)
  for id, rule in grammar.rules {
    if grammar.labels[id] is :slot(_) { places[id] = 1 }
    if (grammar.labels[id], rule) is (:plain, :pair(a, b)) { places[id] = places[a] + places[b] }
  }

  if grammar.labels.size != places.size or not is_ordinary(grammar, places, root) {
    panic("the compiler labels each rule, and begins with a definition")
  }

  for id in 0..places.size {
    if not fits(notes, grammar, places, id) { panic("the compiler's labels fit its rules") }
  }

  WellFormed { notes, grammar, places }
}

pub fn fits(notes: Notes, grammar: Grammar, places: [Size], id: RuleId) -> Bool {
  require id < places.size, places.size == grammar.rules.size, places.size == grammar.labels.size

  match (grammar.labels[id], grammar.rules[id]) {
    (:piece(piece), rule) => places[id] == 0 and rule == :atom(notes.size_of(piece))
    (:branch(name, count), :pair(own, row)) => places[id] == 0
      and grammar.labels.get(own) == some(:plain)
      and grammar.rules[own] == :atom(notes.size_of(:node(name)))
      and if count > 1 { places.get(row) == count } else { is_ordinary(grammar, places, row) }
    (:slot(_), :wrap(inner)) => places[id] == 1 and is_ordinary(grammar, places, inner)
    (:branch(_, _) | :slot(_), _) => false
    (:plain, :pair(a, b)) if places[id] > 0 =>
      max(a, b) < places.size and 0 < places[a] < places[id] and places[b] == places[id] - places[a]
    (:plain, :atom(_)) => places[id] == 0
    (_, :atom(size)) => places[id] == 0 and size == 0
    (_, :wrap(inner)) => places[id] == 0 and is_ordinary(grammar, places, inner)
    (_, :either(a, b) | :pair(a, b)) =>
      places[id] == 0 and is_ordinary(grammar, places, a) and is_ordinary(grammar, places, b)
  }
}

// A rule that builds whole objects, and not a node's places or its own size.
pub fn is_ordinary(grammar: Grammar, places: [Size], id: RuleId) -> Bool {
  places.get(id) == 0 and not is_own_size(grammar, id)
}

// Such a rule has a size but no piece, since the node's piece comes from the branch round it.
pub fn is_own_size(grammar: Grammar, id: RuleId) -> Bool {
  grammar.labels.get(id) == some(:plain) and grammar.rules.get(id) is some(:atom(size)) and size > 0
}
