// Answers a lookup: an object's size, how many constructions build it, and some of those to draw.
import big { Nat }
import ../core/finite { Finite }
import ../core/grammar { Construction, builds }
import ../notation/compiler { Grammar, root }
import ../notation/syntax { Notes }
import ../pictures/figures { Shape, shape_of }
import ./charts { Chart }
import ./goals { Target }
import ./limits { most_drawn }
import ./meaning { has_exactly, is_construction_of, size_by }
import ./reading { TypedObject, read_object }
import ./wellformed { WellFormed }

pub const largest_object_size = 40
pub const most_pieces = 100

// This many take a browser two or three seconds.
const most_steps = 24_000_000

pub type Answer =
  // The culprit is the part of the text that's at fault.
  | refused(culprit: Text, reason: Text)
  | too_large(size: Int, pieces: Int)
  | given_up(size: Int)
  | counted(size: Int, count: Nat, drawn: List<Construction>, has_loose_bracket: Bool)

pub fn look_up(
  notes: Notes,
  grammar: Grammar,
  finite: Finite,
  typed: Str,
  steps: Int = most_steps,
) -> Answer {
  require finite.rules == grammar.rules
  claim (result is :refused(_, _)) == (read_object(grammar, typed) fails _)
  claim if read_object(grammar, typed) returns object {
    is_answer(notes, grammar, object.shape, result)
  }

  // "None" is only said when it's true.
  claim if result is :counted(_, count, _, _)
      and count.is_zero()
      and read_object(grammar, typed) returns object {
    every one: Construction { not is_construction_of(grammar, object.shape, one) }
  }

  TypedObject { shape: object, has_loose_bracket } = read_object(grammar, typed) catch problem {
    return :refused(typed[problem.span.start..problem.span.end], problem.message)
  }

  (size, pieces) = (measure(notes, object), object.count(it => it.0 is :piece(_)))
  if size > largest_object_size or pieces > most_pieces { return :too_large(size, pieces) }

  target = Target(WellFormed.of(notes, grammar), finite, object)
  chart = Chart.of(target, steps) else return :given_up(size)
  drawn = chart.drawable(most_drawn)
  if not are_its_own(grammar, object, drawn) { panic("a chart gives the object's own, once each") }
  :counted(size, chart.count(), drawn, has_loose_bracket)
}

pub spec fn is_answer(notes: Notes, grammar: Grammar, object: Shape, answer: Answer) -> Bool {
  (true_size, true_pieces) = (size_by(notes, object), object.count(it => it.0 is :piece(_)))
  is_small = true_size <= 40 and true_pieces <= 100
  match answer {
    :refused(_, _) => false
    :too_large(size, pieces) => not is_small and size == true_size and pieces == true_pieces
    :given_up(size) => is_small and size == true_size
    :counted(size, count, drawn, _) => is_small
      and size == true_size
      and has_exactly(grammar, object, count.value())
      and are_different_constructions(grammar, object, drawn)
  }
}

spec fn are_different_constructions(grammar: Grammar, object: Shape, all: [Construction]) -> Bool {
  every j, one in all {
    is_construction_of(grammar, object, one) and every i in 0..j { all[i] != one }
  }
}

fn are_its_own(grammar: Grammar, object: Shape, all: [Construction]) -> Bool {
  claim if result { are_different_constructions(grammar, object, all) }

  for i, one in all {
    if not builds(grammar.rules, root, one) or shape_of(grammar, one) != object { return false }
    if all[..i].has(one) { return false }
  }

  true
}

fn measure(notes: Notes, object: Shape) -> Int {
  claim result == size_by(notes, object)

  object.sum(it => if it.0 is :piece(piece) { notes.size_of(piece) } else { 0 })
}
