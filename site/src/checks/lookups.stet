// Answers a lookup: an object's size, how many constructions build it, and some of those to draw.
import big { Nat }
import ../core/finite { Finite }
import ../core/grammar { Construction, builds }
import ../notation/compiler { Grammar, root }
import ../notation/syntax { Notes }
import ../pictures/figures { Shape }
import ../pictures/twins { shape_of }
import ./charts { Chart }
import ./goals { Target }
import ./reading { read_object }
import ./wellformed { WellFormed }

pub const largest_size = 40
pub const most_pieces = 100
pub const most_drawn = 12

// This many take a browser a few seconds.
const most_steps = 12_000_000

pub type Answer =
  // The culprit is the part of the text that's at fault.
  | refused(culprit: Text, reason: Text)
  | too_large(size: Int, pieces: Int)
  | given_up(size: Int)
  | counted(size: Int, count: Nat, drawn: List<Construction>)

pub fn look_up(
  notes: Notes,
  grammar: Grammar,
  finite: Finite,
  typed: Str,
  steps: Int = most_steps,
) -> Answer {
  require finite.rules == grammar.rules

  object = read_object(grammar, typed) catch problem {
    return :refused(typed[problem.span.start..problem.span.end], problem.message)
  }

  (size, pieces) = (measure(notes, object), object.count(it => it.0 is :piece(_)))
  if size > largest_size or pieces > most_pieces { return :too_large(size, pieces) }

  target = Target(WellFormed.of(notes, grammar), finite, object)
  chart = Chart.of(target, steps) else return :given_up(size)
  drawn = chart.drawable(most_drawn)
  for i, one in drawn {
    is_right = builds(grammar.rules, root, one) and shape_of(grammar, one) == object
    if not is_right or drawn[..i].has(one) { panic("a chart gives the object's own, once each") }
  }

  :counted(size, chart.count(), drawn)
}

fn measure(notes: Notes, object: Shape) -> Int {
  object.sum(it => if it.0 is :piece(piece) { notes.size_of(piece) } else { 0 })
}
