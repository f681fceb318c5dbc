// Compares two definitions as sets of objects. No search can settle that for every size, so the
// answer says how far this one got.
import ../core/galleries
import ../core/grammar { Construction }
import ../notation/compiler { Grammar, root }
import ../notation/study { Study }
import ../notation/syntax { Notes }
import ../pictures/exhibits { Exhibit }
import ../pictures/figures { Shape }
import ../pictures/twins { shape_of }
import ./lookups { most_drawn }

// A size that would take either definition past this many constructions isn't compared.
const most_to_compare = 6000

// The objects that only one side builds: how many there are, and one construction of the first few.
pub data Surplus { count: Size, drawn: List<Construction> }

// Every size below `equal_sizes` has the same objects. If there's a difference, it's at that size.
pub data Verdict { equal_sizes: Size, difference: (Surplus, Surplus)? }

// What became of the other definition. If it was compared, this has its grammar.
pub type Comparison = missing | refused | compared(Grammar, Verdict)

// The other definition is counted just as far as the exhibit's own was asked to be.
pub fn compare_with(
  notes: Notes,
  grammar: Grammar,
  exhibit: Exhibit,
  other: Str,
  largest_size: Size,
) -> Comparison {
  require exhibit.counts.finite.rules == grammar.rules

  definition = notes.find(other) else return :missing
  found = Study.of(notes, definition, largest_size) catch _ { return :refused }
  :counted(counts) = found.outcome else return :refused
  :compared(found.grammar, compare(grammar, exhibit, found.grammar, Exhibit.of(counts)))
}

fn compare(grammar: Grammar, exhibit: Exhibit, other_grammar: Grammar, other: Exhibit) -> Verdict {
  sizes = min(exhibit.drawn_sizes, other.drawn_sizes)
  var our_budget: Size = most_to_compare, their_budget: Size = most_to_compare
  for size in 0..sizes {
    (some(ours), some(theirs)) = (
      galleries.complete(exhibit.counts, root, size, our_budget),
      galleries.complete(other.counts, root, size, their_budget),
    ) else return Verdict { equal_sizes: size, difference: none }

    (our_objects, their_objects) = (by_object(grammar, ours), by_object(other_grammar, theirs))
    difference = (surplus(our_objects, their_objects), surplus(their_objects, our_objects))
    if difference.0.count > 0 or difference.1.count > 0 {
      return Verdict { equal_sizes: size, difference }
    }

    our_budget -= ours.size
    their_budget -= theirs.size
  }

  Verdict { equal_sizes: sizes, difference: none }
}

// The first construction of each object.
fn by_object(grammar: Grammar, all: [Construction]) -> Map<Shape, Construction> {
  var objects = Map<Shape, Construction>()
  for one in all {
    shape = shape_of(grammar, one)
    if not objects.has(shape) { objects[shape] = one }
  }

  objects
}

fn surplus(ours: Map<Shape, Construction>, theirs: Map<Shape, Construction>) -> Surplus {
  var only = List<Construction>()
  for shape, one in ours {
    if not theirs.has(shape) { only.push(one) }
  }

  Surplus { count: only.size, drawn: only[..min(only.size, most_drawn)] }
}
