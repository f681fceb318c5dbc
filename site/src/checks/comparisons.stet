// Compares two definitions as sets of objects. No search can settle that for every size, so the
// answer says how far this one got.
import ../core/galleries { is_complete }
import ../core/grammar { Construction, builds, size_of }
import ../notation/compiler { Grammar, root }
import ../notation/study { Study }
import ../notation/syntax { Notes }
import ../pictures/exhibits { Exhibit }
import ../pictures/figures { Shape, shape_of }
import ../pictures/objects { object_of }
import ../pictures/twins { count_below }
import ./limits { most_drawn }
import ./meaning { Listing, have_same_objects, is_construction_of, is_only_ours, lists_only_ours }
import ./stretches { size_is_in_object }
import ./wellformed { WellFormed }

// A size that would take either definition past this many constructions isn't compared.
const most_to_compare = 6000

// The objects that only one side builds: how many there are, and one construction of the first few.
pub data Surplus { count: Size, drawn: List<Construction> }

// Every size below `equal_sizes` has the same objects. If there's a difference, it's at that size.
pub data Likeness { equal_sizes: Size, difference: (Surplus, Surplus)? }

// What became of the other definition. If it was compared, this has its grammar.
pub type Comparison = missing | refused | compared(Grammar, Likeness)

// The other definition is counted just as far as the exhibit's own was asked to be.
pub fn compare_with(
  notes: Notes,
  grammar: Grammar,
  exhibit: Exhibit,
  other: Str,
  largest_size: Size,
) -> Comparison {
  require exhibit.counts.finite.rules == grammar.rules
  claim (result is :missing) == (notes.find(other) is none)
  claim if result is :compared(theirs, likeness) {
    notes.find(other) is some(definition)
      and identical(theirs, compiler.compile(notes, definition))
      and is_true(grammar, theirs, likeness)
  }

  definition = notes.find(other) else return :missing
  found = Study.of(notes, definition, largest_size) catch _ { return :refused }
  :counted(counts) = found.outcome else return :refused
  ours = Side { form: WellFormed.of(notes, grammar), exhibit }
  theirs = Side { form: WellFormed.of(notes, found.grammar), exhibit: Exhibit.of(counts) }
  :compared(found.grammar, compare(ours, theirs))
}

pub spec fn is_true(ours: Grammar, theirs: Grammar, likeness: Likeness) -> Bool {
  (every size in 0..likeness.equal_sizes { have_same_objects(ours, theirs, size) })
    and if likeness.difference is some((here, there)) {
      here.count + there.count > 0
        and is_surplus(ours, theirs, likeness.equal_sizes, here)
        and is_surplus(theirs, ours, likeness.equal_sizes, there)
    }
}

pub spec fn is_surplus(ours: Grammar, theirs: Grammar, size: Size, only: Surplus) -> Bool {
  any all: Listing {
    lists_only_ours(ours, theirs, size, all.items)
      and only.count == all.items.size
      and only.drawn == all.items[..min(all.items.size, 12)]
  }
}

type Side { form: WellFormed, exhibit: Exhibit }
  claim @exhibit.counts.finite.rules == @form.grammar.rules

// Whether the sizes below this are all drawn, and have at most 6,000 constructions between them.
spec fn Side.reaches(self, sizes: Int) -> Bool {
  sizes <= @exhibit.drawn_sizes and count_below(@exhibit, sizes) <= 6000
}

fn compare(ours: Side, theirs: Side) -> Likeness {
  proved require identical(ours.form.notes, theirs.form.notes)
  claim is_true(ours.form.grammar, theirs.form.grammar, result)

  // It goes as far as both sides reach, unless it finds a difference, and no further.
  claim ours.reaches(result.equal_sizes) and theirs.reaches(result.equal_sizes)
  claim (result.difference is not none)
    == (ours.reaches(result.equal_sizes + 1) and theirs.reaches(result.equal_sizes + 1))

  sizes = min(ours.exhibit.drawn_sizes, theirs.exhibit.drawn_sizes)
  var our_budget: Size = most_to_compare, their_budget: Size = most_to_compare
  for size in 0..sizes {
    invariant our_budget + count_below(ours.exhibit, size) == most_to_compare
    invariant their_budget + count_below(theirs.exhibit, size) == most_to_compare

    (some(our_all), some(their_all)) = (
      galleries.complete(ours.exhibit.counts, root, size, our_budget),
      galleries.complete(theirs.exhibit.counts, root, size, their_budget),
    ) else return Likeness { equal_sizes: size, difference: none }

    our_objects = by_object(ours.form, size, our_all)
    their_objects = by_object(theirs.form, size, their_all)
    here = surplus(ours.form, theirs.form, size, our_objects, their_objects)
    there = surplus(theirs.form, ours.form, size, their_objects, our_objects)
    if here.count + there.count > 0 {
      return Likeness { equal_sizes: size, difference: (here, there) }
    }

    our_budget -= our_all.size
    their_budget -= their_all.size
  }

  Likeness { equal_sizes: sizes, difference: none }
}

// The first construction of each object.
fn by_object(form: WellFormed, size: Size, all: [Construction]) -> Map<Shape, Construction> {
  proved require is_complete(form.grammar.rules, root, size, all)
  claim has_each_object(form.grammar, size, result)

  var objects = Map<Shape, Construction>()
  for i, one in all {
    invariant every earlier in all[..i] {
      any shape, _ in objects { shape == object_of(form.grammar, earlier) }
    }

    shape = shape_of(form.grammar, one)
    if not objects.has(shape) { objects[shape] = one }
  }

  objects
}

spec fn has_each_object(grammar: Grammar, size: Size, objects: Map<Shape, Construction>) -> Bool {
  (every shape, one in objects {
    is_construction_of(grammar, shape, one) and size_of(one) == size
  })
    and every one: Construction {
      if builds(grammar.rules, root, one) and size_of(one) == size {
        any shape, _ in objects { shape == object_of(grammar, one) }
      }
    }
}

fn surplus(
  ours: WellFormed,
  theirs: WellFormed,
  size: Size,
  our_objects: Map<Shape, Construction>,
  their_objects: Map<Shape, Construction>,
) -> Surplus {
  proved require identical(ours.notes, theirs.notes)
  proved require has_each_object(ours.grammar, size, our_objects)
  proved require has_each_object(theirs.grammar, size, their_objects)
  claim is_surplus(ours.grammar, theirs.grammar, size, result)
  claim if result.count == 0 {
    every one: Construction { not is_only_ours(ours.grammar, theirs.grammar, size, one) }
  }

  var only = List<Construction>()
  for shape, one in our_objects {
    invariant every j, listed in only {
      is_only_ours(ours.grammar, theirs.grammar, size, listed)
        and (every later, _ in _rest { later != object_of(ours.grammar, listed) })
        and every i in 0..j {
          object_of(ours.grammar, only[i]) != object_of(ours.grammar, listed)
        }
    }

    invariant every done, first in our_objects {
      _rest.has(done) or their_objects.has(done) or only.has(first)
    }

    // They can't build it at another size either.
    prove every other: Construction {
      if is_construction_of(theirs.grammar, shape, other) { size_of(other) == size }
    } by {
      size_is_in_object(ours, one)
      size_is_in_object(theirs, other)
    }

    if not their_objects.has(shape) { only.push(one) }
  }

  spec all = Listing { items: only }
  prove lists_only_ours(ours.grammar, theirs.grammar, size, all.items)
  Surplus { count: only.size, drawn: only[..min(only.size, most_drawn)] }
}
