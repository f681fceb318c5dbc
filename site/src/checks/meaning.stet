// What the claims about the two checks are stated with.
import ../core/grammar { Construction, builds, size_of }
import ../notation/compiler { Grammar, root }
import ../notation/syntax { Notes }
import ../pictures/objects { Kind, object_of }

// An object's size is the sum of the sizes that the notepad gives its pieces.
pub spec fn size_by(notes: Notes, object: [(Kind, Int)]) -> Int {
  object.sum(it => if it.0 is :piece(piece) { notes.size_of(piece) } else { 0 })
}

pub spec fn is_construction_of(grammar: Grammar, object: [(Kind, Int)], one: Construction) -> Bool {
  builds(grammar.rules, root, one) and object_of(grammar, one) == object
}

// A list of any length. One that code could hold would stop at 2^48 items.
pub spec data Listing { items: [Construction] }

// Some list of that length has each of the object's constructions once, and nothing else.
pub spec fn has_exactly(grammar: Grammar, object: [(Kind, Int)], count: Int) -> Bool {
  any all: Listing {
    all.items.size == count and every one: Construction {
      all.items.count_of(one) == if is_construction_of(grammar, object, one) { 1 } else { 0 }
    }
  }
}

// Whether a definition builds an object at all, with whatever size.
pub spec fn has_object(grammar: Grammar, object: [(Kind, Int)]) -> Bool {
  any one: Construction { is_construction_of(grammar, object, one) }
}

// This is one of our constructions of this size, and they don't build its object.
pub spec fn is_only_ours(ours: Grammar, theirs: Grammar, size: Int, one: Construction) -> Bool {
  builds(ours.rules, root, one)
    and size_of(one) == size
    and not has_object(theirs, object_of(ours, one))
}

pub spec fn have_same_objects(ours: Grammar, theirs: Grammar, size: Int) -> Bool {
  every one: Construction {
    not is_only_ours(ours, theirs, size, one) and not is_only_ours(theirs, ours, size, one)
  }
}

// The list has one construction of each object of this size that only we build, and nothing else.
pub spec fn lists_only_ours(
  ours: Grammar,
  theirs: Grammar,
  size: Int,
  all: [Construction],
) -> Bool {
  (every j, one in all {
    is_only_ours(ours, theirs, size, one)
      and every i in 0..j { object_of(ours, all[i]) != object_of(ours, one) }
  })
    and every one: Construction {
      if is_only_ours(ours, theirs, size, one) {
        any listed in all { object_of(ours, listed) == object_of(ours, one) }
      }
    }
}
