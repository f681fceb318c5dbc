// What the claims about the two checks are stated with.
import ../core/grammar { Construction, builds }
import ../notation/compiler { Grammar, root }
import ../notation/syntax { Notes }
import ../pictures/figures { Kind }
import ../pictures/objects { object_of }

// An object's size is the sum of the sizes that the notepad gives its pieces.
pub spec fn size_by(notes: Notes, object: [(Kind, Int)]) -> Int {
  object.sum(it => if it.0 is :piece(piece) { notes.size_of(piece) } else { 0 })
}

pub spec fn is_construction_of(grammar: Grammar, object: [(Kind, Int)], one: Construction) -> Bool {
  builds(grammar.rules, root, one) and object_of(grammar, one) == object
}

// A list of any length. One that code could hold would stop at 2^48 items.
pub spec data Listing { items: [Construction] }

// Some list of that length has each of the object's constructions once, and nothing else.
pub spec fn has_exactly(grammar: Grammar, object: [(Kind, Int)], count: Int) -> Bool {
  any all: Listing {
    all.items.size == count and every one: Construction {
      all.items.count_of(one) == if is_construction_of(grammar, object, one) { 1 } else { 0 }
    }
  }
}
