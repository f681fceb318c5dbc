// Looks for ambiguity: two constructions of the same object. No search can settle that for every
// size, so the answer says how far this one got.
import ../core/counts { count }
import ../core/galleries
import ../core/grammar { Construction, builds, size_of }
import ../notation/compiler { Grammar, root }
import ./exhibits { Exhibit }
import ./figures { Shape, shape_of }
import ./objects { object_of }

// A size that would take the search past this many constructions isn't searched.
const most_to_search = 6000

pub data Twins { size: Size, one: Construction, other: Construction }

// Every size below `clear_sizes` was searched in full, and has no twins.
pub data Search { clear_sizes: Size, twins: Twins? }

pub fn search(grammar: Grammar, exhibit: Exhibit) -> Search {
  require exhibit.counts.finite.rules == grammar.rules
  claim is_search_of(grammar, exhibit, result)

  var budget: Size = most_to_search
  for size in 0..exhibit.drawn_sizes {
    invariant budget + count_below(exhibit, size) == most_to_search

    all = galleries.complete(exhibit.counts, root, size, budget)
      else return Search { clear_sizes: size, twins: none }
    if first_repeat(grammar, all) is some((i, j)) {
      return Search { clear_sizes: size, twins: Twins { size, one: all[i], other: all[j] } }
    }

    budget -= all.size
  }

  Search { clear_sizes: exhibit.drawn_sizes, twins: none }
}

// What the search says is true, and it only gives up at one of its two limits.
pub spec fn is_search_of(grammar: Grammar, exhibit: Exhibit, search: Search) -> Bool {
  (every size in 0..search.clear_sizes { has_no_twins(grammar, size) })
    and if search.twins is some(twins) {
      twins.size == search.clear_sizes and are_twins(grammar, twins)
    } else {
      search.clear_sizes == exhibit.drawn_sizes
        or count_below(exhibit, search.clear_sizes + 1) > 6000
    }
}

pub spec fn count_below(exhibit: Exhibit, size: Int) -> Int {
  if size <= 0 {
    0
  } else {
    count_below(exhibit, size - 1) + count(exhibit.counts.finite, root, size - 1)
  }
}

pub spec fn are_twins(grammar: Grammar, twins: Twins) -> Bool {
  is_of_size(grammar, twins.size, twins.one)
    and is_of_size(grammar, twins.size, twins.other)
    and twins.one != twins.other
    and object_of(grammar, twins.one) == object_of(grammar, twins.other)
}

pub spec fn has_no_twins(grammar: Grammar, size: Size) -> Bool {
  every one: Construction {
    every other: Construction { not are_twins(grammar, Twins { size, one, other }) }
  }
}

spec fn is_of_size(grammar: Grammar, size: Size, one: Construction) -> Bool {
  builds(grammar.rules, root, one) and size_of(one) == size
}

// The positions of the first two constructions that have the same shape.
fn first_repeat(grammar: Grammar, all: [Construction]) -> (Size, Size)? {
  claim if result is some((i, j)) {
    i < j < all.size and object_of(grammar, all[i]) == object_of(grammar, all[j])
  } else {
    every j in 0..all.size {
      every i in 0..j { object_of(grammar, all[i]) != object_of(grammar, all[j]) }
    }
  }

  var seen = Map<Shape, Size>()
  spec var shapes: [Shape] = []
  for j, construction in all {
    // Each earlier construction's shape has been seen, and is stored with its position.
    invariant every shape, i in seen { i < j and object_of(grammar, all[i]) == shape }
    invariant every i, shape in shapes { shape == object_of(grammar, all[i]) and seen.has(shape) }

    shape = shape_of(grammar, construction)
    if seen.get(shape) is some(i) { return (i, j) }
    spec shapes = shapes + [shape]
    seen[shape] = j
  }

  none
}
