// A gallery as it's set out, with the constructions of each object next to each other.
import ../core/grammar { Construction }
import ../notation/compiler { Grammar }
import ./figures { Shape, shape_of }
import ./objects { object_of }

// A construction, with the number of its object among the different ones on its shelf.
pub data Card { construction: Construction, object: Size }

pub type Shelf { pub readonly cards: List<Card>, pub readonly object_count: Size }
  // The numbers in use are exactly those below the count, and they're in order.
  claim every card in @cards { card.object < @object_count }
  claim every object in 0..@object_count {
    any card in @cards { card.object == object }
  }
  claim every j in 0..@cards.size {
    every i in 0..j { @cards[i].object <= @cards[j].object }
  }

pub fn side_by_side(grammar: Grammar, all: [Construction]) -> Shelf {
  claim is_permutation(result.cards.map(card => card.construction), all)
  claim are_numbered_by_object(grammar, result.cards)

  var numbers = Map<Shape, Size>(), cards = List<Card>()
  spec var shapes: [Shape] = []
  for i, construction in all {
    invariant cards.map(card => card.construction) == all[..i]
    invariant shapes.size == numbers.size
    invariant every number, shape in shapes { numbers.get(shape) == some(number) }
    invariant every shape, number in numbers { number < shapes.size and shapes[number] == shape }
    invariant every card in cards {
      card.object < shapes.size and shapes[card.object] == object_of(grammar, card.construction)
    }

    shape = shape_of(grammar, construction)
    spec shapes = if numbers.has(shape) { shapes } else { shapes + [shape] }
    object = numbers.get_or_insert(shape, numbers.size)
    cards.push(Card { construction, object })
  }

  Shelf { cards: cards.sorted_by(card => card.object), object_count: numbers.size }
}

// Two cards have the same number if they're of the same object, and not otherwise.
pub spec fn are_numbered_by_object(grammar: Grammar, cards: [Card]) -> Bool {
  every one in cards {
    every other in cards {
      (one.object == other.object)
        == (object_of(grammar, one.construction) == object_of(grammar, other.construction))
    }
  }
}

// Whether this card gets an = sign before it.
pub fn Shelf.is_repeat(self, at: Size) -> Bool {
  claim result
    == (at < @cards.size and any earlier in 0..at { @cards[earlier].object == @cards[at].object })

  0 < at < @cards.size and @cards[at - 1].object == @cards[at].object
}

pub fn Shelf.has_twin(self, at: Size) -> Bool {
  claim result
    == (at < @cards.size
      and any other in 0..@cards.size { other != at and @cards[other].object == @cards[at].object })

  at < @cards.size and (@is_repeat(at) or @is_repeat(at + 1))
}
