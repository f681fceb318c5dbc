import ./figures { Figure }
import ./helpers { exhibit_of }

test "the constructions of one object are put side by side" {
  (grammar, exhibit) = exhibit_of(`W = ("a" | "b")* "a"*`)
  shelf = side_by_side(grammar, exhibit.galleries[2].constructions)
  expect shelf.cards.map(card => "{card.object} {Figure.of(grammar, card.construction).spelled()}")
    == ["0 aa", "0 aa", "0 aa", "1 ba", "1 ba", "2 ab", "3 bb"]
  expect shelf.object_count == 4
}
