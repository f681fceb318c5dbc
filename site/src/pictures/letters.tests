// A letter is whatever a reader takes for one, however many characters Unicode writes it with.
import ./drawings
import ./helpers { exhibit_of, figures_of }

table Letter   | typed: Str                   | drawn: Str {
  plain        | "a"                          | "a"
  accented     | "ő"                          | "ő"
  accent_apart | "u\u{30b}"                   | "ű"
  with_a_bar   | "x\u{304}"                   | "x\u{304}"
  with_a_vowel | "\u{915}\u{93f}"             | "\u{915}\u{93f}"
  star         | "⭐"                         | "⭐"
  heart        | "\u{2764}\u{fe0f}"           | "\u{2764}\u{fe0f}"
  thumb        | "\u{1f44d}\u{1f3fd}"         | "\u{1f44d}\u{1f3fd}"
  flag         | "\u{1f1ed}\u{1f1fa}"         | "\u{1f1ed}\u{1f1fa}"
  teacher      | "\u{1f469}\u{200d}\u{1f3eb}" | "\u{1f469}\u{200d}\u{1f3eb}"
}

// The letters in the one picture of this size.
fn letters_drawn(text: Str, size: Size) -> List<Text> {
  figures = figures_of(text, size)
  expect figures.size == 1
  drawings.draw(exhibit_of(text).0, figures[0], :object).marks.map(mark => mark.glyph.text)
}

test "each letter of a word has size 1, and is drawn whole" {
  word = [each(Letter.all), each(Letter.all)]
  expect letters_drawn("W = \"{word.map(it => it.typed).join("")}\"", 2).join(" ")
    == word.map(it => it.drawn).join(" ")
}

test "any letter can be given another size" (letter: Letter) {
  expect letters_drawn("W = \"{letter.typed}\"\nsize \"{letter.drawn}\" = 5", 5) == [letter.drawn]
}
