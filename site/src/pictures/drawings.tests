import ./helpers { exhibit_of, figures_of }

fn drawn(text: Str, size: Size, number: Size, style: Style = :object) -> List<Mark> {
  draw(exhibit_of(text).0, figures_of(text, size)[number], style).marks
}

test "a strip's tiles touch, and each is as long as it says" {
  marks = drawn("S = ([1] | [2])*", 4, 2)
  expect marks.map(mark => (mark.x - mark.glyph.width / 2.0 - margin, mark.glyph.width))
    == [(0.0, 20.0), (20.0, 40.0), (60.0, 20.0)]
  expect marks.all(mark => mark.y == marks[0].y and mark.above is none)
}

test "an only child leans to the side that it's on" {
  text = "T = n(T?, T?)"
  (right, left) = (drawn(text, 2, 0), drawn(text, 2, 1))
  expect right[2].glyph.form == :node and right[2].x > right[0].x
  expect left[1].glyph.form == :node and left[1].x < left[0].x
  expect left[1].above == (left[0].x, left[0].y)
}

test "the steps are drawn above a string whose letters stay in order on one line" {
  marks = drawn(`S = "1" | S "+" S`, 5, 1, style: :steps)
  letters = marks.filter(mark => mark.glyph.form == :letter)
  expect letters.sorted_by(mark => mark.x.to_int() else 0).map(it => it.glyph.text).join("")
    == "1+1+1"
  expect letters.all(mark => mark.y == letters[0].y)
  expect marks.filter(mark => mark.glyph.form == :step).map(mark => mark.glyph.text)
    == ["S₂", "S₂", "S₁", "S₁", "S₁"]
}

test "nodes are labeled just enough to tell them apart" {
  expect drawn("T = red(rose, ro, x, leaf)\nsize leaf = 0", 4, 0).map(mark => mark.glyph.text)
    == ["re", "ros", "ro", "x", ""]
}

test "the empty object is still drawn" {
  expect drawn(`W = "a"*`, 0, 0).map(mark => mark.glyph.text) == ["ε"]
}

test "a path climbs and falls from the ground, letter by letter" {
  text = `P = "UUFDDD"`
  drawing = draw(exhibit_of(text).0, figures_of(text, 6)[0], :path)
  ground = drawing.ground else panic("a path has one")
  expect drawing.marks.map(mark => (mark.glyph.climb, (ground - mark.y) / stride))
    == [(1, 0.5), (1, 1.5), (0, 2.0), (-1, 1.5), (-1, 0.5), (-1, -0.5)]
}

expect styles_for(exhibit_of(`P = "U" "D" "x"`).0) == [:object, :steps]
