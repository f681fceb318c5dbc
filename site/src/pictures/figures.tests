import ./helpers { exhibit_of, figures_of }

fn objects(text: Str, size: Size) -> List<Text> { figures_of(text, size).map(it => it.spelled()) }

expect objects(`W = ("a" | "b c")*`, 4) == ["aaaa", "ab␣c", "b␣ca"]
expect objects(`W = "a"*`, 0) == ["ε"]
expect objects("S = ([1] | [2 red])*", 3) == ["[1][1][1]", "[1][2 red]", "[2 red][1]"]
expect objects("T = x | (T, T)", 3) == ["•(x, •(x, x))", "•(•(x, x), x)"]
expect objects("F = n(F)*", 2) == ["n n", "n(n)"]

test "a child on the left isn't the same tree as a child on the right" {
  expect objects("T = n(T?, T?)", 2) == ["n(_, n(_, _))", "n(n(_, _), _)"]
}

test "dividers go between all of a node's places, if one of them has several children" {
  expect objects("P = (W, W)\nW = \"a\"+", 3) == ["•(a; a, a)", "•(a, a; a)"]
  expect objects("T = n(m(a, b), c?, d e)", 6) == ["n(m(a, b); _; d, e)"]
  expect objects("T = n(m(a b, c), d e)", 7) == ["n(m(a, b; c); d, e)"]
  expect objects("T = n(m(a b, c), d)", 6) == ["n(m(a, b; c), d)"]
}

test "a node with many places gets dividers just when one is crowded, whichever that is" {
  places = each(1, 2, 3, 4, 5, 6, 7, 8, 9, 16, 33, 100)
  for other in ["a", "empty", "m(a a)"] {
    // The last round leaves every place uncrowded.
    for crowded in 0..=places {
      slots = List.filled_by(places, i => if i == crowded { "b c" } else { copy other })
      [figure] = figures_of(
        "T = n({slots.join(", ")})\nZ = a m\nsize a = 0\nsize m = 0",
        if crowded < places { 3 } else { 1 },
      ) else panic("there is just one")
      expect figure.parts.count(part => part.kind == :divider)
        == if crowded < places { places - 1 } else { 0 }
    }
  }
}

test "each piece knows the innermost clause that built it" {
  text = "W = \"<\" (\"a\" | B) \">\"\nB = \"bb\""
  (grammar, _) = exhibit_of(text)
  pieces = figures_of(text, 4)[0].parts.filter(part => is_in_object(part.kind))
  expect pieces.map(part => grammar.clauses[part.clause].text)
    == [`"<" ("a" | B) ">"`, `"bb"`, `"bb"`, `"<" ("a" | B) ">"`]
}

test "two constructions of one string have one shape" {
  [one, other] = figures_of(`W = "a"* "a"*`, 1) else panic("there are two")
  expect one != other and one.shape() == other.shape()
}
