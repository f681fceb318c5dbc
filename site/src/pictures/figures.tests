import ./samples { exhibit_of, figures_of }

fn objects(text: Str, size: Size) -> List<Text> { figures_of(text, size).map(it => it.spelled()) }

expect objects(`W = ("a" | "b c")*`, 4) == ["aaaa", "ab␣c", "b␣ca"]
expect objects(`W = "a"*`, 0) == ["ε"]
expect objects("S = ([1] | [2 red])*", 3) == ["[1][1][1]", "[1][2 red]", "[2 red][1]"]
expect objects("T = x | (T, T)", 3) == ["•(x, •(x, x))", "•(•(x, x), x)"]
expect objects("F = n(F)*", 2) == ["n n", "n(n)"]

test "a child on the left isn't the same tree as a child on the right" {
  expect objects("T = n(T?, T?)", 2) == ["n(_, n(_, _))", "n(n(_, _), _)"]
}

test "dividers go between all of a node's places, if one of them has several children" {
  expect objects("P = (W, W)\nW = \"a\"+", 3) == ["•(a; a, a)", "•(a, a; a)"]
  expect objects("T = n(m(a, b), c?, d e)", 6) == ["n(m(a, b); _; d, e)"]
  expect objects("T = n(m(a b, c), d e)", 7) == ["n(m(a, b; c); d, e)"]
  expect objects("T = n(m(a b, c), d)", 6) == ["n(m(a, b; c), d)"]
}

test "each piece knows the innermost clause that built it" {
  text = "W = \"<\" (\"a\" | B) \">\"\nB = \"bb\""
  (grammar, _) = exhibit_of(text)
  pieces = figures_of(text, 4)[0].parts.filter(part => part.kind.is_in_object())
  expect pieces.map(part => grammar.clauses[part.clause].text)
    == [`"<" ("a" | B) ">"`, `"bb"`, `"bb"`, `"<" ("a" | B) ">"`]
}

test "two constructions of one string have one shape" {
  [one, other] = figures_of(`W = "a"* "a"*`, 1) else panic("there are two")
  expect one != other and one.shape() == other.shape()
}
