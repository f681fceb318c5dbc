import ./drafts { Draft }

// Each definition's choices, as they were written.
fn outline(text: Str) -> List<Text> {
  notes = parse(text)
  notes.definitions.map(it => "{it.name}: {it.choices.map(c => notes.quote(c.span)).join(" / ")}")
}

// The text that a problem points at, and then its message.
fn complaint(text: Str) -> Text {
  _ = parse(text) catch problem {
    return "{text[problem.span.start..problem.span.end]}: {problem.message}"
  }

  "no problem"
}

expect outline("# Nothing yet.") == []

expect outline("Fa = levél | csúcs(Fa, Fa)\nÚt = „fel” Út?")
  == ["Fa: levél / csúcs(Fa, Fa)", "Út: „fel” Út?"]

test "a definition carries on after a |, before a |, and inside brackets" {
  expect outline("A = a |\n b\n  | c(A, # one\n \"#\")\nB =\n | A+\n | [2 red]^3")
    == [`A: a / b / c(A, "#")`, "B: A+ / [2 red]^3"]
}

test "a name that's alone on a line doesn't join the definition above" {
  expect complaint("A = a\nA") == "A: A is already defined. Join its choices with | instead."
  expect complaint("A = a\nB") == "B: Put = after B, and then say what it is."
}

test "a size line changes one piece" {
  notes = parse("A = leaf | node(A, \"xy\") | (A, [3])\nsize leaf = 0\nsize \"x\" = 2")
  pieces: List<Piece> = [
    :node("leaf"), :node("node"), :node(""), :letter("x"), :letter("y"), :tile(3, none),
  ]
  expect pieces.map(piece => notes.size_of(piece)) == [0, 1, 0, 2, 1, 3]
}

test "each mistake is pointed at" {
  expect complaint("tree = leaf").starts_with("tree: Begin a definition with a capitalized name")
  expect complaint("A = Leaf").starts_with("Leaf: Leaf isn't defined.")
  expect complaint("A = a |\nB = b").starts_with("|: Something has to follow this")
  expect complaint("A = a |\nsize a = 0").starts_with("|: Something has to follow this")
  expect complaint("A = n()").starts_with("(: Something has to follow this")
  expect complaint("A = n(A, A\nB = b") == "(: This bracket is never closed."
  expect complaint("A = a)") == "): This bracket was never opened."
  expect complaint("A = \"ab\nB = b") == `"ab: This quote is never closed.`
  expect complaint("A = a, b").starts_with(",: A pair needs brackets")
  expect complaint("A = a B = b") == "=: Put each definition on a line of its own."
  expect complaint("A = 0 | 1") == `0: Write "0" for a string of digits, or [0] for a tile.`
  expect complaint("A = a & b").starts_with("&: This doesn't belong here.")
  expect complaint("A = a**").starts_with("*: To repeat something twice over")
  expect complaint("A = [0]") == "0: A tile's length has to be a whole number from 1 to 30."
  expect complaint("A = [99999999999999999999]").contains("from 1 to 30")
  expect complaint("A = [1 pink]").starts_with("pink: A tile's color is one of these: red, orange")
  expect complaint("A = [1") == "[: Write a tile as [2] or [2 red]."
  expect complaint("A = a\nsize b = 0") == "b: No definition uses this."
  expect complaint("A = a\nsize a = 0\nsize a = 1") == "a: This already has a size."
  expect complaint("A = a\nsize A = 0").starts_with("size: Set the size of one node")
  expect complaint("A = " + "(".repeat(99)) == "(: These brackets are too deep."
  expect complaint("#".repeat(10_001)) == ": This notepad is too long to read."
}

const fragments: List<Text> = [
  "A", "B", "=", "|", "(", ")", ",", "*", "^", "2", "[", "]", "é", "\"", "\n", "size", "#", "A = a",
]

test "any text is read or gets a problem that points into it" (picks: List<u8>) {
  _ = complaint(picks.map(pick => fragments[Int(pick) % fragments.size]).join(" "))
}

expect complaint("#".repeat(10_000)) == "no problem"

test "a + with space before it is refused wherever it is, as a choice or as a repeat" (seed: u64) {
  text = Draft { ..Draft.from_seed(seed), layout: :spaced }.written().text
  expect complaint(text) == "no problem"
  for at, sign in text.bytes {
    if sign is not '|' | '+' | '*' | '?' | '^' { continue }
    for gap in [" ", "\t", "\u{a0}"] {
      before = text[..at] + gap
      if sign is '|' | '+' {
        expect parse("{before}+{text[at + 1..]}") fails Problem { message, span }
          and span == Span { start: before.size, end: before.size + 1 }
          and message.contains("|")
      } else {
        expect complaint(before + text[at..]) == "no problem"
      }
    }
  }
}

test "inside brackets, a new line or a comment parts a + from what it repeats too" {
  for gap in ["\n", "# or\n"] {
    expect complaint("A = (a{gap}+ b)").starts_with("+: Write a choice with |.")
  }
}
