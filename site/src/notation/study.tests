import ./parser { parse }

fn study(text: Str, largest: Size) -> Study {
  notes = parse(text)
  Study.of(notes, notes.definitions[0], largest)
}

// The first definition's counts, or why it has none.
fn report(text: Str, largest: Size = 7) -> Text {
  found = study(text, largest) catch problem { return problem.message }
  match found.outcome {
    :counted(counts) => counts.rows.map(row => row[root].decimal()).join(" ")
    :infinite(evidence, reason, _) => "Size {evidence.size()}: {reason}"
  }
}

test "well-known sequences come out" {
  expect report("T = leaf | node(T, T)") == "0 1 0 1 0 2 0 5"
  expect report("T = leaf | node(T, T)\nsize leaf = 0") == "1 1 2 5 14 42 132 429"
  expect report("T = leaf | (T, T)") == "0 1 1 2 5 14 42 132"
  expect report("T = node(F)\nF = T*") == "0 1 1 2 5 14 42 132"
  expect report("T = node(T?, T?)") == "0 1 2 5 14 42 132 429"
  expect report("T = leaf | node(T^3)\nsize leaf = 0") == "1 1 3 12 55 273 1428 7752"
  expect report("T = leaf | (T, T+)") == "0 1 1 3 11 45 197 903"
  expect report("S = ([1] | [2])*") == "1 1 2 3 5 8 13 21"
  expect report(`P = empty | "F" P | "U" P "D" P`) == "1 1 2 4 9 21 51 127"
  expect report(`W = "é" ("ab" | "c")+`) == "0 0 1 2 3 5 8 13"
  expect report("W = a (b | c)*") == "0 1 2 4 8 16 32 64"
}

test "a loop that adds no size is refused with its reason" {
  expect report(`A = "a" | A`).starts_with("Size 1: By A = A, one A can hold another")
  expect report("A = a | B\nB = A c?").starts_with("Size 1: By A = B and then B = A c?, one A can")
  expect report(`A = "bb" ("a"?)* c*`).starts_with(`Size 2: ("a"?)* repeats something that can`)
  expect report("A = B+\nB = a*").starts_with("Size 0: B+ repeats something")
  expect report("T = leaf | (T, T)\nsize leaf = 0").starts_with("Size 0: By T = (T, T), one T")
}

test "a definition with no way to stop is blamed, and not the one that uses it" {
  expect report("A = a | B\nB = node(B, B)").starts_with("B can never be finished")
  expect report("A = B\nB = b B").starts_with("B can never be finished")
  expect report("A = A").starts_with("A can never be finished")
}

test "a faulty definition doesn't stop one that doesn't use it" {
  expect report("A = a*\nB = B | b\nC = C", largest: 2) == "1 1 1"
}

test "definitions that explode are turned away, or counted only as far as they're exact" {
  expect report("A = B^30\nB = C^30\nC = D^30\nD = a") == "A is too large to count."
  expect report("A = (B^30)?\nB = (C^30)?\nC = (empty | empty)^30") == "A is too large to count."
  expect report("A = \"{"a".repeat(600)}\"") == "A is too long to count."

  // There are 2^(120 n) of size n.
  expect report("A = (a (B^30)^4)*\nB = empty | empty", largest: 30).words().list().size == 9
}

test "counting stops at the first count that needs over 1,000 bits" {
  // These have 2^(37 n) and 2^(40 n) of size n, so the first fits 2^999 and the second stops at
  // 2^1000.
  doubling = "B = empty | empty"
  expect report("A = (a B^30 B^7)*\n{doubling}", largest: 30).words().list().size == 28
  expect report("A = (a B^30 B^10)*\n{doubling}", largest: 30).words().list().size == 25
}

test "a heart is one letter, though Unicode writes it as two characters" {
  expect report("W = (\"\u{2764}\u{fe0f}\" | \"⭐\")*") == "1 2 4 8 16 32 64 128"
}
