import ../sheets/examples
import ./compiler
import ./drafts { Draft, Name, Plan, disguised }
import ./outcomes { used_by_a, within }
import ./parser

// For each definition, the node that its note names.
fn named(text: Str) -> List<Text?> {
  notes = parser.parse(text)
  notes.definitions.map(definition => first_in(notes, compiler.compile(notes, definition))?.name)
}

test "a node without brackets is found, wherever it's used" {
  for use in ["aSb", "(aSb)", "aSb (x)", "x aSb*", "f(x, (y | aSb)^2)", "(x, aSb)"] {
    expect named("S = empty | {use}") == ["aSb"]
  }
}

test "the name can be that of any definition, however its accents were typed" {
  expect named("S = xTy\nT = t") == ["xTy", none]
  expect named("Szó = aSzo\u{301}") == ["aSzó"]
  expect named("Szo = aSzo\u{301}") == [none]
}

test "the one that's written first is named, and not the first that's reached" {
  expect named("A = cA\nB = bB | C A\nC = aC | zC") == ["cA", "cA", "aC"]
  expect named("A = C B\nB = bB\nC = aC") == ["bB", "bB", "aC"]
}

test "only a use without brackets, in a definition that's used, counts as written" {
  expect named("size aS = 2\nX = aS\nS = aS(x) | bS | aS") == ["aS", "bS"]
}

test "brackets, quotes, other capitals and comments get no note" {
  for text in [
    "Tree = leaf | subTree(Tree, Tree)",
    "Fa = levél | nagyLevél | ág(Fa)",
    "A = a | banana | f(A)",
    `D = empty | "U" D "D" D`,
    `S = empty | "aSb" # aSb`,
    "Tree = subtree | aTREE | aTre",
  ] {
    expect named(text) == [none]
  }
}

test "no example gets a note" {
  expect examples.all.size == 13
  for example in examples.all { expect named(example.sheet.text).all(it => it is none) }
}

test "a generated notepad's note names the node that its plans have first" (seed: u64) {
  written = Draft.from_seed(seed).written()
  plans = used_by_a(written).flat_map(name => within(written.plan(name)))
  labels = plans.filter_map(plan => {
    if plan is :piece(label, _, :nothing) and label is "leaf" | "node" {
      disguised(label)
    } else {
      none
    }
  })

  expect named(disguised(written.text))[0] == labels.first()
  expect named(written.text)[0] is none
}
