import ../guesses/formulas
import ../guesses/verdicts { Trial }
import ../notation/parser
import ../pictures/previews { Preview }

// An example's first counts, whether it's ambiguous, and how its guess fares.
fn summary(sheet: Sheet) -> Text {
  preview = Preview.of(parser.parse(sheet.text), "", 7) else panic("it has a definition")
  :counted(exhibit, search) = preview.finding else return "refused"
  var text = exhibit.sequence().map(count => count.decimal()).join(" ")
  if search.twins is some(twins) { text.add(", twins at {twins.size}") }
  guess = sheet.guesses.get(preview.name) else return text
  match Trial.of(formulas.parse(guess), exhibit.sequence()).verdict {
    :agrees(_) => "{text}, agrees"
    :breaks(size, _, _) => "{text}, breaks at {size}"
    :begins_too_late | :always_looks_too_far_back | :skips_all_it_could_check => "{text}, unchecked"
  }
}

test "each example does what its comments say" {
  expect all.map(it => "{it.id}: {summary(it.sheet)}") == [
    "binary-trees: 1 1 2 5 14 42 132 429, agrees",
    "bushes: 0 1 1 2 5 14 42 132",
    "fak: 0 1 1 2 4 9 21 51",
    "no-bb: 1 2 3 5 8 13 21 34, agrees",
    "brackets: 1 1 2 5 14 42 132 429",
    "mountains: 1 1 2 4 9 21 51 127",
    "dominoes: 1 1 2 3 5 8 13 21, agrees",
    "rods: 1 2 4 10 23 53 123 285",
    "sums: 0 1 0 1 0 2 0 5, twins at 5",
    "contains-ab: 0 0 1 4 12 32 80 192, twins at 4, breaks at 4",
    "doubling: 1 2 4 8 16 31 57 99, breaks at 5",
    "as-many: 1 0 2 0 8 0 40 0, twins at 4",
    "endless: refused",
  ]
}

test "the trap about ab can be mended as it hints" {
  sheet = find("contains-ab") else panic("it's an example")
  mended = Sheet { ..sheet, text: sheet.text.replace(`Any "ab"`, `"b"* "a"* "ab"`) }
  expect summary(mended) == "0 0 1 4 11 26 57 120, agrees"
}
