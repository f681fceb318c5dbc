import ./samples { counts_up_to, strips, trees }

fn tiles(construction: Construction) -> Text {
  match construction {
    :atom(size) => if size == 0 { "" } else { "{size}" }
    :wrap(inner) | :first(inner) | :second(inner) => tiles(inner)
    :pair(left, right) => tiles(left) + tiles(right)
  }
}

test "a complete gallery lists each strip once, with first choices first" {
  gallery = complete(counts_up_to(strips, 4), 0, 4, 5) else panic("there are five")
  expect gallery.map(tiles) == ["1111", "112", "121", "211", "22"]
}

test "a gallery is never cut short" { expect complete(counts_up_to(strips, 4), 0, 4, 4) is none }

test "a run can start anywhere, and stops at the last construction" {
  counts = counts_up_to(strips, 100)
  last_but_one = Nat.parse_decimal("573147844013817084099") else panic("it's a number")
  expect run_from(counts, 0, 100, last_but_one, 9).map(tiles)
    == ["2".repeat(49) + "11", "2".repeat(50)]
}

test "there are 42 different trees of size 5" {
  expect Set.of(complete(counts_up_to(trees, 5), 0, 5, 99) else []).size == 42
}
