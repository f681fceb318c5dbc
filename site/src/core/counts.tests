import ./grammar { Rule }
import ./samples { counts_up_to, strips, trees }

fn sequence(rules: [Rule], largest: Size) -> Text {
  counts_up_to(rules, largest).rows.map(row => row[0].decimal()).join(" ")
}

expect sequence(trees, 7) == "1 1 2 5 14 42 132 429"
expect sequence(strips, 7) == "1 1 2 3 5 8 13 21"

test "counts stay exact far beyond 64 bits" {
  expect counts_up_to(trees, 100).at(0, 100).decimal()
    == "896519947090131496687170070074100632420837521538745909320"
}

test "rules that come back to themselves at the same size can't be counted" {
  expect Finite.of([:either(1, 0), :atom(1)]) is none
  expect Finite.of([:either(1, 2), :atom(0), :pair(0, 0)]) is none
  expect Finite.of([:either(1, 2), :atom(1), :pair(0, 0)]) is not none
}
