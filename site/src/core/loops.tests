import ./samples { strips, trees }

fn loop_in(rules: [Rule]) -> Endless? { find(rules, smallest.costs(rules), 0) }

expect loop_in(trees) is none
expect loop_in(strips) is none

test "a loop far from the root is found, with the size that it floods" {
  // The root is a tile of length 5 and then rule 2, which is a tile of length 1 or itself again.
  endless = loop_in([:pair(1, 2), :atom(5), :either(3, 2), :atom(1)]) else panic("it has a loop")
  expect endless.size() == 6
  expect endless.example(0) == :pair(:atom(5), :first(:atom(1)))
  expect endless.example(2) == :pair(:atom(5), :second(:second(:first(:atom(1)))))
}

test "a pair loops when its other half can be empty" {
  endless = loop_in([:either(1, 2), :atom(2), :pair(3, 0), :either(1, 4), :atom(0)])
    else panic("it has a loop")
  expect endless.size() == 2
  expect endless.example(1) == :second(:pair(:second(:atom(0)), :first(:atom(2))))
}

test "a loop that adds size isn't evidence" {
  round = [Step { from: 0, move: :second, to: 2 }, Step { from: 2, move: :right(:atom(1)), to: 0 }]
  expect Endless.of([:either(1, 2), :atom(1), :pair(1, 0)], 0, [], round, :first(:atom(1))) is none
}
