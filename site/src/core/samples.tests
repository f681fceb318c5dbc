// Rules that the tests in this folder share.
import ./counts { Counts }
import ./finite { Finite }
import ./grammar { Rule }

// A tree is a leaf of size 0, or a node of size 1 with two trees.
pub const trees: List<Rule> = [:either(1, 2), :atom(0), :pair(3, 4), :atom(1), :pair(0, 0)]

// A strip is empty, or a tile of length 1 or 2 and then a strip.
pub const strips: List<Rule> = [
  :either(1, 2), :atom(0), :pair(3, 0), :either(4, 5), :atom(1), :atom(2),
]

pub fn counts_up_to(rules: [Rule], largest: Size) -> Counts {
  var counts = Counts(Finite.of(rules) else panic("the sample is finite"))
  for _ in 0..=largest { _ = counts.grow(1000) }
  counts
}
