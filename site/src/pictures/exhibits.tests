import ../notation/drafts { Draft }
import ../notation/outcomes { fate_of }
import ./helpers { exhibit_of }

fn gallery_sizes(text: Str) -> List<Int> {
  exhibit_of(text).1.galleries.map(gallery => gallery.constructions.size)
}

expect gallery_sizes("T = leaf | node(T, T)\nsize leaf = 0") == [1, 1, 2, 5, 14, 42]
expect gallery_sizes("T = leaf | node(T, T)") == [0, 1, 0, 1, 0, 2, 0, 5, 0, 14, 0, 42, 0]
expect gallery_sizes("S = [1]*") == [1, 1, 1, 1, 1, 1, 1, 1, 1]

test "objects with too many parts of size 0 are counted but not drawn" {
  (_, exhibit) = exhibit_of("A = (a B^10)*\nB = x^30\nsize x = 0")
  expect exhibit.drawn_sizes == 3 and exhibit.sequence().size == 31
}

test "a gallery has up to 100 constructions, and none comes after one that would have more" {
  digit = "D = a | b | c | d | e | f | g | h | i | j"
  expect gallery_sizes("A = D D | x^3\n{digit}")[..4] == [0, 0, 100, 1]
  expect gallery_sizes("A = D D | x^3 | x x\n{digit}") == [0, 0]
}

test "drawing goes up to size 40" {
  expect exhibit_of("S = [1]*", largest: 60).1.drawn_sizes == 41
}

test "the galleries stop before they'd hold too many parts in all" {
  // Each word of size n uses over 130 n rules, and there are 2^n of them.
  expect gallery_sizes("A = ((a | b) x^30 x^30)*\nsize x = 0") == [1, 2, 4, 8, 16]
}

fn rules_used(construction: Construction) -> Int {
  match construction {
    :atom(_) => 1
    :wrap(inner) | :first(inner) | :second(inner) => rules_used(inner) + 1
    :pair(left, right) => rules_used(left) + rules_used(right) + 1
  }
}

test "what decides that a size can be drawn is its most intricate construction" (seed: u64) {
  written = Draft.from_seed(seed).written()
  if fate_of(written) != :counted { return }
  (_, exhibit) = exhibit_of(written.text, largest: 5)
  expect bulk.most_parts(exhibit.counts.finite, root, exhibit.galleries.size)
    == exhibit.galleries.map(it => it.constructions.map(rules_used).max() else 0)
}
