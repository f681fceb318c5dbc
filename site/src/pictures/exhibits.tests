import ./samples { exhibit_of }

fn gallery_sizes(text: Str) -> List<Int> {
  exhibit_of(text).1.galleries.map(gallery => gallery.constructions.size)
}

expect gallery_sizes("T = leaf | node(T, T)\nsize leaf = 0") == [1, 1, 2, 5, 14, 42]
expect gallery_sizes("T = leaf | node(T, T)") == [0, 1, 0, 1, 0, 2, 0, 5, 0, 14, 0, 42, 0]
expect gallery_sizes("S = [1]*") == [1, 1, 1, 1, 1, 1, 1, 1, 1]

test "objects with too many parts of size 0 are counted but not drawn" {
  (_, exhibit) = exhibit_of("A = (a B^10)*\nB = x^30\nsize x = 0")
  expect exhibit.drawn_sizes == 3 and exhibit.sequence().size == 31
}
