// In a picture of the steps, an edge mustn't seem to join anything but its own two marks.
import ../checks/samples as notepads { balanced }
import ../notation/compiler { Grammar }
import ../notation/drafts { Draft }
import ../notation/outcomes { fate_of }
import ./drawings { Mark }
import ./figures { Figure }
import ./helpers { exhibit_of, figures_of }

// A highlight reaches 3.5 from its mark, and an edge's ink 0.65 from its middle.
const clearance = 4.5

data Area { left: F64, top: F64, right: F64, bottom: F64 }

fn Area.is_near(self, other: Area) -> Bool {
  max(@left, other.left) - min(@right, other.right) < clearance
    and max(@top, other.top) - min(@bottom, other.bottom) < clearance
}

fn area_of(mark: Mark) -> Area {
  (across, down) = (mark.glyph.width / 2.0, mark.glyph.height / 2.0)
  Area { left: mark.x - across, top: mark.y - down, right: mark.x + across, bottom: mark.y + down }
}

// The area round each straight leg of a mark's edge.
fn legs(mark: Mark) -> List<Area> {
  corners = mark.bent_edge()
  List.filled_by(max(corners.size - 1, 0), i => {
    ((x1, y1), (x2, y2)) = (corners[i], corners[i + 1])
    Area { left: min(x1, x2), top: min(y1, y2), right: max(x1, x2), bottom: max(y1, y2) }
  })
}

fn expect_clear(grammar: Grammar, figure: Figure) {
  marks = drawings.draw(grammar, figure, :steps).marks
  edges = marks.map(legs)
  for i, mark in marks {
    parent = mark.above else continue
    corners = mark.bent_edge()
    expect corners.first() == parent and corners.last() == (mark.x, mark.edge_y())
    for j, other in marks {
      if i == j or (other.x, other.y) == parent { continue }
      expect not edges[i].any(it => it.is_near(area_of(other)))

      // Edges meet only where they share a mark.
      if other.above != parent and other.above != (mark.x, mark.y) {
        expect not edges[i].any(it => edges[j].any(theirs => it.is_near(theirs)))
      }
    }
  }
}

test "edges keep clear in words, strips and trees, and under wide boxes" {
  set_time_limit(120s)
  (text, size) = each(
    (balanced, 4),
    (balanced, 6),
    (`W = ("a" | "bb" | "🙂" "c"?)* ("long one" | "x")*`, 4),
    ("S = empty | [3] S [1] S | [2 red] S", 8),
    (`T = leaf | n(T?, "a"*, ([1] | [2])*)`, 4),
  )

  (grammar, _) = exhibit_of(text, largest: size)
  for figure in figures_of(text, size) { expect_clear(grammar, figure) }
}

test "edges keep clear in a generated notepad's pictures" (seed: u64) {
  set_time_limit(120s)
  written = Draft.from_seed(seed).written()
  if fate_of(written) != :counted { return }
  (grammar, exhibit) = exhibit_of(written.text, largest: 5)
  for gallery in exhibit.galleries {
    for one in gallery.constructions { expect_clear(grammar, Figure.of(grammar, one)) }
  }
}
