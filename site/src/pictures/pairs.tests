// Two pairs are the same only if their first halves are, and their second halves too.
import ../notation/drafts { Draft }
import ../notation/outcomes { fate_of }
import ../notation/parser
import ./drawings
import ./figures { Figure }
import ./previews { Preview }

const largest = 5

// Returns whether there was anything to check, which takes an A that builds nothing twice.
fn expect_told_apart(draft: Draft) -> Bool {
  written = draft.written()
  if fate_of(written) != :counted { return false }
  notes = parser.parse("{written.text}\nTuple = (A, A) | (A, A, A) | fork(A, A)")
  (half, whole) = (Preview.of(notes, "A", largest), Preview.of(notes, "Tuple", largest))
  some(:counted(_, alone)) = half?.finding else panic("A is counted")
  if alone.clear_sizes <= largest { return false }

  preview = whole else panic("Tuple is defined")
  :counted(exhibit, search) = preview.finding else panic("tuples of A are counted too")
  expect search.twins is none

  // They have to look different, whatever their inks.
  for gallery in exhibit.galleries {
    looks = gallery.constructions.map(one => {
      marks = drawings.draw(preview.grammar, Figure.of(preview.grammar, one), :object).marks
      marks.map(mark => (mark.glyph, mark.x, mark.y))
    })

    for i, look in looks { expect not looks[..i].has(look) }
  }

  true
}

test "if nothing in A is built twice, no tuple of As is, and no two are drawn alike" (seed: u64) {
  set_time_limit(120s)
  _ = expect_told_apart(Draft.from_seed(seed))
}

test "plenty of notepads have such an A" {
  set_time_limit(120s)
  expect List.filled_by(60, seed => expect_told_apart(Draft.from_seed(u64(seed)))).count(it => it)
    >= 10
}
