// Putting an object in a pair changes neither which object it is nor what built it.
import ../core/grammar { Construction }
import ../notation/drafts { Draft }
import ../notation/outcomes { fate_of }
import ../notation/parser
import ../notation/syntax { Span }
import ./drawings
import ./figures { Figure }
import ./previews { Preview }

const largest = 5

// Returns whether there was anything to check, which takes an A that builds nothing twice.
fn expect_told_apart(draft: Draft) -> Bool {
  written = draft.written()
  if fate_of(written) != :counted { return false }
  notes = parser.parse("{written.text}\nTuple = (A, A) | (A, A, A) | fork(A, A)")
  (half, whole) = (Preview.of(notes, "A", largest), Preview.of(notes, "Tuple", largest))
  some(:counted(_, alone)) = half?.finding else panic("A is counted")
  if alone.clear_sizes <= largest { return false }

  preview = whole else panic("Tuple is defined")
  :counted(exhibit, search) = preview.finding else panic("tuples of A are counted too")
  expect search.twins is none

  // They have to look different, whatever their inks.
  for gallery in exhibit.galleries {
    looks = gallery.constructions.map(one => {
      marks = drawings.draw(preview.grammar, Figure.of(preview.grammar, one), :object).marks
      marks.map(mark => (mark.glyph, mark.x, mark.y))
    })

    for i, look in looks { expect not looks[..i].has(look) }
  }

  true
}

test "if nothing in A is built twice, no tuple of As is, and no two are drawn alike" (seed: u64) {
  set_time_limit(120s)
  _ = expect_told_apart(Draft.from_seed(seed))
}

test "plenty of notepads have such an A" {
  set_time_limit(120s)
  expect List.filled_by(60, seed => expect_told_apart(Draft.from_seed(u64(seed)))).count(it => it)
    >= 10
}

// For each mark but the dividers, the clause that a click highlights and how many marks light up.
fn clicks(preview: Preview, construction: Construction) -> List<(Span, Int)> {
  figure = Figure.of(preview.grammar, construction)
  marks = drawings.draw(preview.grammar, figure, :object).marks
  marks.filter(mark => mark.glyph.form != :divider).map(mark => {
    lit = figure.built_with(mark.part)
    (preview.grammar.clauses[mark.clause].span, marks.count(other => lit.has(other.part)))
  })
}

fn expect_same_clicks(draft: Draft) {
  written = draft.written()
  if fate_of(written) != :counted { return }
  notes = parser.parse("{written.text}\nPair = (A, end)\nsize end = 0")
  half = Preview.of(notes, "A", 3) else panic("A is defined")
  whole = Preview.of(notes, "Pair", 3) else panic("so is Pair")
  (:counted(halves, _), :counted(pairs, _)) =
    (half.finding, whole.finding) else panic("A is counted")
  for gallery in pairs.galleries {
    for i, pair in gallery.constructions {
      all = clicks(whole, pair)

      // The first mark is the joint, and the last is the end.
      expect all[1..all.size - 1] == clicks(half, halves.galleries[gallery.size].constructions[i])
    }
  }
}

test "an object answers clicks in a pair just as it does alone, even if it's empty" (seed: u64) {
  set_time_limit(120s)
  expect_same_clicks(Draft.from_seed(seed))
}
