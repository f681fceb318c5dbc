// Putting an object in a pair changes neither which object it is nor what built it.
import ../core/grammar { Construction }
import ../notation/compiler { Grammar }
import ../notation/drafts { Draft }
import ../notation/outcomes { fate_of }
import ../notation/syntax { Span }
import ./drawings
import ./figures { Figure }
import ./helpers { Counted, counted }

const largest = 5

// Returns whether there was anything to check, which takes an A that builds nothing twice.
fn expect_told_apart(draft: Draft) -> Bool {
  written = draft.written()
  if fate_of(written) != :counted { return false }
  text = "{written.text}\nTuple = (A, A) | (A, A, A) | fork(A, A)"
  if counted(text, name: "A", largest: largest).search.clear_sizes <= largest { return false }

  Counted { grammar, exhibit, search, .. } = counted(text, name: "Tuple", largest: largest)
  expect search.twins is none

  // They have to look different, whatever their inks.
  for gallery in exhibit.galleries {
    looks = gallery.constructions.map(one => {
      marks = drawings.draw(grammar, Figure.of(grammar, one), :object).marks
      marks.map(mark => (mark.glyph, mark.x, mark.y))
    })

    for i, look in looks { expect not looks[..i].has(look) }
  }

  true
}

test "if nothing in A is built twice, no tuple of As is, and no two are drawn alike" (seed: u64) {
  set_time_limit(120s)
  _ = expect_told_apart(Draft.from_seed(seed))
}

test "plenty of notepads have such an A" {
  set_time_limit(120s)
  expect List.filled_by(60, seed => expect_told_apart(Draft.from_seed(u64(seed)))).count(it => it)
    >= 10
}

// For each mark but the dividers, the clause that a click highlights and how many marks light up.
fn clicks(grammar: Grammar, construction: Construction) -> List<(Span, Int)> {
  figure = Figure.of(grammar, construction)
  marks = drawings.draw(grammar, figure, :object).marks
  marks.filter(mark => mark.glyph.form != :divider).map(mark => {
    lit = figure.built_with(mark.part)
    (grammar.clauses[mark.clause].span, marks.count(other => lit.has(other.part)))
  })
}

fn expect_same_clicks(draft: Draft) {
  written = draft.written()
  if fate_of(written) != :counted { return }
  text = "{written.text}\nPair = (A, end)\nsize end = 0"
  halves = counted(text, name: "A", largest: 3)
  pairs = counted(text, name: "Pair", largest: 3)
  for gallery in pairs.exhibit.galleries {
    for i, pair in gallery.constructions {
      all = clicks(pairs.grammar, pair)

      // The first mark is the joint, and the last is the end.
      expect all[1..all.size - 1]
        == clicks(halves.grammar, halves.exhibit.galleries[gallery.size].constructions[i])
    }
  }
}

test "an object answers clicks in a pair just as it does alone, even if it's empty" (seed: u64) {
  set_time_limit(120s)
  expect_same_clicks(Draft.from_seed(seed))
}
