// Helpers for the tests in this folder.
import ../notation/compiler { Grammar }
import ../notation/parser
import ../notation/study { Study }
import ./exhibits { Exhibit }
import ./figures { Figure }

pub fn exhibit_of(text: Str, largest: Size = 30) -> (Grammar, Exhibit) {
  notes = parser.parse(text)
  found = Study.of(notes, notes.definitions[0], largest)
  :counted(counts) = found.outcome else panic("the sample is finite")
  (found.grammar, Exhibit.of(counts))
}

pub fn figures_of(text: Str, size: Size) -> List<Figure> {
  (grammar, exhibit) = exhibit_of(text, largest: size)
  exhibit.galleries[size].constructions.map(one => Figure.of(grammar, one))
}
