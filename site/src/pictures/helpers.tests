// Counted notepads, for the tests of whatever is made from one.
import ../notation/compiler { Grammar }
import ../notation/parser
import ../notation/syntax { Notes }
import ./exhibits { Exhibit }
import ./figures { Figure }
import ./previews { Preview }
import ./twins { Search }

pub data Counted { notes: Notes, grammar: Grammar, exhibit: Exhibit, search: Search }

// Counts the notepad's first definition, unless another is named.
pub fn counted(text: Str, name: Str = "", largest: Size = 30) -> Counted {
  preview = Preview.of(parser.parse(text), name, largest) else panic("it has a definition")
  :counted(exhibit, search) = preview.finding else panic("it's refused:\n{text}")
  Counted { notes: preview.notes, grammar: preview.grammar, exhibit, search }
}

pub fn exhibit_of(text: Str, largest: Size = 30) -> (Grammar, Exhibit) {
  found = counted(text, largest: largest)
  (found.grammar, found.exhibit)
}

pub fn figures_of(text: Str, size: Size) -> List<Figure> {
  (grammar, exhibit) = exhibit_of(text, largest: size)
  exhibit.galleries[size].constructions.map(one => Figure.of(grammar, one))
}
