// Reads the object that someone wants to look up.
import unicode
import ../notation/compiler { Grammar }
import ../notation/parser
import ../notation/syntax { Pattern, Problem, is_quote_mark }
import ../pictures/figures { Shape }

pub fn has_only_letters(grammar: Grammar) -> Bool {
  grammar.pieces.all((piece, _) => piece is :letter(_))
}

// The grammar only decides whether letters can go without their quotes.
pub fn read_object(grammar: Grammar, typed: Str) -> Shape fails Problem {
  text = unicode.trim(typed)
  if has_only_letters(grammar) and text != "empty" and not text.chars.any(is_quote_mark) {
    var word = Shape()
    for letter in unicode.graphemes(unicode.nfc(text)) { word.push((:piece(:letter(letter)), 0)) }
    return word
  }

  shape_at(parser.parse_object(typed), 0)
}

fn shape_at(pattern: Pattern, depth: Size) -> Shape {
  match pattern.form {
    :empty => []
    :piece(piece) => [(:piece(piece), depth)]
    :row(items) => items.flat_map(item => shape_at(item, depth))
    :branch(name, slots) => {
      var shape: Shape = [(:piece(:node(name)), depth)]
      shape += joined(slots.map(slot => shape_at(slot, depth + 1)), depth + 1)
      shape
    }
    :name(_) | :choice(_) | :repeat(_, _) => panic("the parser refuses these in an object")
  }
}

// A node's places get their gaps and dividers just as they do in objects.stet.
fn joined(places: [Shape], depth: Size) -> Shape {
  if places is [only] { return only }
  is_crowded = places.any(place => place.count(it => it.1 == depth) > 1)
  var shape = Shape()
  for i, place in places {
    if is_crowded and i > 0 { shape.push((:divider, depth)) }
    if place.is_empty() { shape.push((:gap, depth)) } else { shape += place }
  }

  shape
}
