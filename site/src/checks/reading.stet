// Reads the object that someone wants to look up.
import unicode
import ../notation/compiler { Grammar }
import ../notation/parser
import ../notation/syntax { Pattern, Problem, is_epsilon, is_quote_mark }
import ../pictures/figures { Shape }

// With a loose bracket, as in node (leaf, leaf), a node that's read as having no children may have
// been meant to have some.
pub data TypedObject { shape: Shape, has_loose_bracket: Bool }

pub fn has_only_letters(grammar: Grammar) -> Bool {
  grammar.pieces.all((piece, _) => piece is :letter(_))
}

// The grammar only decides whether letters can go without their quotes, and which are then ignored.
pub fn read_object(grammar: Grammar, typed: Str) -> TypedObject fails Problem {
  if has_only_letters(grammar) and not typed.chars.any(is_quote_mark) {
    return TypedObject { shape: plain_word(grammar, typed), has_loose_bracket: false }
  }

  (pattern, has_loose_bracket) = parser.parse_object(typed)
  TypedObject { shape: shape_at(pattern, 0), has_loose_bracket }
}

fn plain_word(grammar: Grammar, typed: Str) -> Shape {
  // Fillers go first, so that they can't change what's trimmed, or whether this is `empty`.
  var kept = "", word = Shape()
  for letter in unicode.graphemes(unicode.nfc(typed)) {
    if not is_filler(grammar, letter) { kept.add(letter) }
  }

  text = unicode.trim(kept)
  if text == "empty" { return [] }
  for letter in unicode.graphemes(unicode.nfc(text)) { word.push((:piece(:letter(letter)), 0)) }
  word
}

// The page draws gaps between a word's letters, and draws the empty word as ε.
fn is_filler(grammar: Grammar, letter: Str) -> Bool {
  (is_epsilon(letter) or letter.chars.all(c => c.is_space()))
    and not grammar.pieces.has(:letter(letter))
}

fn shape_at(pattern: Pattern, depth: Size) -> Shape {
  match pattern.form {
    :empty => []
    :piece(piece) => [(:piece(piece), depth)]
    :row(items) => items.flat_map(item => shape_at(item, depth))
    :branch(name, slots) => {
      var shape: Shape = [(:piece(:node(name)), depth)]
      shape += joined(slots.map(slot => shape_at(slot, depth + 1)), depth + 1)
      shape
    }
    :name(_) | :choice(_) | :repeat(_, _) => panic("the parser refuses these in an object")
  }
}

// A node's places get their gaps and dividers just as they do in objects.stet.
fn joined(places: [Shape], depth: Size) -> Shape {
  if places is [only] { return only }
  is_crowded = places.any(place => place.count(it => it.1 == depth) > 1)
  var shape = Shape()
  for i, place in places {
    if is_crowded and i > 0 { shape.push((:divider, depth)) }
    if place.is_empty() { shape.push((:gap, depth)) } else { shape += place }
  }

  shape
}
