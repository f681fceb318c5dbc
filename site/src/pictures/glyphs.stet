// How each part of a figure looks, apart from where it goes.
import unicode
import ../notation/compiler { Clause, Grammar }
import ../notation/syntax { Color, Piece }
import ./figures { Part, spell }

// A node of size 0 is a `bud`, and the use of a clause or a repetition is a `step`.
pub type Form = node | bud | joint | gap | divider | letter | tile | step | slope | empty

pub data Glyph {
  form: Form,
  width: F64,
  height: F64,
  text: Text = "",
  color: Color? = none,
  // How many cells a tile covers, and how far a slope climbs.
  cells: Size = 0,
  climb: Int = 0,
}

pub const cell = 20.0
pub const stride = 14.0
pub const empty_glyph = Glyph { form: :empty, width: 16.0, height: cell, text: "ε" }

pub fn glyph_for(grammar: Grammar, part: Part) -> Glyph {
  match part.kind {
    :piece(:letter(letter)) => {
      text = spell(:letter(letter))
      Glyph { form: :letter, width: 6.0 + text_width(text, 9.0), height: cell, text }
    }
    :piece(:tile(cells, color)) => Glyph {
      form: :tile,
      width: F64(cells) * cell,
      height: cell,
      color,
      cells,
    }
    :piece(:node("")) => Glyph { form: :joint, width: 8.0, height: 8.0 }
    :piece(:node(name)) => node_glyph(grammar, name)
    :gap => Glyph { form: :gap, width: 8.0, height: 4.0 }
    :divider => Glyph { form: :divider, width: 2.0, height: 14.0 }
    :clause => step_glyph(clause_title(grammar.clauses[part.clause]))
    :repeat(text) => step_glyph(text)
    :empty => empty_glyph
  }
}

// The letters that can be drawn as the steps of a path.
pub table climb_of(piece: Piece) -> Int? {
  :letter("U" | "(" | "/") => 1
  :letter("D" | ")" | `\`) => -1
  :letter("F" | "_")       => 0
  else                     => none
}

pub fn slope_glyph(climb: Int) -> Glyph {
  Glyph { form: :slope, width: stride, height: stride, climb }
}

// A definition's own choices go by its name and their numbers, as in Tree₂.
fn clause_title(clause: Clause) -> Text {
  if clause.is_nested { return clause.text }
  var title = copy clause.owner
  if clause.out_of > 1 {
    for digit in "{clause.number}".bytes { title.push_char(subscripts[digit - '0']) }
  }

  title
}

const subscripts: [Char; 10] = ['₀', '₁', '₂', '₃', '₄', '₅', '₆', '₇', '₈', '₉']

fn step_glyph(title: Str) -> Glyph {
  text = unicode.truncate(title, 16)
  Glyph { form: :step, width: 10.0 + text_width(text, 6.7), height: 18.0, text }
}

fn node_glyph(grammar: Grammar, name: Str) -> Glyph {
  is_bud = grammar.pieces.get(:node(name)) == 0
  form: Form = if is_bud { :bud } else { :node }
  text = node_label(grammar, name, is_bud)
  if text.is_empty() {
    side = if is_bud { 8.0 } else { 14.0 }
    return Glyph { form, width: side, height: side }
  }

  Glyph { form, width: max(17.0, 8.0 + text_width(text, 6.7)), height: 17.0, text }
}

// As little of a node's name as tells it from the others that are drawn alike, which may be
// nothing.
fn node_label(grammar: Grammar, name: Str, is_bud: Bool) -> Text {
  var rivals = List<Text>()
  for piece, size in grammar.pieces {
    if piece is :node(other) and other != name and other != "" and (size == 0) == is_bud {
      rivals.push(other)
    }
  }

  var label = ""
  for c in name.chars {
    if not rivals.any(rival => rival.starts_with(label)) { break }
    label.push_char(c)
  }

  label
}

// Pictures are lettered in a fixed-width font.
fn text_width(text: Str, column: F64) -> F64 { F64(max(unicode.display_width(text), 1)) * column }
