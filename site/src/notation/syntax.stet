// A notepad as it was written, before it's compiled to rules.

// A range of the notepad's text, in bytes.
pub data Span { start: Size, end: Size }

// Something that's wrong with the notepad, in words for the person who wrote it.
pub data Problem { message: Text, span: Span }

pub type Color = red | orange | yellow | green | blue | purple | white | black

// What objects are made of. A node whose name is "" is the joint of a pair such as (A, B).
pub type Piece = letter(Text) | tile(length: Size, color: Color?) | node(Text)

pub type Times = any_number | at_least_one | at_most_one | exactly(Size)

pub type Form =
  | empty
  | name(Text)
  | piece(Piece)
  | branch(name: Text, slots: List<Pattern>)
  | row(List<Pattern>)
  | choice(List<Pattern>)
  | repeat(item: Pattern, times: Times)

pub data Pattern { form: Form, span: Span }

pub data Definition { name: Text, span: Span, choices: List<Pattern> }

pub data Notes {
  text: Text,
  definitions: List<Definition> = [],
  // The sizes that `size` lines have changed.
  sizes: Map<Piece, Size> = Map(),
}

pub fn Notes.find(self, name: Str) -> read Definition? {
  claim (result is none) == every definition in @definitions { definition.name != name }
  claim if result is some(found) { found.name == name and @definitions.has(found) }

  @definitions.first_where(definition => definition.name == name)
}

pub fn Notes.size_of(self, piece: Piece) -> Size {
  match piece {
    :tile(length, _) => length
    :node("") => 0
    else => @sizes.get(piece) else 1
  }
}

// The text of a span, on one line and without its comments.
pub fn Notes.quote(self, span: Span) -> Text {
  @text[span.start..span.end].lines().map(without_comment).join(" ")
}

pub fn is_quote_mark(c: Char) -> Bool { c is '"' | '“' | '”' | '„' }

// Books print the empty word in both of these ways.
pub fn is_epsilon(text: Str) -> Bool { text is "ε" | "ϵ" }

fn without_comment(line: Str) -> Text {
  var kept = "", is_quoted = false
  for c in line.chars {
    if c == '#' and not is_quoted { break }
    if is_quote_mark(c) { is_quoted = not is_quoted }
    kept.push_char(c)
  }

  kept.trim()
}
