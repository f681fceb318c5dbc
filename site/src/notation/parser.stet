// Reads a notepad. A definition ends with its line, unless a bracket is open or a | carries it on.
import unicode
import ./syntax { Color, Definition, Form, Notes, Pattern, Piece, Problem, Span, Times, is_epsilon }
import ./tokens { Token }

pub const max_text_size = 10_000
const max_number = 30

// What's being read. An object has no names to stand for its parts, so each of its pieces may be
// inside the last.
table Dialect | usual_term: Str | max_nesting: Size | too_deep: Str {
  notepad     | "a name"        | 30                | "These brackets are too deep."
  object      | "a node"        | 200               | "These brackets are too deep, so this is too large to look up."
}

type Parser {
  tokens: List<Token>,
  dialect: Dialect,
  at: Size = 0,
  open_brackets: Size = 0,
  // Whether a bracket has come after a node's name without touching it, as in node (leaf, leaf).
  has_loose_bracket: Bool = false,
  // These are checked at the end, since a name may be used before it's defined.
  used_names: List<(Text, Span)> = [],
  used_pieces: Set<Piece> = Set(),
  sized_pieces: List<(Piece, Span)> = [],
}

pub fn parse(text: Str) -> Notes fails Problem {
  if text.size > max_text_size {
    fail Problem { message: "This notepad is too long to read.", span: Span { start: 0, end: 0 } }
  }

  var parser = Parser { tokens: tokens.split(text), dialect: :notepad }, notes = Notes { text }
  while parser.next().kind is not :end {
    match parser.next().kind {
      :word("size") => parser.size_line(edit notes)
      else => parser.definition(edit notes)
    }

    if not parser.next().starts_line { fail parser.stray_token() }
  }

  parser.check_uses(notes)
  notes
}

// Reads one object that's written out in full, so the pattern has no names, choices or repeats.
// Also returns whether it has a loose bracket.
pub fn parse_object(text: Str) -> (Pattern, Bool) fails Problem {
  var parser = Parser { tokens: tokens.split(text), dialect: :object }
  for token in parser.tokens {
    if why_not_in_object(token.kind) is some(message) { fail Problem { message, span: token.span } }
  }

  if not parser.has_term() { fail parser.stray_token() }
  pattern = parser.row()
  if parser.next().kind is not :end { fail parser.stray_token() }
  (pattern, parser.has_loose_bracket)
}

fn means_empty(word: Str) -> Bool { word == "empty" or is_epsilon(word) }

table why_not_in_object(kind: tokens.Kind) -> Str? {
  :name(_)                     => "A name stands for many objects. Write one out in full, with its letters in quotes."
  :sign('|')                   => "A choice gives several objects. Write just one of them."
  :sign('*' | '+' | '?' | '^') => "An object can't have a repeat. Write out each copy."
  :sign('=')                   => "Write just an object, and not a definition or a size."
  else                         => none
}

fn Parser.definition(edit self, edit notes: Notes) {
  span = @next().span
  :name(name) = @advance().kind else fail Problem {
    message: "Begin a definition with a capitalized name, as in Tree = leaf.",
    span,
  }

  if notes.find(name) is not none {
    fail Problem { message: "{name} is already defined. Join its choices with | instead.", span }
  }

  if not @eat('=') {
    fail Problem { message: "Put = after {name}, and then say what it is.", span }
  }

  _ = @eat('|')
  notes.definitions.push(Definition { name, span, choices: @choices() })
}

fn Parser.size_line(edit self, edit notes: Notes) {
  keyword = @advance().span
  usage = `Set the size of one node or one letter, as in size leaf = 0 or size "a" = 2.`
  span = @next().span
  piece: Piece = match @advance().kind {
    :word(name) => :node(name)
    :quoted(letter) if unicode.grapheme_count(letter) == 1 => :letter(letter)
    else => fail Problem { message: usage, span: keyword }
  }

  if not @eat('=') { fail Problem { message: usage, span: keyword } }
  if notes.sizes.has(piece) { fail Problem { message: "This already has a size.", span } }
  notes.sizes[piece] = @number("A size", least: 0)
  @sized_pieces.push((piece, span))
}

fn Parser.choices(edit self) -> List<Pattern> {
  var choices: List<Pattern> = [@row()]
  while @eat('|') { choices.push(@row()) }
  choices
}

fn Parser.choice(edit self) -> Pattern {
  start = @next().span.start
  choices = @choices()
  if choices is [only] { only } else { @since(start, :choice(choices)) }
}

fn Parser.row(edit self) -> Pattern {
  if not @has_term() {
    first = @dialect.usual_term
    message =
      "Something has to follow this, such as {first}, \"letters\", a tile like [2], or empty."
    fail if @next().kind is :sign(')' | '|' | ',') or @next().starts_line {
      Problem { message, span: @tokens[@at - 1].span }
    } else {
      @stray_token()
    }
  }

  start = @next().span.start
  var items: List<Pattern> = [@repeated()]
  while @has_term() and @is_on_same_line() { items.push(@repeated()) }
  if items is [only] { only } else { @since(start, :row(items)) }
}

fn Parser.repeated(edit self) -> Pattern {
  start = @next().span.start
  item = @term()
  times = @times() else return item
  if @times() is not none {
    message = "To repeat something twice over, use brackets, as in (A+)*."
    fail Problem { message, span: @tokens[@at - 1].span }
  }

  @since(start, :repeat(item, times))
}

fn Parser.times(edit self) -> Times? {
  if not @is_on_same_line() { return none }

  // Many books write a choice as a + b.
  if @next().kind is :sign('+') and not @is_next_touching() {
    message = "Write a choice with |. A repeat's + has to touch what it repeats, as in A+."
    fail Problem { message, span: @next().span }
  }

  if @eat('*') { return :any_number }
  if @eat('+') { return :at_least_one }
  if @eat('?') { return :at_most_one }
  if @eat('^') { return :exactly(@number("The number of copies", least: 1)) }
  none
}

fn Parser.term(edit self) -> Pattern {
  if @next().kind is :sign('(') { return @group() }
  Token { kind, span, .. } = @advance()
  form: Form = match kind {
    :name(name) => {
      @used_names.push((name, span))
      :name(name)
    }
    :quoted("") => :empty
    :word(word) if means_empty(word) => :empty
    :word(name) => @node(name)
    :quoted(letters) => @letters(letters, span)
    else => @tile(span)
  }

  @since(span.start, form)
}

// Brackets only group what's in them, unless it has commas, which make it a pair.
fn Parser.group(edit self) -> Pattern {
  start = @next().span.start
  slots = @slots()
  @since(start, if slots is [only] { only.form } else { :branch("", slots) })
}

// Only a bracket that touches the name holds its children, so that a (b | c)* begins with one a.
fn Parser.node(edit self, name: Str) -> Form {
  _ = @used_pieces.add(:node(name))
  if @next().kind is :sign('(') {
    if @is_next_touching() { return :branch(name, @slots()) }
    @has_loose_bracket = true
  }

  :piece(:node(name))
}

fn Parser.slots(edit self) -> List<Pattern> {
  span = @advance().span
  if @open_brackets == @dialect.max_nesting { fail Problem { message: @dialect.too_deep, span } }
  @open_brackets += 1
  var slots: List<Pattern> = [@choice()]
  while @eat(',') { slots.push(@choice()) }
  if not @eat(')') {
    if not @next().starts_line { fail @stray_token() }
    fail Problem { message: "This bracket is never closed.", span }
  }

  @open_brackets -= 1
  slots
}

// A letter is what a reader takes for one, which may be several characters, as a flag is.
fn Parser.letters(edit self, letters: Str, span: Span) -> Form {
  var row = List<Pattern>()
  for letter in unicode.graphemes(letters) {
    _ = @used_pieces.add(:letter(letter))
    row.push(Pattern { form: :piece(:letter(letter)), span })
  }

  :row(row)
}

fn Parser.tile(edit self, opening: Span) -> Form {
  length = @number("A tile's length", least: 1)
  var color: Color? = none
  if @next().kind is :word(word) {
    colors = Color.all.map(it => it.name).join(", ")
    color = Color.from_name(word)
      else fail Problem { message: "A tile's color is one of these: {colors}.", span: @next().span }
    @at += 1
  }

  if not @eat(']') {
    fail Problem { message: "Write a tile as [2] or [2 red].", span: opening }
  }

  :piece(:tile(length, color))
}

fn Parser.number(edit self, what: Str, least: Size) -> Size {
  span = if @next().starts_line { @tokens[@at - 1].span } else { @next().span }
  if @advance().kind is :number(digits)
      and digits.to_int() is some(n)
      and least <= n <= max_number {
    return n
  }

  fail Problem { message: "{what} has to be a whole number from {least} to {max_number}.", span }
}

fn Parser.check_uses(self, notes: Notes) {
  for (name, span) in @used_names {
    if notes.find(name) is none {
      message = "{name} isn't defined. Add a line for it, or use small letters if it's a node."
      fail Problem { message, span }
    }
  }

  for (piece, span) in @sized_pieces {
    if not @used_pieces.has(piece) { fail Problem { message: "No definition uses this.", span } }
  }
}

fn Parser.stray_token(self) -> Problem {
  message = match @next().kind {
    :sign(',') => "A pair needs brackets, as in (A, B) or node(A, B)."
    :sign(')') => "This bracket was never opened."
    :sign('=') => "Put each definition on a line of its own."
    :end => "There's nothing here but a comment."
    :number(digits) => "Write \"{digits}\" for a string of digits, or [{digits}] for a tile."
    else => "This doesn't belong here. To use it as a letter, put it in double quotes."
  }

  Problem { message, span: @next().span }
}

fn Parser.has_term(self) -> Bool {
  match @next().kind {
    :name(_) | :word(_) => not @is_at_definition_or_size_line()
    :quoted(_) | :sign('(' | '[') => true
    else => false
  }
}

// Those are told from a term by their =, as in Tree = … or size leaf = …, since a node may be
// called size too.
fn Parser.is_at_definition_or_size_line(self) -> Bool {
  tokens_before_equals = if @next().kind is :word("size") { 2 } else { 1 }
  @next().starts_line and @tokens.get(@at + tokens_before_equals)?.kind is some(:sign('='))
}

fn Parser.is_on_same_line(self) -> Bool { @open_brackets > 0 or not @next().starts_line }

fn Parser.is_next_touching(self) -> Bool { @tokens[@at - 1].touches(@next()) }

fn Parser.next(self) -> read Token { @tokens[@at] }

fn Parser.advance(edit self) -> Token {
  token = copy @next()
  if token.kind is not :end { @at += 1 }
  token
}

fn Parser.eat(edit self, sign: Char) -> Bool {
  if @next().kind != :sign(sign) { return false }
  @at += 1
  true
}

// A pattern that runs from `start` to the end of the last token that was read.
fn Parser.since(self, start: Size, take form: Form) -> Pattern {
  Pattern { form, span: Span { start, end: @tokens[@at - 1].span.end } }
}
