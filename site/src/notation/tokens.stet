// Splits a notepad into tokens.
import scan
import unicode
import ./syntax { Problem, Span, is_quote_mark }

pub type Kind =
  // A word that begins with a capital letter.
  | name(Text)
  | word(Text)
  | quoted(Text)
  | number(Text)
  | sign(Char)
  | end

pub data Token { kind: Kind, span: Span, starts_line: Bool }

pub fn Token.touches(self, next: Token) -> Bool { @span.end == next.span.start }

// The last token is always `:end`.
pub fn split(text: Str) -> List<Token> {
  var input = scan.new(text), tokens = List<Token>(), starts_line = true
  while input.peek() is some(c) {
    if c == '#' {
      _ = input.eat_until('\n')
    } else if c.is_space() {
      starts_line = input.eat_chars_while(it => it.is_space()).has('\n') or starts_line
    } else {
      start = input.offset()
      kind = read_token(edit input, c)
      tokens.push(Token { kind, span: Span { start, end: input.offset() }, starts_line })
      starts_line = false
    }
  }

  tokens.push(Token {
    kind: :end,
    span: Span { start: text.size, end: text.size },
    starts_line: true,
  })

  tokens
}

fn read_token(edit input: scan.Scanner, first: Char) -> Kind {
  if is_quote_mark(first) { return read_quoted(edit input) }
  if first.is_digit() { return :number(input.eat_chars_while(c => c.is_digit())) }
  if unicode.is_letter(first) {
    word = unicode.nfc(input.eat_chars_while(c => unicode.is_word_char(c) or c == '_'))
    return if unicode.is_upper(first) { :name(word) } else { :word(word) }
  }

  _ = input.next()
  :sign(first)
}

fn read_quoted(edit input: scan.Scanner) -> Kind {
  start = input.offset()
  _ = input.next()
  letters = unicode.nfc(input.eat_chars_while(c => c != '\n' and not is_quote_mark(c)))
  if input.peek() is none | some('\n') {
    fail Problem {
      message: "This quote is never closed.",
      span: Span { start, end: input.offset() },
    }
  }

  _ = input.next()
  :quoted(letters)
}
