// Finds spans by line, as the editor needs them.
import ./syntax { Span }

// The part of a span that's on one line. Lines count from 1, and offsets are in the line's bytes.
pub data Segment { line: Size, start: Size, end: Size }

pub fn line_of(text: Str, span: Span) -> Size { text.bytes[..span.start].count(c => c == '\n') + 1 }

pub fn segments(text: Str, span: Span) -> List<Segment> {
  var found = List<Segment>(), offset = 0
  for index, line in text.split('\n').list() {
    (start, end) = (max(span.start - offset, 0), min(span.end - offset, line.size))
    if start < end { found.push(Segment { line: index + 1, start, end }) }
    offset += line.size + 1
  }

  found
}

expect line_of("é\n\nab", Span { start: 4, end: 5 }) == 3

expect segments("é\nab\ncd\ne", Span { start: 4, end: 7 })
  == [Segment { line: 2, start: 1, end: 2 }, Segment { line: 3, start: 0, end: 1 }]

test "the segments are all of a span but its line breaks" (is_break: List<Bool>, a: u8, b: u8) {
  text = is_break.map(it => if it { "\n" } else { "x" }).join("")
  (from, to) = (Int(a) % (text.size + 1), Int(b) % (text.size + 1))
  span = Span { start: min(from, to), end: max(from, to) }
  var covered = List<Int>()
  for it in segments(text, span) {
    offset = text.split('\n').list()[..it.line - 1].sum(line => line.size + 1)
    for at in it.start..it.end { covered.push(offset + at) }
  }

  expect covered
    == List.filled_by(span.end, at => at).filter(at => at >= span.start and not is_break[at])
}
