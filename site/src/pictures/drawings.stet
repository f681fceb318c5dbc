// Turns a figure into marks at places, which a view can draw one by one.
import ../notation/compiler { Grammar }
import ./figures { Figure }
import ./glyphs { Glyph, empty_glyph, glyph_for }
import ./layout { Item }

pub table Style | title: Str {
  object        | "Objects"
  steps         | "How they’re built"
}

// `x` and `y` are the glyph's middle, and `above` is where its parent is.
pub data Mark { key part: Size, clause: Size, glyph: Glyph, x: F64, y: F64, above: (F64, F64)? }

pub data Drawing { width: F64, height: F64, marks: List<Mark> }

// A part that's drawn. Its parent is a position among the others that are.
type Shown { part: Size, glyph: Glyph, parent: Size?, level: Size }

const margin = 4.0

pub fn draw(grammar: Grammar, figure: Figure, style: Style) -> Drawing {
  shown = choose_parts(grammar, figure, style)
  is_flat = not grammar.pieces.any((piece, _) => piece is :node(_))
  lowest = shown.map(it => it.level).max() else 0

  // A string's letters stay in a row, however deep the steps that built them.
  levels = shown.map(it => if is_flat and it.glyph.form is not :step { lowest } else { it.level })
  items = List.filled_by(shown.size, i => Item {
    parent: shown[i].parent,
    width: shown[i].glyph.width,
    levels: levels[i] - shown[i].level + 1,
  })

  (gap, rise) = match style {
    :object => (if is_flat { 0.0 } else { 7.0 }, 23.0)
    :steps => (5.0, 30.0)
  }

  centers = layout.centers(items, gap)
  var marks = List<Mark>()
  for i, it in shown {
    above = it.parent.map(parent => (marks[parent].x, marks[parent].y))
    marks.push(Mark {
      part: it.part,
      clause: figure.parts[it.part].clause,
      glyph: it.glyph,
      x: centers[i],
      y: F64(levels[i]) * rise,
      above,
    })
  }

  framed(marks)
}

fn choose_parts(grammar: Grammar, figure: Figure, style: Style) -> List<Shown> {
  // For each part, where it's shown, or else where the nearest part round it is.
  var shown = List<Shown>(), hosts = List<Size?>()
  for i, part in figure.parts {
    parent = if part.parent is some(around) { hosts[around] } else { none }
    if style == :steps or part.kind.is_in_object() {
      level: Size = if parent is some(host) { shown[host].level + 1 } else { 0 }
      hosts.push(shown.size)
      shown.push(Shown { part: i, glyph: glyph_for(grammar, part), parent, level })
    } else {
      hosts.push(parent)
    }
  }

  if not shown.is_empty() { return shown }
  [Shown { part: figure.parts.size - 1, glyph: empty_glyph, parent: none, level: 0 }]
}

// Moves the marks into a box that just holds them.
fn framed(take marks: List<Mark>) -> Drawing {
  var (top, right, bottom) = (0.0, 0.0, 0.0)
  for mark in marks {
    top = min(top, mark.y - mark.glyph.height / 2.0)
    right = max(right, mark.x + mark.glyph.width / 2.0)
    bottom = max(bottom, mark.y + mark.glyph.height / 2.0)
  }

  for edit mark in marks {
    (mark.x, mark.y) = (mark.x + margin, mark.y + margin - top)
    mark.above = mark.above.map(((x, y)) => (x + margin, y + margin - top))
  }

  Drawing { width: right + 2.0 * margin, height: bottom - top + 2.0 * margin, marks }
}
