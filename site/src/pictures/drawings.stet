// Turns a figure into marks at places, which a view can draw one by one.
import ../notation/compiler { Grammar }
import ./figures { Figure, is_in_object }
import ./glyphs { Glyph, climb_of, empty_glyph, glyph_for, slope_glyph, stride }
import ./layout { Item }

pub table Style | title: Str {
  object        | "Objects"
  path          | "Paths"
  steps         | "How they’re built"
}

// `x` and `y` are the glyph's middle, and `above` is where its parent is.
pub data Mark { key part: Size, clause: Size, glyph: Glyph, x: F64, y: F64, above: (F64, F64)? }

// An edge stops at the top of a letter or a tile. One that went on to the middle would pass behind
// the others in the row.
pub fn Mark.edge_y(self) -> F64 {
  if @glyph.form is :letter | :empty | :tile { @y - @glyph.height / 2.0 } else { @y }
}

// In a picture of the steps, a straight edge would pass behind boxes. So it goes across halfway to
// the next row, where there are no marks, and then down the column that the layout keeps clear.
pub fn Mark.bent_edge(self) -> List<(F64, F64)> {
  (x, y) = @above else return []
  across = y + step_rise / 2.0
  [(x, y), (x, across), (@x, across), (@x, @edge_y())]
}

// A path has a `ground`, which is the level that it starts from.
pub data Drawing { width: F64, height: F64, marks: List<Mark>, ground: F64? = none }

// A part that's drawn. Its parent is a position among the others that are.
type Shown { part: Size, glyph: Glyph, parent: Size?, level: Size }

const margin = 4.0
const step_rise = 30.0

// Words can be paths if every letter is a step, and some go up and some go down.
pub fn styles_for(grammar: Grammar) -> List<Style> {
  climbs = grammar.pieces.keys().map(piece => climb_of(piece))
  has_paths = not climbs.has(none) and climbs.has(1) and climbs.has(-1)
  Style.all.filter(style => style != :path or has_paths)
}

pub fn draw(grammar: Grammar, figure: Figure, style: Style) -> Drawing {
  // A click goes by a mark's part, and the ink by its clause.
  claim every mark in result.marks { is_mark_of(figure, mark) }
  claim every i, part in figure.parts {
    if part.kind is :piece(_) {
      any mark in result.marks { mark.part == i }
    }
  }

  if style == :path and draw_path(figure) is some(drawing) { return drawing }
  shown = choose_parts(grammar, figure, style)
  is_flat = not grammar.pieces.any((piece, _) => piece is :node(_))
  lowest = shown.map(it => it.level).max() else 0

  // A string's letters stay in a row, however deep the steps that built them.
  levels = shown.map(it => if is_flat and it.glyph.form is not :step { lowest } else { it.level })
  items = List.filled_by(shown.size, i => Item {
    parent: shown[i].parent,
    width: shown[i].glyph.width,
    levels: levels[i] - shown[i].level + 1,
  })

  (gap, rise) = match style {
    :object | :path => (if is_flat { 0.0 } else { 7.0 }, 23.0)
    :steps => (5.0, step_rise)
  }

  centers = layout.centers(items, gap)
  var marks = List<Mark>()
  for i, it in shown {
    invariant marks.size == i and every j in 0..i { marks[j].part == shown[j].part }

    above = it.parent.map(parent => (marks[parent].x, marks[parent].y))
    marks.push(Mark {
      part: it.part,
      clause: figure.parts[it.part].clause,
      glyph: it.glyph,
      x: centers[i],
      y: F64(levels[i]) * rise,
      above,
    })
  }

  framed(marks)
}

pub spec fn is_mark_of(figure: Figure, mark: Mark) -> Bool {
  mark.part < figure.parts.size and mark.clause == figure.parts[mark.part].clause
}

// Returns none for the empty word, and for anything that isn't a path.
fn draw_path(figure: Figure) -> Drawing? {
  var marks = List<Mark>(), height = 0
  for i, part in figure.parts {
    :piece(piece) = part.kind else continue
    climb = try climb_of(piece)
    (x, y) = ((F64(marks.size) + 0.5) * stride, -(F64(height) + F64(climb) / 2.0) * stride)
    marks.push(Mark { part: i, clause: part.clause, glyph: slope_glyph(climb), x, y, above: none })
    height += climb
  }

  if marks.is_empty() { return none }
  drawing = framed(marks)
  first = drawing.marks[0]
  Drawing { ..drawing, ground: first.y + F64(first.glyph.climb) * stride / 2.0 }
}

fn choose_parts(grammar: Grammar, figure: Figure, style: Style) -> List<Shown> {
  claim every i, part in figure.parts {
    if part.kind is :piece(_) {
      any it in result { it.part == i }
    }
  }

  // For each part, where it's shown, or else where the nearest part round it is.
  var shown = List<Shown>(), hosts = List<Size?>()
  for i, part in figure.parts {
    parent = if part.parent is some(around) { hosts[around] } else { none }
    if style == :steps or is_in_object(part.kind) {
      level: Size = if parent is some(host) { shown[host].level + 1 } else { 0 }
      hosts.push(shown.size)
      shown.push(Shown { part: i, glyph: glyph_for(grammar, part), parent, level })
    } else {
      hosts.push(parent)
    }
  }

  if not shown.is_empty() { return shown }
  [Shown { part: figure.parts.size - 1, glyph: empty_glyph, parent: none, level: 0 }]
}

// Moves the marks into a box that just holds them.
fn framed(take marks: List<Mark>) -> Drawing {
  claim result.marks.size == old marks.size
  claim every i, mark in old marks {
    result.marks[i].part == mark.part and result.marks[i].clause == mark.clause
  }

  var (top, right, bottom) = (0.0, 0.0, 0.0)
  for mark in marks {
    top = min(top, mark.y - mark.glyph.height / 2.0)
    right = max(right, mark.x + mark.glyph.width / 2.0)
    bottom = max(bottom, mark.y + mark.glyph.height / 2.0)
  }

  for edit mark in marks {
    (mark.x, mark.y) = (mark.x + margin, mark.y + margin - top)
    mark.above = mark.above.map(((x, y)) => (x + margin, y + margin - top))
  }

  Drawing { width: right + 2.0 * margin, height: bottom - top + 2.0 * margin, marks }
}
