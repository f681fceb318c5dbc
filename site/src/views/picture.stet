// One construction, drawn. Clicking a part of it picks the clause that built that part.
import browser
import ../core/grammar { Construction }
import ../notation/compiler { Clause, Grammar }
import ../pictures/drawings { Mark, Style }
import ../pictures/figures { Figure }
import ../pictures/glyphs { Glyph, cell }
import ../state/selection { Pick, Spot }

// The clauses take turns through this many colors.
pub const inks = 8

// The arrow keys may go to a part of a check's wide picture that's scrolled out of its card.
task show_picked_part {
  run while selection.pick is not none
  restart on selection.pick

  await next_draw()
  document.query_selector(".check :focus .clicked")?.scroll_into_view(block: :nearest)
}

// A picture of another definition is given the clauses that are `listed`, and keeps to their inks.
pub view Picture(
  grammar: Grammar,
  construction: Construction,
  style: Style,
  listed: [Clause] = [],
) {
  live figure = Figure.of(grammar, construction)
  live drawing = drawings.draw(grammar, @figure, style)
  live picked_part: Size? = match selection.pick?.spot {
    some(spot) if spot.definition == grammar.name() and spot.construction == construction =>
      spot.part
    else => none
  }

  live lit: Set<Size>? = match (@picked_part, selection.pick) {
    (some(part), _) => @figure.built_with(part)
    (_, some(Pick { clause, spot: none })) =>
      grammar.clauses.find(clause).map(it => @figure.built_by(it)) else Set()
    else => none
  }

  fn pick_for(part: Size) -> Pick {
    spot = Spot { definition: grammar.name(), construction, part }
    Pick { clause: grammar.clauses[@figure.parts[part].clause], spot }
  }

  // The arrow keys go through the marks in reading order.
  fn move_pick(by: Int) {
    marks = @drawing.marks
    next = marks.find_where(mark => mark.part == @picked_part).map(at => at + by) else 0
    selection.select(pick_for(marks[next.floor_mod(marks.size)].part))
  }

  <svg
    class="picture"
    class.has-pick={@lit is not none}
    role="img"
    tabindex="0"
    aria-label={@figure.spelled()}
    viewBox="0 0 {@drawing.width} {@drawing.height}"
    width={@drawing.width}
    style.--width="{@drawing.width}px"
    on.keydown.right.prevent={move_pick(1)}
    on.keydown.left.prevent={move_pick(-1)}
  >
    if @drawing.ground is some(y) {
      <line class="ground" x1="0" y1={y} x2={@drawing.width} y2={y}/>
    }
    for mark in @drawing.marks {
      if mark.above is some((x, y)) {
        if style == :steps {
          <polyline class="to-{mark.glyph.form.name}" points={points(mark.bent_edge())}/>
        } else {
          <line class="to-{mark.glyph.form.name}" x1={x} y1={y} x2={mark.x} y2={mark.edge_y()}/>
        }
      }
    }
    for mark in @drawing.marks {
      ink = listed.find(grammar.clauses[mark.clause]) else listed.size + mark.clause
      <g
        class="mark is-{mark.glyph.form.name} ink-{ink % inks}"
        class.lit={@lit?.has(mark.part) else false}
        class.clicked={mark.part == @picked_part}
        transform="translate({mark.x} {mark.y})"
        role="presentation"
        on.click={selection.toggle(pick_for(mark.part))}
      >
        <Symbol glyph={mark.glyph}/>
      </g>
    }
  </svg>
}

fn points(corners: [(F64, F64)]) -> Text { corners.map(((x, y)) => "{x},{y}").join(" ") }

view Symbol(glyph: Glyph) {
  live left = -glyph.width / 2.0

  // The halo shows a pick, and makes a small mark easier to click.
  <rect class="halo" x={@left} y={-glyph.height / 2.0} width={glyph.width} height={glyph.height}/>
  <rect
    class="body paint-{glyph.color?.name else "wood"}"
    x={@left}
    y={-glyph.height / 2.0}
    width={glyph.width}
    height={glyph.height}
  />

  // A tile has a dot on each cell that it covers.
  for i in 0..glyph.cells { <circle cx={@left + (F64(i) + 0.5) * cell} r="1.5"/> }
  if glyph.form == :slope {
    <path d="M{@left} {-@left * F64(glyph.climb)} {-@left} {@left * F64(glyph.climb)}"/>
  }
  if not glyph.text.is_empty() { <text>{glyph.text}</text> }
}
