// One construction, drawn.
import ../core/grammar { Construction }
import ../notation/compiler { Grammar }
import ../pictures/drawings { Mark, Style }
import ../pictures/figures { Figure }
import ../pictures/glyphs { Glyph, cell }

// The clauses take turns through this many colors.
pub const inks = 8

pub view Picture(grammar: Grammar, construction: Construction, style: Style) {
  live figure = Figure.of(grammar, construction)
  live drawing = drawings.draw(grammar, @figure, style)

  <svg
    class="picture"
    role="img"
    aria-label={@figure.spelled()}
    viewBox="0 0 {@drawing.width} {@drawing.height}"
    width={@drawing.width}
  >
    for mark in @drawing.marks {
      if mark.above is some((x, y)) {
        <line class="to-{mark.glyph.form.name}" x1={x} y1={y} x2={mark.x} y2={mark.y}/>
      }
    }
    for mark in @drawing.marks {
      <g
        class="mark is-{mark.glyph.form.name} ink-{@figure.parts[mark.part].clause % inks}"
        transform="translate({mark.x} {mark.y})"
      >
        <Symbol glyph={mark.glyph}/>
      </g>
    }
  </svg>
}

view Symbol(glyph: Glyph) {
  live left = -glyph.width / 2.0

  <rect
    class="body paint-{glyph.color?.name else "wood"}"
    x={@left}
    y={-glyph.height / 2.0}
    width={glyph.width}
    height={glyph.height}
  />

  // A tile has a dot on each cell that it covers.
  for i in 0..glyph.cells { <circle cx={@left + (F64(i) + 0.5) * cell} r="1.5"/> }
  if not glyph.text.is_empty() { <text>{glyph.text}</text> }
}
