import ../notation/model { Sketch, notepad }
import ../notation/parser
import ./drawings

// The size of what's drawn for a construction, found by adding up the pieces in its picture.
fn drawn_size(preview: Preview, construction: Construction) -> Int {
  figure = Figure.of(preview.grammar, construction)
  drawings.draw(preview.grammar, figure, :object).marks.sum(mark => {
    if figure.parts[mark.part].kind is :piece(piece) { preview.notes.size_of(piece) } else { 0 }
  })
}

fn steps(preview: Preview, construction: Construction) -> drawings.Drawing {
  drawings.draw(preview.grammar, Figure.of(preview.grammar, construction), :steps)
}

test "each picture has the size that it's shown under, and its own steps" (a: Sketch, b: Sketch) {
  set_time_limit(120s)
  preview = Preview.of(parser.parse(notepad(a, b)), "A", 3) else panic("A is defined")
  groups: List<(Int, List<Construction>)> = match preview.finding {
    :counted(exhibit, _) => exhibit.galleries.map(it => (Int(it.size), it.constructions))
    :infinite(refusal) => [(refusal.size, refusal.examples)]
    :rejected(_) => []
  }

  for (size, constructions) in groups {
    expect constructions.all(one => drawn_size(preview, one) == size)
    drawn = constructions.map(one => steps(preview, one))
    for j, drawing in drawn { expect not drawn[..j].has(drawing) }
  }
}
