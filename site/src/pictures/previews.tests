import ../notation/drafts { Draft, disguised }
import ../notation/model { Sketch, notepad }
import ../notation/parser
import ./drawings

// The size of what's drawn for a construction, found by adding up the pieces in its picture.
fn drawn_size(preview: Preview, construction: Construction) -> Int {
  figure = Figure.of(preview.grammar, construction)
  drawings.draw(preview.grammar, figure, :object).marks.sum(mark => {
    if figure.parts[mark.part].kind is :piece(piece) { preview.notes.size_of(piece) } else { 0 }
  })
}

fn steps(preview: Preview, construction: Construction) -> drawings.Drawing {
  drawings.draw(preview.grammar, Figure.of(preview.grammar, construction), :steps)
}

test "each picture has the size that it's shown under, and its own steps" (a: Sketch, b: Sketch) {
  set_time_limit(120s)
  preview = Preview.of(parser.parse(notepad(a, b)), "A", 3) else panic("A is defined")
  groups: List<(Int, List<Construction>)> = match preview.finding {
    :counted(exhibit, _) => exhibit.galleries.map(it => (Int(it.size), it.constructions))
    :infinite(refusal) => [(refusal.size, refusal.examples)]
    :rejected(_) => []
  }

  for (size, constructions) in groups {
    expect constructions.all(one => drawn_size(preview, one) == size)
    drawn = constructions.map(one => steps(preview, one))
    for j, drawing in drawn { expect not drawn[..j].has(drawing) }
  }
}

test "names that get a note change no count, gallery or twins" (seed: u64) {
  set_time_limit(120s)
  text = Draft.from_seed(seed).written().text
  [plain, noted] = [text, disguised(text)].map(it => Preview.of(parser.parse(it), "A", 4)?.finding)
    else panic("there are two")
  expect (plain is some(:counted(_, _))) == (noted is some(:counted(_, _)))
  if plain is some(:counted(_, _)) { expect noted == plain }
}
