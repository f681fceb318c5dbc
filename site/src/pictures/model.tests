// Lists a draft's constructions by brute force, and compares them with the pictures: which objects
// are in each gallery, which two are the same, and what a click on each mark picks. It shares none
// of the parser's, the compiler's or the counter's code.
import ../core/grammar { Construction }
import ../notation/compiler { Grammar }
import ../notation/drafts { Draft, Name, Plan, Term, Written }
import ../notation/outcomes { fate_of, used_by_a }
import ../notation/syntax { Span }
import ./drawings { Drawing, Mark }
import ./exhibits { Gallery }
import ./figures { Figure }
import ./helpers { Counted, counted }
import ./shelves

// Something that's drawn. `level` counts all that it's inside, and `depth` only the pieces. A click
// on it highlights `clause`, and lights up so many of the spots before and after it.
pub data Spot {
  label: Text,
  is_in_object: Bool,
  level: Int = 0,
  depth: Int = 0,
  clause: Span? = none,
  lit: (Int, Int) = (0, 0),
}

pub data Built { size: Int = 0, spots: List<Spot> = [] }

// The model gives up on a list that's longer than this.
const most_listed = 300
type TooMany {}

fn joined(lefts: [Built], rights: [Built], largest: Int) -> List<Built> {
  var all = List<Built>()
  for left in lefts {
    for right in rights.filter(it => left.size + it.size <= largest) {
      all.push(Built { size: left.size + right.size, spots: left.spots + right.spots })
    }

    if all.size > most_listed { fail TooMany {} }
  }

  all
}

// Each way to fill a node's places, with dividers between them if one has several children.
fn placed(choices: [List<Built>], largest: Int) -> List<Built> {
  var ways: List<List<Built>> = [[]]
  for options in choices {
    ways = ways.flat_map(way => {
      room = largest - way.sum(it => it.size)
      options.filter(it => it.size <= room).map(it => way + [it])
    })

    if ways.size > most_listed { fail TooMany {} }
  }

  ways.map(way => {
    var spots = List<Spot>()
    for i, place in way {
      if i > 0 and way.any(has_several) { spots.push(Spot { label: "|", is_in_object: true }) }
      spots += place.spots
    }

    Built { size: way.sum(it => it.size), spots }
  })
}

fn has_several(built: Built) -> Bool {
  built.spots.count(it => it.is_in_object and it.depth == 0) > 1
}

fn under(label: Str, is_in_object: Bool, built: Built, size: Int = 0) -> Built {
  deeper = if is_in_object { 1 } else { 0 }
  inside = built.spots.map(it => Spot { ..it, level: it.level + 1, depth: it.depth + deeper })
  Built { size: built.size + size, spots: [Spot { label, is_in_object }] + inside }
}

// A clause built all that's inside it and that no clause further in did.
fn claimed(span: Span, take built: Built) -> Built {
  count = built.spots.size
  for i, edit spot in built.spots {
    if spot.clause is none { (spot.clause, spot.lit) = (span, (i, count - 1 - i)) }
  }

  built
}

// An empty place gets a gap, which belongs to each clause that was the last to end in it.
fn filled(take built: Built) -> Built {
  if built.spots.any(spot => spot.is_in_object) { return built }
  count = built.spots.size
  for i, edit spot in built.spots {
    if spot.clause is not none and i + spot.lit.1 == count - 1 { spot.lit.1 += 1 }
  }

  var gap = Spot { label: "_", is_in_object: true }
  if built.spots.last() is some(last) { (gap.clause, gap.lit) = (last.clause, (last.lit.0 + 1, 0)) }
  Built { spots: built.spots + [gap] }
}

fn listed(plan: Plan, known: [List<Built>], largest: Int) -> List<Built> fails TooMany {
  match plan {
    :nothing => [Built {}]
    :name(name) => known[Int(name)]
    :either(a, b) => listed(a, known, largest) + listed(b, known, largest)
    :both(a, b) => joined(listed(a, known, largest), listed(b, known, largest), largest)
    :places(slots) => placed(slots.map(slot => listed(slot, known, largest)), largest)
    :any_number(item) => {
      items = listed(item, known, largest)
      var all: List<Built> = [Built {}]
      for _ in 0..largest { all = [Built {}] + joined(items, all, largest) }
      all
    }
    :piece(label, size, inside) => listed(inside, known, largest)
      .map(it => under(label, true, it, size: size))
      .filter(it => it.size <= largest)
    :slot(inside) => listed(inside, known, largest).map(it => filled(it))
    :step(label, inside) => listed(inside, known, largest).map(it => under(label, false, it))
    :clause(span, inside) =>
      listed(inside, known, largest).map(it => claimed(span, under("clause", false, it)))
  }
}

// All of A's constructions up to a size, found by expanding the definitions until nothing is new.
pub fn constructions(written: Written, largest: Int) -> List<Built> {
  var known = List.filled(Name.all.size, List<Built>())
  loop {
    before = known.sum(list => list.size)
    for name in used_by_a(written) {
      known[Int(name)] = listed(written.plan(name), known, largest)
    }

    if known.sum(list => list.size) == before { return known[0] }
  }
}

pub fn object_in(spots: [Spot]) -> Text {
  spots.filter(it => it.is_in_object).map(it => "{it.depth}:{it.label}").join(" ")
}

// The object, and then each step that built it, with what a click there picks.
pub fn story(object: Str, steps: [Spot]) -> Text {
  told = steps.map(it => {
    span = it.clause else panic("everything is inside a clause")
    "{it.level}:{it.label}@{span.start}-{span.end}~{it.lit.0},{it.lit.1}"
  })

  "{object} by {told.join(" ")}"
}

// Reads a drawing back as a person would, by its glyphs and its edges.
fn spots_in(grammar: Grammar, figure: Figure, drawing: Drawing) -> List<Spot> {
  var spots = List<Spot>()
  for mark in drawing.marks {
    parent = drawing.marks.find_where(other => mark.above == (other.x, other.y))
    level = if parent is some(above) { spots[above].level + 1 } else { 0 }
    lit = figure.built_with(mark.part)
    spots.push(Spot {
      label: label_of(figure, mark),
      is_in_object: mark.glyph.form is not :step | :empty,
      level,
      depth: level,
      clause: grammar.clauses[figure.parts[mark.part].clause].span,
      lit: (lit.count(part => part < mark.part), lit.count(part => part > mark.part)),
    })
  }

  spots
}

fn label_of(figure: Figure, mark: Mark) -> Text {
  match (mark.glyph.form, figure.parts[mark.part].kind) {
    (:letter, _) => "'{mark.glyph.text}'"
    (:tile, _) if mark.glyph.color is some(color) => "[{mark.glyph.cells} {color.name}]"
    (:tile, _) => "[{mark.glyph.cells}]"
    (:node | :bud, :piece(:node(name))) if name.starts_with(mark.glyph.text) => name
    (:joint, _) => "•"
    (:gap, _) => "_"
    (:divider, _) => "|"
    (:empty, _) => "ε"
    (:step, :clause) => "clause"
    (:step, :repeat(_)) => "repeat"
    else => panic("a part is drawn as something else")
  }
}

// The object that's drawn for a construction, and the story that its two pictures tell.
pub fn pictured(grammar: Grammar, construction: Construction) -> (Text, Text) {
  figure = Figure.of(grammar, construction)
  object = object_in(spots_in(grammar, figure, drawings.draw(grammar, figure, :object)))
  (object, story(object, spots_in(grammar, figure, drawings.draw(grammar, figure, :steps))))
}

fn expect_gallery(grammar: Grammar, gallery: Gallery, modeled: [Built]) {
  shelf = shelves.side_by_side(grammar, gallery.constructions)
  shown = shelf.cards.map(card => pictured(grammar, card.construction))
  expect shown.map(it => it.1).sorted()
    == modeled.map(it => story(object_in(it.spots), it.spots)).sorted()

  objects = shown.map(it => it.0)
  expect shelf.object_count == Set.of(objects).size
  for i, object in objects {
    expect shelf.is_repeat(i) == objects[..i].has(object)
    expect shelf.has_twin(i) == (objects.count(other => other == object) > 1)
  }
}

// Returns what was compared, which is nothing if the draft is refused or has too much to list.
fn expect_modeled(draft: Draft, largest: Size) -> List<Built> {
  written = draft.written()
  if fate_of(written) != :counted { return [] }
  all = constructions(written, largest) catch TooMany(_) { return [] }
  by_size = List.filled_by(largest + 1, size => all.filter(it => it.size == size))
  Counted { grammar, exhibit, search, .. } = counted(written.text, name: "A", largest: largest)

  expect exhibit.sequence().map(count => count.decimal()) == by_size.map(list => "{list.size}")
  expect exhibit.galleries.size == (by_size.find_where(list => list.size > 100) else by_size.size)
  for gallery in exhibit.galleries { expect_gallery(grammar, gallery, by_size[gallery.size]) }

  ambiguous_at =
    by_size.find_where(list => Set.of(list.map(it => object_in(it.spots))).size < list.size)
  expect (search.twins?.size, search.clear_sizes) == (ambiguous_at, ambiguous_at else by_size.size)
  if search.twins is some(twins) {
    (one, other) = (pictured(grammar, twins.one), pictured(grammar, twins.other))
    expect one.0 == other.0
  }

  all
}

test "the pictures, the twins and the clicks are those that the model lists" (draft: Draft) {
  set_time_limit(120s)
  _ = expect_modeled(draft, 4)
}

test "so are those of a longer notepad" (seed: u64) {
  set_time_limit(120s)
  _ = expect_modeled(Draft.from_seed(seed), 6)
}

test "the model gets to compare plenty of rich notepads, both ambiguous and not" {
  set_time_limit(120s)
  rich = List
    .filled_by(200, seed => expect_modeled(Draft.from_seed(u64(seed)), 6))
    .filter(all => all.size >= 10)
  plain = rich.count(all => Set.of(all.map(it => object_in(it.spots))).size == all.size)
  expect plain >= 20 and rich.size - plain >= 20
}

test "a node with any mix of empty, single and crowded places is drawn as the model lists it" {
  set_time_limit(120s)
  place: Term = :choice(:empty, :choice(:letters(:x), :row(:tile(:square), :node(:leaf))))
  more = List.filled(each(0..=3), place)
  node: Term = if each(false, true) {
    :pair(place, place, more)
  } else {
    :branch(:node, place, [place] + more)
  }

  rest: (Term, Term?) = (:empty, none)
  all = expect_modeled(Draft { a: (node, none), b: rest, c: rest, leaf_size: 0 }, 6)
  expect all.size == 3.pow(more.size + 2)
}

test "the model gets to compare nodes with three, four and five places" {
  set_time_limit(120s)
  dividers = List
    .filled_by(200, seed => expect_modeled(Draft.from_seed(u64(seed)), 6))
    .flat_map(all => all.map(it => it.spots.count(spot => spot.label == "|" and spot.depth == 1)))
  expect [2, 3, 4].all(count => dividers.has(count))
}
