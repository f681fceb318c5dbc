// Reads a construction with its rules' labels, to find what it's made of and what built each piece.
import ../core/grammar { Construction, RuleId }
import ../notation/compiler { Grammar, Label, root }
import ../notation/syntax { Piece }
import ./objects { Bit, Kind }

pub data Part {
  kind: Kind,
  parent: Size?,
  // The number of nodes that it's inside.
  depth: Size,
  // The innermost clause that built this part: which one in the grammar, and which part its use is.
  clause: Size,
  maker: Size,
  // The parts inside this one come straight after it, and stop before `end`.
  end: Size,
}

pub fn is_in_object(kind: Kind) -> Bool { kind is :piece(_) | :gap | :divider }

// The first part is the use of a clause that built all the rest.
pub data Figure { parts: List<Part> = [] }

pub spec fn Figure.bits(self) -> [Bit] {
  @parts.map(part => Bit { kind: part.kind, depth: part.depth, clause: part.clause })
}

// The object alone, as its pieces and their depths. Two figures with one shape are the same object.
pub type Shape = List<(Kind, Size)>

pub fn Figure.of(grammar: Grammar, construction: Construction) -> Figure {
  claim result.bits() == objects.bits_of(grammar, construction)

  var figure = Figure {}
  figure.follow(grammar, root, construction, Place {})
  figure
}

pub fn Figure.shape(self) -> Shape {
  claim result == objects.object_in(@bits())

  var shape = Shape()
  for part in @parts {
    if is_in_object(part.kind) { shape.push((part.kind, part.depth)) }
  }

  shape
}

pub fn shape_of(grammar: Grammar, construction: Construction) -> Shape {
  claim result == objects.object_of(grammar, construction)

  Figure.of(grammar, construction).shape()
}

// All that was built by the one use of a clause that built this part.
pub fn Figure.built_with(self, part: Size) -> Set<Size> {
  maker = @parts[part].maker
  Set.of(List<Size>.filled_by(@parts[maker].end - maker, i => maker + i))
}

// The parts that a clause built itself, in any of its uses.
pub fn Figure.built_by(self, clause: Size) -> Set<Size> {
  claim every i: Size {
    result.has(i) == (i < @parts.size and @parts[i].clause == clause)
  }

  Set.of(List<Size>.filled_by(@parts.size, i => i).filter(i => @parts[i].clause == clause))
}

// The object in writing, such as abba, [1][2], node(leaf, leaf) or •(a; a, a).
pub fn Figure.spelled(self) -> Text {
  var text = "", open = 0, is_after_node = false, is_after_divider = false
  for (kind, depth) in @shape() {
    is_node = kind is :piece(:node(_))
    if depth > open {
      text.add("(")
    } else if not text.is_empty() {
      text.add(")".repeat(open - depth))
      if depth > 0 {
        if kind != :divider and not is_after_divider { text.add(", ") }
      } else if is_node or is_after_node or open > 0 {
        text.add(" ")
      }
    }

    text.add(match kind {
      :piece(piece) => spell(piece)
      :divider => "; "
      else => "_"
    })

    (open, is_after_node, is_after_divider) = (depth, is_node, kind == :divider)
  }

  if @parts.any(part => is_in_object(part.kind)) { text + ")".repeat(open) } else { "ε" }
}

pub fn spell(piece: Piece) -> Text {
  match piece {
    :letter(" ") => "␣"
    :node("") => "•"
    :letter(name) | :node(name) => name
    :tile(length, none) => "[{length}]"
    :tile(length, some(color)) => "[{length} {color.name}]"
  }
}

// What a new part gets from those round it.
data Place {
  parent: Size? = none,
  depth: Size = 0,
  clause: Size = 0,
  maker: Size = 0,
  is_divided: Bool = false,
}

fn Figure.follow(edit self, grammar: Grammar, id: RuleId, built: Construction, around: Place) {
  claim @bits()
    == old @bits()
      + objects.bits(grammar, id, built, around.depth, around.clause, around.is_divided)

  start = @parts.size
  var place = around
  if grammar.labels[id] is :clause(clause) { (place.clause, place.maker) = (clause, start) }
  if grammar.labels[id] is :branch(_, _) { place.is_divided = needs_dividers(grammar, id, built) }

  if kind_of(grammar.labels[id]) is some(kind) {
    @add(kind, place)
    place.parent = start
    if is_in_object(kind) { place.depth += 1 }
  }

  match (grammar.rules[id], built) {
    (:wrap(next), :wrap(inner)) => @follow(grammar, next, inner, place)
    (:either(next, _), :first(inner)) => @follow(grammar, next, inner, place)
    (:either(_, next), :second(inner)) => @follow(grammar, next, inner, place)
    (:pair(a, b), :pair(left, right)) => {
      @follow(grammar, a, left, place)
      @follow(grammar, b, right, place)
    }
    (:atom(_), :atom(_)) => {}
    else => panic("the construction comes from these rules")
  }

  if place.parent == start { @close(start) }
  if grammar.labels[id] is :slot(is_last) {
    if not @has_object_from(start) { @add_gap(start, around) }
    if around.is_divided and not is_last { @add(:divider, around) }
  }
}

fn needs_dividers(grammar: Grammar, id: RuleId, built: Construction) -> Bool {
  claim result == objects.is_crowded(grammar, id, built)

  (:branch(_, places), :pair(_, row), :pair(_, inner)) =
    (grammar.labels[id], grammar.rules[id], built) else return false
  places > 1 and has_crowded_place(grammar, row, inner)
}

fn has_crowded_place(grammar: Grammar, id: RuleId, built: Construction) -> Bool {
  claim result == objects.children_by_place(grammar, id, built).any(count => count > 1)

  match (grammar.labels[id], grammar.rules[id], built) {
    (:plain, :pair(a, b), :pair(left, right)) =>
      has_crowded_place(grammar, a, left) or has_crowded_place(grammar, b, right)
    else => child_count(grammar, id, built) > 1
  }
}

fn child_count(grammar: Grammar, id: RuleId, built: Construction) -> Int {
  claim result == objects.children(grammar, id, built)
  claim terminates

  if grammar.labels[id] is :piece(_) | :branch(_, _) { return 1 }
  match (grammar.rules[id], built) {
    (:wrap(next), :wrap(inner))
      | (:either(next, _), :first(inner))
      | (:either(_, next), :second(inner)) => child_count(grammar, next, inner)
    (:pair(a, b), :pair(left, right)) =>
      child_count(grammar, a, left) + child_count(grammar, b, right)
    else => 0
  }
}

table kind_of(label: Label) -> Kind? {
  :clause(_)                              => :clause
  :repeat(text, _)                        => :repeat(text)
  :piece(piece)                           => :piece(piece)
  :branch(name, _)                        => :piece(:node(name))
  :empty                                  => :empty
  :plain or :definition(_, _) or :slot(_) => none
}

fn Figure.add(edit self, take kind: Kind, place: Place) {
  claim @bits() == old @bits() + [Bit { kind: old kind, depth: place.depth, clause: place.clause }]

  Place { parent, depth, clause, maker, .. } = place
  @parts.push(Part { kind, parent, depth, clause, maker, end: @parts.size + 1 })
}

// A gap stands for the steps from `start` on, which built nothing, so it goes with the last of
// them.
fn Figure.add_gap(edit self, start: Size, around: Place) {
  require start <= @parts.size
  spec clause = (old @bits())[start..].last()?.clause else around.clause
  claim @bits() == old @bits() + [Bit { kind: :gap, depth: around.depth, clause }]

  gap = @parts.size
  var place = around
  if gap > start {
    (place.clause, place.maker) = (@parts[gap - 1].clause, @parts[gap - 1].maker)
  }

  @add(:gap, place)
  for step in start..gap {
    if @parts[step].end == gap { @close(step) }
  }
}

fn Figure.close(edit self, part: Size) {
  claim @bits() == old @bits()

  @parts[part].end = @parts.size
}

fn Figure.has_object_from(self, start: Size) -> Bool {
  require start <= @parts.size
  claim result == @bits()[start..].any(bit => bit.is_of_object())

  @parts[start..].any(part => is_in_object(part.kind))
}
