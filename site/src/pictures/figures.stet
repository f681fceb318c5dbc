// Reads a construction with its rules' labels, to find what it's made of and what built each piece.
import ../core/grammar { Construction, RuleId }
import ../notation/compiler { Grammar, root }
import ../notation/syntax { Piece }

pub type Kind =
  // These two are the object itself. A gap is a place for a child that has been left empty.
  | piece(Piece)
  | gap
  // These three only say how it was built.
  | clause
  | repeat(Text)
  | empty

pub fn Kind.is_in_object(self) -> Bool { self is :piece(_) | :gap }

pub data Part {
  kind: Kind,
  parent: Size?,
  // The innermost clause that built this part: which one in the grammar, and which part its use is.
  clause: Size,
  maker: Size,
  // The parts inside this one come straight after it, and stop before `end`.
  end: Size,
}

// The first part is the use of a clause that built all the rest.
pub data Figure { parts: List<Part> = [] }

// The object alone, as its pieces and their depths. Two figures with one shape are the same object.
pub type Shape = List<(Kind, Size)>

pub fn Figure.of(grammar: Grammar, construction: Construction) -> Figure {
  var figure = Figure {}
  figure.follow(grammar, root, construction, none)
  figure
}

pub fn Figure.shape(self) -> Shape {
  var shape = Shape(), depths = List<Size>()
  for part in @parts {
    depth: Size = if part.parent is some(parent) { depths[parent] } else { 0 }
    if part.kind.is_in_object() { shape.push((part.kind, depth)) }
    depths.push(if part.kind.is_in_object() { depth + 1 } else { depth })
  }

  shape
}

// All that was built by the one use of a clause that built this part.
pub fn Figure.built_with(self, part: Size) -> Set<Size> {
  maker = @parts[part].maker
  Set.of(List<Size>.filled_by(@parts[maker].end - maker, i => maker + i))
}

// The parts that a clause built itself, in any of its uses.
pub fn Figure.built_by(self, clause: Size) -> Set<Size> {
  Set.of(List<Size>.filled_by(@parts.size, i => i).filter(i => @parts[i].clause == clause))
}

// The object in writing, such as abba, [1][2] or node(leaf, leaf).
pub fn Figure.spelled(self) -> Text {
  var text = "", open = 0, is_after_node = false
  for (kind, depth) in @shape() {
    is_node = kind is :piece(:node(_))
    if depth > open {
      text.add("(")
    } else if not text.is_empty() {
      text.add(")".repeat(open - depth))
      if depth > 0 { text.add(", ") } else if is_node or is_after_node or open > 0 { text.add(" ") }
    }

    text.add(if kind is :piece(piece) { spell(piece) } else { "_" })
    (open, is_after_node) = (depth, is_node)
  }

  if @parts.any(part => part.kind.is_in_object()) { text + ")".repeat(open) } else { "ε" }
}

pub fn spell(piece: Piece) -> Text {
  match piece {
    :letter(" ") => "␣"
    :node("") => "•"
    :letter(name) | :node(name) => name
    :tile(length, none) => "[{length}]"
    :tile(length, some(color)) => "[{length} {color.name}]"
  }
}

fn Figure.follow(edit self, grammar: Grammar, id: RuleId, built: Construction, parent: Size?) {
  start = @parts.size
  match grammar.labels[id] {
    :clause(clause) => @parts.push(Part { kind: :clause, parent, clause, maker: start, end: start })
    :repeat(text, _) => @add(:repeat(text), parent)
    :piece(piece) => @add(:piece(piece), parent)
    :branch(name) => @add(:piece(:node(name)), parent)
    :empty => @add(:empty, parent)
    :plain | :definition(_, _) | :slot => {}
  }

  is_opened = @parts.size > start
  inside = if is_opened { some(start) } else { parent }
  match (grammar.rules[id], built) {
    (:wrap(next), :wrap(inner)) => @follow(grammar, next, inner, inside)
    (:either(next, _), :first(inner)) => @follow(grammar, next, inner, inside)
    (:either(_, next), :second(inner)) => @follow(grammar, next, inner, inside)
    (:pair(a, b), :pair(left, right)) => {
      @follow(grammar, a, left, inside)
      @follow(grammar, b, right, inside)
    }
    (:atom(_), :atom(_)) => {}
    else => panic("the construction comes from these rules")
  }

  if is_opened { @parts[start].end = @parts.size }
  if grammar.labels[id] is :slot and not @parts[start..].any(part => part.kind.is_in_object()) {
    @add(:gap, parent)
  }
}

// Adds a part that was built by the same clause as its parent.
fn Figure.add(edit self, take kind: Kind, parent: Size?) {
  around = @parts[parent else panic("everything is inside a clause")]
  @parts.push(Part {
    kind,
    parent,
    clause: around.clause,
    maker: around.maker,
    end: @parts.size + 1,
  })
}
