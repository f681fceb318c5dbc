// Notepads to generate, written as people write them: with no brackets to spare, over several
// lines, and with definitions that may never finish. Writing one also gives its meaning as a Plan,
// so a model can work from that, and needs nothing from the parser.
import random
import ./syntax { Span }

pub table Name | written: Str {
  a            | "A"
  b            | "Bé"
  c            | "C"
}

pub type Word = x | y | xy | accent_and_hash | nothing
pub type Node = x | leaf | node
pub type Tile = square | domino | red_domino
pub type Repeat = star | plus | maybe | once | twice | thrice

pub type Term =
  | letters(Word)
  | name(Name)
  | node(Node)
  | tile(Tile)
  | empty
  | choice(Term, Term)
  | row(Term, Term)
  | repeat(Term, Repeat)
  | branch(Node, Term, MorePlaces)
  | pair(Term, Term, MorePlaces)
  | bracketed(Term)

pub type MorePlaces = List<Term> where it.size <= 4

pub type Layout = spaced | tight | bars_first | bars_last
pub type Weight = Int where 0 <= it <= 2

// Each definition has a second choice unless that's none, which makes most of them finish.
pub data Draft {
  a: (Term, Term?),
  b: (Term, Term?),
  c: (Term, Term?),
  layout: Layout = :spaced,
  // Sizes for the node leaf and the letter y.
  leaf_size: Weight? = none,
  y_size: Weight? = none,
}

// A generated Draft is seldom more than a few terms long, so this makes one whose definitions are
// longer and use each other.
pub fn Draft.from_seed(seed: u64) -> Draft {
  var rng = random.new(seed)
  definitions = List.filled_by(3, _ => (any_term(edit rng, 3), some(any_term(edit rng, 1))))
  Draft {
    a: definitions[0],
    b: definitions[1],
    c: definitions[2],
    layout: one_of(edit rng, Layout.all),
    leaf_size: Weight.of(rng.below(4)),
    y_size: Weight.of(rng.below(6)),
  }
}

fn any_term(edit rng: random.Rng, depth: Int) -> Term {
  match if depth == 0 {
    rng.below(8)
  } else if depth == 1 {
    rng.below(20)
  } else {
    6 + rng.below(14)
  } {
    0 | 1 => :letters(one_of(edit rng, Word.all))
    2 => :tile(one_of(edit rng, Tile.all))
    3 => if rng.below(2) == 0 { :empty } else { :name(one_of(edit rng, Name.all)) }
    4 => :node(one_of(edit rng, Node.all))
    // A name that comes with something of some size is less likely to make a free loop.
    5 => :row(:letters(:x), :name(one_of(edit rng, Name.all)))
    6 => :branch(:node, :name(one_of(edit rng, Name.all)), [])
    7 => :row(:name(one_of(edit rng, Name.all)), :letters(:x))
    8..=11 => :choice(any_term(edit rng, depth - 1), any_term(edit rng, depth - 1))
    12 | 13 => :row(any_term(edit rng, depth - 1), any_term(edit rng, depth - 1))
    14 | 15 => :repeat(any_term(edit rng, depth - 1), one_of(edit rng, Repeat.all))
    16 => :branch(one_of(edit rng, Node.all), any_term(edit rng, depth - 1), [])
    17 => :branch(
      :node,
      any_term(edit rng, depth - 1),
      [any_term(edit rng, depth - 1)] + more_places(edit rng),
    )
    18 => :pair(any_term(edit rng, depth - 1), any_term(edit rng, depth - 1), more_places(edit rng))
    else => :bracketed(any_term(edit rng, depth - 1))
  }
}

// These can be empty, or a node with many places would be too big for a model to list.
fn more_places(edit rng: random.Rng) -> List<Term> {
  List.filled_by(
    one_of(edit rng, [0, 0, 0, 1, 1, 2, 3]),
    _ => :repeat(any_term(edit rng, 0), :maybe),
  )
}

fn one_of<T: Copy>(edit rng: random.Rng, all: [T]) -> T { all[rng.below(all.size)] }

pub type Plan =
  | nothing
  | name(Name)
  | either(Plan, Plan)
  | both(Plan, Plan)
  | any_number(Plan)
  // A piece of the object, with its children inside it.
  | piece(label: Text, size: Int, inside: Plan)
  | slot(Plan)
  // A node's slots, if it has several.
  | places(List<Plan>)
  // These two are only drawn to show how an object was built.
  | step(label: Text, inside: Plan)
  | clause(Span, Plan)

pub data Written { text: Text, plans: List<Plan> }

pub fn Written.plan(self, name: Name) -> read Plan { @plans[Int(name)] }

pub fn Draft.written(self) -> Written {
  var pen = Pen { draft: self, text: "# Fák\n" }, plans = List<Plan>()
  for i, (first, second) in [@a, @b, @c] {
    pen.text.add("{Name.all[i].written} = ")
    plans.push(pen.clauses(if second is some(other) { :choice(first, other) } else { first }))
    pen.text.add("\n")
  }

  // A size can only be set for a piece that's used.
  pen.text.add("Spare = leaf \"y\"")
  if @leaf_size is some(size) { pen.text.add("\nsize leaf = {size}") }
  if @y_size is some(size) { pen.text.add("\nsize \"y\" = {size}") }
  Written { text: pen.text, plans }
}

// Gives two of a draft's three nodes a name that has a definition's in it.
pub fn disguised(text: Str) -> Text { text.replace("leaf", "zCz").replace("node", "aBé") }

type Pen { draft: read Draft, text: Text }

fn Pen.clauses(edit self, term: Term) -> Plan {
  if term is :choice(first, second) {
    before = @clauses(first)
    @text.add(match @draft.layout {
      :spaced => " | "
      :tight => "|"
      :bars_first => "\n  | "
      :bars_last => " | # \"or\" (\n"
    })

    return :either(before, @clauses(second))
  }

  start = @text.size
  plan = @term(term)
  :clause(Span { start, end: @text.size }, plan)
}

// Inside brackets, only the sides of a | are clauses.
fn Pen.enclosed(edit self, term: Term) -> Plan {
  if term is :choice(_, _) { @clauses(term) } else { @term(term) }
}

fn Pen.term(edit self, term: Term) -> Plan {
  match term {
    :letters(:nothing) => @put(`""`, :step("ε", :nothing))
    :letters(:x) => @put(`"x"`, @letter("x"))
    :letters(:y) => @put("„y”", @letter("y"))
    :letters(:xy) => @put(`"xy"`, :both(@letter("x"), @letter("y")))
    :letters(:accent_and_hash) => @put(`"é#"`, :both(@letter("é"), @letter("#")))
    :name(name) => @put(name.written, :name(name))
    :node(own) => @put(own.name, @node(own, :nothing))
    :tile(:square) => @put("[1]", :piece("[1]", 1, :nothing))
    :tile(:domino) => @put("[2]", :piece("[2]", 2, :nothing))
    :tile(:red_domino) => @put("[2 red]", :piece("[2 red]", 2, :nothing))
    :empty => @put(empty_in(@draft.layout), :step("ε", :nothing))
    :choice(_, _) => @brackets([term])
    :row(left, right) => {
      before = @term(left)
      if @draft.layout != :tight or @text[@text.size - 1] is not '"' | ']' | ')' | '*' {
        @text.add(" ")
      }

      :both(before, @term(right))
    }
    :repeat(item, repeat) => @repeated(item, repeat)
    :branch(own, first, more) => {
      @text.add(own.name)
      @node(own, @brackets([first] + more))
    }
    :pair(first, second, more) => :piece("•", 0, @brackets([first, second] + more))
    :bracketed(inner) => @brackets([inner])
  }
}

table empty_in(layout: Layout) -> Str {
  :spaced or :bars_first => "empty"
  :tight                 => "ϵ"
  :bars_last             => "ε"
}

fn Pen.repeated(edit self, item: Term, repeat: Repeat) -> Plan {
  one = if item is :row(_, _) | :repeat(_, _) { @brackets([item]) } else { @term(item) }
  :step("repeat", match repeat {
    :star => @put("*", :any_number(one))
    :plus => @put("+", :both(one, :any_number(one)))
    :maybe => @put("?", :either(:nothing, one))
    :once => @put("^1", one)
    :twice => @put("^2", :both(one, one))
    :thrice => @put("^3", :both(one, :both(one, one)))
  })
}

fn Pen.brackets(edit self, terms: [Term]) -> Plan {
  @text.add("(")
  var plans = List<Plan>()
  for i, term in terms {
    if i > 0 {
      @text.add(if @draft.layout == :bars_first { ",\n" } else { ", " })
    }

    plans.push(@enclosed(term))
  }

  @put(")", if plans is [only] { only } else { :places(plans.map(plan => :slot(plan))) })
}

fn Pen.put(edit self, text: Str, take plan: Plan) -> Plan {
  @text.add(text)
  plan
}

fn Pen.letter(self, letter: Str) -> Plan {
  :piece("'{letter}'", if letter == "y" { @draft.y_size else 1 } else { 1 }, :nothing)
}

fn Pen.node(self, node: Node, take inside: Plan) -> Plan {
  :piece(node.name, if node == :leaf { @draft.leaf_size else 1 } else { 1 }, inside)
}
