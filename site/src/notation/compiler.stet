// Turns one definition, and those that it uses, into rules. Each rule gets a label, which says how
// to draw what it builds and where it was written.
import ../core/grammar { Rule, RuleId }
import ./syntax { Definition, Notes, Pattern, Piece, Problem, Span, Times }

const max_rules = 1000

// The rule for the definition that was compiled.
pub const root: RuleId = 0

// One of the alternatives on either side of a |, or the whole of a definition that has none.
pub data Clause {
  // The definition that it's in.
  owner: Text,
  // Its place among the alternatives beside it, from 1, and how many of those there are.
  number: Size,
  out_of: Size,
  text: Text,
  span: Span,
  // Whether it's inside the brackets of another clause.
  is_nested: Bool,
}

pub data BareNode { name: Text, span: Span }

pub type Label =
  | plain
  | definition(name: Text, span: Span)
  | clause(index: Size)
  | repeat(text: Text, span: Span)
  | piece(Piece)
  // A pair of a node's own size and its children.
  | branch(name: Text, places: Size)
  // One of several places for children, which leaves a gap if it's empty.
  | slot(is_last: Bool)
  | empty

pub data Grammar {
  rules: List<Rule> = [],
  labels: List<Label> = [],
  clauses: List<Clause> = [],
  // Each piece that the rules use, with its size.
  pieces: Map<Piece, Size> = Map(),
  // Each use of a node that has no brackets.
  bare_nodes: List<BareNode> = [],
}

// The name of the definition that was compiled.
pub fn Grammar.name(self) -> Str { @clauses[0].owner }

type Compiler {
  notes: read Notes,
  grammar: Grammar = Grammar {},
  // The definitions that have been met so far, with their rules, and the one that's being compiled.
  met: List<(Text, RuleId)> = [],
  owner: Text = "",
}

pub fn compile(notes: Notes, definition: Definition) -> Grammar fails Problem {
  var compiler = Compiler { notes }, done = 0
  _ = compiler.rule_for(definition.name)
  while compiler.met.get(done) is some((name, id)) {
    compiler.define(copy name, copy id)
    done += 1
    if compiler.grammar.rules.size > max_rules {
      fail Problem { message: "{definition.name} is too long to count.", span: definition.span }
    }
  }

  compiler.grammar
}

fn Compiler.rule_for(edit self, name: Str) -> RuleId {
  if @met.first_where(it => it.0 == name) is some((_, id)) { return id }
  id = @reserve()
  @met.push((name, id))
  id
}

fn Compiler.define(edit self, name: Str, id: RuleId) {
  definition = copy @notes.find(name) else panic("the parser checked every name")
  @owner = name
  body = @choice(definition.choices, is_nested: false)
  @grammar.rules[id] = :wrap(body)
  @grammar.labels[id] = :definition(name, definition.span)
}

fn Compiler.pattern(edit self, pattern: Pattern) -> RuleId {
  match pattern.form {
    :empty => @add(:atom(0), :empty)
    :name(name) => @rule_for(name)
    :piece(piece) => {
      if piece is :node(name) {
        @grammar.bare_nodes.push(BareNode { name, span: pattern.span })
      }

      @atom(piece, :piece(piece))
    }
    :branch(name, slots) => @branch(name, slots)
    :row(items) => @row(items.map(item => @pattern(item)))
    :choice(choices) => @choice(choices, is_nested: true)
    :repeat(item, times) => {
      copies = @repeat(@pattern(item), times)
      @add(:wrap(copies), :repeat(@notes.quote(pattern.span), pattern.span))
    }
  }
}

fn Compiler.choice(edit self, choices: [Pattern], is_nested: Bool = false) -> RuleId {
  var ids = List<RuleId>()
  for i, choice in choices {
    (index, text) = (@grammar.clauses.size, @notes.quote(choice.span))
    @grammar.clauses.push(Clause {
      owner: @owner,
      number: i + 1,
      out_of: choices.size,
      text,
      span: choice.span,
      is_nested,
    })

    ids.push(@add(:wrap(@pattern(choice)), :clause(index)))
  }

  @join(ids, (first, second) => :either(first, second))
}

fn Compiler.branch(edit self, name: Str, slots: [Pattern]) -> RuleId {
  own = @atom(:node(name), :plain)
  var ids = List<RuleId>()
  for i, slot in slots {
    id = @pattern(slot)
    ids.push(if slots.size == 1 { id } else { @add(:wrap(id), :slot(i + 1 == slots.size)) })
  }

  @add(:pair(own, @row(ids)), :branch(name, slots.size))
}

fn Compiler.repeat(edit self, item: RuleId, times: Times) -> RuleId {
  match times {
    :exactly(copies) => @row(List.filled(copies, item))
    :at_most_one => @add(:either(@add(:atom(0), :plain), item), :plain)
    :at_least_one => @add(:pair(item, @repeat(item, :any_number)), :plain)
    :any_number => {
      // A sequence is nothing, or one item and then a sequence.
      id = @reserve()
      rule: Rule = :either(@add(:atom(0), :plain), @add(:pair(item, id), :plain))
      @grammar.rules[id] = rule
      id
    }
  }
}

fn Compiler.row(edit self, ids: [RuleId]) -> RuleId {
  @join(ids, (left, right) => :pair(left, right))
}

// Joins rules two at a time. It halves the list, so that a long one doesn't make deep
// constructions.
fn Compiler.join(edit self, ids: [RuleId], make: fn(RuleId, RuleId) -> Rule) -> RuleId {
  if ids is [only] { return only }
  middle = ids.size / 2
  @add(make(@join(ids[..middle], make), @join(ids[middle..], make)), :plain)
}

fn Compiler.atom(edit self, piece: Piece, take label: Label) -> RuleId {
  size = @notes.size_of(piece)
  @grammar.pieces[piece] = size
  @add(:atom(size), label)
}

// Makes room for a rule that refers to itself, and so needs its id before it can be written.
fn Compiler.reserve(edit self) -> RuleId { @add(:atom(0), :plain) }

fn Compiler.add(edit self, rule: Rule, take label: Label) -> RuleId {
  @grammar.rules.push(rule)
  @grammar.labels.push(label)
  @grammar.rules.size - 1
}
