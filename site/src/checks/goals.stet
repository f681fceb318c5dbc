// Breaks the job of building a stretch of an object into smaller jobs of the same kind.
import ../core/finite { Finite }
import ../core/grammar { RuleId }
import ../notation/syntax { Piece }
import ../pictures/figures { Shape }
import ./wellformed { WellFormed, is_own_size }

// An object, and the rules to build it with.
pub type Target { pub readonly form: WellFormed, finite: Finite, pub readonly object: Shape }
  claim @finite.rules == @form.grammar.rules

pub fn Target.new(form: WellFormed, finite: Finite, object: Shape) -> Target {
  require finite.rules == form.grammar.rules

  Target { form, finite, object }
}

// To build `object[from..to]` by one rule, inside `depth` nodes. The nearest of those may have
// dividers between its places.
pub data Goal { id: RuleId, from: Size, to: Size, depth: Size, is_divided: Bool }

// A construction's outermost step, with the goals that are left inside it.
pub type Way = atom(size: Size) | wrap(Goal) | first(Goal) | second(Goal) | pair(Goal, Goal)

// Each construction that meets the goal goes exactly one of these ways.
pub fn Target.ways(self, goal: Goal) -> List<Way> {
  rest = @inside(goal) else return []
  match @form.grammar.rules[goal.id] {
    :atom(size) => if rest.from == rest.to { [:atom(size)] } else { [] }
    :wrap(id) => [:wrap(Goal { ..rest, id })]
    :either(a, b) => [:first(Goal { ..rest, id: a }), :second(Goal { ..rest, id: b })]
    :pair(a, b) => @splits(rest, a, b)
  }
}

// What's left of a goal without the piece, the gap or the divider that its rule's label adds.
// Returns none if the object doesn't have those.
fn Target.inside(self, goal: Goal) -> Goal? {
  match @form.grammar.labels[goal.id] {
    :piece(piece) => @below(goal, piece)
    :branch(name, places) => {
      rest = try @below(goal, :node(name))

      // Each place has a gap or a child, so any more than that means that one has several.
      filling = @object[rest.from..rest.to].count(it => it.1 == rest.depth and it.0 != :divider)
      Goal { ..rest, is_divided: 1 < places < filling }
    }
    :slot(is_last) => {
      var to = goal.to
      if goal.is_divided and not is_last {
        if to == goal.from or @object[to - 1] != (:divider, goal.depth) { return none }
        to -= 1
      }

      if to == goal.from { return none }
      is_gap = to == goal.from + 1 and @object[goal.from] == (:gap, goal.depth)
      Goal { ..goal, to: if is_gap { goal.from } else { to } }
    }
    else => goal
  }
}

fn Target.below(self, goal: Goal, piece: Piece) -> Goal? {
  if goal.from == goal.to or @object[goal.from] != (:piece(piece), goal.depth) { return none }
  Goal { ..goal, from: goal.from + 1, depth: goal.depth + 1 }
}

// A pair can't be split inside a node. Leaving out a half that can't be empty also keeps a goal
// from needing itself, since the rules are finite.
fn Target.splits(self, goal: Goal, a: RuleId, b: RuleId) -> List<Way> {
  var ways = List<Way>()
  for at in goal.from..goal.to + 1 {
    if at == goal.from and not @may_be_blank(a) { continue }
    if at == goal.to and not @may_be_blank(b) { continue }
    if at < goal.to and @object[at].1 != goal.depth { continue }
    ways.push(:pair(Goal { ..goal, id: a, to: at }, Goal { ..goal, id: b, from: at }))
  }

  ways
}

fn Target.may_be_blank(self, id: RuleId) -> Bool {
  @finite.may_be_empty[id] or is_own_size(@form.grammar, id)
}
