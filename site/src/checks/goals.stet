// Breaks the job of building a stretch of an object into smaller jobs of the same kind.
import ../core/finite { Finite, empty_is_noticed }
import ../core/grammar { Construction, RuleId, builds }
import ../notation/syntax { Piece }
import ../pictures/figures { Shape }
import ../pictures/objects { Kind, is_crowded }
import ./stretches { filling_of, labeled, stretch_of }
import ./wellformed { WellFormed, is_own_size }

part proofs/goals

// An object, and the rules to build it with.
pub type Target { pub readonly form: WellFormed, finite: Finite, pub readonly object: Shape }
  claim @finite.rules == @form.grammar.rules

pub fn Target.new(form: WellFormed, finite: Finite, object: Shape) -> Target {
  require finite.rules == form.grammar.rules

  Target { form, finite, object }
}

// To build `object[from..to]` by one rule, inside `depth` nodes. The nearest of those may have
// dividers between its places.
pub data Goal { id: RuleId, from: Size, to: Size, depth: Size, is_divided: Bool }

// A construction's outermost step, with the goals that are left inside it.
pub type Way = atom(size: Size) | wrap(Goal) | first(Goal) | second(Goal) | pair(Goal, Goal)

pub spec fn Target.has(self, goal: Goal) -> Bool {
  goal.id < @form.grammar.rules.size and goal.from <= goal.to <= @object.size
}

pub spec fn Target.meets(self, goal: Goal, one: Construction) -> Bool {
  @has(goal)
    and builds(@form.grammar.rules, goal.id, one)
    and stretch_of(@form.grammar, goal.id, one, goal.depth, goal.is_divided)
      == @object[goal.from..goal.to]
}

pub spec fn Target.goes(self, way: Way, one: Construction) -> Bool {
  match (way, one) {
    (:atom(size), :atom(own)) => size == own
    (:wrap(goal), :wrap(inner)) | (:first(goal), :first(inner)) | (:second(goal), :second(inner)) =>
      @meets(goal, inner)
    (:pair(a, b), :pair(left, right)) => @meets(a, left) and @meets(b, right)
    else => false
  }
}

// Each construction that meets the goal goes exactly one of these ways, and no other goes any.
pub spec fn Target.are_ways(self, goal: Goal, ways: [Way]) -> Bool {
  every one: Construction {
    ways.count(way => @goes(way, one)) == if @meets(goal, one) { 1 } else { 0 }
  }
}

pub fn Target.ways(self, goal: Goal) -> List<Way> {
  require goal.id < @form.grammar.rules.size, goal.from <= goal.to <= @object.size
  claim @are_ways(goal, result)

  rest = @inside(goal) else return []
  match @form.grammar.rules[goal.id] {
    :atom(size) => if rest.from == rest.to { [:atom(size)] } else { [] }
    :wrap(id) => [:wrap(Goal { ..rest, id })]
    :either(a, b) => [:first(Goal { ..rest, id: a }), :second(Goal { ..rest, id: b })]
    :pair(a, b) => @splits(rest, a, b)
  }
}

// What's left of a goal without the piece, the gap or the divider that its rule's label adds.
// Returns none if the object doesn't have those.
fn Target.inside(self, goal: Goal) -> Goal? {
  proved require @has(goal)
  claim if result is some(rest) { @has(rest) and rest.id == goal.id }
  claim every one: Construction {
    @meets(goal, one) == (result is some(rest) and @fills(rest, one))
  } by {
    if builds(@form.grammar.rules, goal.id, one) {
      branch_is_read(self, goal.id, one, goal.depth + 1, true)
      branch_is_read(self, goal.id, one, goal.depth + 1, false)
      if @form.grammar.labels[goal.id] is :slot(_) {
        slot_is_read(self, goal.id, one, goal.depth, goal.is_divided)
      }
    }
  }

  match @form.grammar.labels[goal.id] {
    :piece(piece) => @below(goal, piece)
    :branch(name, places) => {
      rest = try @below(goal, :node(name))

      // Each place has a gap or a child, so any more than that means that one has several.
      filling = @object[rest.from..rest.to].count(it => it.1 == rest.depth and it.0 != :divider)
      Goal { ..rest, is_divided: 1 < places < filling }
    }
    :slot(is_last) => {
      var to = goal.to
      if goal.is_divided and not is_last {
        if to == goal.from or @object[to - 1] != (:divider, goal.depth) { return none }
        to -= 1
      }

      if to == goal.from { return none }
      is_gap = to == goal.from + 1 and @object[goal.from] == (:gap, goal.depth)
      Goal { ..goal, to: if is_gap { goal.from } else { to } }
    }
    else => goal
  }
}

fn Target.below(self, goal: Goal, piece: Piece) -> Goal? {
  if goal.from == goal.to or @object[goal.from] != (:piece(piece), goal.depth) { return none }
  Goal { ..goal, from: goal.from + 1, depth: goal.depth + 1 }
}

// A pair can't be split inside a node. Leaving out a half that can't be empty also keeps a goal
// from needing itself, since the rules are finite.
fn Target.splits(self, goal: Goal, a: RuleId, b: RuleId) -> List<Way> {
  proved require @has(goal) and @form.grammar.rules[goal.id] == :pair(a, b)
  claim every one: Construction {
    result.count(way => @goes(way, one)) == if @fills(goal, one) { 1 } else { 0 }
  }

  var ways = List<Way>()
  for at in goal.from..goal.to + 1 {
    invariant every one: Construction {
      ways.count(way => @goes(way, one))
        == if @fills(goal, one) and @split_of(goal, one) < at { 1 } else { 0 }
    }

    prove every one: Construction { @is_split_right(goal, a, b, at, one) } by {
      pair_is_split(self, goal, a, b, at, one)
    }

    if at == goal.from and not @may_be_blank(a) { continue }
    if at == goal.to and not @may_be_blank(b) { continue }
    if at < goal.to and @object[at].1 != goal.depth { continue }
    ways.push(:pair(Goal { ..goal, id: a, to: at }, Goal { ..goal, id: b, from: at }))
  }

  ways
}

fn Target.may_be_blank(self, id: RuleId) -> Bool {
  @finite.may_be_empty[id] or is_own_size(@form.grammar, id)
}
