part of goals

// What a rule builds without its label.
spec fn Target.within(
  self,
  id: RuleId,
  one: Construction,
  depth: Int,
  is_divided: Bool,
) -> [(Kind, Int)] {
  match (@form.grammar.rules.get(id), one) {
    (some(:wrap(next)), :wrap(inner))
      | (some(:either(next, _)), :first(inner))
      | (some(:either(_, next)), :second(inner)) =>
        stretch_of(@form.grammar, next, inner, depth, is_divided)
    (some(:pair(a, b)), :pair(left, right)) => stretch_of(@form.grammar, a, left, depth, is_divided)
      + stretch_of(@form.grammar, b, right, depth, is_divided)
    else => []
  }
}

// This is `meets`, for what's left of a goal without its label.
spec fn Target.fills(self, rest: Goal, one: Construction) -> Bool {
  @has(rest)
    and builds(@form.grammar.rules, rest.id, one)
    and @within(rest.id, one, rest.depth, rest.is_divided) == @object[rest.from..rest.to]
}

// Where a pair's left half ends.
spec fn Target.split_of(self, goal: Goal, one: Construction) -> Int {
  (some(:pair(a, _)), :pair(left, _)) =
    (@form.grammar.rules.get(goal.id), one) else return goal.from
  goal.from + stretch_of(@form.grammar, a, left, goal.depth, goal.is_divided).size
}

proof fn pair_is_split(
  target: Target,
  goal: Goal,
  a: RuleId,
  b: RuleId,
  at: Size,
  one: Construction,
) {
  require target.has(goal),
    target.form.grammar.rules[goal.id] == :pair(a, b),
    goal.from <= at <= goal.to
  claim target.is_split_right(goal, a, b, at, one)

  :pair(left, right) = one else return

  // Either half may be the blank one.
  blank_is_noticed(target, a, left, goal.depth, goal.is_divided)
  blank_is_noticed(target, b, right, goal.depth, goal.is_divided)
}

// A pair goes the way that splits it where its left half ends, and that way is never left out.
spec fn Target.is_split_right(
  self,
  goal: Goal,
  a: RuleId,
  b: RuleId,
  at: Size,
  one: Construction,
) -> Bool {
  require @has(goal), goal.from <= at <= goal.to, max(a, b) < @finite.rules.size

  is_here = @fills(goal, one) and @split_of(goal, one) == at
  @goes(:pair(Goal { ..goal, id: a, to: at }, Goal { ..goal, id: b, from: at }), one) == is_here
    and if is_here {
      (at > goal.from or @may_be_blank(a))
        and if at == goal.to { @may_be_blank(b) } else { @object[at].1 == goal.depth }
    }
}

proof fn blank_is_noticed(
  target: Target,
  id: RuleId,
  one: Construction,
  depth: Int,
  is_divided: Bool,
) {
  claim if builds(target.form.grammar.rules, id, one)
      and stretch_of(target.form.grammar, id, one, depth, is_divided).size == 0 {
    target.may_be_blank(id)
  }

  if not builds(target.form.grammar.rules, id, one) or is_own_size(target.form.grammar, id) {
    return
  }

  // With no pieces it has size 0, which the counting has noticed.
  stretches.size_is_in_stretch(target.form, id, one, depth, is_divided)
  if stretch_of(target.form.grammar, id, one, depth, is_divided).size == 0 {
    empty_is_noticed(target.finite, id, one)
  }
}

// However it's drawn, a node is crowded just when it has more pieces and gaps in it than places.
proof fn branch_is_read(
  target: Target,
  id: RuleId,
  one: Construction,
  depth: Int,
  is_divided: Bool,
) {
  require builds(target.form.grammar.rules, id, one)
  claim if target.form.grammar.labels[id] is :branch(_, places) {
    is_crowded(target.form.grammar, id, one)
      == (1 < places < filling_of(target.within(id, one, depth, is_divided), depth))
  }

  (:branch(_, places), :pair(_, row), :pair(_, inner)) =
    (target.form.grammar.labels[id], target.form.grammar.rules[id], one) else return
  if places > 1 {
    stretches.crowding_is_in_stretch(target.form, row, inner, depth, is_divided)
  }
}

// What fills a place never begins with a gap.
proof fn slot_is_read(target: Target, id: RuleId, one: Construction, depth: Int, is_divided: Bool) {
  require builds(target.form.grammar.rules, id, one), target.form.grammar.labels[id] is :slot(_)

  spec inside = target.within(id, one, depth, is_divided)
  claim inside.size == 0 or inside[0].0 is :piece(_)

  (:wrap(next), :wrap(inner)) = (target.form.grammar.rules[id], one) else return
  stretches.children_are_in_stretch(target.form, next, inner, depth, is_divided)
}
