// The search for a loop that adds no size. It needs no proof, since Endless checks what it finds.
import ./endless { Endless, Move, Step }
import ./finite { counting_order, find_empty, same_size_parts }
import ./grammar { Rule, RuleId }
import ./smallest { Cost }

// Every rule has to be reachable from the root, and to have a smallest construction in `costs`.
pub fn find(rules: [Rule], costs: [Cost?], root: RuleId) -> Endless? {
  claim if result is some(endless) { endless.rules == rules and endless.root == root }

  may_be_empty = find_empty(rules)
  cycle = try find_cycle(rules, may_be_empty)
  path = try shortest_path(rules, root, cycle[0])
  seed = smallest.construct(rules, costs, cycle[0])
  Endless.of(rules, root, steps_along(rules, costs, path), steps_along(rules, costs, cycle), seed)
}

// A rule that can't be put in order needs another that can't, so following those has to repeat.
// The cycle's first rule is also its last.
fn find_cycle(rules: [Rule], may_be_empty: [Bool]) -> List<RuleId>? {
  ordered = Set.of(counting_order(rules, may_be_empty))
  var at: RuleId = try List.filled_by(rules.size, id => id).find_where(id => not ordered.has(id))
  var walk = List<RuleId>()
  while not walk.has(at) {
    walk.push(at)
    at = try same_size_parts(rules[at], may_be_empty).first_where(id => not ordered.has(id))
  }

  walk[try walk.find(at)..] + [at]
}

fn shortest_path(rules: [Rule], from: RuleId, to: RuleId) -> List<RuleId>? {
  var seen = Set.of([from]), paths = Deque<List<RuleId>>()
  paths.push_back([from])
  loop {
    path = try paths.pop_front()
    end = try path.last()
    if end == to { return path }
    for part in rules[end].parts() {
      if seen.add(part) { paths.push_back(path + [part]) }
    }
  }
}

// Fills the other half of each pair on the path as cheaply as it can.
fn steps_along(rules: [Rule], costs: [Cost?], path: [RuleId]) -> List<Step> {
  List.filled_by(path.size - 1, i => {
    (from, to) = (path[i], path[i + 1])
    move: Move = match rules[from] {
      :atom(_) | :wrap(_) => :wrap
      :either(first, _) => if first == to { :first } else { :second }
      :pair(left, right) if left == to => :left(smallest.construct(rules, costs, right))
      :pair(left, _) => :right(smallest.construct(rules, costs, left))
    }

    Step { from, move, to }
  })
}
