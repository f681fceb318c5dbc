// Rules that can be counted. A rule's objects of one size are made from smaller objects, and
// sometimes from other rules' objects of that same size. There are finitely many of them if the
// rules can be put in an order where each comes after the ones that it needs at its own size.
import ./grammar { Construction, Rule, RuleId, builds, size_of }

pub type Finite {
  pub readonly rules: List<Rule>,
  // For each rule, whether it may have an object of size 0.
  pub readonly may_be_empty: List<Bool>,
  // The rules in the order to count them in, and each rule's place in that order.
  pub readonly order: List<RuleId>,
  pub readonly places: List<Size>,
}
  claim @may_be_empty.size == @rules.size
  claim @order.size == @rules.size and @places.size == @rules.size
  claim every id in 0..@rules.size { is_in_order(@rules, @may_be_empty, @order, @places, id) }

// Returns none if there is no such order. Finding one needs no proof, since it's checked here.
pub fn Finite.of(rules: [Rule]) -> Finite? {
  claim if result is some(finite) { finite.rules == rules }

  may_be_empty = find_empty(rules)
  order = counting_order(rules, may_be_empty)
  var places = List<Size>.filled(rules.size, 0)
  for place, id in order { places[id] = place }

  if may_be_empty.size != rules.size or order.size != rules.size { return none }
  for id in 0..rules.size {
    if not is_in_order(rules, may_be_empty, order, places, id) { return none }
  }

  Finite { rules, may_be_empty, order, places }
}

pub fn is_in_order(
  rules: [Rule],
  may_be_empty: [Bool],
  order: [RuleId],
  places: [Size],
  id: RuleId,
) -> Bool {
  require id < rules.size, may_be_empty.size == rules.size
  require order.size == rules.size, places.size == rules.size

  (count, place) = (rules.size, places[id])
  if place >= count or order[place] != id { return false }
  if order[id] >= count or places[order[id]] != id { return false }

  match rules[id] {
    :atom(size) => size > 0 or may_be_empty[id]
    :wrap(a) => a < count and places[a] < place and may_be_empty[id] == may_be_empty[a]
    :either(a, b) => a < count
      and b < count
      and places[a] < place
      and places[b] < place
      and may_be_empty[id] == (may_be_empty[a] or may_be_empty[b])
    :pair(a, b) => a < count
      and b < count
      and (not may_be_empty[b] or places[a] < place)
      and (not may_be_empty[a] or places[b] < place)
      and may_be_empty[id] == (may_be_empty[a] and may_be_empty[b])
  }
}

pub proof fn empty_is_noticed(finite: Finite, id: RuleId, construction: Construction) {
  require builds(finite.rules, id, construction), size_of(construction) == 0
  claim finite.may_be_empty[id]

  match (finite.rules[id], construction) {
    (:wrap(next), :wrap(inner))
      | (:either(next, _), :first(inner))
      | (:either(_, next), :second(inner)) => empty_is_noticed(finite, next, inner)
    (:pair(a, b), :pair(left, right)) => {
      empty_is_noticed(finite, a, left)
      empty_is_noticed(finite, b, right)
    }
    else => {}
  }
}

// For each rule, whether it has an object of size 0.
pub fn find_empty(rules: [Rule]) -> List<Bool> {
  var is_empty = List.filled(rules.size, false)
  loop {
    next = rules.map(rule => match rule {
      :atom(size) => size == 0
      :wrap(a) => is_empty[a]
      :either(a, b) => is_empty[a] or is_empty[b]
      :pair(a, b) => is_empty[a] and is_empty[b]
    })

    if next == is_empty { return next }
    is_empty = next
  }
}

// The rules whose objects can be inside one of this rule's, and be just as large.
pub fn same_size_parts(rule: Rule, may_be_empty: [Bool]) -> List<RuleId> {
  :pair(left, right) = rule else return rule.parts()
  var parts = List<RuleId>()
  if may_be_empty[right] { parts.push(left) }
  if may_be_empty[left] { parts.push(right) }
  parts
}

// Lists each rule after its same-size parts. A rule that leads into a loop of them is left out.
pub fn counting_order(rules: [Rule], may_be_empty: [Bool]) -> List<RuleId> {
  needs = rules.map(rule => same_size_parts(rule, may_be_empty))
  var order = List<RuleId>(), is_listed = List.filled(rules.size, false)
  loop {
    listed = order.size
    for id in 0..rules.size {
      if not is_listed[id] and needs[id].all(part => is_listed[part]) {
        is_listed[id] = true
        order.push(id)
      }
    }

    if order.size == listed { return order }
  }
}
