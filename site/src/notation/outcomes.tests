// Decides from a draft's plan whether it should be counted or refused, and expects just that.
import ./drafts { Draft, Name, Plan, Written }
import ./parser
import ./study { Study }

fn parts(plan: Plan) -> List<Plan> {
  match plan {
    :nothing | :name(_) => []
    :either(a, b) | :both(a, b) => [a, b]
    :places(slots) => slots
    :any_number(a) | :piece(_, _, a) | :slot(a) | :step(_, a) | :clause(_, a) => [a]
  }
}

// The plan and everything that's written inside it.
pub fn within(plan: Plan) -> List<Plan> { [plan] + parts(plan).flat_map(part => within(part)) }

// The definitions that some steps lead to from this one.
fn reached(written: Written, from: Name, step: fn(Plan) -> List<Name>) -> List<Name> {
  var found = step(written.plan(from))
  for _ in Name.all {
    found = Name.all.filter(to => found.has(to) or found.any(it => step(written.plan(it)).has(to)))
  }

  found
}

fn names_in(plan: Plan) -> List<Name> { Name.all.filter(name => within(plan).has(:name(name))) }

pub fn used_by_a(written: Written) -> List<Name> {
  reachable = reached(written, :a, names_in)
  Name.all.filter(name => name == :a or reachable.has(name))
}

// The size of the smallest object, given that of each definition. It's none if there's no object.
fn least(plan: Plan, known: [Int?]) -> Int? {
  match plan {
    :nothing | :any_number(_) => 0
    :name(name) => known[Int(name)]
    :either(a, b) => [a, b].filter_map(it => least(it, known)).min()
    :both(_, _) | :places(_) => {
      var total = 0
      for part in parts(plan) { total += try least(part, known) }
      total
    }
    :piece(_, size, inside) => size + (try least(inside, known))
    :slot(a) | :step(_, a) | :clause(_, a) => least(a, known)
  }
}

fn least_sizes(written: Written) -> List<Int?> {
  var known = List<Int?>.filled(Name.all.size, none)
  for _ in Name.all { known = written.plans.map(plan => least(plan, known)) }
  known
}

// The definitions whose object can be in one of this plan's with nothing else of any size.
fn held_alone(plan: Plan, known: [Int?]) -> List<Name> {
  match plan {
    :name(name) => [name]
    :both(_, _) | :places(_) => {
      needed = parts(plan).filter(part => least(part, known) != 0)
      if needed.size > 1 { return [] }
      (if needed.is_empty() { parts(plan) } else { needed }).flat_map(
        part => held_alone(part, known)
      )
    }
    :piece(_, size, _) if size > 0 => []
    else => parts(plan).flat_map(part => held_alone(part, known))
  }
}

fn has_free_loop(written: Written, name: Name, known: [Int?]) -> Bool {
  reached(written, name, plan => held_alone(plan, known)).has(name)
    or within(written.plan(name)).any(plan => plan is :any_number(item) and least(item, known) == 0)
}

pub type Fate = counted | infinite | unfinished

pub fn fate_of(written: Written) -> Fate {
  (used, known) = (used_by_a(written), least_sizes(written))
  if used.any(name => known[Int(name)] is none) { return :unfinished }
  if used.any(name => has_free_loop(written, name, known)) { :infinite } else { :counted }
}

fn expect_fate(draft: Draft) {
  written = draft.written()
  notes = parser.parse(written.text)
  found = Study.of(notes, notes.definitions[0], 2) catch problem {
    expect fate_of(written) == :unfinished

    // The one that's blamed has no objects, and needs itself.
    blamed = written.text[problem.span.start..problem.span.end]
    name = used_by_a(written).first_where(it => it.written == blamed) else panic("A doesn't use it")
    expect problem.message.starts_with("{blamed} can never be finished")
    expect least_sizes(written)[Int(name)] is none and reached(written, name, names_in).has(name)
    return
  }

  expect fate_of(written) == if found.outcome is :counted(_) { :counted } else { :infinite }
  if found.outcome is :infinite(_, _, spans) {
    // What's highlighted is a repetition, or clauses of definitions that are on a loop.
    for span in spans {
      owner = Name.all.last_where(
        name => (written.text.find_bytes("\n{name.written} = ") else 0) < span.start
      )
      expect has_free_loop(written, owner else panic("it's in a definition"), least_sizes(written))
    }
  }
}

test "a notepad is counted, infinite or unfinished, just as the model says" (draft: Draft) {
  expect_fate(draft)
}

test "so is a longer one" (seed: u64) { expect_fate(Draft.from_seed(seed)) }

test "the longer notepads meet every fate" {
  fates = List.filled_by(200, seed => fate_of(Draft.from_seed(u64(seed)).written()))
  for fate in Fate.all { expect fates.count(it => it == fate) >= 10 }
}
