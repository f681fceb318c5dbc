// Decides whether a definition can be counted, and either counts it or says why not.
import ../core/counts { Counts, has_count_over }
import ../core/endless { Endless }
import ../core/finite { Finite }
import ../core/grammar { RuleId }
import ../core/loops
import ../core/smallest { Cost }
import ./compiler { Grammar, root }
import ./syntax { Definition, Notes, Problem, Span }

// A construction that uses more rules than this is too intricate to build and draw.
pub const max_parts = 1500

// Counting stops before the first size where a count passes this, which is about 300 digits.
const max_count_bits = 1000

pub type Outcome = counted(Counts) | infinite(evidence: Endless, reason: Text, spans: List<Span>)

pub type Study { pub readonly grammar: Grammar, pub readonly outcome: Outcome }
  claim match @outcome {
    :counted(counts) => counts.finite.rules == @grammar.rules and root < @grammar.rules.size
    :infinite(evidence, _, _) => evidence.rules == @grammar.rules and evidence.root == root
  }

// Counts the sizes from 0 to `largest`, or as far as the numbers stay manageable.
pub fn Study.of(notes: Notes, definition: Definition, largest: Size) -> Study fails Problem {
  claim if succeeds {
    identical(result.grammar, compiler.compile(notes, definition))
  }

  claim if succeeds and result.outcome is :counted(counts) { reaches(counts, largest) }

  grammar = compiler.compile(notes, definition)
  costs = smallest.costs(grammar.rules)
  if costs.has(none) { fail never_finished(grammar, costs) }
  too_large = Problem { message: "{definition.name} is too large to count.", span: definition.span }
  if costs.any(cost => (cost?.parts else 0) > max_parts) { fail too_large }

  if Finite.of(grammar.rules) is some(finite) {
    counts = count_up_to(finite, largest) else fail too_large
    return Study { grammar, outcome: :counted(counts) }
  }

  evidence = loops.find(grammar.rules, costs, root) else panic("rules with no order have a loop")
  (reason, spans) = explain_loop(grammar, evidence)
  Study { grammar, outcome: :infinite(evidence, reason, spans) }
}

// The counts go exactly as far as they were asked to, unless the next size needs too many digits.
pub spec fn reaches(counts: Counts, largest: Size) -> Bool {
  counts.rows.size == largest + 1
    or (0 < counts.rows.size <= largest
      and has_count_over(counts.finite, counts.rows.size, max_count_bits))
}

fn count_up_to(finite: Finite, largest: Size) -> Counts? {
  claim if result is some(counts) { counts.finite == finite and reaches(counts, largest) }

  var counts = Counts(finite)
  while counts.rows.size <= largest and counts.grow(max_count_bits) {}
  if counts.rows.is_empty() { none } else { counts }
}

// Blames a definition that needs itself, rather than one that only uses such a definition.
fn never_finished(grammar: Grammar, costs: [Cost?]) -> Problem {
  var at: RuleId = root, seen = Set<RuleId>()
  if costs[root] is not none { at = costs.find(none) else panic("one is unfinished") }
  loop {
    if grammar.labels[at] is :definition(name, span) and not seen.add(at) {
      message = "{name} can never be finished, because each of its choices needs something "
        + "unfinished inside it. Give it a choice that stops, such as leaf or empty."
      return Problem { message, span }
    }

    at = grammar.rules[at].parts().first_where(part => costs[part] is none)
      else panic("an unfinished rule has an unfinished part")
  }
}

// A loop goes through some clauses, or else it stays inside one repetition.
fn explain_loop(grammar: Grammar, evidence: Endless) -> (Text, List<Span>) {
  ids = evidence.round.map(step => step.from)
  var clauses = List<compiler.Clause>()
  for id in ids {
    if grammar.labels[id] is :clause(index) { clauses.push(grammar.clauses[index]) }
  }

  if clauses.is_empty() {
    (text, span) = repetition_around(grammar, ids)
    reason = "{text} repeats something that can have size 0, so any number of those fit in "
      + "without changing the size. Make sure that each copy has some size."
    return (reason, [span])
  }

  outer = clauses.filter(clause => not clause.is_nested)
  route = outer.map(clause => "{clause.owner} = {clause.text}").join(" and then ")
  reason = "By {route}, one {outer[0].owner} can hold another with nothing else that has any size. "
    + "That can be done again and again. Make sure that each time round adds some size."
  (reason, outer.map(clause => clause.span))
}

// A repetition's rules come just before the one that has its label.
fn repetition_around(grammar: Grammar, ids: [RuleId]) -> (Text, Span) {
  for label in grammar.labels[ids[0]..] {
    if label is :repeat(text, span) { return (text, span) }
  }

  panic("only a repetition loops without a clause")
}
