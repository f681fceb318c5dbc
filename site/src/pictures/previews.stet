// All that's worked out about one definition before it's shown.
import ../core/endless { Endless }
import ../core/grammar { Construction }
import ../notation/compiler { Grammar }
import ../notation/study { Study, max_parts }
import ../notation/syntax { Notes, Problem, Span }
import ./exhibits { Exhibit }
import ./figures { Figure }
import ./twins { Search }

// `examples` are the first few of the infinitely many constructions of this size.
pub data Refusal { size: Int, reason: Text, spans: List<Span>, examples: List<Construction> }

pub type Finding = counted(Exhibit, Search) | infinite(Refusal) | rejected(Problem)

pub type Preview {
  pub readonly notes: Notes,
  pub readonly name: Text,
  pub readonly largest_size: Size,
  pub readonly grammar: Grammar,
  pub readonly finding: Finding,
}
  claim if @finding is :counted(exhibit, _) { exhibit.counts.finite.rules == @grammar.rules }

// Previews the definition that's wanted, or else the first. Returns none if there isn't one.
pub fn Preview.of(notes: Notes, wanted: Str, largest_size: Size) -> Preview? {
  definition = notes.find(wanted) else try notes.definitions.first()
  name = definition.name
  found = Study.of(notes, definition, largest_size) catch problem {
    return Preview { notes, name, largest_size, grammar: Grammar {}, finding: :rejected(problem) }
  }

  finding: Finding = match found.outcome {
    :counted(counts) => {
      exhibit = Exhibit.of(counts)
      :counted(exhibit, twins.search(found.grammar, exhibit))
    }
    :infinite(evidence, reason, spans) => :infinite(Refusal {
      size: evidence.size(),
      reason,
      spans,
      examples: examples(found.grammar, evidence),
    })
  }

  Preview { notes, name, largest_size, grammar: found.grammar, finding }
}

fn examples(grammar: Grammar, evidence: Endless) -> List<Construction> {
  var found = List<Construction>()
  for rounds in 0..3 {
    if rounds * evidence.round.size > max_parts { break }
    example = evidence.example(rounds)
    if Figure.of(grammar, example).parts.size > max_parts { break }
    found.push(example)
  }

  found
}
