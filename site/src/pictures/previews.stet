// All that's worked out about one definition before it's shown.
import ../core/endless { Endless, has_infinitely_many }
import ../core/grammar { Construction, builds, size_of }
import ../notation/compiler { Grammar, root }
import ../notation/study { Study, max_parts, reaches }
import ../notation/syntax { Notes, Problem, Span }
import ./exhibits { Exhibit }
import ./figures { Figure }
import ./twins { Search, is_search_of }

// `examples` are the first few of the infinitely many constructions of this size.
pub data Refusal { size: Int, reason: Text, spans: List<Span>, examples: List<Construction> }

pub type Finding = counted(Exhibit, Search) | infinite(Refusal) | rejected(Problem)

pub type Preview {
  pub readonly notes: Notes,
  pub readonly name: Text,
  pub readonly largest_size: Size,
  pub readonly grammar: Grammar,
  pub readonly finding: Finding,
}
  claim if @finding is :counted(exhibit, search) {
    exhibit.counts.finite.rules == @grammar.rules
      and reaches(exhibit.counts, @largest_size)
      and is_search_of(@grammar, exhibit, search)
  }
  claim if @finding is :infinite(refusal) {
    has_infinitely_many(@grammar.rules, root, refusal.size) and every one in refusal.examples {
      builds(@grammar.rules, root, one) and size_of(one) == refusal.size
    }
  }

// Previews the definition that's wanted, or else the first. Returns none if there isn't one.
pub fn Preview.of(notes: Notes, wanted: Str, largest_size: Size) -> Preview? {
  claim (result is none) == notes.definitions.is_empty()
  claim if result is some(preview) {
    definition = notes.find(wanted) else notes.definitions[0]
    identical(preview.notes, notes)
      and preview.name == definition.name
      and preview.largest_size == largest_size
      and if preview.finding is :rejected(problem) {
        Study.of(notes, definition, largest_size) fails reason and reason == problem
      } else {
        identical(preview.grammar, compiler.compile(notes, definition))
      }
  }

  definition = notes.find(wanted) else try notes.definitions.first()
  name = definition.name
  found = Study.of(notes, definition, largest_size) catch problem {
    return Preview { notes, name, largest_size, grammar: Grammar {}, finding: :rejected(problem) }
  }

  finding: Finding = match found.outcome {
    :counted(counts) => {
      exhibit = Exhibit.of(counts)
      :counted(exhibit, twins.search(found.grammar, exhibit))
    }
    :infinite(evidence, reason, spans) => :infinite(Refusal {
      size: evidence.size(),
      reason,
      spans,
      examples: examples(found.grammar, evidence),
    })
  }

  Preview { notes, name, largest_size, grammar: found.grammar, finding }
}

pub fn Preview.exhibit(self) -> read Exhibit? {
  if @finding is :counted(exhibit, _) { exhibit } else { none }
}

fn examples(grammar: Grammar, evidence: Endless) -> List<Construction> {
  claim every one in result {
    builds(evidence.rules, evidence.root, one) and size_of(one) == evidence.size()
  }

  var found = List<Construction>()
  for rounds in 0..3 {
    if rounds * evidence.round.size > max_parts { break }
    example = evidence.example(rounds)
    if Figure.of(grammar, example).parts.size > max_parts { break }
    found.push(example)
  }

  found
}
