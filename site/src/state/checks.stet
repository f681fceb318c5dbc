// The answers to the shown definition's checks. Each is worked out in a worker.
import unicode
import worker
import ../checks/comparisons { Comparison, compare_with }
import ../checks/lookups { Answer, look_up }
import ../sheets/sheets { Field }
import ./kept { Kept }
import ./notebook
import ./preview { Subject }

// `asked` is what was typed or chosen.
data Question { subject: Subject, asked: Text }

live lookup_question = question_in(:lookup)
var looked_up: Kept<Question, Answer>? = none
pub live lookup: Answer? = @looked_up?.answer_to(@lookup_question)

task answer_lookup {
  restart on @lookup_question

  question = copy @lookup_question else return
  await sleep(preview.pause_in_typing)
  shown = preview.shown else return
  exhibit = shown.exhibit() else return
  (notes, grammar, finite) = (copy shown.notes, copy shown.grammar, copy exhibit.counts.finite)
  answer = await worker.run(() => look_up(notes, grammar, finite, question.asked))
    else look_up(notes, grammar, finite, question.asked)
  @looked_up = Kept { question, answer }
}

// Unlike a lookup, a comparison also depends on how far the counts go.
data ComparisonQuestion { choice: Question, largest_size: Size }

live comparison_question = question_in(:rival)
  .map(choice => ComparisonQuestion { choice, largest_size: preview.largest_size })

var compared: Kept<ComparisonQuestion, Comparison>? = none
pub live comparison: Comparison? = @compared?.answer_to(@comparison_question)

live is_counted_as_asked = preview.shown?.largest_size == preview.largest_size

task answer_comparison {
  run while @is_counted_as_asked
  restart on @comparison_question

  question = copy @comparison_question else return
  (rival, largest) = (copy question.choice.asked, question.largest_size)
  shown = preview.shown else return
  counted = shown.exhibit() else return
  (notes, grammar, exhibit) = (copy shown.notes, copy shown.grammar, copy counted)
  answer = await worker.run(() => compare_with(notes, grammar, exhibit, rival, largest))
    else compare_with(notes, grammar, exhibit, rival, largest)
  @compared = Kept { question, answer }
}

pub fn is_blank(asked: Str) -> Bool { unicode.trim(asked).is_empty() }

// There's no question while the preview is behind the notepad.
fn question_in(field: Field) -> Question? {
  shown = try preview.shown
  asked = notebook.entry(field, shown.name)
  if not preview.is_current or shown.exhibit() is none or is_blank(asked) { return none }

  Question { subject: try preview.subject, asked }
}
