// The answers to the shown definition's checks. Each is worked out in a worker and kept with its
// question, so that it's gone as soon as the question changes.
import browser
import unicode
import worker
import ../checks/comparisons { Comparison, compare_with }
import ../checks/lookups { Answer, look_up }
import ./notebook
import ./preview
import ./selection

// `asked` is what was typed or chosen, for this definition in this text.
data Question { text: Text, name: Text, asked: Text }

live lookup_question = about_shown(notebook.entry(:lookup, preview.shown?.name else ""))
var looked_up: (Question, Answer)? = none

pub live lookup: Answer? = match @looked_up {
  some((question, answer)) if question == @lookup_question => answer
  else => none
}

task answer_lookup {
  restart on @lookup_question

  question = copy @lookup_question else return
  await sleep(preview.pause_in_typing)
  shown = preview.shown else return
  :counted(exhibit, _) = shown.finding else return
  (notes, grammar, finite) = (copy shown.notes, copy shown.grammar, copy exhibit.counts.finite)
  answer = await worker.run(() => look_up(notes, grammar, finite, question.asked))
    else look_up(notes, grammar, finite, question.asked)
  @looked_up = (question, answer)
}

// Unlike a lookup, a comparison also depends on how far the counts go.
live comparison_question: (Question, Size)? = about_shown(
  notebook.entry(:rival, preview.shown?.name else "")
).map(question => (question, preview.largest_size))

var compared: ((Question, Size), Comparison)? = none

pub live comparison: Comparison? = match @compared {
  some((question, answer)) if question == @comparison_question => answer
  else => none
}

live is_counted_as_asked = preview.shown?.largest_size == preview.largest_size

task answer_comparison {
  run while @is_counted_as_asked
  restart on @comparison_question

  (question, largest) = copy @comparison_question else return
  shown = preview.shown else return
  :counted(counted, _) = shown.finding else return
  (notes, grammar, exhibit) = (copy shown.notes, copy shown.grammar, copy counted)
  answer = await worker.run(() => compare_with(notes, grammar, exhibit, question.asked, largest))
    else compare_with(notes, grammar, exhibit, question.asked, largest)
  @compared = ((question, largest), answer)
}

// The arrow keys may go to a part of a wide picture that's scrolled out of its card.
task show_picked_part {
  run while selection.pick is not none
  restart on selection.pick

  await next_draw()
  document.query_selector(".check :focus .clicked")?.scroll_into_view(block: :nearest)
}

pub fn is_blank(asked: Str) -> Bool { unicode.trim(asked).is_empty() }

// There's no question while the preview is behind the notepad.
fn about_shown(asked: Str) -> Question? {
  shown = try preview.shown
  if not preview.is_current or shown.finding is not :counted(_, _) or is_blank(asked) {
    return none
  }

  Question { text: shown.notes.text, name: shown.name, asked }
}
