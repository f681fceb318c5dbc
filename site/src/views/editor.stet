// The notepad's text, with whatever is wrong in it.
import browser
import extra/code_view { Mark }
import ../notation/lines
import ../notation/syntax { Span }
import ../state/notebook
import ../state/preview
import ../state/screen
import ../state/selection
import ./clauses { ClauseList }
import ./crib { Crib }

live marked: List<Span> = match (preview.problem, selection.clause, preview.shown?.finding) {
  (some(problem), _, _) => [problem.span]
  (_, some(clause), _) => [clause.span]
  (_, _, some(:infinite(refusal))) if preview.is_current => refusal.spans
  else => []
}

live marks = @marked
  .flat_map(span => lines.segments(notebook.text, span))
  .map(it => Mark { line: it.line, start: it.start, end: it.end })

// On a narrow screen, scrolling to the clause would take the picture out of sight.
task show_picked_clause {
  run while selection.pick is not none and not screen.is_narrow
  restart on selection.pick

  await next_draw()
  document.query_selector(".editor .is-marked")?.scroll_into_view(block: :nearest)
}

pub view Editor() {
  <section class="editor" aria-label="Notepad">
    <header>
      <h2>"Definitions"</h2>
      <small>
        if notebook.has_failed {
          "Couldn’t be saved"
        } else if notebook.is_example {
          "An example. Try changing it!"
        } else if notebook.is_deleted {
          "Deleted in another tab"
        } else {
          "Saved in this browser"
        }
      </small>
    </header>
    <notebook.TextField marks={@marks}/>
    <div role="status">
      if preview.problem is some(problem) {
        <p class="problem">
          <b>"Line {lines.line_of(notebook.text, problem.span)}. "</b>
          {problem.message}
        </p>
      }
    </div>
    if preview.shown is some(shown) and shown.finding is not :rejected(_) {
      <ClauseList shown={shown}/>
    }
    <Crib/>
  </section>
}
