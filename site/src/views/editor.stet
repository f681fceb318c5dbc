// The notepad's text, with whatever is wrong in it.
import extra/code_view { Mark }
import ../notation/lines
import ../notation/syntax { Span }
import ../state/notebook
import ../state/preview

live marked: List<Span> = match (preview.problem, preview.shown) {
  (some(problem), _) => [problem.span]
  (_, some(shown)) if preview.is_current and shown.finding is :infinite(it) => it.spans
  else => []
}

live marks = @marked
  .flat_map(span => lines.stretches(notebook.text, span))
  .map(it => Mark { line: it.line, start: it.start, end: it.end })

pub view Editor() {
  <section class="editor" aria-label="Notepad">
    <notebook.TextField marks={@marks}/>
    <div role="status">
      if preview.problem is some(problem) {
        <p class="problem">
          <b>"Line {lines.line_of(notebook.text, problem.span)}. "</b>
          {problem.message}
        </p>
      }
    </div>
  </section>
}
