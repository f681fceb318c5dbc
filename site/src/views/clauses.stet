// The clauses behind the pictures: a list of them, and a line about the one that's picked.
import icons { Icon }
import ../notation/compiler { Clause }
import ../notation/lines
import ../pictures/previews { Preview }
import ../state/preview
import ../state/selection { Pick }
import ./picture { inks }

pub view ClauseList(shown: Preview) {
  live clauses = shown.grammar.clauses
  live as_written =
    List<Size>.filled_by(@clauses.size, i => i).sorted_by(i => @clauses[i].span.start)

  <section class="clauses" inert={preview.reading is :faulty(_)}>
    <h2>"Clauses"</h2>
    <ul>
      for index in @as_written {
        clause = @clauses.get(index) else continue
        <li>
          <button
            class="plain ink-{index % inks}"
            aria-label="{place_of(clause)}: {clause.text}"
            aria-pressed={selection.clause == clause}
            on.click={selection.toggle(Pick { clause, spot: none })}
          >
            <span class="swatch"></span>
            <code>
              if not clause.is_nested { <span>"{clause.owner} = "</span> } {clause.text}
            </code>
          </button>
        </li>
      }
    </ul>
  </section>
}

pub view PickedClause(shown: Preview) {
  <footer class="picked" class.active={selection.clause is not none}>
    <p role="status">
      if selection.clause is some(clause) {
        if selection.pick?.spot is none { "Everything built by " } else { "Built by " }
        <code>{clause.text}</code>
        ", {place_of(clause)} on line {lines.line_of(shown.notes.text, clause.span)}."
      } else {
        "Click any part of a picture to find the clause that built it."
      }
    </p>
    if selection.clause is not none {
      <button
        class="ghost icon small"
        aria-label="Clear the highlight"
        on.click={selection.clear()}
      >
        <Icon name={icons.x}/>
      </button>
    }
  </footer>
}

fn place_of(clause: Clause) -> Text {
  if clause.is_nested { return "a choice inside {clause.owner}" }
  if clause.out_of == 1 { return "the definition of {clause.owner}" }
  "choice {clause.number} of {clause.owner}"
}
