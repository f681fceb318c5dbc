// Another definition to compare with, and the objects that only one of the two builds.
import ../checks/comparisons { Comparison, Surplus }
import ../checks/limits { most_drawn_in_words }
import ../notation/compiler { Clause, Grammar }
import ../pictures/previews { Preview }
import ../state/checks
import ../state/notebook
import ../state/preview
import ./picture { Picture }

pub view Compare(shown: Preview) {
  live other = notebook.entry(:rival, shown.name)
  live names = shown.notes.definitions.map(it => it.name).filter(name => name != shown.name)

  // A choice stays in the list when its definition goes, since that may come back.
  live choices = if @other.is_empty() or @names.has(@other) { @names } else { @names + [@other] }

  <div class="check" id="comparison">
    <label>
      <span>"Compare with"</span>
      <select
        aria-describedby="comparison-answer"
        value={@other}
        on.change={notebook.set_entry(:rival, shown.name, value)}
      >
        <option value="">
          if @choices.is_empty() { "none (write another first)" } else { "none" }
        </option>
        for name in @choices { <option value={name}>{name}</option> }
      </select>
    </label>
    <div id="comparison-answer" role="status">
      if checks.comparison is some(comparison) {
        <Sentence name={shown.name} other={@other} comparison={comparison}/>
      } else if not checks.is_blank(@other) and preview.reading is :read(_) {
        <p class="muted">"Comparing…"</p>
      }
    </div>
    if checks.comparison is some(:compared(grammar, likeness))
        and likeness.difference is some((ours, theirs)) {
      <div class="surpluses">
        <Only grammar={shown.grammar} rival={grammar} only={ours} listed={shown.grammar.clauses}/>
        <Only grammar={grammar} rival={shown.grammar} only={theirs} listed={shown.grammar.clauses}/>
      </div>
    }
  </div>
}

view Sentence(name: Str, other: Str, comparison: Comparison) {
  <p>
    match comparison {
      :missing => {
        <b class="danger">"{other} is no longer there"</b> ", so there’s no verdict."
      }
      :refused => {
        <b class="danger">"{other} is refused"</b> ", so there’s no verdict. Its own tab says why."
      }
      :compared(_, likeness) => if likeness.difference is not none {
        "{name} and {other} "
        <b class="danger">"first differ at size {likeness.equal_sizes}"</b> "."
      } else if likeness.equal_sizes == 0 {
        <b>"Nothing was compared"</b> ", since there’s too much of size 0."
      } else {
        "{name} and {other} build "
        <b class="success">"the same objects up to size {likeness.equal_sizes - 1}"</b>
        ". Larger sizes weren’t compared."
      }
    }
  </p>
}

view Only(grammar: Grammar, rival: Grammar, only: Surplus, listed: [Clause]) {
  live drawn_by = beside(grammar, rival)

  <div class="surplus">
    <p>
      if only.count == 0 {
        "{grammar.name()} has nothing of its own at that size."
      } else {
        "Only {grammar.name()} builds {only.count.with_noun("object", "objects")} of that size."
        if only.count > only.drawn.size { " {most_drawn_in_words} are drawn, and there are more." }
      }
    </p>
    if not only.drawn.is_empty() {
      <ol class="cards">
        for i, one in only.drawn key i {
          <li><Picture grammar={@drawn_by} construction={one} style={:object} listed={listed}/></li>
        }
      </ol>
    }
  </div>
}

// A node is only labeled enough to tell it from the grammar's other pieces, so without the rival's
// too, a bud here and a leaf there would look alike.
fn beside(take grammar: Grammar, rival: Grammar) -> Grammar {
  for piece, size in rival.pieces { grammar.pieces[piece] = size }
  grammar
}
