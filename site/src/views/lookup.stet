// An object to look up, and the constructions that build it.
import big { Nat }
import unicode
import ../checks/limits { most_drawn, most_drawn_in_words }
import ../checks/lookups { Answer, largest_object_size, most_pieces }
import ../checks/reading { has_only_letters }
import ../notation/compiler { Grammar }
import ../state/checks
import ../state/notebook
import ../state/preview
import ./numerals { grouped }
import ./picture { Picture }

pub view Lookup(name: Str, grammar: Grammar) {
  live typed = notebook.entry(:lookup, name)

  <div class="check" id="lookup">
    <label>
      <span>"Look up an object"</span>
      <input
        key={notebook.outside_lookup_edits}
        autocomplete="off"
        autocapitalize="off"
        spellcheck="false"
        aria-describedby="lookup-answer"
        placeholder={sample(grammar)}
        value={@typed}
        on.input={notebook.set_entry(:lookup, name, value)}
      />
    </label>
    <div id="lookup-answer" role="status">
      if checks.lookup is some(answer) {
        <Sentence name={name} answer={answer}/>
      } else if not checks.is_blank(@typed) and preview.reading is :read(_) {
        <p class="muted">"Looking…"</p>
      }
    </div>
    if checks.lookup is some(:counted(_, _, drawn, _)) and not drawn.is_empty() {
      <ol class="cards">
        for i, construction in drawn key i {
          <li><Picture grammar={grammar} construction={construction} style={:steps}/></li>
        }
      </ol>
    }
  </div>
}

view Sentence(name: Str, answer: Answer) {
  <p>
    match answer {
      :refused(culprit, reason) => {
        <b class="danger">"Can’t be looked up"</b>
        if not culprit.is_empty() {
          " because of " <code>{unicode.truncate(culprit, 30)}</code>
        }
        ". {reason}"
      }
      :too_large(size, pieces) => {
        <b class="danger">"Too large to look up"</b>
        ", with size {size} and {pieces} pieces. The most is size {largest_object_size} and {most_pieces} pieces."
      }
      :given_up(size) => {
        "It has size {size}. " <b class="danger">"The lookup gave up"</b>
        ", since counting its constructions would take too long."
      }
      :counted(size, count, drawn, has_loose_bracket) => {
        "It has size {size}, and "
        if count.is_zero() {
          <b class="danger">"no construction"</b> " of {name} builds it."
          if has_loose_bracket { " A node’s bracket has to touch its name." }
        } else if count == Nat.from_u64(1) {
          <b>"1 construction"</b> " of {name} builds it."
        } else {
          <b>"{grouped(count)} constructions"</b> " of {name} build it."
        }
        {what_is_drawn(count, drawn.size)}
      }
    }
  </p>
}

fn what_is_drawn(count: Nat, drawn: Size) -> Text {
  if count == Nat.from_u64(u64(drawn)) { return "" }
  if drawn == most_drawn { return " {most_drawn_in_words} different ones are drawn." }
  if drawn > 0 { return " All but {drawn} are too intricate to draw." }
  if count == Nat.from_u64(1) {
    " It’s too intricate to draw."
  } else {
    " They’re too intricate to draw."
  }
}

fn sample(grammar: Grammar) -> Str {
  if has_only_letters(grammar) { return "abab" }
  if grammar.pieces.any((piece, _) => piece is :node(_)) { "node(leaf, leaf)" } else { "[1] [2]" }
}
