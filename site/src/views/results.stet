// The preview of the chosen definition.
import big { Nat }
import widgets/tabs
import ../pictures/previews { Preview }
import ../state/preview
import ./ambiguity { Ambiguity }
import ./clauses { PickedClause }
import ./galleries { Galleries }
import ./guess { CountsAndGuess }
import ./refusals { Infinite, Rejected }

pub view Results() {
  <section class="results" aria-label="Preview">
    if preview.shown is some(shown) {
      if preview.reading is :faulty(_) {
        <p class="stale-note">"This is from before your last edit, which can't be read yet."</p>
      }
      <Definition shown={shown}/>
    } else if preview.reading is :read(notes) and not notes.definitions.is_empty() {
      <p class="blank">"Counting…"</p>
    } else {
      <p class="blank">
        "Write a definition, such as " <code>"Tree = leaf | node(Tree, Tree)"</code>
        ", and its objects will appear here."
      </p>
    }
  </section>
}

view Definition(shown: Preview) {
  live names = shown.notes.definitions.map(definition => definition.name)

  <div
    class="sheet"
    class.stale={preview.reading is :faulty(_)}
    inert={preview.reading is :faulty(_)}
  >
    <header>
      <tabs.Tabs
        id="names"
        aria-label="Definition to show"
        items={@names}
        selected={shown.name}
        on.select={preview.choose(value)}
      >
        view label(name) { {name} }
      </tabs.Tabs>
      if shown.finding is :counted(exhibit, _) {
        <p class="sequence">{opening(exhibit.sequence())}</p>
      }
    </header>
    <tabs.Panel id="names" class="findings">
      match shown.finding {
        :rejected(problem) => <div class="paper"><Rejected problem={problem}/></div>
        :infinite(refusal) => <div class="paper"><Infinite shown={shown} refusal={refusal}/></div>
        :counted(exhibit, search) => {
          <div class="paper" key={shown.name}>
            <Ambiguity name={shown.name} grammar={shown.grammar} search={search}/>
            <Galleries grammar={shown.grammar} exhibit={exhibit}/>
          </div>
          <aside aria-label="Counts">
            <CountsAndGuess
              name={shown.name}
              counts={exhibit.sequence()}
              asked={shown.largest_size}
            />
          </aside>
        }
      }
    </tabs.Panel>
    if shown.finding is not :rejected(_) { <PickedClause shown={shown}/> }
  </div>
}

// As many of the first counts as fit on a line.
fn opening(counts: [Nat]) -> Text {
  var line = ""
  for count in counts {
    term = "{count}, "
    if line.size + term.size > 48 { break }
    line.add(term)
  }

  line + "…"
}
