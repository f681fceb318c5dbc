// The preview of the chosen definition.
import big { Nat }
import widgets/tabs
import ../notation/study
import ../state/preview { Preview }
import ./counts { CountTable }

pub view Results() {
  <section class="results" aria-label="Preview">
    if preview.shown is some(shown) {
      if preview.reading is :faulty(_) {
        <p class="stale-note">"This is from before your last edit, which can't be read yet."</p>
      }
      <Definition shown={shown}/>
    } else if preview.reading is :read(notes) and not notes.definitions.is_empty() {
      <p class="blank">"Counting…"</p>
    } else {
      <p class="blank">
        "Write a definition, such as " <code>"Tree = leaf | node(Tree, Tree)"</code>
        ", and its objects will appear here."
      </p>
    }
  </section>
}

view Definition(shown: Preview) {
  live names = shown.notes.definitions.map(definition => definition.name)

  <div
    class="sheet"
    class.stale={preview.reading is :faulty(_)}
    inert={preview.reading is :faulty(_)}
  >
    <header>
      <tabs.Tabs
        id="names"
        aria-label="Definition to show"
        items={@names}
        selected={shown.name}
        on.select={preview.choose(value)}
      >
        view label(name) { {name} }
      </tabs.Tabs>
      if shown.finding is :studied(found) and found.outcome is :counted(counts) {
        <p class="sequence">{opening(study.sequence(counts))}</p>
      }
    </header>
    <tabs.Panel id="names" class="findings">
      match shown.finding {
        :rejected(problem) => <p class="alert danger">{problem.message}</p>
        :studied(found) => match found.outcome {
          :counted(counts) => {
            <div class="paper"></div>
            <aside aria-label="Counts">
              <CountTable
                name={shown.name}
                counts={study.sequence(counts)}
                asked={shown.largest_size}
              />
            </aside>
          }
          :infinite(_, reason, _) => <p class="alert danger">{reason}</p>
        }
      }
    </tabs.Panel>
  </div>
}

// As many of the first counts as fit on a line.
fn opening(counts: [Nat]) -> Text {
  var line = ""
  for count in counts {
    term = "{count}, "
    if line.size + term.size > 48 { break }
    line.add(term)
  }

  line + "…"
}
