// The preview of the chosen definition.
import big { Nat }
import widgets/tabs
import ../pictures/exhibits { Exhibit }
import ../pictures/previews { Preview }
import ../pictures/twins { Search }
import ../state/browsing { Side }
import ../state/preview
import ./ambiguity { Ambiguity }
import ./clauses { PickedClause }
import ./comparison { Compare }
import ./galleries { Galleries }
import ./guess { CountsAndGuess }
import ./lookup { Lookup }
import ./refusals { Infinite, Rejected }
import ./word_note { WordNote }

pub view Results() {
  <section class="results" aria-label="Preview">
    if preview.shown is some(shown) {
      if preview.reading is :faulty(_) {
        <p class="stale-note">"This preview is out of date until the notepad can be read again."</p>
      }
      <Definition shown={shown}/>
    } else if preview.reading is :read(notes) and not notes.definitions.is_empty() {
      <p class="blank">"Counting…"</p>
    } else {
      <p class="blank">
        "Write a definition, such as " <code>"Tree = leaf | node(Tree, Tree)"</code>
        ", and its objects will appear here."
      </p>
    }
  </section>
}

view Definition(shown: Preview) {
  live names = shown.notes.definitions.map(definition => definition.name)

  <div class="sheet" class.stale={not preview.is_current} inert={preview.reading is :faulty(_)}>
    <header>
      <tabs.Tabs
        id="names"
        aria-label="Definition to show"
        items={@names}
        selected={shown.name}
        on.select={preview.choose(value)}
      >
        view label(name) { {name} }
      </tabs.Tabs>
      if shown.finding is :counted(exhibit, _) {
        <p class="sequence">{opening(exhibit.sequence())}</p>
        <SideSwitch/>
      }
    </header>
    <tabs.Panel id="names" class="findings shows-{browsing.side.name}">
      match shown.finding {
        :rejected(problem) => <div class="paper"><Rejected problem={problem}/></div>
        :infinite(refusal) => <div class="paper"><Infinite shown={shown} refusal={refusal}/></div>
        :counted(exhibit, search) => <Counted shown={shown} exhibit={exhibit} search={search}/>
      }
    </tabs.Panel>
    if shown.finding is not :rejected(_) { <PickedClause shown={shown}/> }
  </div>
}

// The counts come first, so that the Tab key reaches the guess without passing every picture.
view Counted(shown: Preview, exhibit: Exhibit, search: Search) {
  <aside aria-label="Counts">
    <CountsAndGuess name={shown.name} counts={exhibit.sequence()} asked={shown.largest_size}/>
  </aside>
  <div class="paper" key={shown.name}>
    <WordNote notes={shown.notes} grammar={shown.grammar}/>
    <section class="checks" aria-label="Checks">
      <Lookup name={shown.name} grammar={shown.grammar}/>
      <Compare shown={shown}/>
    </section>
    <Ambiguity name={shown.name} grammar={shown.grammar} search={search}/>
    <Galleries grammar={shown.grammar} exhibit={exhibit}/>
  </div>
}

// The styles show this only where there's no room for both sides.
view SideSwitch() {
  <div class="segmented sides" role="group" aria-label="What to show">
    for side in Side.all {
      <button aria-pressed={side == browsing.side} on.click={browsing.show_side(side)}>
        {side.title}
      </button>
    }
  </div>
}

// As many of the first counts as fit on a line.
fn opening(counts: [Nat]) -> Text {
  var line = ""
  for count in counts {
    term = "{count}, "
    if line.size + term.size > 48 { break }
    line.add(term)
  }

  line + "…"
}
