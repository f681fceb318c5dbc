import site
import extra/panes { Pane, Panes }
import widgets/toasts
import ./state/screen
import ./state/selection
import ./views/editor { Editor }
import ./views/menus { ExampleMenu, NotepadMenu, ShareButton }
import ./views/results { Results }

// The built page works in any folder of any site.
const config = site.Config { base: "./" }

const layout = [
  Pane { label: "Notepad", size: 410, least: 260 },
  Pane { label: "Preview", least: 420 },
]

view Page() {
  <div class="app" on.keydown.escape={selection.clear()}>
    <header class="top">
      <svg class="logo" viewBox="0 0 28 28" aria-hidden="true">
        <path d="M14 5 7 14l-3 9m3-9 5 9M14 5l8 9"/>
        <circle cx="14" cy="5" r="3.5"/>
        <circle cx="7" cy="14" r="3.5"/>
        <circle cx="22" cy="14" r="2"/>
        <circle cx="4" cy="23" r="2"/>
        <circle cx="12" cy="23" r="2"/>
      </svg>
      <h1>"Counting Structures " <span>"Notepad"</span></h1>
      <ShareButton/>
      <NotepadMenu/>
      <ExampleMenu/>
    </header>
    <main>
      if screen.is_narrow {
        <Editor/>
        <Results/>
      } else {
        <Panes panes={layout}>
          view pane(index) {
            if index == 0 { <Editor/> } else { <Results/> }
          }
        </Panes>
      }
    </main>
    <toasts.ToastList/>
  </div>
}
