import site
import extra/panes { Pane, Panes }
import widgets/toasts
import ./state/screen
import ./state/selection
import ./views/editor { Editor }
import ./views/menus { ExampleMenu, NotepadMenu, ShareButton }
import ./views/results { Results }

// The built page works in any folder of any site.
const config = site.Config { base: "./" }

const layout = [
  Pane { label: "Notepad", size: 410, least: 260 },
  Pane { label: "Preview", least: 420 },
]

view Page() {
  <div class="app" on.keydown.escape={selection.clear()}>
    <header class="top">
      <img class="logo" src="icon.svg" alt=""/>
      <h1>"Counting Structures " <span>"Notepad"</span></h1>
      <ShareButton/>
      <NotepadMenu/>
      <ExampleMenu/>
    </header>
    <main>
      if screen.is_narrow {
        <Editor/>
        <Results/>
      } else {
        <Panes panes={layout}>
          view pane(index) {
            if index == 0 { <Editor/> } else { <Results/> }
          }
        </Panes>
      }
    </main>
    <toasts.ToastList/>
  </div>
}
