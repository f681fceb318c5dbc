// Every construction of each small size.
import ../notation/compiler { Grammar }
import ../pictures/drawings { Style }
import ../pictures/exhibits { Exhibit, Gallery }
import ./picture { Picture }

var style = Style.object

pub view Galleries(grammar: Grammar, exhibit: Exhibit) {
  <div class="toolbar">
    <h2>"All the small ones"</h2>
    <div class="segmented" role="group" aria-label="What to draw">
      for choice in Style.all {
        <button class="small" aria-pressed={choice == @style} on.click={@style = choice}>
          {choice.title}
        </button>
      }
    </div>
  </div>
  for gallery in exhibit.galleries key gallery.size {
    if not gallery.constructions.is_empty() { <Shelf grammar={grammar} gallery={gallery}/> }
  }
}

view Shelf(grammar: Grammar, gallery: Gallery) {
  live count = gallery.constructions.size

  <section class="shelf" id="size-{gallery.size}">
    <h3>
      "Size {gallery.size} "
      <small>
        if @count == 1 { "just 1" } else { "all {@count}" }
      </small>
    </h3>
    <ol class="cards">
      for i, construction in gallery.constructions key i {
        <li><Picture grammar={grammar} construction={construction} style={@style}/></li>
      }
    </ol>
  </section>
}
