// Every construction of each small size.
import ../notation/compiler { Grammar }
import ../pictures/exhibits { Exhibit, Gallery }
import ../pictures/shelves
import ../state/browsing
import ./bigger { Bigger }
import ./picture { Picture }

pub view Galleries(grammar: Grammar, exhibit: Exhibit) {
  <div class="toolbar">
    <h2>"All the small ones"</h2>
    <div class="segmented" role="group" aria-label="What to draw">
      for choice in browsing.styles {
        <button
          class="small"
          aria-pressed={choice == browsing.style}
          on.click={browsing.draw_as(choice)}
        >
          {choice.title}
        </button>
      }
    </div>
  </div>
  for gallery in exhibit.galleries key gallery.size {
    if not gallery.constructions.is_empty() { <Shelf grammar={grammar} gallery={gallery}/> }
  }
  if exhibit.galleries.all(gallery => gallery.constructions.is_empty()) {
    <p class="no-gallery">{why_no_gallery(exhibit)}</p>
  }
  if browsing.size is some(size) {
    <Bigger grammar={grammar} exhibit={exhibit} size={size}/>
  }
}

view Shelf(grammar: Grammar, gallery: Gallery) {
  live shelf = shelves.side_by_side(grammar, gallery.constructions)

  <section class="shelf" id="size-{gallery.size}">
    <h3>
      "Size {gallery.size} "
      <small>
        if @shelf.cards.size == 1 { "just 1" } else { "all {@shelf.cards.size}" }
      </small>
      if @shelf.object_count < @shelf.cards.size {
        <small class="warning">" of {@shelf.object_count.with_noun("object", "objects")}"</small>
      }
    </h3>
    <ol class="cards">
      for i, card in @shelf.cards key i {
        <li class.twin={@shelf.has_twin(i)} class.repeat={@shelf.is_repeat(i)}>
          <Picture grammar={grammar} construction={card.construction} style={browsing.style}/>
        </li>
      }
    </ol>
  </section>
}

fn why_no_gallery(exhibit: Exhibit) -> Text {
  counts = exhibit.sequence()
  smallest = counts.find_where(count => not count.is_zero())
    else return "There are no objects up to size {counts.size - 1}."
  if smallest < exhibit.drawn_sizes { return "Even size {smallest} has too many to draw them all." }
  "The smallest objects have size {smallest}, and are too big to draw."
}
