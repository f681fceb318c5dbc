// How the objects are drawn, and which of the bigger ones are on show.
import big { Nat }
import ../pictures/drawings { Style }
import ../pictures/handfuls { Choice }
import ./notebook
import ./preview

const from_the_start: Choice = :run(Nat.zero())

// A narrow preview shows one of these at a time.
pub table Side | title: Str {
  pictures     | "Pictures"
  counts       | "Counts and guess"
}

pub var side = Side.pictures
var wanted_style: Style? = none

pub live styles: List<Style> = if preview.shown is some(shown) {
  drawings.styles_for(shown.grammar)
} else {
  []
}

// Until someone chooses, words of U and D are drawn as paths.
pub live style: Style = match @wanted_style {
  some(wanted) if @styles.has(wanted) => wanted
  _ if @styles.has(:path) and preview.shown?.grammar.pieces.has(:letter("U")) == true => :path
  else => :object
}

// Where someone has browsed to only means something for the counts that it was chosen among.
data Place { size: Size, total: Nat, choice: Choice }
var place: Place? = none

live counts: List<Nat> = preview.shown?.exhibit()?.sequence() else []

pub live sizes: List<Size> = if preview.shown?.exhibit() is some(it) {
  handfuls.sizes(it)
} else {
  []
}

pub live size: Size? = if @place is some(it) and @sizes.has(it.size) {
  it.size
} else {
  @sizes.first()
}

pub live choice: Choice = match @place {
  some(it) if it.size == @size and @counts.get(it.size) == it.total => it.choice
  else => from_the_start
}

task start_afresh {
  restart on notebook.openings

  (@wanted_style, @place) = (none, none)
}

pub fn draw_as(chosen: Style) { @wanted_style = chosen }

// Someone who's looking at random ones goes on doing so at the new size.
pub fn show_size(chosen: Size) {
  go_to(chosen, if @choice is :lucky(_) { @choice } else { from_the_start })
}

pub fn show(chosen: Choice) { go_to(@size else return, chosen) }

pub fn has_gallery(wanted: Size) -> Bool {
  exhibit = preview.shown?.exhibit() else return false
  exhibit.galleries.get(wanted) is some(gallery) and not gallery.constructions.is_empty()
}

pub fn show_side(chosen: Side) { @side = chosen }

pub action scroll_to(wanted: Size) {
  restart if running

  @side = :pictures
  if not has_gallery(wanted) { show_size(wanted) }
  await next_draw()
  Window.scroll_to(if has_gallery(wanted) { "size-{wanted}" } else { "bigger" })
}

pub fn shuffle() { show(:lucky(u64(Random.below(1 << 40)))) }

fn go_to(chosen_size: Size, chosen: Choice) {
  @place = Place { size: chosen_size, total: @counts.get(chosen_size) else return, choice: chosen }
}
