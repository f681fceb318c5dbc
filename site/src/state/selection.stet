// The clause that's highlighted, and the part of a picture that was clicked to find it.
import ../core/grammar { Construction }
import ../notation/compiler { Clause }
import ./preview

// A comparison also has pictures of another definition, whose constructions mean something else.
pub data Spot { definition: Text, construction: Construction, part: Size }

// With no spot, the clause was picked from the list, and stands for all of its uses.
pub data Pick { clause: Clause, spot: Spot? }

// A pick only means something for the text and the definition that it was made in.
var made: (Text, Text, Pick)? = none

pub live pick: Pick? = match (@made, preview.shown) {
  (some((text, name, found)), some(shown))
    if preview.is_current and text == shown.notes.text and name == shown.name => found
  else => none
}

pub live clause: Clause? = @pick?.clause

// Picking the same thing again lets go of it.
pub fn toggle(next: Pick) {
  if @pick == next { clear() } else { select(next) }
}

pub fn select(next: Pick) {
  shown = preview.shown else return
  @made = (shown.notes.text, shown.name, next)
}

pub fn clear() { @made = none }
