// The clause that's highlighted, and the part of a picture that was clicked to find it.
import ../core/grammar { Construction }
import ../notation/compiler { Clause }
import ./kept { Kept }
import ./preview { Subject }

// A comparison also has pictures of another definition, whose constructions mean something else.
pub data Spot { definition: Text, construction: Construction, part: Size }

// With no spot, the clause was picked from the list, and stands for all of its uses.
pub data Pick { clause: Clause, spot: Spot? }

// A pick only means something for the text and the definition that it was made in.
var made: Kept<Subject, Pick>? = none

pub live pick: Pick? = if preview.is_current { @made?.answer_to(preview.subject) } else { none }
pub live clause: Clause? = @pick?.clause

// Picking the same thing again lets go of it.
pub fn toggle(next: Pick) {
  if @pick == next { clear() } else { select(next) }
}

pub fn select(next: Pick) {
  @made = Kept { question: preview.subject else return, answer: next }
}

pub fn clear() { @made = none }
