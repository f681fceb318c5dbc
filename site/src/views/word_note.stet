// A note for someone who wrote a rule for words as a textbook does.
import ../notation/compiler { Grammar }
import ../notation/lookalikes
import ../notation/syntax { Notes }

pub view WordNote(notes: Notes, grammar: Grammar) {
  live lookalike = lookalikes.first_in(notes, grammar)

  if @lookalike is some(node) {
    <p class="word-note" role="note">
      <code>{node.name}</code> " is read as one node. Letters go in quotes, as in "
      <code class="example">`"a" S "b"`</code> "."
    </p>
  }
}
