// Why a definition has no counts.
import ../notation/syntax { Problem }
import ../pictures/previews { Preview, Refusal }
import ./picture { Picture }

const captions: [Str; 3] = ["Without the loop", "Once round", "Twice round"]

pub view Infinite(shown: Preview, refusal: Refusal) {
  <article class="refusal">
    <h2>"{shown.name} has infinitely many constructions of size {refusal.size}"</h2>
    <p>"So it can’t be counted. {refusal.reason}"</p>
    if not refusal.examples.is_empty() {
      <ol class="cards">
        for i, example in refusal.examples key i {
          <li>
            <small>{captions[i]}</small>
            <Picture grammar={shown.grammar} construction={example} style={:steps}/>
          </li>
        }
        <li class="and-so-on">"and so on, forever, all of size {refusal.size}"</li>
      </ol>
    }
  </article>
}

pub view Rejected(problem: Problem) {
  <article class="refusal">
    <h2>"There are no counts to show"</h2>
    <p>{problem.message}</p>
  </article>
}
