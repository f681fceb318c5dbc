// Says whether any object is built twice, and if so shows both ways.
import icons { Icon }
import ../notation/compiler { Grammar }
import ../pictures/twins { Search, Twins }
import ./picture { Picture }

pub view Ambiguity(name: Str, grammar: Grammar, search: Search) {
  if search.twins is some(twins) {
    <BothWays name={name} grammar={grammar} twins={twins}/>
  } else {
    <p class="no-twins">
      <Icon name={icons.search}/>
      if search.clear_sizes == 0 {
        "There’s too much of size 0 to search for an object that’s built twice."
      } else {
        "No object is built twice up to size {search.clear_sizes - 1}. Larger sizes weren’t searched."
      }
    </p>
  }
}

view BothWays(name: Str, grammar: Grammar, twins: Twins) {
  <article class="twins">
    <h2>
      <span>"{name} is ambiguous: it builds"</span>
      <span class="object">
        <Picture grammar={grammar} construction={twins.one} style={:object}/>
      </span>
      <span>"in more than one way"</span>
    </h2>
    <ol class="cards">
      <li>
        <small>"One way"</small>
        <Picture grammar={grammar} construction={twins.one} style={:steps}/>
      </li>
      <li>
        <small>"Another way"</small>
        <Picture grammar={grammar} construction={twins.other} style={:steps}/>
      </li>
    </ol>
    <p>
      "The counts are of constructions, so they count this object more than once. It has size "
      "{twins.size}, and nothing smaller is built twice."
    </p>
  </article>
}
