// A look at the sizes that have no complete gallery.
import big { Nat }
import icons { Icon }
import ../notation/compiler { Grammar, root }
import ../pictures/exhibits { Exhibit }
import ../pictures/handfuls { Choice, Numbered }
import ../state/browsing
import ./numerals { grouped }
import ./picture { Picture }

pub view Bigger(grammar: Grammar, exhibit: Exhibit, size: Size) {
  live total = exhibit.counts.at(root, size)
  live handful = handfuls.handful(exhibit, size, browsing.choice)

  <section class="bigger" id="bigger">
    <h2>"Bigger ones"</h2>
    <div class="controls">
      <label>
        <span>"Size {size}"</span>
        <input
          type="range"
          aria-label="Size to browse"
          aria-valuetext="{size}"
          min="0"
          max={browsing.sizes.size - 1}
          value={browsing.sizes.find(size) else 0}
          on.input={browsing.show_size(browsing.sizes.get(value) else return)}
        />
      </label>
      if not handfuls.is_all(@total) { <Pager total={@total}/> }
    </div>
    <p class="extent" role="status">
      "{extent(@handful, browsing.choice, @total)} of size {size}."
    </p>
    <ol class="cards">
      for i, it in @handful key i {
        <li>
          <small>"No. {grouped(it.number)}"</small>
          <Picture grammar={grammar} construction={it.construction} style={browsing.style}/>
        </li>
      }
    </ol>
  </section>
}

view Pager(total: Nat) {
  <div class="row">
    if browsing.choice is :run(first) {
      <Turn label="Previous" to={handfuls.previous_run(first)}/>
      <Turn label="Next" to={handfuls.next_run(first, total)}/>
    } else {
      <Turn label="In order" to={:run(Nat.zero())}/>
    }
    <button class="small" on.click={browsing.shuffle()}>
      <Icon name={icons.dices}/>"At random"
    </button>
  </div>
}

view Turn(label: Str, to: Choice?) {
  <button class="small" disabled={to is none} on.click={browsing.show(to else return)}>
    {label}
  </button>
}

fn extent(handful: [Numbered], choice: Choice, total: Nat) -> Text {
  if handfuls.is_all(total) {
    return if handful.size == 1 { "The only one" } else { "All {handful.size}" }
  }

  if choice is :run(_) and handful is [first, ..] {
    last = handful[handful.size - 1]
    return "Numbers {grouped(first.number)} to {grouped(last.number)} of the {grouped(total)}"
  }

  "{handful.size} picked at random from the {grouped(total)}"
}
