// The table of counts.
import big { Nat }
import fields
import extra/data_table
import ../guesses/verdicts { Trial }
import ../state/browsing
import ../state/preview
import ./numerals { grouped, written }

const size_limits: List<Size> = [10, 30, 60, 100]

pub data Row { size: Size, count: Text, guess: Text = "", is_match: Bool? = none }
pub Row is fields.Fields

pub view CountTable(name: Str, counts: [Nat], asked: Size, trial: Trial?) {
  live rows = List.filled_by(counts.size, size => row_for(size, counts[size], trial))
  live table = data_table.table(@rows, row => "{row.size}", columns(trial), is_paged: false)

  <div class="reach">
    <span id="reach-label">"Count up to size"</span>
    <div class="segmented" role="group" aria-labelledby="reach-label">
      for limit in size_limits {
        <button
          class="small"
          aria-label="Count up to size {limit}"
          aria-pressed={limit == preview.largest_size}
          on.click={preview.count_up_to(limit)}
        >
          "{limit}"
        </button>
      }
    </div>
  </div>
  if counts.size <= asked {
    <p class="alert warning">
      "Counting stops at size {counts.size - 1}, since a part of this definition has a count of "
      "over 300 digits at the next size."
    </p>
  }
  <data_table.Table table={@table} label="Counts of {name}" cards={false} class="count-table">
    view cell(row, field) {
      match (field, row.is_match) {
        ("size", _) => <SizeLink size={row.size}/>
        ("count", _) => "{row.count}"
        (_, some(true)) => <span class="success" role="img" aria-label="The same">"✓"</span>
        (_, some(false)) => <span class="danger">{row.guess}</span>
        (_, none) => <span class="muted">"skipped"</span>
      }
    }
  </data_table.Table>
}

// A size that has pictures leads to them.
view SizeLink(size: Size) {
  if browsing.has_gallery(size) or browsing.sizes.has(size) {
    <button class="link" aria-label="See size {size}" on.click={browsing.scroll_to(size)}>
      "{size}"
    </button>
  } else {
    <span class="muted">"{size}"</span>
  }
}

fn columns(trial: Trial?) -> List<data_table.Column> {
  always = [
    data_table.column("size", "n", sortable: false, width: 48, numeric: true),
    data_table.column("count", "Count", sortable: false, numeric: true),
  ]

  found = trial else return always

  // A column of ticks leaves more room for the counts.
  width: data_table.Width? = if found.verdict is :breaks(_, _, _) { none } else { 68 }
  always + [data_table.column("guess", "Guess", sortable: false, width: width, numeric: true)]
}

fn row_for(size: Size, count: Nat, trial: Trial?) -> Row {
  row = Row { size, count: grouped(count) }
  found = trial else return row
  match found.standings[size] {
    :too_early | :starting_value | :skipped => row
    :right => Row { ..row, is_match: true }
    :wrong(:number(x)) => Row { ..row, guess: written(x), is_match: false }
    :wrong(:missing(_)) => Row { ..row, guess: "?", is_match: false }
  }
}
