// The table of counts.
import big { Nat }
import fields
import extra/data_table
import ../state/preview
import ./numerals { grouped }

const size_limits: List<Size> = [10, 30, 60, 100]

pub data Row { size: Int, count: Text }
pub Row is fields.Fields

pub view CountTable(name: Str, counts: [Nat], asked: Size) {
  live columns = [
    data_table.column("size", "n", sortable: false, width: 52, numeric: true),
    data_table.column("count", "Count a(n)", sortable: false, numeric: true),
  ]
  live rows = List.filled_by(counts.size, size => Row { size, count: grouped(counts[size]) })
  live table = data_table.table(@rows, row => "{row.size}", @columns, is_paged: false)

  <div class="reach">
    <span id="reach-label">"Count up to size"</span>
    <div class="segmented" role="group" aria-labelledby="reach-label">
      for limit in size_limits {
        <button
          class="small"
          aria-label="Count up to size {limit}"
          aria-pressed={limit == preview.largest_size}
          on.click={preview.count_up_to(limit)}
        >
          "{limit}"
        </button>
      }
    </div>
  </div>
  if counts.size <= asked {
    <p class="alert warning">
      "Counting stops at size {counts.size - 1}, since the next size needs over 300 digits."
    </p>
  }
  <data_table.Table table={@table} label="Counts of {name}" cards={false} class="count-table"/>
}
