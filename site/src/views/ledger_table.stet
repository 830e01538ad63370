import fields
import extra/data_table { Column, Query, column }
import ../display/figures { exact, signed }
import ../rules/months { Month }
import ../rules/movements { Kind }
import ../state

data Row { month: Month, label: Text }
Row is fields.Fields

fn columns_for(kinds: [Kind]) -> List<Column> {
  [column("label", "Month", sortable: false), amounts("opening", "Opening")]
    + kinds.map(kind => amounts(kind.name, kind.label))
    + [amounts("closing", "Closing")]
}

fn amounts(field: Str, label: Str) -> Column {
  column(field, label, numeric: true, has_data: false)
}

// A ledger is read in order, so it's on one page and can't be sorted.
pub view LedgerTable() {
  live rows = state.chosen.period.months().map(month => Row { month, label: months.label(month) })
  live columns = columns_for(state.bridge.kinds())
  live table = data_table.table(@rows, row => row.label, @columns, Query { page_size: 50 })

  <data_table.Table table={@table} label="Month by month" class="ledger pin-first" cards={false}>
    view cell(row, field) { <span class="entry">{cell_text(row, field)}</span> }
  </data_table.Table>
}

fn cell_text(row: Row, field: Str) -> Text {
  bridge = state.history[row.month - state.reported.first].bridge
  if Kind.from_name(field) is some(kind) {
    return if bridge.has(kind) { signed(bridge.total(kind)) } else { "–" }
  }

  match field {
    "opening" => exact(bridge.opening)
    "closing" => exact(bridge.closing)
    else => row.label
  }
}
