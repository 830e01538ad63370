import extra/data_table { Column, Query, column }
import ../display/figures { exact, signed }
import ../display/rows { Row }
import ../rules/movements { Kind }
import ../state
import ./phrase_text { PhraseText }

fn columns_for(kind: Kind?) -> List<Column> {
  var columns: List<Column> = [
    column("name", "Customer", also_shows: ["size", "searched_plans"]),
    column("kinds", "Movements", cell_class: "wrap", has_data: false),
    amounts("opening", "Opening"),
  ]

  if kind is some(chosen) { columns.push(amounts("chosen", chosen.label)) }
  columns.push(amounts("moved", if kind is none { "Net change" } else { "Other changes" }))
  columns.push(amounts("closing", "Closing"))
  columns
}

fn amounts(field: Str, label: Str) -> Column {
  column(field, label, numeric: true, searchable: false)
}

pub view CustomerList() {
  var query = Query { page_size: 10 }
  live listed = rows.of(state.picked, state.chosen)
  live columns = columns_for(state.chosen.kind)
  live table =
    data_table.table(@listed, row => row.name, @columns, @query, on.query: @query = value)

  // Other filters bring other customers, whose largest movers are on the first page.
  task return_to_first_page {
    restart on state.chosen, state.whose_books

    @query.page = 1
  }

  <div class="stack customers">
    <data_table.Search table={@table} label="Search customers"/>
    <data_table.Table
      table={@table}
      label="Customers"
      empty="No customer fits these filters. Try removing one, or a longer period."
    >
      view cell(row, field) { <Cell row={row} field={field}/> }
    </data_table.Table>
    <data_table.Footer table={@table}/>
  </div>
}

view Cell(row: Row, field: Str) {
  match field {
    "name" => {
      <div class="who">
        <button class="plain row-link" on.click={state.open_customer(row.name)}>{row.name}</button>
        <small>"{row.size} · "<PhraseText phrase={row.plans}/></small>
      </div>
    }
    "kinds" => {
      <div class="kinds">
        for kind in row.kinds { <span class="keyed kind-{kind.name}">{kind.label}</span> }
        if row.kinds.is_empty() {
          <span class="muted">
            if row.is_paused { "Paused" } else { "Unchanged" }
          </span>
        }
      </div>
    }
    "opening" => <span class="cents">{exact(row.opening)}</span>
    "chosen" => <b class="cents">{signed(row.chosen)}</b>
    "moved" => <span class="cents">{signed(row.moved)}</span>
    else => <span class="cents">{exact(row.closing)}</span>
  }
}
