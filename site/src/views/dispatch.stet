// The stops of every released load, to download or copy.
import browser
import icons { Icon }
import extra/data_table { DataTable, column }
import extra/data_table/clipboard_text
import ../rules/dispatch_rows
import ../state
import ./copying

pub view Dispatch() {
  live rows = dispatch_rows.rows_of(state.requests)
  live columns = [
    column("load", "Load", filter: true),
    column("stop", "Stop"),
    column("kind", "Type"),
    column("address", "Address", cell_class: "wrap"),
    column("opens", "Opens"),
    column("closes", "Closes"),
    column("pallets", "Pallets"),
    column("pounds", "Pounds"),
    column("pallets_aboard", "Pallets aboard"),
    column("pounds_aboard", "Pounds aboard"),
    column("trailer", "Trailer", hidden: true),
    column("sender", "Sender", hidden: true),
  ]

  live table = data_table.table(@rows, row => "{row.load}/{row.stop}", @columns)

  fn whole_loads() -> List<dispatch_rows.DispatchRow> {
    dispatch_rows.whole_loads(@rows, @table.matching_rows())
  }

  <div class="screen">
    <header>
      <hgroup>
        <h2>"Dispatch rows"</h2>
        <p>
          "A row for each stop of each released load. An export has all the stops of any load that matches."
        </p>
      </hgroup>
      <button
        disabled={@table.total == 0}
        on.click={copying.copy_text(clipboard_text.write(dispatch_rows.as_cells(whole_loads())))}
      >
        <Icon name={icons.copy_icon}/>"Copy rows"
      </button>
      <button
        class="primary"
        disabled={@table.total == 0}
        on.click={Files.download(File([dispatch_rows.as_csv(whole_loads())], "stops.csv"))}
      >
        <Icon name={icons.download}/>"Download CSV"
      </button>
    </header>
    <DataTable
      table={@table}
      label="Released stops"
      empty="Nothing is released yet. Release a load in the inbox, and its stops appear here."
    >
      view cell(row, field) {
        match field {
          "load" => <button class="link" data-tip="Open its email" on.click={state.open(row.id)}>
            {row.load}
          </button>
          "pounds" => "{row.pounds.with_commas()}"
          "pounds_aboard" => "{row.pounds_aboard.with_commas()}"
          else => "{@table.cell_text(row, field)}"
        }
      }
    </DataTable>
  </div>
}
