// What the engineer has decided, and her notes.
import locale
import extra/data_table { column }
import ../../src/desk
import ./cells { BlockCell, CustomerCell }
import ./entry_rows { row_for }
import ./layout { Shell }
import ./status_badge { StatusBadge }

view HistoryScreen() at "/history" in Shell {
  live decided = await Server.desk.history()
  live rows = @decided.map(entry => row_for(entry))
  live columns = [
    column("block", "Block"),
    column("customer", "Customer", cell_class: "wrap", also_shows: ["email"]),
    column("status", "Decision", filter: true),
    column("note", "Reason and note", sortable: false, cell_class: "wrap", also_shows: ["reason"]),
    column("since", "When"),
  ]
  live table = data_table.table(@rows, row => row.id, @columns, default_sort: "-since")

  <title>"History"</title>
  <hgroup>
    <h1>"History"</h1>
    <p>"The latest decision on each request, with its note."</p>
  </hgroup>
  <div class="card stack">
    <data_table.DataTable table={@table} label="History" empty="Nothing has been decided yet.">
      view cell(row, field) {
        match field {
          "block" => <BlockCell block={row.block} range={row.range} is_crowded={true}/>
          "customer" => <CustomerCell name={row.customer} email={row.email}/>
          "status" => <StatusBadge status={row.status}/>
          "note" => <div class="written">
            <div class="muted">"“{row.reason}”"</div>
            {row.note}
          </div>
          else => "{locale.date_time(row.since)}"
        }
      }
    </data_table.DataTable>
  </div>
}
