// The blocks that are approved, where the engineer can look an address up, move a route or revoke
// it.
import extra/data_table { column }
import widgets/relative_time { RelativeTime }
import widgets/toasts
import ../../share/blocks { around, dotted }
import ../../share/reading { read_address }
import ../../src/decisions { Note }
import ../../src/desk { Entry }
import ./cells { BlockCell, CustomerCell }
import ./entry_rows { row_for, row_id }
import ./impact { nearest_around }
import ./layout { Shell }
import ./move_dialog { MoveDialog }
import ./note_dialog { NoteDialog }
import ./sentence { Sentence }

const revoke_notes: List<Text> = [
  "We've stopped routing this block, as you asked.",
  "We approved this block by mistake. Please get in touch.",
]

view RoutesScreen() at "/routes" in Shell {
  live approved = await Server.desk.routes()
  live rows = @approved.map(entry => row_for(entry))
  live columns = [
    column("block", "Block"),
    column("customer", "Customer", cell_class: "wrap", also_shows: ["email"]),
    column("reason", "Reason", sortable: false, cell_class: "wrap"),
    column("since", "Approved"),
    data_table.actions_column("Actions", width: 190),
  ]
  live table = data_table.table(@rows, row => row.id, @columns, default_sort: "block")
  var revoking_id: Text? = none

  // This is a copy, so that what she's typed stays even if the route leaves the table.
  var moving: Entry? = none

  fn revoke(entry: Entry, note: Note) {
    await Server.decisions.revoke(entry.customer.id, entry.number, note)
    @revoking_id = none
    toasts.show("Revoked {entry.block.text()} for {entry.customer.label()}.")
  }

  <title>"Routes"</title>
  <header>
    <hgroup>
      <h1>"Routes"</h1>
      <p>"Every block that's approved. Revoking one leaves any that were subdivided from it."</p>
    </hgroup>
    <a class="button" href="/routes/enter">"Enter routes"</a>
  </header>
  <AddressLookup approved={@approved}/>
  <div class="card stack">
    <data_table.DataTable table={@table} label="Routes" empty="No block is approved yet.">
      view cell(row, field) {
        match field {
          "block" => <BlockCell block={row.block} range={row.range} is_crowded={true}/>
          "customer" => <CustomerCell name={row.customer} email={row.email}/>
          "reason" => <span class="written">{row.reason}</span>
          "since" => <RelativeTime at={row.since} is_past={true}/>
          else => <span class="buttons">
            <button
              class="small"
              aria-label="Move {row.block}"
              on.click={@moving = @approved.first_where(entry => row_id(entry) == row.id)}
            >
              "Move…"
            </button>
            <button class="small" aria-label="Revoke {row.block}" on.click={@revoking_id = row.id}>
              "Revoke…"
            </button>
          </span>
        }
      }
    </data_table.DataTable>
  </div>
  if @approved.first_where(entry => row_id(entry) == @revoking_id) is some(entry) {
    <NoteDialog
      verb="Revoke"
      request={entry}
      suggestions={revoke_notes}
      on.send={await revoke(entry, value)}
      on.close={@revoking_id = none}
    />
  }
  if @moving is some(route) { <MoveDialog route={route} on.close={@moving = none}/> }
}

view AddressLookup(approved: [Entry]) {
  var typed = ""

  <div class="card lookup">
    <label>
      "Who gets this address?"
      <input
        class="cidr"
        value={edit @typed}
        placeholder="198.18.18.7"
        autocomplete="off"
        data-never-store=""
      />
    </label>
    <p role="status"><Sentence text={destination(@typed, approved)}/></p>
  </div>
}

fn destination(typed: Str, approved: [Entry]) -> Text {
  address = read_address(typed) else return "Type an address to see which route wins."
  route = nearest_around(around(address, 32), approved)
    else return "{dotted(address)} isn't in any approved block."
  "{dotted(address)} goes to {route.customer.label()}, by {route.block.text()}."
}
