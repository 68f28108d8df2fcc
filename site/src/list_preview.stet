// What saving a list would do with each of its lines.
import fields
import extra/data_table { column }
import ../../src/entering { Line }
import ./cells { BlockCell, CustomerCell }
import ./sentence { Sentence }
import ./words

table Kind     | label: Str           | tone: Literal {
  problem      | "Problem"            | "danger"
  was_revoked  | "New, once revoked"  | "warning"
  approves     | "Approves a request" | "primary"
  new          | "New"                | "success"
  already_here | "Already here"       | ""
}

data LineRow {
  line: Int,
  block: Text,
  range: Text,
  holder: Text,
  email: Text,
  kind: Kind,
  detail: Text,
}

LineRow is fields.Fields

fn row_for(line: Line) -> LineRow {
  (kind, detail): (Kind, Text) = match line.outcome {
    :problem(message) => (:problem, message)
    :already_here(none) => (:already_here, "It's approved for them, so it's skipped.")
    :already_here(some(earlier)) => (:already_here, "It's on line {earlier}, so it's skipped.")
    :approves(_) => (:approves, "They have this block waiting, and will be emailed.")
    :new(true) => (:was_revoked, "This block was revoked from them. The old entry stays revoked.")
    :new(false) => (:new, "")
  }

  LineRow {
    line: line.number,
    block: line.block?.text() else "",
    range: line.block.map(block => words.first_to_last(block)) else "",
    holder: line.holder?.name else "",
    email: line.holder?.marked_email() else "",
    kind,
    detail,
  }
}

// `is_current` says that the list hasn't been edited since this preview.
pub view ListPreview(lines: [Line], is_current: Bool, on.save) {
  // What needs her attention comes first, since a long list has many pages.
  live rows = lines
    .map(line => row_for(line))
    .sorted_by(row => (row.kind != :problem, row.kind != :was_revoked))
  live problems = @rows.count(row => row.kind is :problem)
  live revoked = @rows.count(row => row.kind is :was_revoked)

  <section class="card stack" aria-label="Preview of the list">
    <dl class="stats">
      <Total label="New" count={@rows.count(row => row.kind is :new | :was_revoked)}/>
      <Total label="Approve a request" count={@rows.count(row => row.kind is :approves)}/>
      <Total label="Already here" count={@rows.count(row => row.kind is :already_here)}/>
      <Total label="Problems" count={@problems}/>
    </dl>
    <div class="decision">
      <div class="stack" role="status">
        if not is_current {
          <p class="alert warning">"You've changed the list. Preview it again before you save."</p>
        } else if @problems > 0 {
          <p class="alert danger">
            "Nothing can be saved until every problem is mended. They're listed first."
          </p>
        }
        if @revoked > 0 {
          <p class="alert warning">
            "This would enter {@revoked.with_noun("block", "blocks")} again that had been revoked."
          </p>
        }
      </div>
      <button
        class.primary={is_current}
        disabled={not is_current or @problems > 0}
        on.click={await on.save()}
      >
        "Save these routes"
      </button>
    </div>
    // A search, a filter or a later page mustn't hide a problem that has just been found.
    <LineTable rows={@rows} key={@problems}/>
  </section>
}

view LineTable(rows: List<LineRow>) {
  live kinds = Kind.all.map(kind => data_table.FilterOption { value: kind.name, label: kind.label })
  live columns = [
    column("line", "Line", width: 80),
    column("block", "Block", also_shows: ["range"]),
    column("holder", "Holder", cell_class: "wrap", also_shows: ["email"]),
    column("kind", "Result", filter: true, options: @kinds, cell_class: "wrap", also_shows: [
      "detail",
    ]),
  ]
  live table = data_table.table(rows, row => "{row.line}", @columns)

  <data_table.DataTable table={@table} label="Lines" empty="The list has no routes.">
    view cell(row, field) {
      match field {
        "line" => <span class="line-number">"{row.line}"</span>
        "block" => <BlockCell block={row.block} range={row.range} is_crowded={false}/>
        "holder" => <CustomerCell name={row.holder} email={row.email}/>
        else => <div class="cell result">
          <span class="badge {row.kind.tone}">{row.kind.label}</span>
          <small><Sentence text={row.detail}/></small>
        </div>
      }
    }
  </data_table.DataTable>
}

view Total(label: Str, count: Int) {
  <div><dt>{label}</dt><dd>{count.with_commas()}</dd></div>
}
