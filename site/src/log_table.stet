// A page of the log, with buttons to correct or undo each withdrawal that the user may.
import locale
import extra/data_table { DataTable, FilterOption, Query, ServerPage, actions_column, column }
import widgets/dialog
import ../../src/log { Kind, Line }
import ../../src/withdrawals
import ./correction_dialog { CorrectionDialog, present_amount }
import ./words { mg }

// `found` is the server's last answer, which may still be to an earlier query.
pub view LogTable(found: ServerPage<Line>?, query: Query, on.query: Query) {
  // The form outlasts its row, which newer lines may push off this page while someone types.
  var correcting: Line? = none
  live kinds = Kind.all.map(kind => FilterOption { value: kind.name, label: label_of(kind) })
  live columns = [
    column("material", "Material", sortable: false, cell_class: "wrap"),
    column("change", "Change", sortable: false, cell_class: "card-top"),
    column("kind", "What", sortable: false, options: @kinds, cell_class: "wrap"),
    column("note", "Experiment or note", sortable: false, cell_class: "wrap"),
    column("person", "Who", sortable: false, cell_class: "wrap"),
    column("at", "When", cell_class: "wrap"),
    actions_column("Correct or undo", width: 80),
  ]
  live table = data_table.table(
    found?.rows,
    line => line.id,
    @columns,
    query,
    default_sort: "-at",
    server_total: found?.total else 0,
    is_loading: found?.query != query,
    on.query: on.query(value),
  )

  <DataTable table={@table} label="Log" empty="Nothing has been recorded yet.">
    view cell(line, field) {
      <Cell line={line} field={field} on.correct={@correcting = line}/>
    }
  </DataTable>
  if @correcting is some(opened) {
    <CorrectionDialog
      key={opened.id}
      line={found?.rows.first_where(it => it.id == opened.id) else opened}
      on.close={@correcting = none}
    />
  }
}

view Cell(line: Line, field: Str, on.correct) {
  match field {
    "material" => <div class="two-lines">
      <a href="/materials/{line.material_id}">{line.material}</a>
      <small>"Lot {line.lot} · Bottle {line.bottle}"</small>
    </div>
    "change" => <span class="change" class.undone={line.is_undone}>{signed(line)}</span>
    "kind" => <span class="kind">
      {label_of(line.kind)}
      if line.is_undone {
        " " <span class="badge">"Undone"</span>
      } else if line.corrected_to is some(amount) {
        " " <span class="badge">"Now {mg(amount)}"</span>
      }
    </span>
    "note" => if line.correction is some(it) {
      <div class="two-lines">
        "From {mg(it.was)} to {mg(it.now)}"
        <small>"Taken by {it.chemist} on {locale.date_time(it.taken_at)}"</small>
      </div>
    } else {
      "{line.note}"
    }
    "person" => "{line.person}"
    "at" => <span class="muted">{locale.date_time(line.at)}</span>
    else => if line.may_undo { <Remedies line={line} on.correct={on.correct()}/> }
  }
}

view Remedies(line: Line, on.correct) {
  live what = "{mg(present_amount(line))} of {line.material}"

  action undo() {
    skip if running

    detail = "This is for a mistake in the register. Bottle {line.bottle} gets the amount back, and the withdrawal stays in the log."
    if await dialog.confirm("Undo taking {@what}?", detail, accept: "Undo it") {
      await Server.withdrawals.undo(line.id)
    }
  }

  <div class="remedies">
    <button class="ghost small" aria-label="Correct {@what}" on.click={on.correct()}>
      "Correct"
    </button>
    <button class="ghost small" aria-label="Undo {@what}" on.click={undo()}>"Undo"</button>
  </div>
}

table label_of(kind: Kind) -> Str {
  :withdrawal => "Withdrawal"
  :correction => "Correction"
  :undo       => "Undo"
  :delivery   => "Delivery"
  :comparison => "Comparison"
  :weighing   => "Weighing"
  :sent_back  => "Sent back"
}

fn signed(line: Line) -> Text {
  sign = if line.change > 0 { "+" } else if line.change < 0 { "−" } else { "" }
  "{sign}{mg(line.change.abs())}"
}
