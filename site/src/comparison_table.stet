// The comparisons that have been run.
import locale
import extra/data_table { column }
import ../../src/comparisons { PastComparison }
import ../../src/records { Outcome }
import ./words { mg, outcome_label }

pub view ComparisonTable(past: List<PastComparison>) {
  live columns = [
    column("material", "Material", cell_class: "wrap"),
    column("new_lot", "New lot", cell_class: "wrap"),
    column("old_lot", "Old lot", cell_class: "wrap"),
    column("outcome", "Outcome", cell_class: "card-top"),
    column("findings", "Findings", sortable: false, cell_class: "wrap"),
    column("at", "Recorded", cell_class: "wrap"),
  ]
  live table = data_table.table(past, it => it.id, @columns, default_sort: "-at")

  <data_table.Table
    table={@table}
    label="Past comparisons"
    empty="No comparison has been recorded yet."
  >
    view cell(it, field) {
      match field {
        "material" => <a href="/materials/{it.material_id}">{it.material}</a>
        "new_lot" => <div class="two-lines">
          {it.new_lot} <small>"{mg(it.new_used)} used"</small>
        </div>
        "old_lot" => <div class="two-lines">
          {it.old_lot} <small>"{mg(it.old_used)} used"</small>
        </div>
        "outcome" => <span class="badge {tone(it.outcome)}">{outcome_label(it.outcome)}</span>
        "at" => <div class="two-lines">
          {locale.moment_date(it.at)} <small>"by {it.steward}"</small>
        </div>
        else => "{it.findings}"
      }
    }
  </data_table.Table>
  if @table.page_count > 1 { <data_table.Footer table={@table}/> }
}

table tone(outcome: Outcome) -> Literal {
  :passed       => "success"
  :failed       => "danger"
  :inconclusive => "warning"
}
