// The changes that have been made to a material's plan and to its lots' labels, newest first.
import locale
import extra/data_table { column }
import ../../src/amendments { PastAmendment }
import ../../src/records { Amended, Lot, Plan }
import ./words { days, mg }

pub view AmendmentTable(past: List<PastAmendment>) {
  live columns = [
    column("what", "Change", sortable: false, cell_class: "wrap"),
    column("steward", "Who", sortable: false, cell_class: "wrap"),
    column("at", "When", sortable: false),
  ]
  live table = data_table.table(past, it => it.id, @columns)

  <data_table.Table table={@table} label="Changes to the plan and labels">
    view cell(it, field) {
      match field {
        "what" => <Differences what={it.what}/>
        "steward" => "{it.steward}"
        else => <span class="muted">{locale.date_time(it.at)}</span>
      }
    }
  </data_table.Table>
  if @table.page_count > 1 { <data_table.Footer table={@table}/> }
}

view Differences(what: Amended) {
  match what {
    :plan(was, now) => <Fields title="Plan" was={plan_fields(was)} now={plan_fields(now)}/>
    :lot(_, was, now) => <Fields
      title="Lot {was.number}"
      was={lot_fields(was)}
      now={lot_fields(now)}
    />
  }
}

// A field under the label that its form gives it.
data Field { key label: Text, value: Text }

view Fields(title: Str, was: List<Field>, now: List<Field>) {
  <div class="two-lines amended">
    <small>{title}</small>
    for i, field in now if field != was[i] {
      <div>
        "{field.label}: from " <Value text={was[i].value}/> " to " <Value text={field.value}/>
      </div>
    }
  </div>
}

view Value(text: Str) {
  if text.is_blank() { <em>"blank"</em> } else { <strong>{text}</strong> }
}

// These take the record apart, so a new field won't compile until it's shown too.
fn plan_fields(plan: Plan) -> List<Field> {
  Plan { name, purpose, experiment_size, held, comparison_days, delivery_days } = plan
  [
    Field { label: "Name", value: name },
    Field { label: "Used as", value: purpose },
    Field { label: "A usual experiment takes", value: mg(experiment_size) },
    Field { label: "Hold back for a comparison", value: mg(held) },
    Field { label: "A comparison takes", value: days(comparison_days) },
    Field { label: "A delivery takes", value: days(delivery_days) },
  ]
}

fn lot_fields(lot: Lot) -> List<Field> {
  Lot { number, supplier } = lot
  [Field { label: "Lot number", value: number }, Field { label: "Supplier", value: supplier }]
}
