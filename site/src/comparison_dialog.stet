// The form in which a steward records a side-by-side comparison.
import calls
import widgets/dialog
import ../../src/comparisons { Pairing, Portion }
import ../../src/deliveries { NamedBatch }
import ../../src/inventory { ShownBatch, ShownMaterial }
import ../../src/records { Outcome, Remark }
import ./form_parts { FormButtons, FormDialog, UnitField }
import ./words { mg, outcome_label }

pub view ComparisonDialog(material: ShownMaterial, candidate: ShownBatch, on.close) {
  live (old_lot, new_lot) = (material.in_use.lot.number, candidate.lot.number)
  live decision =
    calls.deciding_on(Pairing { in_use: named(material.in_use), candidate: named(candidate) })

  // This is fixed when the form opens. If it followed the page, the form could save a comparison
  // that someone else has recorded meanwhile.
  var times_compared = candidate.times_compared

  fn save(portions: List<Portion>, outcome: Outcome, findings: Remark) {
    question = "Record lot {@new_lot} as {outcome.name}?"
    detail = "{consequence(outcome, @old_lot, @new_lot)} This can't be undone."
    if await dialog.confirm(question, detail, accept: "Record it") {
      await Server.comparisons.record(@decision.seen, @times_compared, portions, outcome, findings)
      await on.close()
    }
  }

  <FormDialog title="Compare lot {@new_lot} with lot {@old_lot}" on.close={on.close()}>
    // allow(unchecked-edit): The hidden fields only name bottles, and `save` passes a Seen.
    <form on.submit={await save(form)}>
      <p class="muted">
        "Enter what the comparison used. The plan allows for {mg(material.plan.held)} of the old lot."
      </p>
      <div class="pair">
        <Portions title="Old lot {@old_lot}" batch={material.in_use}/>
        <Portions title="New lot {@new_lot}" batch={candidate}/>
      </div>
      <fieldset class="choices" name="outcome">
        <legend>"Outcome"</legend>
        for outcome in Outcome.all {
          <label>
            <input
              type="radio"
              name="outcome"
              value={outcome.name}
              aria-label={outcome_label(outcome)}
              required
            />
            <span>
              <strong>{outcome_label(outcome)}</strong>
              <small>{consequence(outcome, @old_lot, @new_lot)}</small>
            </span>
          </label>
        }
      </fieldset>
      <div>
        <label>
          "Findings"
          <textarea
            name="findings"
            placeholder="Efficiency, voltage and lifetime, old against new"
          ></textarea>
        </label>
      </div>
      <FormButtons submit="Record outcome" on.cancel={on.close()}/>
    </form>
  </FormDialog>
}

view Portions(title: Str, batch: ShownBatch) {
  // These bottles keep their fields if someone empties them, or the amounts would go unrecorded.
  var entered = Set<Int>()

  <fieldset class="portions">
    <legend>{title}</legend>
    if batch.left == 0 { <p class="danger">"Nothing is left of it."</p> }
    for bottle in batch.bottles if bottle.left > 0 or @entered.has(bottle.number) {
      <input type="hidden" name="portions[{bottle.number}].bottle" value="{bottle.number}"/>
      <UnitField
        label="From bottle {bottle.number}"
        name="portions[{bottle.number}].amount"
        hint="It has {mg(bottle.left)}."
        on.input={_ = @entered.add(bottle.number)}
      />
    }
  </fieldset>
}

fn named(batch: ShownBatch) -> NamedBatch { NamedBatch { id: batch.id, lot: batch.lot } }

fn consequence(outcome: Outcome, old_lot: Str, new_lot: Str) -> Text {
  match outcome {
    :passed => "Lot {new_lot} goes into use, and the rest of lot {old_lot} is freed."
    :failed => "Lot {new_lot} is rejected, and lot {old_lot} stays in use."
    :inconclusive => "Lot {new_lot} waits for another try, and lot {old_lot} stays in use."
  }
}
