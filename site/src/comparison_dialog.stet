// The form in which a steward records a side-by-side comparison.
import calls
import icons { Icon }
import widgets/dialog
import ../../src/comparisons { Pairing, Portion }
import ../../src/deliveries { NamedBatch }
import ../../src/inventory { ShownBatch, ShownMaterial }
import ../../src/records { Outcome, Remark }
import ./form_parts { FormButtons, FormDialog, UnitField }
import ./words { mg, outcome_label }

pub view ComparisonDialog(material: ShownMaterial, candidate_id: Text, on.close) {
  // These are fixed when the form opens. If they followed the page, a pass would take away the old
  // lot's fields, and the form could save a comparison that someone else has recorded meanwhile.
  var old_id = material.in_use.id
  var times_compared = batch_in(material, candidate_id).times_compared

  live (old_batch, candidate) = (batch_in(material, @old_id), batch_in(material, candidate_id))
  live (old_lot, new_lot) = (@old_batch.lot.number, @candidate.lot.number)
  live pairing =
    calls.deciding_on(Pairing { in_use: named(@old_batch), candidate: named(@candidate) })

  // Why the form can no longer be saved, once that's so. This is a var, since a live value would
  // show `save` only the material as it was when the steward pressed the button.
  var too_late_because: Text? = none
  task watch_the_lots {
    restart on material

    @too_late_because = overtaken_by(material, @old_id, @candidate)
  }

  fn save(portions: List<Portion>, outcome: Outcome, findings: Remark) {
    question = "Record lot {@new_lot} as {outcome.name}?"
    detail = "{consequence(outcome, @old_lot, @new_lot)} This can't be undone."
    if not await dialog.confirm(question, detail, accept: "Record it") { return }

    seen = @pairing.seen
    await Server.comparisons.record(
      seen, @times_compared, portions, outcome, findings,
    ) catch error {
      if await is_already_explained(error) { return }
      fail error
    }

    await on.close()
  }

  // A refusal is hidden just if the form says that it's too late, which is the better reason. The
  // lots as they now are may have come with the refusal, so this lets them be drawn first.
  fn is_already_explained(error: calls.CallError) -> Bool {
    await next_draw()
    error.kind is :invalid and @too_late_because is not none
  }

  <FormDialog title="Compare lot {@new_lot} with lot {@old_lot}" on.close={on.close()}>
    // allow(unchecked-edit): The hidden fields only name bottles, and `save` passes a Seen.
    <form on.submit={await save(form)}>
      <p class="muted">
        "Enter what the comparison used. The plan allows for {mg(material.plan.held)} of the old lot."
      </p>
      <div class="pair">
        <Portions title="Old lot {@old_lot}" batch={@old_batch}/>
        <Portions title="New lot {@new_lot}" batch={@candidate}/>
      </div>
      <fieldset class="choices" name="outcome">
        <legend>"Outcome"</legend>
        for outcome in Outcome.all {
          <label>
            <input
              type="radio"
              name="outcome"
              value={outcome.name}
              aria-label={outcome_label(outcome)}
              required
            />
            <span>
              <strong>{outcome_label(outcome)}</strong>
              <small>{consequence(outcome, @old_lot, @new_lot)}</small>
            </span>
          </label>
        }
      </fieldset>
      <div>
        <label>
          "Findings"
          <textarea
            name="findings"
            placeholder="Efficiency, voltage and lifetime, old against new"
          ></textarea>
        </label>
      </div>
      if @too_late_because is some(reason) {
        <p class="alert warning too-late" role="alert">
          <Icon name={icons.triangle_alert}/>
          <span>
            "{reason}, so this comparison can't be saved. What you entered stays here until you dismiss it."
          </span>
        </p>
      }
      <FormButtons
        submit="Record outcome"
        is_too_late={@too_late_because is not none}
        on.cancel={on.close()}
      />
    </form>
  </FormDialog>
}

view Portions(title: Str, batch: ShownBatch) {
  // These bottles keep their fields if someone empties them, or the amounts would go unrecorded.
  var entered = Set<Int>()

  <fieldset class="portions">
    <legend>{title}</legend>
    if batch.left == 0 { <p class="danger">"Nothing is left of it."</p> }
    for bottle in batch.bottles if bottle.left > 0 or @entered.has(bottle.number) {
      <input type="hidden" name="portions[{bottle.number}].bottle" value="{bottle.number}"/>
      <UnitField
        label="From bottle {bottle.number}"
        name="portions[{bottle.number}].amount"
        hint="It has {mg(bottle.left)}."
        on.input={_ = @entered.add(bottle.number)}
      />
    }
  </fieldset>
}

fn batch_in(material: ShownMaterial, id: Str) -> ShownBatch {
  if material.in_use.id == id { return material.in_use }
  material.others.first_where(it => it.id == id) else panic("a batch is never removed")
}

// Who has done what, if a comparison of these two batches can no longer be saved.
fn overtaken_by(material: ShownMaterial, old_id: Str, candidate: ShownBatch) -> Text? {
  if candidate.standing is not :waiting { return who_decided(candidate) }
  if material.in_use.id == old_id { return none }
  "The lot in use has changed since you opened this form. {who_decided(material.in_use)}"
}

// As in "Sue has passed lot B2".
fn who_decided(batch: ShownBatch) -> Text {
  deed = match batch.standing {
    :in_use | :freed => "passed"
    :rejected => "failed"
    :sent_back => "sent back"
    :waiting => panic("it has been decided")
  }

  "{batch.decided_by else "Someone"} has {deed} lot {batch.lot.number}"
}

fn named(batch: ShownBatch) -> NamedBatch { NamedBatch { id: batch.id, lot: batch.lot } }

fn consequence(outcome: Outcome, old_lot: Str, new_lot: Str) -> Text {
  match outcome {
    :passed => "Lot {new_lot} goes into use, and the rest of lot {old_lot} is freed."
    :failed => "Lot {new_lot} is rejected, and lot {old_lot} stays in use."
    :inconclusive => "Lot {new_lot} waits for another try, and lot {old_lot} stays in use."
  }
}
