// The form in which a chemist records what they take.
import widgets/toasts
import ../../share/amounts { Amount }
import ../../src/inventory { ShownBottle, ShownMaterial }
import ../../src/records { Detail }
import ../../src/withdrawals
import ./form_parts { FormButtons, FormDialog, UnitField }
import ./words { mg }

data Source { lot: Text, is_freed: Bool, bottle: ShownBottle }

pub view TakeDialog(material: ShownMaterial, on.close) {
  // The choice is fixed when the form opens. If it followed the shelf, someone else's withdrawal
  // could switch it to a bottle that this chemist isn't holding.
  var chosen = suggested_bottle(material)
  live choices = sources(material).filter(it => it.bottle.free > 0 or it.bottle.number == @chosen)

  fn save(amount: Amount, experiment: Detail) {
    await Server.withdrawals.record(@chosen, amount, experiment)
    toasts.show("Recorded {mg(amount)} of {material.plan.name}.", kind: :success)
    await on.close()
  }

  <FormDialog title="Take {material.plan.name}" on.close={on.close()}>
    // allow(unchecked-edit): This only adds a withdrawal, and replaces nothing.
    <form on.submit={await save(form)}>
      <fieldset class="choices">
        <legend>"From"</legend>
        for source in @choices key source.bottle.number {
          number = source.bottle.number
          <label>
            <input
              type="radio"
              name="bottle"
              aria-label="Bottle {number}"
              checked={@chosen == number}
              on.change={@chosen = number}
            />
            <span>
              <strong>"Bottle {number}"</strong>
              <small>{whereabouts(source)}</small>
            </span>
            <span class="limit">"up to {mg(source.bottle.free)}"</span>
          </label>
        }
      </fieldset>
      <UnitField
        label="Amount"
        name="amount"
        hint="A usual experiment takes {mg(material.plan.experiment_size)}."
        required
        autofocus
      />
      <div>
        <label>
          "Experiment"
          <input
            name="experiment"
            aria-label="Experiment"
            placeholder="Notebook page or device run"
            autocomplete="off"
          />
          <small>"Optional. Only you and the stewards can read it."</small>
        </label>
      </div>
      <FormButtons submit="Record" on.cancel={on.close()}/>
    </form>
  </FormDialog>
}

// The bottles of the batches that may be used, oldest first.
fn sources(material: ShownMaterial) -> List<Source> {
  batches = material.others.filter(it => it.standing is :freed) + [material.in_use]
  batches.flat_map(batch => batch.bottles.map(bottle => Source {
    lot: batch.lot.number,
    is_freed: batch.standing is :freed,
    bottle,
  }))
}

// This is the oldest bottle that has enough for an experiment, so that remainders get used up.
fn suggested_bottle(material: ShownMaterial) -> Int {
  bottles = sources(material).map(it => it.bottle)
  enough = bottles.first_where(it => it.free >= material.plan.experiment_size)
  (enough else bottles.max_by(it => it.free) else panic("the batch in use has a bottle")).number
}

fn whereabouts(source: Source) -> Text {
  lot: Text = if source.is_freed { "Freed lot {source.lot}" } else { "Lot {source.lot}" }
  if source.bottle.place.is_blank() { lot } else { "{lot} · {source.bottle.place}" }
}
