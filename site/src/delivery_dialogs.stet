// The forms for what arrives.
import editing { Draft }
import ../../src/deliveries
import ../../src/inventory { ShownBatch, ShownMaterial }
import ./form_parts { FormButtons, FormDialog, UnitField }
import ./layout { Field }

pub view ReceiveDialog(material: ShownMaterial, on.close) {
  live current = material.in_use

  <FormDialog title="Receive a batch of {material.plan.name}" on.close={on.close()}>
    // allow(unchecked-edit): The supplier and the place are only suggestions for a new batch.
    <form
      on.submit={
        await Server.deliveries.receive(material.id, form)
        on.close()
      }
    >
      <p class="muted">
        "Nobody can use it until it passes a comparison with lot {@current.lot.number}. If it's more of a lot that you have, add bottles to that lot instead."
      </p>
      <LotFields supplier={@current.lot.supplier}/>
      <BottleFields place={@current.bottles.last()?.place else ""}/>
      <FormButtons submit="Receive" on.cancel={on.close()}/>
    </form>
  </FormDialog>
}

pub view MoreBottlesDialog(batch: ShownBatch, on.close) {
  // This is fixed when the form opens. If it followed the page, the form could save a delivery that
  // someone else has entered meanwhile.
  var bottles_seen = batch.bottles.size

  <FormDialog title="More of lot {batch.lot.number}" on.close={on.close()}>
    // allow(unchecked-edit): The place is only a suggestion for new bottles.
    <form
      on.submit={
        await Server.deliveries.add_bottles(batch.id, @bottles_seen, form)
        on.close()
      }
    >
      <p class="muted">"This is only for bottles with the same lot number on their labels."</p>
      <BottleFields place={batch.bottles.last()?.place else ""}/>
      <FormButtons submit="Add" on.cancel={on.close()}/>
    </form>
  </FormDialog>
}

pub view LotDialog(batch: ShownBatch, on.close) {
  var draft = Draft.of(batch.lot)

  <FormDialog title="Correct lot {batch.lot.number}" on.close={on.close()}>
    <form
      edits={edit @draft}
      key={batch.id}
      on.submit={
        await Server.deliveries.correct_lot(batch.id, form)
        on.close()
      }
    >
      <div class="pair">
        <Field label="Lot number" value={edit @draft.number} required autocomplete="off"/>
        <Field label="Supplier" value={edit @draft.supplier}/>
      </div>
      <FormButtons submit="Save" on.cancel={on.close()}/>
    </form>
  </FormDialog>
}

pub view LotFields(supplier: Str = "") {
  <div class="pair">
    <Field label="Lot number" name="number" required autocomplete="off"/>
    <Field label="Supplier" name="supplier" value={supplier}/>
  </div>
}

pub view BottleFields(place: Str = "") {
  <div class="pair">
    <Field label="Bottles" name="count" inputmode="numeric" value="1" required/>
    <UnitField label="In each bottle" name="size" required/>
    <Field label="Kept in" name="place" value={place} placeholder="Glovebox 1"/>
  </div>
}
