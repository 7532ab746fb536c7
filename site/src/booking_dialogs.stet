// The forms in which someone books some of a lot, and changes or renews their booking.
import calls
import locale
import ../../src/booking_lists { ShownBooking }
import ../../src/bookings { Terms }
import ../../src/inventory { ShownBatch, ShownMaterial }
import ./form_parts { FormButtons, FormDialog, UnitField }
import ./words { mg }

pub view BookDialog(material: ShownMaterial, batch: ShownBatch, on.close) {
  <FormDialog title="Book {material.plan.name} lot {batch.lot.number}" on.close={on.close()}>
    <form
      on.submit={
        await Server.bookings.book(batch.id, form)
        on.close()
      }
    >
      <div class="pair">
        <UnitField
          label="Amount"
          name="amount"
          hint="{mg(batch.free)} is free. A usual experiment takes {mg(material.plan.experiment_size)}."
          required
          autofocus
        />
        <UnitField label="Lasts" unit="days" name="days" hint="From 1 to 90." required/>
      </div>
      <div>
        <label>
          "What it's for"
          <input name="purpose" aria-label="What it's for" autocomplete="off"/>
          <small>"Optional. Only you and the stewards can read it."</small>
        </label>
      </div>
      <FormButtons submit="Book it" on.cancel={on.close()}/>
    </form>
  </FormDialog>
}

pub fn terms(booking: ShownBooking) -> Terms {
  ShownBooking { batch_id, id, left, lapses_at, .. } = booking
  Terms { batch_id, id, left, lapses_at }
}

pub view ChangeDialog(booking: ShownBooking, on.close) {
  live decision = calls.deciding_on(terms(booking))

  <FormDialog title="Change your booking of lot {booking.lot}" on.close={on.close()}>
    <form
      on.submit={
        await Server.bookings.change(@decision.seen, form)
        on.close()
      }
    >
      <UnitField
        label="Amount to keep booked"
        name="left"
        hint="{mg(booking.left)} remains. You can lower that, or raise it by what's free."
        required
        autofocus
      />
      <FormButtons submit="Save" on.cancel={on.close()}/>
    </form>
  </FormDialog>
}

pub view RenewDialog(booking: ShownBooking, on.close) {
  live decision = calls.deciding_on(terms(booking))

  <FormDialog title="Renew your booking of lot {booking.lot}" on.close={on.close()}>
    <form
      on.submit={
        await Server.bookings.renew(@decision.seen, form)
        on.close()
      }
    >
      <UnitField
        label="Lasts"
        unit="days"
        name="days"
        hint="From 1 to 90, counted from now. As it is, it lapses on {locale.date_time(booking.lapses_at)}."
        required
        autofocus
      />
      <FormButtons submit="Renew it" on.cancel={on.close()}/>
    </form>
  </FormDialog>
}
