// What one batch has for experiments at one moment. Booking and taking both start from this.
import calls
import ../share/amounts { Amount, Stock }
import ../share/holding { Standing }
import ./access
import ./covering
import ./inventory
import ./records { Booking, Lot }
import ./state { State }

pub data Supply {
  batch_id: Text,
  lot: Lot,
  standing: Standing,
  held: Amount,             // what the plan holds back of the batch in use
  usable: Stock,            // what isn't held, whether it's free or booked
  bookings: List<Booking>,  // the active ones, oldest first
}

pub fn Supply.of(db: State, batch_id: Str, now: Moment) -> Supply {
  batch = access.batch(db, batch_id)
  material = access.material(db, batch.material_id)
  Supply {
    batch_id,
    standing: inventory.standing(material, batch_id, batch),
    held: material.plan.held,
    usable: inventory.usable(material, batch_id, batch),
    bookings: covering.active(db.bookings, batch_id, now),
    lot: batch.lot,
  }
}

pub fn Supply.check_is_approved(self) {
  if closed_because(@standing) is some(reason) { fail calls.invalid(reason) }
}

table closed_because(standing: Standing) -> Str? {
  :in_use or :freed => none
  :waiting          => "This batch can't be used until a steward records a passed comparison."
  :rejected         => "This batch failed its comparison, so it can't be used."
  :sent_back        => "This batch was sent back, so it can't be used."
}

// What's neither held nor booked.
pub fn Supply.free(self) -> Stock { covering.free(@usable, @bookings) }

// What its bookings cover.
pub fn Supply.booked(self) -> Stock { @usable - @free() }

// What this person's booking covers, if they have one.
pub fn Supply.covered_for(self, person_id: Str) -> Stock {
  position = covering.position_of(@bookings, person_id) else return 0
  covering.covered(@usable, @bookings, position)
}
