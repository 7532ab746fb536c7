// Setting aside some of one lot for a series of experiments.
import calls
import server/backend { Tx, User }
import server/private_rows { Private }
import ../share/amounts { Amount, Stock, describe }
import ./access
import ./covering
import ./inventory
import ./records { Booking, Detail }
import ./state { State }

pub type BookedDays = Int where 1 <= it <= 90, "Enter a number of days from 1 to 90."

export mutation book(
  _user: User,
  edit db: State,
  edit tx: Tx,
  batch_id: Text,
  amount: Amount,
  days: BookedDays,
  purpose: Detail,
) {
  batch = access.batch(db, batch_id)
  material = access.material(db, batch.material_id)
  standing = inventory.standing(material, batch_id, batch)
  if inventory.closed_because(standing) is some(reason) { fail calls.invalid(reason) }

  var bookings = covering.standing(db, batch_id, tx.now)
  if covering.position_of(bookings, tx.user_id) is not none {
    fail calls.invalid("You already have a booking of lot {batch.lot.number}. Change that one.")
  }

  free = covering.free(inventory.usable(material, batch_id, batch), bookings)
  if amount > free {
    fail calls.invalid("Only {describe(free)} is free.", field: "amount")
  }

  lapses_at = tx.now + 24h * days
  bookings.push(Booking { id: tx.new_id(), owner: tx.user_id, left: amount, lapses_at })
  db.bookings.put(batch_id, bookings)
  db.purposes.put((batch_id, tx.user_id), Private(tx.user_id, purpose))
}
