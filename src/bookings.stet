// Setting aside some of one lot for a series of experiments.
import calls { Seen }
import server/backend { Tx, User }
import server/private_rows { Private }
import ../share/amounts { Amount, Reading, Stock, describe }
import ./access
import ./booking_proofs
import ./booking_rules
import ./covering
import ./records { Booking, Detail, Release }
import ./state { State }
import ./supply { Supply }

pub type BookedDays = Int where 1 <= it <= 90, "Enter a number of days from 1 to 90."

// A booking as the user saw it when they decided about it.
pub data Terms { batch_id: Text, id: Text, left: Stock, lapses_at: Moment }

export mutation book(
  _user: User,
  edit db: State,
  edit tx: Tx,
  batch_id: Text,
  amount: Amount,
  days: BookedDays,
  purpose: Detail,
) {
  spec was = booking_rules.active(old db, batch_id, (old tx).now)

  // The rules would all hold if every booking were refused, or saved with other terms.
  claim succeeds
    == (amount.units <= booking_rules.free(old db, batch_id, tx.now)
      and was.all(it => it.owner != tx.user_id))
  claim if succeeds {
    db.bookings.row(batch_id) is some(becomes)
      and becomes.size == was.size + 1
      and becomes[was.size].left == amount
      and becomes[was.size].lapses_at == tx.now + 24h * days
  }

  claim if succeeds {
    booking_rules.spares_batch(old db, db, tx.user_id, tx.now, batch_id)
  }

  // It moves no material.
  claim identical(db.log, (old db).log)

  supply = Supply.of(db, batch_id, tx.now)
  supply.check_is_approved()
  if covering.position_of(supply.bookings, tx.user_id) is not none {
    fail calls.invalid("You already have a booking of lot {supply.lot.number}. Change that one.")
  }

  if amount > supply.free() {
    fail calls.invalid("Only {describe(supply.free())} is free.", field: "amount")
  }

  var bookings = take supply.bookings
  lapses_at = tx.now + 24h * days
  bookings.push(Booking { id: tx.new_id(), owner: tx.user_id, left: amount, lapses_at })
  db.bookings.put(batch_id, bookings)
  db.purposes.put((batch_id, tx.user_id), Private(tx.user_id, purpose))
  prove booking_rules.active(db, batch_id, tx.now) == db.bookings.row(batch_id)
  proof booking_proofs.all_fit(old db, db, tx.user_id, tx.now, batch_id)
}

// Sets what remains of the user's booking.
export mutation change(_user: User, edit db: State, edit tx: Tx, seen: Seen<Terms>, left: Reading) {
  spec was = booking_rules.active(old db, seen.value.batch_id, (old tx).now)

  // It gets the amount that was entered, which is above what it had by at most what was free.
  claim if succeeds {
    was.find_where(it => it.id == seen.value.id) is some(at)
      and db.bookings.row(seen.value.batch_id) is some(becomes)
      and becomes[at] == Booking { ..was[at], left }
      and left.units - was[at].left.units <= booking_rules.free(old db, seen.value.batch_id, tx.now)
  }

  claim if succeeds {
    booking_rules.spares_batch(old db, db, tx.user_id, tx.now, seen.value.batch_id)
  }

  batch_id = seen.value.batch_id
  var bookings = covering.active(db.bookings, batch_id, tx.now)
  position = find(bookings, seen)
  access.check_may_change(tx.user_id, bookings[position])

  free = Supply.of(db, batch_id, tx.now).free()
  most = bookings[position].left + free
  if left > most {
    fail calls.invalid(
      "Only {describe(free)} is free, so this booking can have at most {describe(most)}.",
      field: "left",
    )
  }

  bookings[position].left = left
  db.bookings.put(batch_id, bookings)
  prove booking_rules.active(db, batch_id, tx.now) == db.bookings.row(batch_id)
  proof if left > was[position].left {
    booking_proofs.all_fit(old db, db, tx.user_id, tx.now, batch_id)
  } else {
    booking_proofs.one_changes(old db, db, tx.user_id, tx.now, batch_id, position)
  }
}

export mutation renew(
  _user: User,
  edit db: State,
  edit tx: Tx,
  seen: Seen<Terms>,
  days: BookedDays,
) {
  spec was = booking_rules.active(old db, seen.value.batch_id, (old tx).now)

  // Only its time changes, which counts from now.
  claim if succeeds {
    was.find_where(it => it.id == seen.value.id) is some(at)
      and db.bookings.row(seen.value.batch_id) is some(becomes)
      and becomes[at] == Booking { ..was[at], lapses_at: tx.now + 24h * days }
  }

  var bookings = covering.active(db.bookings, seen.value.batch_id, tx.now)
  position = find(bookings, seen)
  access.check_may_change(tx.user_id, bookings[position])
  bookings[position].lapses_at = tx.now + 24h * days
  db.bookings.put(seen.value.batch_id, bookings)
  prove booking_rules.active(db, seen.value.batch_id, tx.now)
    == db.bookings.row(seen.value.batch_id)
  proof booking_proofs.one_changes(old db, db, tx.user_id, tx.now, seen.value.batch_id, position)
}

export mutation release(user: User, edit db: State, edit tx: Tx, seen: Seen<Terms>) {
  batch_id = seen.value.batch_id
  var bookings = covering.active(db.bookings, batch_id, tx.now)
  booking = bookings.remove(find(bookings, seen))
  if not access.may_release(user, booking) {
    fail calls.forbidden("Only a steward can release someone else's booking.")
  }

  db.bookings.put(batch_id, bookings)
  if booking.owner != tx.user_id {
    db.releases.insert((booking.owner, booking.id), Release { batch_id, booking, by: tx.user_id })
  }
}

// The position of the booking that the user saw, which has to be as it was.
fn find(bookings: [Booking], seen: Seen<Terms>) -> Int {
  position = bookings.find_where(it => it.id == seen.value.id)
    else fail calls.invalid("That booking has lapsed or been released.")
  Booking { left, lapses_at, .. } = bookings[position]
  seen.check_unchanged(Terms { ..seen.value, left, lapses_at })
  position
}
