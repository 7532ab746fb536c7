// Taking material for ordinary experiments.
import calls
import server/backend { Tx, User }
import server/private_rows { Private }
import ../share/amounts { Amount, Reading, Stock, describe }
import ./access
import ./account
import ./booking_proofs
import ./booking_rules { spares_batch }
import ./correction_rules { amount_of }
import ./covering
import ./inventory
import ./ledger
import ./records { Booking, Detail, Drawn, Entry, Taken }
import ./state { State }
import ./withdrawal_specs {
  adds_one_correction, batch_of, draws_on_own_booking, edits_bookings_in_place, has_moved,
  may_correct, may_take, origin_of,
}

export mutation record(
  _user: User,
  edit db: State,
  edit tx: Tx,
  bottle: Int,
  amount: Amount,
  experiment: Detail,
) {
  spec batch_id = batch_of(old db, bottle)

  // The rules would all hold if every withdrawal were refused, or saved with another amount.
  claim succeeds == may_take(old db, tx.user_id, tx.now, bottle, amount.units)
  claim if succeeds { has_moved(old db, db, bottle, -amount.units) }
  claim if succeeds {
    spares_batch(old db, db, tx.user_id, tx.now, batch_id)
      and draws_on_own_booking(old db, db, tx.user_id, tx.now, batch_id, amount.units)
  }

  drawn = draw(edit db, tx.user_id, tx.now, bottle, amount)
  id = ledger.post(edit db, edit tx, bottle, -amount, :withdrawal, drawn: drawn)
  if not experiment.is_blank() { db.experiments.insert(id, Private(tx.user_id, experiment)) }

  proof booking_proofs.one_draws(old db, db, tx.user_id, tx.now, batch_id, amount.units)
}

// For a withdrawal that was recorded by mistake. Its lines stay, and a new one puts its latest
// amount back.
export mutation undo(user: User, edit db: State, edit tx: Tx, id: Text) {
  claim if succeeds {
    (old db).log.row(id) is some(line) and has_moved(old db, db, line.bottle, amount_of(old db, id))
  }

  line = access.entry(db, id)
  if access.refusal_of(:undo, db, user, id, line) is some(reason) { fail calls.forbidden(reason) }
  taken = ledger.taken(db, id, line)
  _ = ledger.post(edit db, edit tx, line.bottle, taken.amount, :undo(id))
  if taken.drawn is some(drawn) { give_back(edit db, tx.now, line.bottle, drawn) }

  spec batch_id = batch_of(old db, line.bottle)
  spec booking_id = taken.drawn?.booking_id else ""
  proof booking_proofs.one_gets_back(old db, db, tx.user_id, tx.now, batch_id, booking_id)
}

// For a withdrawal whose amount was mistyped. Its line stays, and a new one moves the difference.
// `times_corrected` is how many corrections it had when the user opened the form.
export mutation correct(
  user: User,
  edit db: State,
  edit tx: Tx,
  id: Text,
  times_corrected: Int,
  amount: Reading,
) {
  spec origin = origin_of(old db, id)
  spec more = amount.units - amount_of(old db, id)

  // The rules would all hold if every correction were refused, or saved with another amount.
  claim succeeds == may_correct(old db, user, tx.now, id, times_corrected, amount)
  claim if succeeds {
    amount_of(db, id) == amount.units and has_moved(old db, db, origin.bottle, -more)
  }

  // Each save adds to the count that it was checked against, so no form is saved twice.
  claim if succeeds {
    correction_rules.times_corrected(db, id) == times_corrected + 1
  }

  // Whoever enters it, it's the withdrawal's chemist who takes any more.
  claim if succeeds {
    spares_batch(old db, db, origin.chemist, tx.now, origin.batch_id)
      and if more > 0 {
        draws_on_own_booking(old db, db, origin.chemist, tx.now, origin.batch_id, more)
      }
  }

  // The store's rules on bookings rest on these two.
  claim if succeeds { adds_one_correction(old db, db, id, origin.batch_id) }
  claim if succeeds { edits_bookings_in_place(old db, db, tx, origin.batch_id) }

  line = access.entry(db, id)
  if access.refusal_of(:correction, db, user, id, line) is some(reason) {
    fail calls.forbidden(reason)
  }

  was = ledger.taken(db, id, line)
  if was.times_corrected != times_corrected {
    fail calls.invalid(
      "This withdrawal has been corrected since you opened this form, and is now {describe(was.amount)}. If that's still wrong, open the form again."
    )
  }

  if amount == 0 {
    fail calls.invalid("If nothing was taken, undo the withdrawal instead.", field: "amount")
  }

  if amount == was.amount {
    fail calls.invalid("It's already recorded as {describe(amount)}.", field: "amount")
  }

  drawn = redraw(edit db, tx.now, line, was, amount)
  change = was.amount - amount
  _ = ledger.post(edit db, edit tx, line.bottle, change, :correction(id, was.amount, amount))
  db.corrected.put(id, Taken { amount, drawn, times_corrected: times_corrected + 1 })

  spec booking_id = db.corrected.row(id)?.drawn?.booking_id else ""
  spec (had, has) = (
    booking_rules.active(old db, origin.batch_id, tx.now),
    booking_rules.active(db, origin.batch_id, tx.now),
  )
  prove has.size == had.size
    and every i in 0..had.size { booking_rules.may_become(old db, db, tx, had[i], has[i]) }
  prove identical(db.bookings, (old db).bookings) or db.bookings.row(origin.batch_id) == has

  proof if amount > was.amount {
    booking_proofs.one_draws(old db, db, origin.chemist, tx.now, origin.batch_id, more)
  } else {
    booking_proofs.one_gets_back(old db, db, origin.chemist, tx.now, origin.batch_id, booking_id)
  }
}

// Brings the chemist's booking into line with a withdrawal's new amount, and returns what's then
// out of it.
fn redraw(edit db: State, now: Moment, line: Entry, was: Taken, amount: Amount) -> Drawn? {
  if amount < was.amount {
    out = try was.drawn
    if out.amount <= amount { return out }
    give_back(edit db, now, line.bottle, Drawn { ..out, amount: out.amount - amount })
    return Drawn { ..out, amount }
  }

  more = amount - was.amount
  extra =
    draw(edit db, line.by, now, line.bottle, more, on_top_of: was.amount) else return was.drawn

  // If this is another booking than before, that one has ended, and is owed nothing.
  if was.drawn is some(out) and out.booking_id == extra.booking_id {
    Drawn { ..out, amount: out.amount + extra.amount }
  } else {
    extra
  }
}

// Refuses more than the person may take from the bottle. Otherwise it takes as much of the amount
// as it can out of their booking, and the caller posts the line. `on_top_of` is what a withdrawal
// that's being corrected has already.
fn draw(
  edit db: State,
  person_id: Str,
  now: Moment,
  bottle: Int,
  amount: Amount,
  on_top_of: Amount? = none,
) -> Drawn? {
  source = access.bottle(db, bottle)
  batch = access.batch(db, source.batch_id)
  material = access.material(db, batch.material_id)
  standing = inventory.standing(material, source.batch_id, batch)
  if inventory.closed_because(standing) is some(reason) { fail calls.invalid(reason) }

  usable = inventory.usable(material, source.batch_id, batch)
  var bookings = covering.active(db.bookings, source.batch_id, now)
  own = covering.position_of(bookings, person_id)
  covered: Stock = if own is some(position) {
    covering.covered(usable, bookings, position)
  } else {
    0
  }

  free = covering.free(usable, bookings)
  limit = covered + free
  if amount > min(limit, source.left) {
    why: Text = if source.left <= limit {
      "This bottle has only {describe(source.left)}."
    } else {
      obstacles(db, person_id, material.plan.held, usable, bookings)
    }

    refusal = if on_top_of is some(taken) {
      "This withdrawal can be at most {describe(taken + min(limit, source.left))}. {why}"
    } else if source.left <= limit or usable == 0 {
      why
    } else if free == usable {
      "Only {describe(limit)} is free. {why}"
    } else {
      "You can take only {describe(limit)}. {why}"
    }

    fail calls.invalid(refusal, field: "amount")
  }

  if covered == 0 { return none }
  position = try own
  drawn = Drawn { booking_id: bookings[position].id, amount: min(amount, covered) }
  bookings[position].left -= drawn.amount
  db.bookings.put(source.batch_id, bookings)
  prove booking_rules.active(db, source.batch_id, now) == db.bookings.row(source.batch_id)
  drawn
}

// A booking that's no longer active gets nothing.
fn give_back(edit db: State, now: Moment, bottle: Int, drawn: Drawn) {
  batch_id = access.bottle(db, bottle).batch_id
  var bookings = covering.active(db.bookings, batch_id, now)
  position = bookings.find_where(it => it.id == drawn.booking_id) else return
  bookings[position].left += drawn.amount
  db.bookings.put(batch_id, bookings)
  prove booking_rules.active(db, batch_id, now) == db.bookings.row(batch_id)
}

// What keeps the person from the rest of a batch.
fn obstacles(db: State, person_id: Str, held: Amount, usable: Stock, bookings: [Booking]) -> Text {
  if usable == 0 {
    return "All that's left of this batch is held for the comparison."
  }

  var reasons = List<Text>()
  for position, booking in bookings {
    covered = covering.covered(usable, bookings, position)
    if covered == 0 or booking.owner == person_id { continue }
    reasons.push("{account.name_of(db, booking.owner)} has booked {describe(covered)} of this lot.")
  }

  if reasons.is_empty() {
    reasons.push("The other {describe(held)} is held for the comparison.")
  }

  reasons.join(" ")
}
