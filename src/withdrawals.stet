// Taking material for ordinary experiments.
import calls
import server/backend { Tx, User }
import server/private_rows { Private }
import ../share/amounts { Amount, Reading, describe }
import ./access
import ./allowance { Allowance }
import ./booking_proofs
import ./booking_rules
import ./correction_rules { amount_of }
import ./covering
import ./ledger
import ./records { Detail, Drawn, Entry, Taken }
import ./state { State }
import ./withdrawal_specs {
  adds_one_correction, batch_of, has_moved, may_correct, may_take, only_edits_bookings_of,
  origin_of, takes_own_share,
}

export mutation record(
  _user: User,
  edit db: State,
  edit tx: Tx,
  bottle: Int,
  amount: Amount,
  experiment: Detail,
) {
  spec batch_id = batch_of(old db, bottle)

  // The rules would all hold if every withdrawal were refused, or saved with another amount.
  claim succeeds == may_take(old db, tx.user_id, tx.now, bottle, amount.units)
  claim if succeeds { has_moved(old db, db, bottle, -amount.units) }
  claim if succeeds {
    takes_own_share(old db, db, tx.user_id, tx.now, batch_id, amount.units)
  }

  allowance = Allowance.of(db, tx.user_id, bottle, tx.now)
  if amount > allowance.most() {
    fail calls.invalid(allowance.refusal_to_take(db), field: "amount")
  }

  drawn = draw_on_booking(edit db, tx.now, allowance, amount)
  id = ledger.post(edit db, edit tx, bottle, -amount, :withdrawal, drawn: drawn)
  if not experiment.is_blank() { db.experiments.insert(id, Private(tx.user_id, experiment)) }

  proof booking_proofs.one_draws(old db, db, tx.user_id, tx.now, batch_id, amount.units)
}

// For a withdrawal that was recorded by mistake. Its lines stay, and a new one puts its latest
// amount back.
export mutation undo(user: User, edit db: State, edit tx: Tx, id: Text) {
  claim if succeeds {
    (old db).log.row(id) is some(line) and has_moved(old db, db, line.bottle, amount_of(old db, id))
  }

  line = access.entry(db, id)
  if access.refusal_of(:undo, db, user, id, line) is some(reason) { fail calls.forbidden(reason) }
  taken = ledger.taken(db, id, line)
  _ = ledger.post(edit db, edit tx, line.bottle, taken.amount, :undo(id))
  if taken.drawn is some(drawn) { give_back(edit db, tx.now, line.bottle, drawn) }

  spec batch_id = batch_of(old db, line.bottle)
  spec booking_id = taken.drawn?.booking_id else ""
  proof booking_proofs.one_gets_back(old db, db, tx.user_id, tx.now, batch_id, booking_id)
}

// For a withdrawal whose amount was mistyped. Its line stays, and a new one moves the difference.
// `times_corrected` is how many corrections it had when the user opened the form.
export mutation correct(
  user: User,
  edit db: State,
  edit tx: Tx,
  id: Text,
  times_corrected: Int,
  amount: Reading,
) {
  spec origin = origin_of(old db, id)
  spec more = amount.units - amount_of(old db, id)
  spec had = booking_rules.active(old db, origin.batch_id, (old tx).now)

  // The rules would all hold if every correction were refused, or saved with another amount.
  claim succeeds == may_correct(old db, user, tx.now, id, times_corrected, amount)
  claim if succeeds {
    amount_of(db, id) == amount.units and has_moved(old db, db, origin.bottle, -more)
  }

  // Each save adds to the count that it was checked against, so no form is saved twice.
  claim if succeeds {
    correction_rules.times_corrected(db, id) == times_corrected + 1
  }

  // Whoever enters it, it's the withdrawal's chemist who takes any more.
  claim if succeeds {
    takes_own_share(old db, db, origin.chemist, tx.now, origin.batch_id, more)
  }

  // The store's rules on bookings rest on the next two.
  claim if succeeds {
    adds_one_correction(old db, db, id, origin.batch_id)
      and only_edits_bookings_of(old db, db, origin.batch_id, tx.now)
  }

  claim if succeeds
      and not identical(db.bookings, (old db).bookings)
      and db.bookings.row(origin.batch_id) is some(becomes) {
    every i in 0..had.size { booking_rules.may_become(old db, db, tx, had[i], becomes[i]) }
  }

  line = access.entry(db, id)
  if access.refusal_of(:correction, db, user, id, line) is some(reason) {
    fail calls.forbidden(reason)
  }

  was = ledger.taken(db, id, line)
  check_new_amount(was, times_corrected, amount)

  drawn = if amount < was.amount {
    lower(edit db, tx.now, line, was, amount)
  } else {
    raise(edit db, tx.now, line, was, amount)
  }

  change = was.amount - amount
  _ = ledger.post(edit db, edit tx, line.bottle, change, :correction(id, was.amount, amount))
  db.corrected.put(id, Taken { amount, drawn, times_corrected: times_corrected + 1 })

  spec booking_id = db.corrected.row(id)?.drawn?.booking_id else ""
  proof if amount > was.amount {
    booking_proofs.one_draws(old db, db, origin.chemist, tx.now, origin.batch_id, more)
  } else {
    booking_proofs.one_gets_back(old db, db, origin.chemist, tx.now, origin.batch_id, booking_id)
  }
}

fn check_new_amount(was: Taken, times_corrected: Int, amount: Reading) {
  if was.times_corrected != times_corrected {
    fail calls.invalid(
      "This withdrawal has been corrected since you opened this form, and is now {describe(was.amount)}. If that's still wrong, open the form again."
    )
  }

  if amount == 0 {
    fail calls.invalid("If nothing was taken, undo the withdrawal instead.", field: "amount")
  }

  if amount == was.amount {
    fail calls.invalid("It's already recorded as {describe(amount)}.", field: "amount")
  }
}

// The booking gets back what came out of it beyond the new amount. Returns what's still out of it.
fn lower(edit db: State, now: Moment, line: Entry, was: Taken, amount: Amount) -> Drawn? {
  out = try was.drawn
  if out.amount <= amount { return out }
  give_back(edit db, now, line.bottle, Drawn { ..out, amount: out.amount - amount })
  Drawn { ..out, amount }
}

// The withdrawal's chemist takes the difference, if they may. Returns all that's then out of their
// booking.
fn raise(edit db: State, now: Moment, line: Entry, was: Taken, amount: Amount) -> Drawn? {
  more = amount - was.amount
  allowance = Allowance.of(db, line.by, line.bottle, now)
  if more > allowance.most() {
    fail calls.invalid(allowance.refusal_to_raise(db, was.amount), field: "amount")
  }

  extra = draw_on_booking(edit db, now, allowance, more) else return was.drawn

  // If this is another booking than before, that one has ended, and is owed nothing.
  if was.drawn is some(out) and out.booking_id == extra.booking_id {
    Drawn { ..out, amount: out.amount + extra.amount }
  } else {
    extra
  }
}

// Takes as much of the amount as the person's booking covers out of that, and returns what it took.
fn draw_on_booking(
  edit db: State,
  now: Moment,
  take allowance: Allowance,
  amount: Amount,
) -> Drawn? {
  proved require allowance.supply.bookings
    == booking_rules.active(db, allowance.supply.batch_id, now)

  if allowance.covered == 0 { return none }
  batch_id = allowance.supply.batch_id
  var bookings = take allowance.supply.bookings
  position = try covering.position_of(bookings, allowance.person_id)
  drawn = Drawn { booking_id: bookings[position].id, amount: min(amount, allowance.covered) }
  bookings[position].left -= drawn.amount
  db.bookings.put(batch_id, bookings)
  prove booking_rules.active(db, batch_id, now) == db.bookings.row(batch_id)
  drawn
}

// A booking that's no longer active gets nothing.
fn give_back(edit db: State, now: Moment, bottle: Int, drawn: Drawn) {
  batch_id = access.bottle(db, bottle).batch_id
  var bookings = covering.active(db.bookings, batch_id, now)
  position = bookings.find_where(it => it.id == drawn.booking_id) else return
  bookings[position].left += drawn.amount
  db.bookings.put(batch_id, bookings)
  prove booking_rules.active(db, batch_id, now) == db.bookings.row(batch_id)
}
