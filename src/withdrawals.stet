// Taking material for ordinary experiments.
import calls
import server/backend { Tx, User }
import server/private_rows { Private }
import ../share/amounts { Amount, Reading, Stock, describe }
import ../share/holding
import ./access
import ./account
import ./booking_proofs
import ./booking_rules
import ./correction_rules { amount_of }
import ./covering
import ./inventory { ShownBatch }
import ./ledger
import ./records { Booking, Detail, Drawn, Entry, Material, Taken }
import ./roles { Role }
import ./state { State }

export mutation record(
  _user: User,
  edit db: State,
  edit tx: Tx,
  bottle: Int,
  amount: Amount,
  experiment: Detail,
) {
  // The rules would all hold if every withdrawal were refused, or saved with another amount.
  claim succeeds == may_take(old db, tx.user_id, tx.now, bottle, amount.units)
  claim if succeeds { has_moved(old db, db, bottle, -amount.units) }
  claim if succeeds and (old db).bottles.row(bottle) is some(from) {
    booking_rules.spares_batch(old db, db, tx.user_id, tx.now, from.batch_id)
      and draws_on_own_booking(old db, db, tx.user_id, tx.now, from.batch_id, amount.units)
  }

  drawn = draw(edit db, tx.user_id, tx.now, bottle, amount)
  id = ledger.post(edit db, edit tx, bottle, -amount, :withdrawal, drawn: drawn)
  if not experiment.is_blank() { db.experiments.insert(id, Private(tx.user_id, experiment)) }

  proof booking_proofs.one_draws(
    old db,
    db,
    tx.user_id,
    tx.now,
    batch_of(old db, bottle),
    amount.units,
  )
}

// For a withdrawal that was recorded by mistake. Its lines stay, and a new one puts its latest
// amount back.
export mutation undo(user: User, edit db: State, edit tx: Tx, id: Text) {
  claim if succeeds {
    (old db).log.row(id) is some(line) and has_moved(old db, db, line.bottle, amount_of(old db, id))
  }

  line = access.entry(db, id)
  if access.refusal_of(:undo, db, user, id, line) is some(reason) { fail calls.forbidden(reason) }
  taken = ledger.taken(db, id, line)
  _ = ledger.post(edit db, edit tx, line.bottle, taken.amount, :undo(id))
  if taken.drawn is some(drawn) { give_back(edit db, tx.now, line.bottle, drawn) }

  spec batch_id = batch_of(old db, line.bottle)
  spec booking_id = taken.drawn?.booking_id else ""
  proof booking_proofs.one_gets_back(old db, db, tx.user_id, tx.now, batch_id, booking_id)
}

// For a withdrawal whose amount was mistyped. Its line stays, and a new one moves the difference.
// `times_corrected` is how many corrections it had when the user opened the form.
export mutation correct(
  user: User,
  edit db: State,
  edit tx: Tx,
  id: Text,
  times_corrected: Int,
  amount: Reading,
) {
  spec present = amount_of(old db, id)

  // The rules would all hold if every correction were refused, or saved with another amount.
  claim succeeds == may_correct(old db, user, tx.now, id, times_corrected, amount)
  claim if succeeds and (old db).log.row(id) is some(withdrawal) {
    amount_of(db, id) == amount.units
      and has_moved(old db, db, withdrawal.bottle, present - amount.units)
  }

  // Each save adds to the count that it was checked against, so no form is saved twice.
  claim if succeeds {
    correction_rules.times_corrected(db, id) == times_corrected + 1
  }

  // Whoever enters it, it's the withdrawal's chemist who takes any more.
  claim if succeeds
      and (old db).log.row(id) is some(withdrawal)
      and (old db).bottles.row(withdrawal.bottle) is some(from) {
    booking_rules.spares_batch(old db, db, withdrawal.by, tx.now, from.batch_id)
      and if amount.units > present {
        draws_on_own_booking(
          old db,
          db,
          withdrawal.by,
          tx.now,
          from.batch_id,
          amount.units - present,
        )
      }
  }

  // The store's rules on bookings rest on the next two. It adds just its own line to the log.
  claim if succeeds
      and (old db).log.row(id) is some(withdrawal)
      and (old db).bottles.row(withdrawal.bottle) is some(from) {
    any key: Text {
      (old db).log.row(key) is none
        and db.log.differs_only_at((old db).log, key)
        and db.log.row(key) is some(added)
        and added.batch_id == from.batch_id
        and added.reason is :correction(of, _, _)
        and of == id
    }
  }

  // It only edits that batch's bookings, each in its place.
  claim if succeeds
      and (old db).log.row(id) is some(withdrawal)
      and (old db).bottles.row(withdrawal.bottle) is some(from) {
    before = booking_rules.active(old db, from.batch_id, tx.now)
    identical(db.releases, (old db).releases)
      and identical(db.purposes, (old db).purposes)
      and db.bookings.differs_only_at((old db).bookings, from.batch_id)
      and (identical(db.bookings, (old db).bookings)
        or (db.bookings.row(from.batch_id) is some(after)
          and after.size == before.size
          and every i in 0..after.size {
            booking_rules.may_become(old db, db, tx, before[i], after[i])
          }))
  }

  line = access.entry(db, id)
  if access.refusal_of(:correction, db, user, id, line) is some(reason) {
    fail calls.forbidden(reason)
  }

  was = ledger.taken(db, id, line)
  if was.times_corrected != times_corrected {
    fail calls.invalid(
      "This withdrawal has been corrected since you opened this form, and is now {describe(was.amount)}. If that's still wrong, open the form again."
    )
  }

  if amount == 0 {
    fail calls.invalid("If nothing was taken, undo the withdrawal instead.", field: "amount")
  }

  if amount == was.amount {
    fail calls.invalid("It's already recorded as {describe(amount)}.", field: "amount")
  }

  drawn = redraw(edit db, tx.now, line, was, amount)
  change = was.amount - amount
  _ = ledger.post(edit db, edit tx, line.bottle, change, :correction(id, was.amount, amount))
  db.corrected.put(id, Taken { amount, drawn, times_corrected: times_corrected + 1 })

  spec batch_id = batch_of(old db, line.bottle)
  spec booking_id = db.corrected.row(id)?.drawn?.booking_id else ""
  spec (had, has) =
    (booking_rules.active(old db, batch_id, tx.now), booking_rules.active(db, batch_id, tx.now))
  prove has.size == had.size
    and every i in 0..had.size { booking_rules.may_become(old db, db, tx, had[i], has[i]) }
  prove identical(db.bookings, (old db).bookings) or db.bookings.row(batch_id) == has

  proof if amount > was.amount {
    booking_proofs.one_draws(old db, db, line.by, tx.now, batch_id, amount.units - present)
  } else {
    booking_proofs.one_gets_back(old db, db, line.by, tx.now, batch_id, booking_id)
  }
}

// Brings the chemist's booking into line with a withdrawal's new amount, and returns what's then
// out of it.
fn redraw(edit db: State, now: Moment, line: Entry, was: Taken, amount: Amount) -> Drawn? {
  if amount < was.amount {
    out = try was.drawn
    if out.amount <= amount { return out }
    give_back(edit db, now, line.bottle, Drawn { ..out, amount: out.amount - amount })
    return Drawn { ..out, amount }
  }

  more = amount - was.amount
  extra =
    draw(edit db, line.by, now, line.bottle, more, on_top_of: was.amount) else return was.drawn

  // If this is another booking than before, that one has ended, and is owed nothing.
  if was.drawn is some(out) and out.booking_id == extra.booking_id {
    Drawn { ..out, amount: out.amount + extra.amount }
  } else {
    extra
  }
}

// Refuses more than the person may take from the bottle. Otherwise it takes as much of the amount
// as it can out of their booking, and the caller posts the line. `on_top_of` is what a withdrawal
// that's being corrected has already.
fn draw(
  edit db: State,
  person_id: Str,
  now: Moment,
  bottle: Int,
  amount: Amount,
  on_top_of: Amount? = none,
) -> Drawn? {
  source = access.bottle(db, bottle)
  batch = access.batch(db, source.batch_id)
  material = access.material(db, batch.material_id)
  standing = inventory.standing(material, source.batch_id, batch)
  if inventory.closed_because(standing) is some(reason) { fail calls.invalid(reason) }

  usable = inventory.usable(material, source.batch_id, batch)
  var bookings = covering.active(db.bookings, source.batch_id, now)
  own = covering.position_of(bookings, person_id)
  covered: Stock = if own is some(position) {
    covering.covered(usable, bookings, position)
  } else {
    0
  }

  free = covering.free(usable, bookings)
  limit = covered + free
  if amount > min(limit, source.left) {
    why: Text = if source.left <= limit {
      "This bottle has only {describe(source.left)}."
    } else {
      obstacles(db, person_id, material.plan.held, usable, bookings)
    }

    refusal = if on_top_of is some(taken) {
      "This withdrawal can be at most {describe(taken + min(limit, source.left))}. {why}"
    } else if source.left <= limit or usable == 0 {
      why
    } else if free == usable {
      "Only {describe(limit)} is free. {why}"
    } else {
      "You can take only {describe(limit)}. {why}"
    }

    fail calls.invalid(refusal, field: "amount")
  }

  if covered == 0 { return none }
  position = try own
  drawn = Drawn { booking_id: bookings[position].id, amount: min(amount, covered) }
  bookings[position].left -= drawn.amount
  db.bookings.put(source.batch_id, bookings)
  prove booking_rules.active(db, source.batch_id, now) == db.bookings.row(source.batch_id)
  drawn
}

// A booking that's no longer active gets nothing.
fn give_back(edit db: State, now: Moment, bottle: Int, drawn: Drawn) {
  batch_id = access.bottle(db, bottle).batch_id
  var bookings = covering.active(db.bookings, batch_id, now)
  position = bookings.find_where(it => it.id == drawn.booking_id) else return
  bookings[position].left += drawn.amount
  db.bookings.put(batch_id, bookings)
  prove booking_rules.active(db, batch_id, now) == db.bookings.row(batch_id)
}

// Whether the saved rows allow this much to be taken for an experiment, in the words of the brief.
spec fn may_take(db: State, person_id: Str, now: Moment, number: Int, units: Int) -> Bool {
  bottle = db.bottles.row(number) else return false
  batch = db.batches.row(bottle.batch_id) else return false
  material = db.materials.row(batch.material_id) else return false
  held = if material.batch_in_use == bottle.batch_id { material.plan.held.units } else { 0 }
  batch.status is :baseline | :passed(_)
    and units <= bottle.left.units
    and batch.left.units - units >= held
    and units
      <= booking_rules.free(db, bottle.batch_id, now)
        + booking_rules.cover(db, bottle.batch_id, person_id, now)
}

// Whether the saved rows allow this correction, in the words of NOTES.md.
spec fn may_correct(
  db: State,
  user: User,
  now: Moment,
  id: Str,
  times_corrected: Int,
  amount: Reading,
) -> Bool {
  line = db.log.row(id) else return false
  more = amount.units - amount_of(db, id)
  line.reason is :withdrawal
    and db.bottles.has(line.bottle)
    and (user.id == line.by or user.role >= Role.steward.rank())
    and not ledger.is_undone(db, id)
    and not ledger.is_weighed_since(db, line.bottle, id)
    and times_corrected == correction_rules.times_corrected(db, id)
    and amount > 0
    and (more < 0 or (more > 0 and may_take(db, line.by, now, line.bottle, more)))
}

// Whether this much came out of the person's booking, as far as that went, before what's free.
spec fn draws_on_own_booking(
  before: State,
  after: State,
  person_id: Str,
  now: Moment,
  batch_id: Str,
  units: Int,
) -> Bool {
  was = booking_rules.active(before, batch_id, now)
  position = was.find_where(it => it.owner == person_id) else return true
  booking_rules.active(after, batch_id, now).get(position)?.left.units
    == max(0, was[position].left.units - units)
}

// A chemist can take all that the Take form offers from a bottle, and no more.
pub proof fn takes_what_is_offered(
  db: State,
  material: Material,
  shown: ShownBatch,
  person_id: Str,
  now: Moment,
  covered: Stock,
  amount: Amount,
) {
  require db.batches.row(shown.id) is some(batch)
    and db.materials.row(batch.material_id) == material
  require inventory.is_true_to(db, material, shown, now)
  require covered.units == booking_rules.cover(db, shown.id, person_id, now)
  claim every it in shown.bottles {
    may_take(db, person_id, now, it.number, amount.units)
      == (amount <= holding.offered(it.left, it.free, covered))
  }
}

spec fn batch_of(db: State, bottle: Int) -> Text { db.bottles.row(bottle)?.batch_id else "" }

// Whether this bottle has changed by just this much, and no other has changed.
spec fn has_moved(before: State, after: State, number: Int, units: Int) -> Bool {
  after.bottles.differs_only_at(before.bottles, number)
    and before.bottles.row(number) is some(was)
    and after.bottles.row(number)?.left.units == was.left.units + units
}

// What keeps the person from the rest of a batch.
fn obstacles(db: State, person_id: Str, held: Amount, usable: Stock, bookings: [Booking]) -> Text {
  if usable == 0 {
    return "All that's left of this batch is held for the comparison."
  }

  var reasons = List<Text>()
  for position, booking in bookings {
    covered = covering.covered(usable, bookings, position)
    if covered == 0 or booking.owner == person_id { continue }
    reasons.push("{account.name_of(db, booking.owner)} has booked {describe(covered)} of this lot.")
  }

  if reasons.is_empty() {
    reasons.push("The other {describe(held)} is held for the comparison.")
  }

  reasons.join(" ")
}
