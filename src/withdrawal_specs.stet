// What the claims in withdrawals.stet mean. This repeats the rules on purpose, so that a slip in
// that code can't excuse itself. None of it is built. Amounts are in hundredths of a milligram.
import server/backend { User }
import ../share/amounts { Amount, Reading, Stock }
import ../share/holding
import ./booking_rules
import ./correction_rules { amount_of }
import ./inventory { ShownBatch }
import ./ledger
import ./records { Material }
import ./roles { Role }
import ./state { State }

pub spec fn batch_of(db: State, bottle: Int) -> Text { db.bottles.row(bottle)?.batch_id else "" }

pub spec data Origin { chemist: Text, bottle: Int, batch_id: Text }

// The claims only ask this of a withdrawal that exists.
pub spec fn origin_of(db: State, withdrawal_id: Str) -> Origin {
  line = db.log.row(withdrawal_id) else return Origin { chemist: "", bottle: 0, batch_id: "" }
  Origin { chemist: line.by, bottle: line.bottle, batch_id: batch_of(db, line.bottle) }
}

// Whether the saved rows allow this much to be taken for an experiment, in the words of the brief.
pub spec fn may_take(db: State, person_id: Str, now: Moment, number: Int, units: Int) -> Bool {
  bottle = db.bottles.row(number) else return false
  batch = db.batches.row(bottle.batch_id) else return false
  material = db.materials.row(batch.material_id) else return false
  held = if material.batch_in_use == bottle.batch_id { material.plan.held.units } else { 0 }
  batch.status is :baseline | :passed(_)
    and units <= bottle.left.units
    and batch.left.units - units >= held
    and units
      <= booking_rules.free(db, bottle.batch_id, now)
        + booking_rules.cover(db, bottle.batch_id, person_id, now)
}

// Whether the saved rows allow this correction, in the words of NOTES.md.
pub spec fn may_correct(
  db: State,
  user: User,
  now: Moment,
  id: Str,
  times_corrected: Int,
  amount: Reading,
) -> Bool {
  line = db.log.row(id) else return false
  more = amount.units - amount_of(db, id)
  line.reason is :withdrawal
    and db.bottles.has(line.bottle)
    and (user.id == line.by or user.role >= Role.steward.rank())
    and not ledger.is_undone(db, id)
    and not ledger.is_weighed_since(db, line.bottle, id)
    and times_corrected == correction_rules.times_corrected(db, id)
    and amount > 0
    and (more < 0 or (more > 0 and may_take(db, line.by, now, line.bottle, more)))
}

// Whether nobody else's booking covers less than it did, and what the person took, if `units` is
// above zero, came out of their own first.
pub spec fn takes_own_share(
  before: State,
  after: State,
  person_id: Str,
  now: Moment,
  batch_id: Str,
  units: Int,
) -> Bool {
  booking_rules.spares_batch(before, after, person_id, now, batch_id)
    and if units > 0 {
      draws_on_own_booking(before, after, person_id, now, batch_id, units)
    }
}

// Whether this much came out of the person's booking, as far as that went, before what's free.
spec fn draws_on_own_booking(
  before: State,
  after: State,
  person_id: Str,
  now: Moment,
  batch_id: Str,
  units: Int,
) -> Bool {
  was = booking_rules.active(before, batch_id, now)
  position = was.find_where(it => it.owner == person_id) else return true
  booking_rules.active(after, batch_id, now).get(position)?.left.units
    == max(0, was[position].left.units - units)
}

// Whether this bottle has changed by just this much, and no other has changed.
pub spec fn has_moved(before: State, after: State, number: Int, units: Int) -> Bool {
  after.bottles.differs_only_at(before.bottles, number)
    and before.bottles.row(number) is some(was)
    and after.bottles.row(number)?.left.units == was.left.units + units
}

// Whether the log has gained just one line, which is in this batch and corrects this withdrawal.
pub spec fn adds_one_correction(
  before: State,
  after: State,
  withdrawal_id: Str,
  batch_id: Str,
) -> Bool {
  any key: Text {
    before.log.row(key) is none
      and after.log.differs_only_at(before.log, key)
      and after.log.row(key) is some(added)
      and added.batch_id == batch_id
      and added.reason is :correction(of, _, _)
      and of == withdrawal_id
  }
}

// Whether no booking has been made or released, and no other batch's has changed.
pub spec fn only_edits_bookings_of(
  before: State,
  after: State,
  batch_id: Str,
  now: Moment,
) -> Bool {
  identical(after.releases, before.releases)
    and identical(after.purposes, before.purposes)
    and after.bookings.differs_only_at(before.bookings, batch_id)
    and (identical(after.bookings, before.bookings)
      or after.bookings.row(batch_id)?.size == booking_rules.active(before, batch_id, now).size)
}

// A chemist can take all that the Take form offers from a bottle, and no more.
pub proof fn takes_what_is_offered(
  db: State,
  material: Material,
  shown: ShownBatch,
  person_id: Str,
  now: Moment,
  covered: Stock,
  amount: Amount,
) {
  require db.batches.row(shown.id) is some(batch)
    and db.materials.row(batch.material_id) == material
  require inventory.is_true_to(db, material, shown, now)
  require covered.units == booking_rules.cover(db, shown.id, person_id, now)
  claim every it in shown.bottles {
    may_take(db, person_id, now, it.number, amount.units)
      == (amount <= holding.offered(it.left, it.free, covered))
  }
}
