// Taking material for ordinary experiments.
import calls
import server/backend { Tx, User }
import server/private_rows { Private }
import ../share/amounts { Amount, Stock, describe }
import ../share/holding { Standing }
import ./access
import ./inventory { ShownBatch }
import ./ledger
import ./records { Detail, Material }
import ./state { State }

export mutation record(
  _user: User,
  edit db: State,
  edit tx: Tx,
  bottle: Int,
  amount: Amount,
  experiment: Detail,
) {
  // The rules would all hold if every withdrawal were refused, or saved with another amount.
  claim succeeds == may_take(old db, bottle, amount)
  claim if succeeds { has_moved(old db, db, bottle, -amount.units) }

  source = access.bottle(db, bottle)
  batch = access.batch(db, source.batch_id)
  material = access.material(db, batch.material_id)
  standing = inventory.standing(material, source.batch_id, batch)
  check(amount, standing, source.left, batch.left, material.plan.held)

  id = ledger.post(edit db, edit tx, bottle, -amount, :withdrawal)
  if not experiment.is_blank() { db.experiments.insert(id, Private(tx.user_id, experiment)) }
}

// For a withdrawal that was recorded by mistake. Its line stays, and a new one puts the amount
// back. A line never changes, so its id is enough to say what the user saw.
export mutation undo(user: User, edit db: State, edit tx: Tx, id: Text) {
  claim if succeeds {
    (old db).log.row(id) is some(taken) and has_moved(old db, db, taken.bottle, -taken.change.units)
  }

  line = access.entry(db, id)
  if access.undo_refusal(db, user, id, line) is some(reason) { fail calls.forbidden(reason) }
  _ = ledger.post(edit db, edit tx, line.bottle, -line.change, :undo(id))
}

// Whether the saved rows allow this much to be taken for an experiment, in the words of the brief.
spec fn may_take(db: State, number: Int, amount: Amount) -> Bool {
  bottle = db.bottles.row(number) else return false
  batch = db.batches.row(bottle.batch_id) else return false
  material = db.materials.row(batch.material_id) else return false
  held = if material.batch_in_use == bottle.batch_id { material.plan.held.units } else { 0 }
  batch.status is :baseline | :passed(_)
    and amount <= bottle.left
    and batch.left.units - amount.units >= held
}

// A chemist can take all that the shelf offers from a bottle, and no more.
pub proof fn takes_what_is_offered(
  db: State,
  material: Material,
  shown: ShownBatch,
  amount: Amount,
) {
  require db.batches.row(shown.id) is some(batch)
    and db.materials.row(batch.material_id) == material
  require inventory.is_true_to(db, material, shown)
  claim every it in shown.bottles { may_take(db, it.number, amount) == (amount <= it.free) }
}

// Whether this bottle has changed by just this much, and no other has changed.
spec fn has_moved(before: State, after: State, number: Int, units: Int) -> Bool {
  after.bottles.differs_only_at(before.bottles, number)
    and before.bottles.row(number) is some(was)
    and after.bottles.row(number)?.left.units == was.left.units + units
}

fn check(amount: Amount, standing: Standing, in_bottle: Stock, in_batch: Stock, held: Amount) {
  claim succeeds
    == (amount <= in_bottle and match standing {
      :in_use => in_batch - amount >= held
      :freed => amount <= in_batch
      else => false
    })

  if closed_because(standing) is some(reason) { fail calls.invalid(reason) }

  free = holding.free_part(standing, in_batch, held)
  if amount <= min(free, in_bottle) { return }

  reason: Text = if in_bottle <= free {
    "This bottle has only {describe(in_bottle)}."
  } else if free == 0 {
    "All that's left of this batch is held for the comparison."
  } else {
    "Only {describe(free)} is free. The other {describe(held)} is held for the comparison."
  }

  fail calls.invalid(reason, field: "amount")
}

table closed_because(standing: Standing) -> Str? {
  :in_use or :freed => none
  :waiting          => "This batch can't be used until a steward records a passed comparison."
  :rejected         => "This batch failed its comparison, so it can't be used."
  :sent_back        => "This batch was sent back, so it can't be used."
}
