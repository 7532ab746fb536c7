// Side-by-side comparisons of a new batch with the one in use.
import calls { Seen }
import fields
import server/backend { Staff, Tx, User }
import ../share/amounts { Amount, Stock, describe }
import ./access
import ./account
import ./deliveries { NamedBatch }
import ./ledger
import ./records { Batch, Comparison, Material, Outcome, Remark }
import ./rules
import ./state { State }

// The batches that the steward saw as they recorded the outcome. If another has passed meanwhile,
// it's the one to compare with, and this outcome doesn't count.
pub data Pairing { in_use: NamedBatch, candidate: NamedBatch }

// What a comparison took from one bottle, if anything.
pub data Portion { bottle: Int, amount: Amount? }

// `times_compared` is how many comparisons the new batch had when the steward opened the form.
export mutation record(
  _: Staff,
  edit db: State,
  edit tx: Tx,
  seen: Seen<Pairing>,
  times_compared: Int,
  portions: List<Portion>,
  outcome: Outcome,
  findings: Remark,
) {
  spec candidate_id = seen.value.candidate.id

  // The rules would all hold if a failure were saved as a pass.
  claim if succeeds { has_outcome(db, candidate_id, outcome) }

  // Each save adds to the count that it was checked against, so of all the forms that are open for
  // a batch, only one can be saved.
  claim if succeeds {
    (old db).comparisons.rows_with(it => it.new_batch, candidate_id).size() == times_compared
      and db.comparisons.sum_change((old db).comparisons, it => count_for(it, candidate_id)) == 1
  }

  new_id = seen.value.candidate.id
  check_none_was_recorded_since(db, new_id, times_compared)
  new_batch = access.waiting_batch(db, new_id)
  material = access.material(db, new_batch.material_id)
  old_id = material.batch_in_use
  old_batch = access.batch(db, old_id)
  seen.check_unchanged(Pairing {
    in_use: NamedBatch { id: old_id, lot: old_batch.lot },
    candidate: NamedBatch { id: new_id, lot: new_batch.lot },
  })

  comparison = Comparison {
    material_id: new_batch.material_id,
    old_batch_id: old_id,
    new_batch_id: new_id,
    old_used: total_from(db, portions, old_id),
    new_used: total_from(db, portions, new_id),
    outcome,
    findings,
    by: tx.user_id,
    at: tx.now,
  }

  check_both_were_used(comparison, old_batch, new_batch)
  id = tx.new_id()
  db.comparisons.insert(id, comparison)
  apply_outcome(edit db, id, comparison)
  spec decided = db
  for position, portion in portions {
    // Every line that this adds is the comparison's, so none is an ordinary withdrawal.
    invariant every key: Text {
      identical(db.log.row(key), (old db).log.row(key))
        or db.log.row(key)?.reason == :comparison(id)
    }

    // The lines so far have taken just what those portions say, from each of the two batches.
    invariant every number: Int {
      db.bottles.row(number)?.batch_id == (old db).bottles.row(number)?.batch_id
    }

    invariant rules.cited_sum(old db, db, id, old_id)
      == -portions[..position].sum(it => units_from(old db, it, old_id))
    invariant rules.cited_sum(old db, db, id, new_id)
      == -portions[..position].sum(it => units_from(old db, it, new_id))

    // Taking from the bottles leaves the outcome and the labels as they are.
    invariant ledger.keeps_batches(decided, db)

    deduct(edit db, edit tx, id, comparison, position, portion)
  }
}

spec fn count_for(comparison: Comparison, batch_id: Str) -> Int {
  if comparison.new_batch_id == batch_id { 1 } else { 0 }
}

// Two stewards may both set about recording one comparison, and an inconclusive one changes nothing
// else that would stop the second.
fn check_none_was_recorded_since(db: State, batch_id: Str, times_compared: Int) {
  recorded = db.comparisons.all_with_key(it => it.new_batch, batch_id).values()
  if recorded.size == times_compared { return }
  latest = recorded.last() else fail calls.invalid("That lot hasn't been compared yet.")
  (steward, lot) = (account.name_of(db, latest.by), access.batch(db, batch_id).lot.number)
  fail calls.invalid(
    "{steward} has recorded a comparison of lot {lot} since you opened this form, so this wasn't saved. If yours was another try, open the form again."
  )
}

spec fn has_outcome(db: State, batch_id: Str, outcome: Outcome) -> Bool {
  batch = db.batches.row(batch_id) else return false
  match outcome {
    :passed => batch.status is :passed(_)
    :failed => batch.status is :rejected
    :inconclusive => batch.status is :waiting
  }
}

fn total_from(db: State, portions: [Portion], batch_id: Str) -> Stock {
  claim result.units == portions.sum(it => units_from(db, it, batch_id))

  portions.filter(it => db.bottles.get(it.bottle)?.batch_id == batch_id).sum(it => it.amount else 0)
}

spec fn units_from(db: State, portion: Portion, batch_id: Str) -> Int {
  if db.bottles.row(portion.bottle)?.batch_id == batch_id {
    portion.amount?.units else 0
  } else {
    0
  }
}

// If the old batch is all gone, as after a spill, insisting on it would lock the material for good.
fn check_both_were_used(comparison: Comparison, old_batch: Batch, new_batch: Batch) {
  if comparison.old_used == 0 and old_batch.left > 0 {
    fail calls.invalid("Enter how much of lot {old_batch.lot.number} the comparison used.")
  }

  if comparison.new_used == 0 {
    fail calls.invalid("Enter how much of lot {new_batch.lot.number} the comparison used.")
  }

  if comparison.old_used == 0 and comparison.findings.is_blank() {
    fail calls.invalid(
      "Nothing is left of lot {old_batch.lot.number}, so say which earlier results you compared with.",
      field: "findings",
    )
  }
}

fn apply_outcome(edit db: State, id: Str, comparison: Comparison) {
  batch_id = comparison.new_batch_id
  match comparison.outcome {
    :passed => {
      _ = db.batches.update(batch_id, batch => { batch.status = :passed(id) })
      _ = db.materials.update(comparison.material_id, material => {
        material.batch_in_use = batch_id
      })
    }
    :failed => {
      _ = db.batches.update(batch_id, batch => { batch.status = :rejected })
    }
    :inconclusive => {}
  }
}

// This is what the held amount is for, so the only limit is what the bottle has.
fn deduct(
  edit db: State,
  edit tx: Tx,
  id: Str,
  comparison: Comparison,
  position: Int,
  portion: Portion,
) {
  amount = portion.amount else return
  bottle = access.bottle(db, portion.bottle)
  if bottle.batch_id != comparison.old_batch_id and bottle.batch_id != comparison.new_batch_id {
    fail calls.invalid("Bottle {portion.bottle} isn't from either of these lots.")
  }

  if amount > bottle.left {
    fail calls.invalid(
      "Bottle {portion.bottle} has only {describe(bottle.left)}.",
      field: "portions[{position}].amount",
    )
  }

  _ = ledger.post(edit db, edit tx, portion.bottle, -amount, :comparison(id))
}

pub data PastComparison {
  key id: Text,
  material_id: Text,
  material: Text,
  old_lot: Text,
  new_lot: Text,
  old_used: Stock,
  new_used: Stock,
  outcome: Outcome,
  findings: Text,
  steward: Text,
  at: Moment,
}

pub PastComparison is fields.Fields

// The comparisons of one material, or of all of them, newest first.
export query history(_user: User, db: State, material_id: Text?) -> List<PastComparison> {
  var found = List<PastComparison>()
  for row in db.comparisons.all().reversed() {
    saved = row.value()
    if material_id is none or material_id == saved.material_id {
      found.push(shown(db, row.key(), saved))
    }
  }

  found
}

fn shown(db: State, id: Str, saved: Comparison) -> PastComparison {
  PastComparison {
    id,
    material_id: saved.material_id,
    material: access.material(db, saved.material_id).plan.name,
    old_lot: access.batch(db, saved.old_batch_id).lot.number,
    new_lot: access.batch(db, saved.new_batch_id).lot.number,
    old_used: saved.old_used,
    new_used: saved.new_used,
    outcome: saved.outcome,
    findings: saved.findings,
    steward: account.name_of(db, saved.by),
    at: saved.at,
  }
}
