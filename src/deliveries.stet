// Batches and bottles as they arrive.
import calls { Edit, Seen }
import unicode
import server/backend { Staff, Tx }
import ../share/amounts { Amount }
import ../share/holding
import ./access
import ./account
import ./amendments
import ./ledger
import ./records { Batch, Bottle, Detail, Entry, Lot, Material, Plan }
import ./state { State }

pub type BottleCount = Int where 1 <= it <= 50, "Enter from 1 to 50 bottles."

// Some bottles of one size.
pub data Bottles { count: BottleCount, size: Amount, place: Detail }

// A batch as the steward saw it when they decided about it.
pub data NamedBatch { id: Text, lot: Lot }

// A new batch waits for its comparison.
export mutation receive(
  _: Staff,
  edit db: State,
  edit tx: Tx,
  material_id: Text,
  lot: Lot,
  bottles: Bottles,
) {
  claim if succeeds { is_new_batch(old db, db, material_id, lot, bottles) }

  _ = access.material(db, material_id)
  check_lot_is_new(db, material_id, lot)
  id = tx.new_id()
  db.batches.insert(id, Batch { material_id, lot, status: :waiting, arrived_at: tx.now })
  shelve(edit db, edit tx, id, bottles)
  close_order(edit db, id)
}

// More of the same lot is the same batch, so it needs no comparison of its own. `bottles_seen` is
// how many it had when the steward opened the form.
export mutation add_bottles(
  _: Staff,
  edit db: State,
  edit tx: Tx,
  batch_id: Text,
  bottles_seen: Size,
  bottles: Bottles,
) {
  claim if succeeds { has_added(old db, db, batch_id, bottles, bottles.count) }

  // Each save adds to the count that it was checked against, so of all the forms that are open for
  // a batch, only one can be saved.
  claim if succeeds {
    (old db).bottles.rows_with(it => it.batch, batch_id).size() == bottles_seen
  }

  batch = access.batch(db, batch_id)
  if batch.status is :rejected | :sent_back {
    fail calls.invalid("Lot {batch.lot.number} will never be used, so it takes no more bottles.")
  }

  check_none_was_added_since(db, batch_id, batch, bottles_seen)
  shelve(edit db, edit tx, batch_id, bottles)
  close_order(edit db, batch_id)
}

// Two stewards may both set about entering one delivery, and nothing else would stop the second.
fn check_none_was_added_since(db: State, batch_id: Str, batch: Batch, bottles_seen: Size) {
  gained = db.bottles.all_with_key(it => it.batch, batch_id).keys().size - bottles_seen
  if gained == 0 { return }
  if gained < 0 {
    fail calls.invalid("That lot doesn't have so many bottles. Open the form again.")
  }

  steward = account.name_of(db, latest_delivery(db, batch_id, batch).by)
  which = if gained == 1 { "it" } else { "the latest" }
  fail calls.invalid(
    "Lot {batch.lot.number} has gained {gained.with_noun("bottle", "bottles")} since you opened this form, so this wasn't saved. {steward} added {which}. If yours is another delivery, open the form again."
  )
}

fn latest_delivery(db: State, batch_id: Str, batch: Batch) -> Entry {
  for row in db.log.all_with_key(it => it.material, batch.material_id).reversed() {
    line = row.value()
    if line.reason is :delivery and line.batch_id == batch_id { return line }
  }

  panic("every bottle was delivered")
}

export mutation correct_lot(
  _: Staff,
  edit db: State,
  edit tx: Tx,
  batch_id: Text,
  change: Edit<Lot>,
) -> Lot {
  batch = access.batch(db, batch_id)
  lot = change.over(batch.lot)
  if not is_same_lot(lot, batch.lot) { check_lot_is_new(db, batch.material_id, lot) }
  if lot != batch.lot {
    amendments.record(edit db, edit tx, batch.material_id, :lot(batch_id, batch.lot, lot))
  }

  db.batches.put(batch_id, Batch { ..batch, lot })
  lot
}

export mutation send_back(_: Staff, edit db: State, edit tx: Tx, seen: Seen<NamedBatch>) {
  id = seen.value.id
  batch = access.waiting_batch(db, id)
  seen.check_unchanged(NamedBatch { id, lot: batch.lot })
  db.batches.put(id, Batch { ..batch, status: :sent_back, sent_back_by: tx.user_id })
  spec closed = db
  numbers = db.bottles.all_with_key(it => it.batch, id).keys()
  for done, number in numbers {
    // Every line that this adds is for sending this batch back, so none is a withdrawal or an undo.
    invariant every key: Text {
      identical(db.log.row(key), (old db).log.row(key))
        or (db.log.row(key) is some(line) and line.reason is :sent_back and line.batch_id == id)
    }

    // It only empties the bottles, one after another.
    invariant every other: Int {
      db.bottles.row(other)?.batch_id == (old db).bottles.row(other)?.batch_id
    }

    invariant ledger.keeps_batches(closed, db)
    invariant every i in 0..done { db.bottles.row(numbers[i])?.left == 0 }

    left = access.bottle(db, number).left
    if left > 0 { _ = ledger.post(edit db, edit tx, number, -left, :sent_back) }
  }
}

// A delivery to this batch is taken for what was ordered, unless it leaves a waiting lot too small
// to be the replacement.
fn close_order(edit db: State, batch_id: Str) {
  batch = access.batch(db, batch_id)
  material = access.material(db, batch.material_id)
  Plan { held, experiment_size, .. } = material.plan
  is_too_small = batch.status is :waiting
    and not holding.is_replacement(:waiting, batch.left, held, experiment_size)
  if is_too_small { return }
  db.materials.put(batch.material_id, Material { ..material, is_on_order: false, ordered_at: none })
}

fn check_lot_is_new(db: State, material_id: Str, lot: Lot) {
  for other in db.batches.all_with_key(it => it.material, material_id).values() {
    if other.status is not :sent_back and is_same_lot(other.lot, lot) {
      fail calls.invalid("Lot {other.lot.number} is already in the register.", field: "number")
    }
  }
}

fn is_same_lot(a: Lot, b: Lot) -> Bool { unicode.name_key(a.number) == unicode.name_key(b.number) }

pub fn shelve(edit db: State, edit tx: Tx, batch_id: Str, bottles: Bottles) {
  for done in 0..bottles.count {
    invariant has_added(old db, db, batch_id, bottles, done)

    // Every line that this adds is a delivery to this batch, so none is an undo.
    invariant every key: Text {
      identical(db.log.row(key), (old db).log.row(key))
        or (db.log.row(key) is some(line)
          and line.reason is :delivery
          and line.batch_id == batch_id)
    }

    invariant ledger.keeps_batches(old db, db)

    number = db.bottles.size() + 1  // Bottles are never removed, so this is unused.
    db.bottles.insert(number, Bottle { batch_id, place: bottles.place, size: bottles.size })
    _ = ledger.post(edit db, edit tx, number, bottles.size, :delivery)
  }
}

// Whether the register has gained a batch with this label, in just these bottles.
pub spec fn is_new_batch(
  before: State,
  after: State,
  material_id: Str,
  lot: Lot,
  bottles: Bottles,
) -> Bool {
  first = after.bottles.row(before.bottles.size() + 1) else return false
  batch = after.batches.row(first.batch_id) else return false
  before.batches.row(first.batch_id) is none
    and batch.material_id == material_id
    and batch.lot == lot
    and has_added(before, after, first.batch_id, bottles, bottles.count)
}

// Whether the register has gained just `count` bottles, each of them full and as it was entered.
spec fn has_added(
  before: State,
  after: State,
  batch_id: Str,
  entered: Bottles,
  count: Int,
) -> Bool {
  after.bottles.size() == before.bottles.size() + count
    and every number in before.bottles.size() + 1..=after.bottles.size() {
      after.bottles.row(number) is some(bottle)
        and bottle.batch_id == batch_id
        and bottle.place == entered.place
        and bottle.size == entered.size
        and bottle.left == entered.size
    }
}
