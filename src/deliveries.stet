// Batches and bottles as they arrive.
import server/backend { Tx }
import ../share/amounts { Amount }
import ./ledger
import ./records { Batch, Bottle, Detail, Lot, Status }
import ./state { State }

pub type BottleCount = Int where 1 <= it <= 50, "Enter from 1 to 50 bottles."

// Some bottles of one size.
pub data Bottles { count: BottleCount, size: Amount, place: Detail }

pub fn add_batch(
  edit db: State,
  edit tx: Tx,
  material_id: Str,
  lot: Lot,
  status: Status,
  bottles: Bottles,
) -> Text {
  id = tx.new_id()
  db.batches.insert(id, Batch { material_id, lot, status, arrived_at: tx.now })
  shelve(edit db, edit tx, id, bottles)
  id
}

fn shelve(edit db: State, edit tx: Tx, batch_id: Str, bottles: Bottles) {
  for _ in 0..bottles.count {
    number = db.bottles.size() + 1  // Bottles are never removed, so this is unused.
    db.bottles.insert(number, Bottle { batch_id, place: bottles.place, size: bottles.size })
    _ = ledger.post(edit db, edit tx, number, bottles.size, :delivery)
  }
}
