// Who may see and do what. Only the lab's people have accounts, and they share one register, so
// anyone who is signed in may look up these rows. An export for stewards takes `Staff`.
import calls
import ./records { Batch, Bottle, Material }
import ./state { State }

pub fn material(db: State, id: Str) -> Material {
  db.materials.get(id) else fail calls.not_found("There's no such material.")
}

pub fn batch(db: State, id: Str) -> Batch {
  db.batches.get(id) else fail calls.not_found("There's no such batch.")
}

// A batch whose fate the steward has yet to decide.
pub fn waiting_batch(db: State, id: Str) -> Batch {
  found = batch(db, id)
  if found.status is not :waiting {
    fail calls.invalid("Lot {found.lot.number} is no longer waiting for a comparison.")
  }

  found
}

pub fn bottle(db: State, number: Int) -> Bottle {
  db.bottles.get(number) else fail calls.not_found("There's no bottle {number}.")
}
