// How the rows have to refer to one another. `State.invariants` tests the rows that each change has
// touched, and all of them when a new release starts.
import ./state { State }

// What the tests below are for. It's proved that no change can make this false, even of a row that
// it doesn't touch.
pub spec fn are_sound(db: State) -> Bool {
  every id: Text {
    if db.materials.row(id) is some(material) {
      db.batches.row(material.batch_in_use) is some(batch)
        and batch.material_id == id
        and batch.status is :baseline | :passed(_)
    }
  }
}

pub proof fn are_sound_at_first() { claim are_sound(State {}) }

pub fn uses_own_approved_batch(before: State, after: State) -> Bool {
  after.materials.all_changes(before.materials, (id, was, now) => {
    material = now else return true
    if was?.batch_in_use == material.batch_in_use { return true }
    batch = after.batches.get(material.batch_in_use) else return false
    batch.material_id == id and batch.status is :baseline | :passed(_)
  })
}
