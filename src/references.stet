// How the rows have to refer to one another. `State.invariants` tests the rows that each change has
// touched, and all of them when a new release starts.
import ./state { State }

// What the tests below are for. It's proved that no change can make this false, even of a row that
// it doesn't touch.
pub spec fn are_sound(db: State) -> Bool { has_sound_materials(db) and has_sound_lines(db) }

spec fn has_sound_materials(db: State) -> Bool {
  every id: Text {
    if db.materials.row(id) is some(material) {
      db.batches.row(material.batch_in_use) is some(batch)
        and batch.material_id == id
        and batch.status is :baseline | :passed(_)
    }
  }
}

spec fn has_sound_lines(db: State) -> Bool {
  every id: Text {
    if db.log.row(id) is some(entry) {
      db.bottles.row(entry.bottle)?.batch_id == entry.batch_id
        and db.batches.row(entry.batch_id)?.material_id == entry.material_id
    }
  }
}

pub proof fn are_sound_at_first() { claim are_sound(State {}) }

pub fn uses_own_approved_batch(before: State, after: State) -> Bool {
  after.materials.all_changes(before.materials, (id, was, now) => {
    material = now else return true
    if was?.batch_in_use == material.batch_in_use { return true }
    batch = after.batches.get(material.batch_in_use) else return false
    batch.material_id == id and batch.status is :baseline | :passed(_)
  })
}

// The pace and a material's log go by a line's own `material_id`.
pub fn lines_name_their_material(before: State, after: State) -> Bool {
  after.log.all_changes(before.log, (_, _, changed) => {
    entry = changed else return true
    after.batches.get(entry.batch_id)?.material_id == entry.material_id
  })
}
