// What a steward does to a material.
import calls { Edit, Seen }
import unicode
import server/backend { Staff, Tx }
import ./access
import ./amendments
import ./deliveries { Bottles }
import ./inventory { Stocking }
import ./records { Batch, Lot, Material, Plan }
import ./state { State }

// The first batch has nothing to be compared with, so it's in use at once. Returns the material's
// id.
export mutation add(
  _: Staff,
  edit db: State,
  edit tx: Tx,
  plan: Plan,
  lot: Lot,
  bottles: Bottles,
) -> Text {
  claim if succeeds { deliveries.is_new_batch(old db, db, result, lot, bottles) }

  (id, batch_id) = (tx.new_id(), tx.new_id())
  check_name(db, id, plan.name)
  db.materials.insert(id, Material { plan, batch_in_use: batch_id, added_at: tx.now })
  db.batches.insert(batch_id, Batch { material_id: id, lot, status: :baseline, arrived_at: tx.now })
  deliveries.shelve(edit db, edit tx, batch_id, bottles)
  id
}

export mutation change_plan(
  _: Staff,
  edit db: State,
  edit tx: Tx,
  id: Text,
  change: Edit<Plan>,
) -> Plan {
  saved = access.material(db, id)
  plan = change.over(saved.plan)
  check_name(db, id, plan.name)
  if plan != saved.plan {
    amendments.record(edit db, edit tx, id, :plan(saved.plan, plan))
  }

  db.materials.put(id, Material { ..saved, plan })
  plan
}

// This quiets the reminder to order, until a delivery closes the order.
export mutation set_ordered(
  _: Staff,
  edit db: State,
  edit tx: Tx,
  seen: Seen<Stocking>,
  is_on_order: Bool,
) {
  id = seen.value.material_id
  saved = access.material(db, id)
  seen.check_unchanged(inventory.stocking(db, id))
  if is_on_order == saved.is_on_order { return }  // so that an open order keeps its date
  ordered_at: Moment? = if is_on_order { tx.now } else { none }
  db.materials.put(id, Material { ..saved, is_on_order, ordered_at })
}

// This only puts a material out of sight. What's held stays held.
export mutation set_archived(_: Staff, edit db: State, id: Text, is_archived: Bool) {
  db.materials.put(id, Material { ..access.material(db, id), is_archived })
}

fn check_name(db: State, id: Str, name: Str) {
  (other_id, other) = db.materials.find(it => it.name, unicode.name_key(name)) else return
  if other_id != id {
    fail calls.invalid("The lab already has {other.plan.name}.", field: "name")
  }
}
