// The one way in which an amount changes: by a line in the log.
import server/backend { Tx }
import ../share/amounts { Mg }
import ./records { Batch, Drawn, Entry, Reason, Remark, Taken }
import ./state { State }

// Adds `change` to a bottle and its batch, and returns the new line's id. The caller has checked
// that the bottle exists and has enough.
pub fn post(
  edit db: State,
  edit tx: Tx,
  number: Int,
  change: Mg,
  reason: Reason,
  note: Remark = "",
  drawn: Drawn? = none,
) -> Text {
  var bottle = db.bottles.get(number) else panic("the caller has found the bottle")
  var batch = db.batches.get(bottle.batch_id) else panic("a bottle's batch exists")
  entry = Entry {
    material_id: batch.material_id,
    batch_id: bottle.batch_id,
    bottle: number,
    reason,
    change,
    note,
    by: tx.user_id,
    at: tx.now,
    drawn,
  }

  bottle.left += change
  batch.left += change
  db.batches.put(entry.batch_id, batch)
  db.bottles.put(number, bottle)

  id = tx.new_id()
  db.log.insert(id, entry)
  id
}

// The withdrawal whose line this is, as it stands now.
pub fn taken(db: State, id: Str, line: Entry) -> Taken {
  db.corrected.get(id) else Taken { amount: -line.change, drawn: line.drawn, times_corrected: 0 }
}

pub fn is_undone(db: State, id: Str) -> Bool { db.log.find(it => it.undone, id) is not none }

pub fn is_weighed_since(db: State, number: Int, id: Str) -> Bool {
  db.log.all_with_key(it => it.weighed, number).after(id).count() > 0
}

// What a loop of `post` leaves alone: all of each batch but its amount.
pub spec fn keeps_batches(before: State, after: State) -> Bool {
  every id: Text {
    match (before.batches.row(id), after.batches.row(id)) {
      (some(was), some(now)) => Batch { ..was, left: now.left } == now
      (none, none) => true
      else => false
    }
  }
}
