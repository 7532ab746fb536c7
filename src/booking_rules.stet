// What NOTES.md says of bookings. Like rules.stet, this calls none of the code that it judges.
// Amounts are in hundredths of a milligram.
import ./records { Booking }
import ./state { State }

pub fn standing(db: State, batch_id: Str, now: Moment) -> List<Booking> {
  saved = db.bookings.get(batch_id) else return []
  saved.filter(it => it.lapses_at > now)
}

// What an approved batch has beyond the held amount, which is negative if that's short.
fn unheld(db: State, batch_id: Str) -> Int {
  batch = db.batches.get(batch_id) else return 0
  material = db.materials.get(batch.material_id) else return 0
  if batch.status is not :baseline | :passed(_) { return 0 }
  batch.left.units - if material.batch_in_use == batch_id { material.plan.held.units } else { 0 }
}

fn total(bookings: [Booking]) -> Int { bookings.sum(it => it.left.units) }

pub fn free(db: State, batch_id: Str, now: Moment) -> Int {
  max(0, unheld(db, batch_id) - total(standing(db, batch_id, now)))
}

// What this person's booking of the batch covers, after the held amount and the older bookings.
pub fn cover(db: State, batch_id: Str, person_id: Str, now: Moment) -> Int {
  bookings = standing(db, batch_id, now)
  position = bookings.find_where(it => it.owner == person_id) else return 0
  max(0, min(bookings[position].left.units, unheld(db, batch_id) - total(bookings[..position])))
}
