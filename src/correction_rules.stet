// What NOTES.md says of corrections. Like rules.stet, this calls none of the code that it judges.
// Amounts are in hundredths of a milligram.
import ./records { Drawn, Entry }
import ./state { State }

// A withdrawal's latest amount.
pub fn amount_of(db: State, withdrawal_id: Str) -> i128 {
  if db.corrected.get(withdrawal_id) is some(taken) { return taken.amount.units }
  -i128(db.log.get(withdrawal_id)?.change.units else 0)
}

pub fn times_corrected(db: State, withdrawal_id: Str) -> Int {
  db.corrected.get(withdrawal_id)?.times_corrected else 0
}

// How much of a withdrawal is still out of this booking.
pub fn out_of(db: State, withdrawal_id: Str, booking_id: Str) -> Int {
  drawn = drawn_by(db, withdrawal_id) else return 0
  if drawn.booking_id == booking_id { drawn.amount.units } else { 0 }
}

fn drawn_by(db: State, withdrawal_id: Str) -> Drawn? {
  if db.corrected.get(withdrawal_id) is some(taken) { return taken.drawn }
  (try db.log.get(withdrawal_id)).drawn
}

// A bottle has the sum of its lines, so this keeps it at what the latest amount would have left.
pub fn corrections_match_their_lines(before: State, after: State) -> Bool {
  after.corrected.all_changes(before.corrected, (id, _, changed) => {
    taken = changed else return false
    difference = amount_of(before, id) - taken.amount.units
    difference != 0
      and after.log.total_change(before.log, entry => corrected_by(entry, id)) == difference
      and i128(taken.times_corrected) == i128(times_corrected(before, id)) + 1
  })
    and after.log.all_changes(before.log, (_, _, changed) => {
      entry = changed else return true
      :correction(id, was, now) = entry.reason else return true
      was.units == amount_of(before, id) and now.units == amount_of(after, id)
    })
}

fn corrected_by(entry: Entry, withdrawal_id: Str) -> Int {
  if entry.reason is :correction(id, _, _) and id == withdrawal_id { entry.change.units } else { 0 }
}

// An undo or a weighing has already put the bottle right.
pub fn corrects_only_what_stands(before: State, after: State) -> Bool {
  after.log.all_changes(before.log, (_, _, changed) => {
    entry = changed else return true
    :correction(id, _, _) = entry.reason else return true
    after.log.count_by(it => it.undone, id) == 0
      and before.log.all_with_key(it => it.weighed, entry.bottle).after(id).count() == 0
  })
}
