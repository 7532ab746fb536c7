// Who may see and do what. Only the lab's people have accounts, and they share one register, so
// anyone who is signed in may look up these rows. An export for stewards takes `Staff`.
import calls
import server/backend { User }
import server/private_rows { Private }
import ./ledger
import ./records { Batch, Booking, Bottle, Detail, Entry, Material }
import ./roles { Role }
import ./state { State }

pub fn material(db: State, id: Str) -> Material {
  db.materials.get(id) else fail calls.not_found("There's no such material.")
}

pub fn batch(db: State, id: Str) -> Batch {
  db.batches.get(id) else fail calls.not_found("There's no such batch.")
}

// A batch whose fate the steward has yet to decide.
pub fn waiting_batch(db: State, id: Str) -> Batch {
  found = batch(db, id)
  if found.status is not :waiting {
    fail calls.invalid("Lot {found.lot.number} is no longer waiting for a comparison.")
  }

  found
}

pub fn bottle(db: State, number: Int) -> Bottle {
  db.bottles.get(number) else fail calls.not_found("There's no bottle {number}.")
}

pub fn entry(db: State, id: Str) -> Entry {
  db.log.get(id) else fail calls.not_found("There's no such line in the log.")
}

// What a withdrawal or a booking was for, if the user may know.
pub fn private_detail(user: User, stored: Private<Detail>) -> Detail? {
  claim (result is not none) == (stored.owner == user.id or user.role >= Role.steward.rank())

  if not may_act_for(user, stored.owner) { return none }
  stored.read(private_rows.read_as(stored.owner))
}

// The ways to put a mistaken withdrawal right. The same people may use both, on the same lines.
pub table Remedy | wrong_kind: Str                       | wrong_person: Str {
  undo           | "Only a withdrawal can be undone."    | "Only a steward can undo someone else's withdrawal."
  correction     | "Only a withdrawal can be corrected." | "Only a steward can correct someone else's withdrawal."
}

// Returns why the user may not do that to this line, or none if they may. The log asks this too, so
// the page offers only what the server would allow.
pub fn refusal_of(remedy: Remedy, db: State, user: User, id: Str, line: Entry) -> Str? {
  if line.reason is not :withdrawal { return remedy.wrong_kind }
  if not may_act_for(user, line.by) { return remedy.wrong_person }
  if ledger.is_undone(db, id) { return "That withdrawal has already been undone." }
  if ledger.is_weighed_since(db, line.bottle, id) {
    return "The bottle has been weighed since, so its amount is already right."
  }

  none
}

// Even a steward can't change or renew someone else's booking.
pub fn may_change(user_id: Str, booking: Booking) -> Bool { user_id == booking.owner }

pub fn check_may_change(user_id: Str, booking: Booking) {
  if not may_change(user_id, booking) {
    fail calls.forbidden("Only its owner can change or renew a booking.")
  }
}

pub fn may_release(user: User, booking: Booking) -> Bool { may_act_for(user, booking.owner) }

fn may_act_for(user: User, person_id: Str) -> Bool {
  user.id == person_id or user.role >= Role.steward.rank()
}
