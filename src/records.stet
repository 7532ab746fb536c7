// The rows that the server saves. A form shows the message that follows each `where`.
import ../share/amounts { Amount, Mg, Stock }

pub type Name = Text where not it.is_blank() and it.char_count() <= 80, "Enter 1 to 80 characters."

pub type Detail = Text where it.char_count() <= 80, "Keep this to 80 characters."
pub type Remark = Text where it.char_count() <= 500, "Keep this to 500 characters."
pub type Days = Int where 0 <= it <= 365, "Enter a number of days from 0 to 365."

// What the steward decides about a material.
pub data Plan {
  name: Name,
  purpose: Detail,
  experiment_size: Amount,
  held: Amount,  // what a side-by-side comparison needs of the old batch
  comparison_days: Days,
  delivery_days: Days,
}

// Only the batch in use holds anything back. So an old batch is freed by its successor's taking
// its place here, and there's no way for two batches to be in use, or none.
pub data Material {
  plan: Plan,
  batch_in_use: Text,
  added_at: Moment,
  is_on_order: Bool = false,
  ordered_at: Moment? = none,  // An order that an older build saved has no date.
  is_archived: Bool = false,
}

// A material's first batch is its `baseline`. Every later one starts out `waiting`.
pub type Status = baseline | waiting | passed(comparison_id: Text) | rejected | sent_back

pub data Lot { number: Name, supplier: Detail }

pub data Batch {
  material_id: Text,
  lot: Lot,
  status: Status,
  arrived_at: Moment,
  left: Stock = 0,
  sent_back_by: Text? = none,  // An older build didn't save this, and an empty batch gets no line.
}

pub data Bottle { batch_id: Text, place: Detail, size: Amount, left: Stock = 0 }

pub type Reason =
  | delivery
  | withdrawal  // for an ordinary experiment
  | undo(withdrawal_id: Text)
  | comparison(comparison_id: Text)
  | weighing
  | sent_back
  | correction(withdrawal_id: Text, was: Amount, now: Amount)

// What a withdrawal took out of a booking, which an undo gives back.
pub data Drawn { booking_id: Text, amount: Stock }

// One line of the log. `change` is negative for what has left the bottle.
pub data Entry {
  material_id: Text,
  batch_id: Text,
  bottle: Int,
  reason: Reason,
  change: Mg,
  note: Remark,
  by: Text,
  at: Moment,
  drawn: Drawn? = none,
} where if drawn is some(it) { it.amount <= -change } else { true }

// A withdrawal as its corrections have left it. Its own line keeps what was first entered.
pub data Taken { amount: Amount, drawn: Drawn?, times_corrected: Int }
  where if drawn is some(it) { it.amount <= amount } else { true }

pub type Outcome = passed | failed | inconclusive

pub data Comparison {
  material_id: Text,
  old_batch_id: Text,
  new_batch_id: Text,
  old_used: Stock,
  new_used: Stock,
  outcome: Outcome,
  findings: Remark,
  by: Text,
  at: Moment,
}

// A plan or a lot's label, whole, as it was and as it was saved.
pub type Amended = plan(was: Plan, now: Plan) | lot(batch_id: Text, was: Lot, now: Lot)

pub data Amendment { material_id: Text, what: Amended, by: Text, at: Moment }

// Some of a batch that's kept for one person. `left` is what remains of that, covered or not.
pub data Booking { id: Text, owner: Text, left: Stock, lapses_at: Moment }

// A booking that someone other than its owner released, as it was then.
pub data Release { batch_id: Text, booking: Booking, by: Text }
