// The rows that the server saves. A form shows the message that follows each `where`.
import ../share/amounts { Amount }

pub type Name = Text where not it.is_blank() and it.char_count() <= 80, "Enter 1 to 80 characters."

pub type Remark = Text where it.char_count() <= 500, "Keep this to 500 characters."
pub type Days = Int where 0 <= it <= 365, "Enter a number of days from 0 to 365."

// What the steward decides about a material.
pub data Plan {
  name: Name,
  purpose: Remark,
  experiment_size: Amount,
  held: Amount,  // what a side-by-side comparison needs of the old batch
  comparison_days: Days,
  delivery_days: Days,
}

pub data Material { plan: Plan, added_at: Moment }
