// A material's schedule in words.
import locale
import ../../share/holding { is_candidate }
import ../../src/inventory { ShownMaterial }

pub table Urgency | tone: Literal {
  now             | "danger"
  soon            | "warning"
  later           | "success"
  undated         | ""
}

pub view NextDates(material: ShownMaterial) {
  <div class="two-lines">
    <span class="status {urgency(material).tone}">{comparison_date(material)}</span>
    <small>{replacement(material)}</small>
  </div>
}

// The days until the lab has to take its next step.
pub fn due_in(material: ShownMaterial) -> Int? {
  dates = try material.schedule
  if material.next_step is :order { dates.order_in } else { dates.compare_in }
}

pub fn urgency(material: ShownMaterial) -> Urgency {
  days = due_in(material) else return :undated
  if days <= 0 { :now } else if days <= 14 { :soon } else { :later }
}

// The reader's date, this many days after the server worked out the schedule.
pub fn day(as_of: Moment, days: Int) -> Text {
  date = locale.local_date(as_of)?.plus_days(days) else panic("a schedule's dates are near")
  locale.date(date, if days > 180 { :medium } else { :month_and_day })
}

pub fn comparison_date(material: ShownMaterial) -> Text {
  dates = material.schedule
    else return if material.pace.used == 0 { "No recent use" } else { "Over a year's supply" }
  if dates.compare_in > 0 { return "Compare by {day(material.as_of, dates.compare_in)}" }
  if material.next_step is :compare { "Compare now" } else { "Comparison due now" }
}

// What stands between the lab and that comparison.
pub fn replacement(material: ShownMaterial) -> Text {
  match material.next_step {
    :compare => {
      lots =
        material.others.filter(it => is_candidate(it.standing, it.left)).map(it => it.lot.number)
      if lots is [lot] { "Lot {lot} is waiting" } else { "{lots.size} lots are waiting" }
    }
    :await_delivery => "A new batch is on order"
    :order => match due_in(material) {
      some(days) if days <= 0 => "Order a new batch now"
      some(days) => "Order a new batch by {day(material.as_of, days)}"
      none => "No new batch is on order"
    }
  }
}
