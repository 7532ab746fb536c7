// A material's schedule in words.
import locale
import ../../share/holding { is_replacement }
import ../../src/inventory { ShownMaterial }
import ./deadlines { due_in, order_due_in, readers_date, urgency }

pub view NextDates(material: ShownMaterial) {
  <div class="two-lines">
    <span class="status {urgency(material).tone}">{comparison_date(material)}</span>
    <small>{replacement(material)}</small>
  </div>
}

// The reader's date, this many days after the server worked out the schedule.
pub fn day(as_of: Moment, days: Int) -> Text {
  date = readers_date(as_of).plus_days(days) else panic("a schedule's dates are near")
  locale.date(date, if days.abs() > 180 { :medium } else { :month_and_day })
}

pub fn comparison_date(material: ShownMaterial) -> Text {
  dates = material.schedule
    else return if material.pace.used == 0 { "No recent use" } else { "Over a year's supply" }
  if dates.compare_in > 0 { return "Compare by {day(material.as_of, dates.compare_in)}" }
  if material.next_step is :compare { "Compare now" } else { "Comparison due now" }
}

// What stands between the lab and that comparison.
pub fn replacement(material: ShownMaterial) -> Text {
  match material.next_step {
    :compare => {
      plan = material.plan
      lots = material.others
        .filter(it => is_replacement(it.standing, it.left, plan.held, plan.experiment_size))
        .map(it => it.lot.number)
      if lots is [lot] { "Lot {lot} is waiting" } else { "{lots.size} lots are waiting" }
    }
    :await_delivery => match order_due_in(material) {
      some(days) if days < 0 => "The order due {day(material.as_of, days)} is overdue"
      some(days) => "A new batch is on order, due {day(material.as_of, days)}"
      none => "A new batch is on order"
    }
    :order => match due_in(material) {
      some(days) if days <= 0 => "Order a new batch now"
      some(days) => "Order a new batch by {day(material.as_of, days)}"
      none => "No new batch is on order"
    }
  }
}
