// A material's schedule in words.
import locale
import time
import ../../share/holding { is_replacement }
import ../../src/inventory { ShownMaterial }
import ./timeline

pub table Urgency | tone: Literal {
  now             | "danger"
  soon            | "warning"
  later           | "success"
  undated         | ""
}

pub view NextDates(material: ShownMaterial) {
  <div class="two-lines">
    <span class="status {urgency(material).tone}">{comparison_date(material)}</span>
    <small>{replacement(material)}</small>
  </div>
}

// The days until the lab has to take its next step.
pub fn due_in(material: ShownMaterial) -> Int? {
  if order_due_in(material) is some(days) and days < 0 {
    return min(days, material.schedule?.compare_in else days)
  }

  dates = try material.schedule
  days = if material.next_step is :order { dates.order_in } else { dates.compare_in }

  // An order that will come too late leaves no time to spare, however far off the comparison is.
  if timeline.stoppage(material, dates) > 0 { min(days, 0) } else { days }
}

// The days until the awaited order is due, if it has a date. It's negative once that has passed.
pub fn order_due_in(material: ShownMaterial) -> Int? {
  if material.next_step is not :await_delivery { return none }
  material.plan.delivery_days - try order_age(material)
}

// This goes by the reader's calendar, so that an order's date doesn't move with the time of day.
pub fn order_age(material: ShownMaterial) -> Int? {
  ordered_at = try material.ordered_at
  readers_date(material.as_of).day_number() - readers_date(ordered_at).day_number()
}

fn readers_date(at: Moment) -> time.Date {
  locale.local_date(at) else panic("a browser knows its own time zone")
}

pub fn urgency(material: ShownMaterial) -> Urgency {
  days = due_in(material) else return :undated
  if days <= 0 { :now } else if days <= 14 { :soon } else { :later }
}

// The reader's date, this many days after the server worked out the schedule.
pub fn day(as_of: Moment, days: Int) -> Text {
  date = readers_date(as_of).plus_days(days) else panic("a schedule's dates are near")
  locale.date(date, if days.abs() > 180 { :medium } else { :month_and_day })
}

pub fn comparison_date(material: ShownMaterial) -> Text {
  dates = material.schedule
    else return if material.pace.used == 0 { "No recent use" } else { "Over a year's supply" }
  if dates.compare_in > 0 { return "Compare by {day(material.as_of, dates.compare_in)}" }
  if material.next_step is :compare { "Compare now" } else { "Comparison due now" }
}

// What stands between the lab and that comparison.
pub fn replacement(material: ShownMaterial) -> Text {
  match material.next_step {
    :compare => {
      plan = material.plan
      lots = material.others
        .filter(it => is_replacement(it.standing, it.left, plan.held, plan.experiment_size))
        .map(it => it.lot.number)
      if lots is [lot] { "Lot {lot} is waiting" } else { "{lots.size} lots are waiting" }
    }
    :await_delivery => match order_due_in(material) {
      some(days) if days < 0 => "The order due {day(material.as_of, days)} is overdue"
      some(days) => "A new batch is on order, due {day(material.as_of, days)}"
      none => "A new batch is on order"
    }
    :order => match due_in(material) {
      some(days) if days <= 0 => "Order a new batch now"
      some(days) => "Order a new batch by {day(material.as_of, days)}"
      none => "No new batch is on order"
    }
  }
}
