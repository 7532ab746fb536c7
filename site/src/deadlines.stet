// When a material's replacement can come, and how pressing that is. Each figure is a number of days
// from today. advice.stet puts them in words, and timeline.stet draws them.
import locale
import time
import ../../src/forecast { Schedule }
import ../../src/inventory { ShownMaterial, Step }
import ../../src/records { Days }

pub table Urgency | tone: Literal {
  now             | "danger"
  soon            | "warning"
  later           | "success"
  undated         | ""
}

pub fn urgency(material: ShownMaterial) -> Urgency {
  days = due_in(material) else return :undated
  if days <= 0 { :now } else if days <= 14 { :soon } else { :later }
}

// The days until the lab has to take its next step.
pub fn due_in(material: ShownMaterial) -> Int? {
  if order_due_in(material) is some(days) and days < 0 {
    return min(days, material.schedule?.compare_in else days)
  }

  dates = try material.schedule
  days = if material.next_step is :order { dates.order_in } else { dates.compare_in }

  // An order that will come too late leaves no time to spare, however far off the comparison is.
  if stoppage(material, dates) > 0 { min(days, 0) } else { days }
}

// The days without experiments that the lab is warned of, if it's more than 0.
pub fn stoppage(material: ShownMaterial, dates: Schedule) -> Int {
  comparison_start(material, dates) + material.plan.comparison_days - dates.runs_out_in
}

// The day on which the comparison starts, which is after its date if that can no longer be met.
pub fn comparison_start(material: ShownMaterial, dates: Schedule) -> Int {
  max(dates.compare_in, replacement_in(material))
}

// How soon a replacement can be in the lab.
pub fn replacement_in(material: ShownMaterial) -> Int {
  days_to_wait(material.next_step, material.plan.delivery_days, order_age(material))
}

// The days until the awaited order is due, if it has a date. It's negative once that has passed.
pub fn order_due_in(material: ShownMaterial) -> Int? {
  days_to_delivery(material.next_step, material.plan.delivery_days, order_age(material))
}

fn days_to_wait(step: Step, delivery_days: Days, order_age: Int?) -> Int {
  // A batch comes no sooner for having been marked as ordered today.
  claim if step is :order or (step is :await_delivery and order_age == 0) {
    result == delivery_days
  }

  // It's expected on its date, or today if that has passed.
  claim if step is :await_delivery and order_age is some(age) {
    age + result == max(delivery_days, age)
  }

  if step is :order { return delivery_days }

  // A lot that's waiting is here already, and an order with no date is expected in time.
  days = days_to_delivery(step, delivery_days, order_age) else return 0
  max(0, days)
}

fn days_to_delivery(step: Step, delivery_days: Days, order_age: Int?) -> Int? {
  if step is not :await_delivery { return none }
  delivery_days - try order_age
}

// The days since the order was marked, if that's known. This goes by the reader's calendar, so that
// an order's date doesn't move with the time of day.
fn order_age(material: ShownMaterial) -> Int? {
  ordered_at = try material.ordered_at
  readers_date(material.as_of).day_number() - readers_date(ordered_at).day_number()
}

pub fn readers_date(at: Moment) -> time.Date {
  locale.local_date(at) else panic("a browser knows its own time zone")
}
