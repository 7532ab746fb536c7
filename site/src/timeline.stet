// A drawing of the days ahead. The upper bar is how long the experiments last, and the lower ones
// are the delivery and the comparison, as late as they can be left unless the order has been
// placed. Any overhang is a stoppage.
import ../../src/forecast { Schedule }
import ../../src/inventory { ShownMaterial, Step }
import ../../src/records { Days }
import ./advice

// The day on which the comparison starts, which is after its date if that can no longer be met.
pub fn comparison_start(material: ShownMaterial, dates: Schedule) -> Int {
  earliest =
    days_to_wait(material.next_step, material.plan.delivery_days, advice.order_age(material))
  max(dates.compare_in, earliest)
}

// The days without experiments that the lab is warned of, if it's more than 0.
pub fn stoppage(material: ShownMaterial, dates: Schedule) -> Int {
  comparison_start(material, dates) + material.plan.comparison_days - dates.runs_out_in
}

// How soon a replacement can be in the lab. `order_age` is the days since one was ordered, if
// known.
pub fn days_to_wait(step: Step, delivery_days: Days, order_age: Int?) -> Int {
  // A batch comes no sooner for having been marked as ordered today.
  claim if step is :order or (step is :await_delivery and order_age == 0) {
    result == delivery_days
  }

  // It's expected on its date, or today if that has passed.
  claim if step is :await_delivery and order_age is some(age) {
    age + result == max(delivery_days, age)
  }

  match (step, order_age) {
    (:order, _) => delivery_days
    (:await_delivery, some(age)) => max(0, delivery_days - age)
    (:await_delivery, none) | (:compare, _) => 0
  }
}

// `span` is how many days the full width stands for.
pub view Timeline(material: ShownMaterial, dates: Schedule, span: Int) {
  live start = comparison_start(material, dates)
  live plan = material.plan

  <div class="timeline" aria-hidden="true">
    <Bar kind="supply" from={0} days={dates.runs_out_in} span={span}/>
    if material.next_step is :order {
      <Bar
        kind="delivery"
        from={@start - @plan.delivery_days}
        days={@plan.delivery_days}
        span={span}
      />
    } else if advice.order_due_in(material) is some(days) {
      <Bar kind="delivery" from={0} days={max(0, days)} span={span}/>
    }
    <Bar kind="comparison" from={@start} days={@plan.comparison_days} span={span}/>
  </div>
}

view Bar(kind: Literal, from: Int, days: Int, span: Int) {
  <div
    class="bar {kind}"
    style.inset-inline-start="{percent(from, span)}%"
    style.width="{percent(days, span)}%"
  ></div>
}

fn percent(days: Int, span: Int) -> F64 { (F64(days) * 1000.0 / F64(span)).round() / 10.0 }

pub view Axis(as_of: Moment, span: Int) {
  <div class="axis" aria-hidden="true">
    <span>"Today"</span>
    for quarter in 1..4 { <span>{advice.day(as_of, span * quarter / 4)}</span> }
  </div>
}

pub view Legend() {
  <p class="legend">
    <span class="key free">"Experiments last"</span>
    <span class="key locked">"Delivery"</span>
    <span class="key held">"Comparison"</span>
  </p>
}
