// A drawing of the days ahead. The upper bar is how long the experiments last, and the lower ones
// are the delivery and the comparison, as late as they can be left unless the order has been
// placed. Any overhang is a stoppage.
import ../../src/forecast { Schedule }
import ../../src/inventory { ShownMaterial }
import ./advice
import ./deadlines

// `span` is how many days the full width stands for.
pub view Timeline(material: ShownMaterial, dates: Schedule, span: Int) {
  live start = deadlines.comparison_start(material, dates)
  live plan = material.plan

  <div class="timeline" aria-hidden="true">
    <Bar kind="supply" from={0} days={dates.runs_out_in} span={span}/>
    if material.next_step is :order {
      <Bar
        kind="delivery"
        from={@start - @plan.delivery_days}
        days={@plan.delivery_days}
        span={span}
      />
    } else if deadlines.order_due_in(material) is not none {
      <Bar kind="delivery" from={0} days={deadlines.replacement_in(material)} span={span}/>
    }
    <Bar kind="comparison" from={@start} days={@plan.comparison_days} span={span}/>
  </div>
}

view Bar(kind: Literal, from: Int, days: Int, span: Int) {
  <div
    class="bar {kind}"
    style.inset-inline-start="{percent(from, span)}%"
    style.width="{percent(days, span)}%"
  ></div>
}

fn percent(days: Int, span: Int) -> F64 { (F64(days) * 1000.0 / F64(span)).round() / 10.0 }

pub view Axis(as_of: Moment, span: Int) {
  <div class="axis" aria-hidden="true">
    <span>"Today"</span>
    for quarter in 1..4 { <span>{advice.day(as_of, span * quarter / 4)}</span> }
  </div>
}

pub view Legend() {
  <p class="legend">
    <span class="key free">"Experiments last"</span>
    <span class="key locked">"Delivery"</span>
    <span class="key held">"Comparison"</span>
  </p>
}
