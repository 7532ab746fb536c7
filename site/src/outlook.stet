// When a material's comparison must be run, and the use that this was worked out from.
import calls
import locale
import ../../src/forecast { Schedule }
import ../../src/inventory { ShownMaterial }
import ../../src/materials
import ./advice
import ./deadlines
import ./timeline { Axis, Legend, Timeline }
import ./words { days, mg }

pub view Outlook(material: ShownMaterial, is_steward: Bool) {
  <div class="columns">
    <div class="card stack wide outlook">
      <header class="row">
        <hgroup>
          <h2 class="status {deadlines.urgency(material).tone}">
            {advice.comparison_date(material)}
          </h2>
          <p>{advice.replacement(material)}</p>
        </hgroup>
        if is_steward and material.next_step is not :compare { <OrderButton material={material}/> }
      </header>
      if material.schedule is some(dates) {
        <DaysAhead material={material} dates={dates}/>
      } else {
        <p class="muted">
          "There's no date for now. Compare a new batch before the experiments run out, and allow {days(material.plan.delivery_days)} for its delivery and {days(material.plan.comparison_days)} for the comparison."
        </p>
      }
    </div>
    <DailyUse material={material}/>
  </div>
}

view OrderButton(material: ShownMaterial) {
  live decision = calls.deciding_on(material.stocking)
  live is_on_order = material.next_step is :await_delivery

  <button
    class="end"
    on.click={await Server.materials.set_ordered(@decision.seen, not @is_on_order)}
  >
    if @is_on_order { "Mark as not ordered" } else { "Mark as ordered" }
  </button>
}

view DaysAhead(material: ShownMaterial, dates: Schedule) {
  live ends_in = deadlines.comparison_start(material, dates) + material.plan.comparison_days
  live stoppage = deadlines.stoppage(material, dates)

  // A multiple of 28 days makes each quarter of the axis a whole number of weeks.
  live span = (@ends_in / 28 + 1) * 28

  <p class="forecast">
    if material.experiments_left == 0 {
      "Too little is free for another experiment."
    } else {
      "At this pace the experiments run out around {advice.day(material.as_of, dates.runs_out_in)}."
    }
    if @stoppage > 0 {
      " "
      <span class="danger">
        "Expect at least {days(@stoppage)} without any."
        if material.booked > 0 { " That's for unbooked work." }
      </span>
    }
  </p>
  <div>
    <Timeline material={material} dates={dates} span={@span}/>
    <Axis as_of={material.as_of} span={@span}/>
  </div>
  <Legend/>
}

view DailyUse(material: ShownMaterial) {
  live most = max(1, material.daily_use.map(it => it.units).max() else 0)
  live pace = material.pace
  live weekly = (@pace.used * 7).div(@pace.days, :half_up)

  <div class="card stack usage">
    <hgroup>
      <h2>"{locale.number(@weekly, max_decimals: 1)} mg a week"</h2>
      if @pace.left_out == 0 {
        <p>"Experiments took {mg(@pace.used)} in the last {days(@pace.days)}."</p>
      } else {
        <p>
          "Experiments took {mg(@pace.used)} in {days(@pace.days)}. That leaves out {days(@pace.left_out)} with too little for an experiment."
        </p>
      }
    </hgroup>
    <div class="days" role="img" aria-label="Use on each of the last 28 days">
      for i, used in material.daily_use key i {
        <div title={mg(used)} style.height="{used.units * 100 / @most}%"></div>
      }
    </div>
    <div class="ends"><span>"4 weeks ago"</span><span>"Now"</span></div>
  </div>
}
