// The comparisons that are coming, most pressing first, and those that have been run.
import ../../src/comparisons
import ../../src/inventory { ShownMaterial }
import ../../src/shelf
import ./advice
import ./comparison_table { ComparisonTable }
import ./deadlines
import ./layout { Shell }
import ./timeline { Axis, Legend, Timeline }
import ./words { experiments }

const twelve_weeks = 84

view ComparisonsScreen() at "/comparisons" in Shell {
  live materials = await Server.shelf.list()
  live past = await Server.comparisons.history(none)
  live coming = @materials
    .filter(it => not it.is_archived)
    .sorted_by(it => deadlines.due_in(it) else Int.max_value())

  <title>"Comparisons"</title>
  <header>
    <hgroup>
      <h1>"Comparisons"</h1>
      <p>"The next twelve weeks at the current pace, with the most pressing first."</p>
    </hgroup>
    <Legend/>
  </header>
  if @coming.first() is some(first) {
    <div class="card">
      <div class="lane"><span></span><Axis as_of={first.as_of} span={twelve_weeks}/></div>
      for material in @coming { <Lane material={material}/> }
    </div>
  } else {
    <p class="empty">"Each material on the shelf will get a line here."</p>
  }
  <section class="stack">
    <h2>"Past comparisons"</h2>
    <ComparisonTable past={@past}/>
  </section>
}

view Lane(material: ShownMaterial) {
  <div class="lane">
    <div class="about">
      <div class="two-lines">
        <a href="/materials/{material.id}">{material.plan.name}</a>
        <small>"{experiments(material.experiments_left)} left"</small>
      </div>
      <advice.NextDates material={material}/>
    </div>
    if material.schedule is some(dates) {
      <Timeline material={material} dates={dates} span={twelve_weeks}/>
    }
  </div>
}
