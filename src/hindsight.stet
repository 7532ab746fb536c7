// A material's plan and its approved batches, wound back to how they stood at an earlier time.
import ../share/amounts { Mg }
import ./records { Comparison, Entry, Material, Plan }
import ./state { State }

pub type Past {
  plan: Plan,
  batch_in_use: Text,
  approved: Map<Text, Mg>,  // what each of them has

  // These have yet to be wound back, and are oldest first.
  replaced_plans: List<(Moment, Plan)>,
  passes: List<Comparison>,
}

// It starts out as things stand now.
pub fn Past.new(db: State, material_id: Str, material: Material) -> Past {
  var approved = Map<Text, Mg>(), pass_ids = List<Text>()
  for (id, batch) in db.batches.all_with_key(it => it.material, material_id).to_list() {
    if batch.status is :baseline | :passed(_) { approved[id] = batch.left }
    if batch.status is :passed(comparison_id) { pass_ids.push(comparison_id) }
  }

  amendments = db.amendments.all_with_key(it => it.material, material_id).values()
  Past {
    plan: material.plan,
    batch_in_use: material.batch_in_use,
    approved,
    replaced_plans: amendments.filter_map(it => {
      if it.what is :plan(was, _) { some((it.at, was)) } else { none }
    }),
    passes: pass_ids.sorted().map(id => db.comparisons.get(id) else panic("a pass is recorded")),
  }
}

pub fn Past.wind_back_line(edit self, line: Entry) {
  if edit @approved.get(line.batch_id) is some(left) { left -= line.change }
}

// Winds back each change of plan and each pass that came after this moment.
pub fn Past.wind_back_decisions(edit self, moment: Moment) {
  while @replaced_plans.last() is some((at, plan)) and at > moment {
    @plan = plan
    _ = @replaced_plans.pop()
  }

  while @passes.last() is some(pass) and pass.at > moment {
    _ = @approved.swap_remove(pass.new_batch_id)
    @batch_in_use = pass.old_batch_id
    _ = @passes.pop()
  }
}

// Whether some batch has a whole experiment beyond what's held, booked or not.
pub fn Past.has_an_experiment(self) -> Bool {
  @approved.any((id, left) => {
    held: Mg = if id == @batch_in_use { @plan.held } else { 0 }
    left - held >= @plan.experiment_size
  })
}
