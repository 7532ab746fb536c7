// A material as the page shows it, with its batches and their bottles.
import ../share/amounts { Amount, Stock }
import ../share/holding { Standing }
import ./account
import ./booking_rules
import ./covering
import ./forecast { Pace, Schedule }
import ./records { Batch, Bottle, Detail, Lot, Material, Plan }
import ./state { State }
import ./usage

// `free` is the most that someone with no booking may take from this bottle.
pub data ShownBottle { key number: Int, place: Detail, size: Amount, left: Stock, free: Stock }

pub data ShownBatch {
  key id: Text,
  lot: Lot,
  standing: Standing,
  arrived_at: Moment,
  left: Stock,
  free: Stock,
  booked: Stock,  // what its bookings cover
  held: Stock,
  bottles: List<ShownBottle>,
  times_compared: Int,  // as the new batch
  decided_by: Text?,    // the name of whoever passed it, failed it or sent it back
}

// What the lab has to do next to replace the batch in use.
pub type Step = order | await_delivery | compare

// What a steward saw when they said that a replacement is on order. Any delivery changes it.
pub data Stocking { material_id: Text, bottles_received: Int }

pub data ShownMaterial {
  key id: Text,
  plan: Plan,
  is_archived: Bool,
  in_use: ShownBatch,
  others: List<ShownBatch>,  // oldest first
  free: Stock,
  booked: Stock,
  experiments_left: Int,
  daily_use: List<Stock>,
  pace: Pace,
  schedule: Schedule?,
  as_of: Moment,  // what the schedule's days count from
  next_step: Step,
  ordered_at: Moment?,
  stocking: Stocking,
}

pub fn standing(material: Material, batch_id: Str, batch: Batch) -> Standing {
  match batch.status {
    :baseline | :passed(_) => if material.batch_in_use == batch_id { :in_use } else { :freed }
    :waiting => :waiting
    :rejected => :rejected
    :sent_back => :sent_back
  }
}

pub fn usable(material: Material, batch_id: Str, batch: Batch) -> Stock {
  holding.usable_part(standing(material, batch_id, batch), batch.left, material.plan.held)
}

pub fn describe(db: State, id: Str, material: Material, now: Moment) -> ShownMaterial {
  spec size = material.plan.experiment_size.units

  // Every batch of the material is shown, as it's saved.
  claim result.in_use.id == material.batch_in_use and is_true_to(db, material, result.in_use, now)
  claim every it in result.others { is_true_to(db, material, it, now) }
  claim result.others.size + 1 == db.batches.rows_with(it => it.material, id).size()

  // The totals are those of the batches that are shown, and an experiment never mixes two.
  claim result.free.units == result.in_use.free.units + result.others.sum(it => it.free.units)
  claim result.booked.units == result.in_use.booked.units + result.others.sum(it => it.booked.units)
  claim result.experiments_left
    == result.in_use.free.units / size + result.others.sum(it => it.free.units / size)

  // The lab is reminded to order unless it has ordered, or has a lot that it could go on with.
  claim (result.next_step is :compare)
    == result.others.any(it => could_supply_an_experiment(db, material, it.id))
  claim if result.next_step is not :compare {
    (result.next_step is :order) == not material.is_on_order
  }

  claim result.ordered_at == material.ordered_at

  batches = describe_batches(db, id, material, now)
  in_use = batches.first_where(it => it.standing is :in_use) else panic("one is always in use")

  // Just one batch is in use, so each total splits into that one's and the others'.
  prove batches.filter(it => it.standing is :in_use) == [in_use]
  proof filter_sum(batches, it => it.standing is :in_use, it => it.free.units)
  proof filter_sum(batches, it => it.standing is :in_use, it => it.booked.units)
  proof filter_sum(batches, it => it.standing is :in_use, it => it.free.units / size)

  experiments_left =
    batches.sum(it => holding.whole_experiments(it.free, material.plan.experiment_size))
  prove experiments_left == batches.sum(it => it.free.units / size)
  others = batches.filter(it => it.standing is not :in_use)
  days = usage.recent_days(db, id, material, now)
  pace = usage.pace(days, now - material.added_at)

  ShownMaterial {
    id,
    plan: material.plan,
    is_archived: material.is_archived,
    in_use,
    others,
    free: batches.sum(it => it.free),
    booked: batches.sum(it => it.booked),
    experiments_left,
    daily_use: usage.daily(days),
    pace,
    schedule: forecast.schedule(material.plan, experiments_left, pace),
    as_of: now,
    next_step: next_step(any_replacement(material.plan, others), material.is_on_order),
    ordered_at: material.ordered_at,
    stocking: stocking(db, id),
  }
}

fn any_replacement(plan: Plan, batches: [ShownBatch]) -> Bool {
  batches.any(it => holding.is_replacement(it.standing, it.left, plan.held, plan.experiment_size))
}

table next_step(has_replacement: Bool, is_on_order: Bool) -> Step {
  true  | _     => :compare
  false | true  => :await_delivery
  false | false => :order
}

pub fn stocking(db: State, material_id: Str) -> Stocking {
  batch_ids = db.batches.all_with_key(it => it.material, material_id).keys()
  Stocking {
    material_id,
    bottles_received: batch_ids.sum(id => db.bottles.count_by(it => it.batch, id)),
  }
}

fn describe_batches(
  db: State,
  material_id: Str,
  material: Material,
  now: Moment,
) -> List<ShownBatch> {
  // It has each of the material's batches once, and no others.
  claim every key: Text {
    (db.batches.row(key)?.material_id == material_id) == result.any(it => it.id == key)
  }

  claim every i in 0..result.size {
    every j in 0..i { result[i].id != result[j].id }
  }

  claim result.size == db.batches.rows_with(it => it.material, material_id).size()
  claim every it in result { is_true_to(db, material, it, now) }

  rows = db.batches.all_with_key(it => it.material, material_id).to_list()
  rows.map(((id, batch)) => describe_batch(db, material, id, batch, now))
}

fn describe_batch(db: State, material: Material, id: Str, batch: Batch, now: Moment) -> ShownBatch {
  proved require db.batches.row(id) == batch
  claim result.id == id and is_true_to(db, material, result, now)

  stands = standing(material, id, batch)
  unheld = usable(material, id, batch)
  free = covering.free(unheld, covering.active(db.bookings, id, now))
  bottles = db.bottles.all_with_key(it => it.batch, id).map(row => {
    Bottle { place, size, left, .. } = row.value()
    ShownBottle { number: row.key(), place, size, left, free: min(left, free) }
  })

  ShownBatch {
    id,
    lot: batch.lot,
    standing: stands,
    arrived_at: batch.arrived_at,
    left: batch.left,
    free,
    booked: unheld - free,
    held: holding.held_part(stands, batch.left, material.plan.held),
    bottles,
    times_compared: db.comparisons.count_by(it => it.new_batch, id),
    decided_by: decider(db, id, batch).map(user_id => account.name_of(db, user_id)),
  }
}

fn decider(db: State, id: Str, batch: Batch) -> Text? {
  match batch.status {
    :baseline | :waiting => none
    :passed(_) | :rejected =>
      db.comparisons.all_with_key(it => it.new_batch, id).values().last()?.by
    :sent_back => batch.sent_back_by
  }
}

// Whether a batch is waiting, and would have an experiment free after a pass that used the held
// amount of it.
spec fn could_supply_an_experiment(db: State, material: Material, batch_id: Str) -> Bool {
  batch = db.batches.row(batch_id) else return false
  after_pass = batch.left.units - material.plan.held.units
  batch.status is :waiting
    and after_pass - material.plan.held.units >= material.plan.experiment_size.units
}

// Whether a batch is shown as the saved rows have it. This calls none of the code that it checks.
pub spec fn is_true_to(db: State, material: Material, shown: ShownBatch, now: Moment) -> Bool {
  batch = db.batches.row(shown.id) else return false
  is_approved = batch.status is :baseline | :passed(_)
  is_in_use = is_approved and shown.id == material.batch_in_use
  held = if is_in_use { min(batch.left.units, material.plan.held.units) } else { 0 }
  unheld = if is_approved { batch.left.units - held } else { 0 }
  booked = min(unheld, booking_rules.active(db, shown.id, now).sum(it => it.left.units))
  shown.left == batch.left
    and (shown.standing is :in_use) == is_in_use
    and (shown.standing is :waiting) == (batch.status is :waiting)
    and shown.held.units == held
    and shown.booked.units == booked
    and shown.free.units == unheld - booked
    and every it in shown.bottles {
      db.bottles.row(it.number) is some(bottle)
        and bottle.batch_id == shown.id
        and it.place == bottle.place
        and it.size == bottle.size
        and it.left == bottle.left
        and it.free == min(bottle.left, shown.free)
    }
}
