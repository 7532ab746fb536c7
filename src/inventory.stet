// A material as the page shows it, with its batches and their bottles.
import ../share/amounts { Amount, Stock }
import ../share/holding { Standing }
import ./forecast { Pace, Schedule }
import ./records { Batch, Bottle, Detail, Lot, Material, Plan }
import ./state { State }
import ./usage

// `free` is the most that an experiment may take from this bottle.
pub data ShownBottle { key number: Int, place: Detail, size: Amount, left: Stock, free: Stock }

pub data ShownBatch {
  key id: Text,
  lot: Lot,
  standing: Standing,
  arrived_at: Moment,
  left: Stock,
  free: Stock,
  held: Stock,
  bottles: List<ShownBottle>,
}

// What the lab has to do next to replace the batch in use.
pub type Step = order | await_delivery | compare

// What a steward saw when they said that a replacement is on order. Any delivery changes it.
pub data Stocking { material_id: Text, bottles_received: Int }

pub data ShownMaterial {
  key id: Text,
  plan: Plan,
  is_archived: Bool,
  in_use: ShownBatch,
  others: List<ShownBatch>,  // oldest first
  free: Stock,
  experiments_left: Int,
  daily_use: List<Stock>,
  pace: Pace,
  schedule: Schedule?,
  as_of: Moment,  // what the schedule's days count from
  next_step: Step,
  stocking: Stocking,
}

pub fn standing(material: Material, batch_id: Str, batch: Batch) -> Standing {
  match batch.status {
    :baseline | :passed(_) => if material.batch_in_use == batch_id { :in_use } else { :freed }
    :waiting => :waiting
    :rejected => :rejected
    :sent_back => :sent_back
  }
}

pub fn describe(db: State, id: Str, material: Material, now: Moment) -> ShownMaterial {
  batches = db.batches
    .all_with_key(it => it.material, id)
    .map(row => describe_batch(db, material, row.key(), row.value()))
  experiments_left =
    batches.sum(it => holding.whole_experiments(it.free, material.plan.experiment_size))
  daily_use = usage.daily(db, id, now)
  pace = usage.pace(daily_use, material.added_at, now)

  ShownMaterial {
    id,
    plan: material.plan,
    is_archived: material.is_archived,
    in_use: batches.first_where(it => it.standing is :in_use) else panic("one is always in use"),
    others: batches.filter(it => it.standing is not :in_use),
    free: batches.sum(it => it.free),
    experiments_left,
    daily_use,
    pace,
    schedule: forecast.schedule(material.plan, experiments_left, pace),
    as_of: now,
    next_step: next_step(batches.any(it => it.standing is :waiting), material.is_on_order),
    stocking: stocking(db, id),
  }
}

table next_step(has_waiting_batch: Bool, is_on_order: Bool) -> Step {
  true  | _     => :compare
  false | true  => :await_delivery
  false | false => :order
}

pub fn stocking(db: State, material_id: Str) -> Stocking {
  batch_ids = db.batches.all_with_key(it => it.material, material_id).keys()
  Stocking {
    material_id,
    bottles_received: batch_ids.sum(id => db.bottles.count_by(it => it.batch, id)),
  }
}

fn describe_batch(db: State, material: Material, id: Str, batch: Batch) -> ShownBatch {
  stands = standing(material, id, batch)
  free = holding.free_part(stands, batch.left, material.plan.held)
  bottles = db.bottles.all_with_key(it => it.batch, id).map(row => {
    Bottle { place, size, left, .. } = row.value()
    ShownBottle { number: row.key(), place, size, left, free: min(left, free) }
  })

  ShownBatch {
    id,
    lot: batch.lot,
    standing: stands,
    arrived_at: batch.arrived_at,
    left: batch.left,
    free,
    held: holding.held_part(stands, batch.left, material.plan.held),
    bottles,
  }
}
