// A material as the page shows it, with its batches and their bottles.
import ../share/amounts { Amount, Stock }
import ../share/holding { Standing }
import ./records { Batch, Bottle, Detail, Lot, Material, Plan }
import ./state { State }

// `free` is the most that an experiment may take from this bottle.
pub data ShownBottle { key number: Int, place: Detail, size: Amount, left: Stock, free: Stock }

pub data ShownBatch {
  key id: Text,
  lot: Lot,
  standing: Standing,
  arrived_at: Moment,
  left: Stock,
  free: Stock,
  held: Stock,
  bottles: List<ShownBottle>,
}

pub data ShownMaterial {
  key id: Text,
  plan: Plan,
  in_use: ShownBatch,
  others: List<ShownBatch>,  // oldest first
  free: Stock,
  experiments_left: Int,
}

pub fn standing(material: Material, batch_id: Str, batch: Batch) -> Standing {
  match batch.status {
    :baseline | :passed(_) => if material.batch_in_use == batch_id { :in_use } else { :freed }
    :waiting => :waiting
    :rejected => :rejected
    :sent_back => :sent_back
  }
}

pub fn describe(db: State, id: Str, material: Material) -> ShownMaterial {
  batches = db.batches
    .all_with_key(it => it.material, id)
    .map(row => describe_batch(db, material, row.key(), row.value()))

  ShownMaterial {
    id,
    plan: material.plan,
    in_use: batches.first_where(it => it.standing is :in_use) else panic("one is always in use"),
    others: batches.filter(it => it.standing is not :in_use),
    free: batches.sum(it => it.free),
    experiments_left: batches.sum(
      it => holding.whole_experiments(it.free, material.plan.experiment_size)
    ),
  }
}

fn describe_batch(db: State, material: Material, id: Str, batch: Batch) -> ShownBatch {
  stands = standing(material, id, batch)
  free = holding.free_part(stands, batch.left, material.plan.held)
  bottles = db.bottles.all_with_key(it => it.batch, id).map(row => {
    Bottle { place, size, left, .. } = row.value()
    ShownBottle { number: row.key(), place, size, left, free: min(left, free) }
  })

  ShownBatch {
    id,
    lot: batch.lot,
    standing: stands,
    arrived_at: batch.arrived_at,
    left: batch.left,
    free,
    held: holding.held_part(stands, batch.left, material.plan.held),
    bottles,
  }
}
