// The rules of NOTES.md, each as a test of one change to the State. `State.rules` applies them.
// They call none of the code that the mutations decide with, so a slip there can't excuse itself.
import server/saved_state { Tx }
import ./correction_rules
import ./records { Amended, Batch, Bottle, Comparison, Entry }
import ./state { State }

// A correction to a higher amount faces the same rules as a withdrawal.
fn takes_for_experiment(entry: Entry) -> Bool {
  entry.reason is :withdrawal or (entry.reason is :correction(_, _, _) and entry.change < 0)
}

pub fn spares_held_amount(before: State, after: State) -> Bool {
  after.log.all_changes(before.log, (_, _, changed) => {
    entry = changed else return true
    if not takes_for_experiment(entry) { return true }
    batch = after.batches.get(entry.batch_id) else return false
    material = after.materials.get(batch.material_id) else return false
    material.batch_in_use != entry.batch_id or batch.left >= material.plan.held
  })
}

pub fn uses_approved_batches(before: State, after: State) -> Bool {
  after.log.all_changes(before.log, (_, _, changed) => {
    entry = changed else return true
    not takes_for_experiment(entry)
      or (before.batches.get(entry.batch_id) is some(batch)
        and batch.status is :baseline | :passed(_))
  })
}

pub fn approves_by_comparison(before: State, after: State) -> Bool {
  after.batches.all_changes(before.batches, (id, old_batch, new_batch) => {
    batch = new_batch else return false
    previous = old_batch else return may_begin_as(before, after, id, batch)
    if batch.material_id != previous.material_id { return false }
    if batch.status == previous.status { return true }
    previous.status is :waiting
      and (batch.status is :rejected | :sent_back
        or has_replaced(before, after, id, batch.material_id))
  })
}

// The one batch that needs no comparison is the one that a new material starts out using.
fn may_begin_as(before: State, after: State, id: Str, batch: Batch) -> Bool {
  if batch.status is :waiting { return true }
  batch.status is :baseline
    and not before.materials.has(batch.material_id)
    and after.materials.get(batch.material_id)?.batch_in_use == id
}

pub fn frees_by_comparison(before: State, after: State) -> Bool {
  after.materials.all_changes(before.materials, (id, old_material, new_material) => {
    material = new_material else return false
    previous = old_material else return true
    material.batch_in_use == previous.batch_in_use
      or has_replaced(before, after, material.batch_in_use, id)
  })
}

// Whether this change records that the batch has passed against the one that was in use, and puts
// it in that one's place.
fn has_replaced(before: State, after: State, batch_id: Str, material_id: Str) -> Bool {
  batch = after.batches.get(batch_id) else return false
  :passed(comparison_id) = batch.status else return false
  comparison = after.comparisons.get(comparison_id) else return false
  not before.comparisons.has(comparison_id)
    and comparison.outcome is :passed
    and comparison.new_batch_id == batch_id
    and batch.material_id == material_id
    and before.materials.get(material_id)?.batch_in_use == comparison.old_batch_id
    and after.materials.get(material_id)?.batch_in_use == batch_id
}

// The forecast counts the delivery from this date, so an earlier one, or none, would hide a
// stoppage.
pub fn orders_keep_their_dates(before: State, after: State, tx: Tx) -> Bool {
  after.materials.all_changes(before.materials, (_, was, now) => {
    material = now else return true
    if not material.is_on_order { return true }
    if was is some(previous) and previous.is_on_order {
      material.ordered_at == previous.ordered_at
    } else {
      material.ordered_at == tx.now
    }
  })
}

// A lab whose new lot could supply no experiment still needs what it ordered. The held amount comes
// off twice: once for the lot's own comparison, and once for the next.
pub fn small_lots_leave_orders_open(before: State, after: State) -> Bool {
  after.log.all_changes(before.log, (_, _, changed) => {
    entry = changed else return true
    if entry.reason is not :delivery { return true }
    if before.materials.get(entry.material_id)?.is_on_order != true { return true }
    batch = after.batches.get(entry.batch_id) else return false
    material = after.materials.get(entry.material_id) else return false
    material.is_on_order
      or batch.status is not :waiting
      or batch.left - material.plan.held - material.plan.held >= material.plan.experiment_size
  })
}

// Whether the change is one that a chemist may make. Apart from bookings, which have their own
// rules, only the amounts in bottles and batches move, and only by withdrawals and by undoing or
// correcting their own.
pub fn is_chemists_work(before: State, after: State, tx: Tx) -> Bool {
  after.materials.all_changes(before.materials, (_, _, _) => false)
    and after.comparisons.all_changes(before.comparisons, (_, _, _) => false)
    and after.batches.all_changes(before.batches, (_, was, now) => {
      was is some(a) and now is some(b) and Batch { ..a, left: b.left } == b
    })
    and after.bottles.all_changes(before.bottles, (_, was, now) => {
      was is some(a) and now is some(b) and Bottle { ..a, left: b.left } == b
    })
    and after.log.all_new_values(
      before.log,
      entry => entry.reason,
      reason => match reason {
        :withdrawal => true
        :undo(withdrawal_id) | :correction(withdrawal_id, _, _) =>
          before.log.get(withdrawal_id)?.by == tx.user_id
        else => false
      },
    )
}

pub fn only_adds_signed_records(before: State, after: State, tx: Tx) -> Bool {
  after.log.all_changes(before.log, (_, was, now) => {
    was is none and now is some(entry) and entry.by == tx.user_id and entry.at == tx.now
  })
    and after.comparisons.all_changes(before.comparisons, (_, was, now) => {
      was is none and now is some(it) and it.by == tx.user_id and it.at == tx.now
    })
    and after.amendments.all_changes(before.amendments, (_, was, now) => {
      was is none and now is some(it) and it.by == tx.user_id and it.at == tx.now
    })
    and after.experiments.all_changes(before.experiments, (_, was, now) => {
      was is none and now?.owner == tx.user_id
    })
}

// Otherwise a steward could free the held amount, or give a failed lot's number to another, unseen.
pub fn records_each_amendment(before: State, after: State) -> Bool {
  after.materials.all_changes(before.materials, (id, was, now) => {
    (some(a), some(b)) = (was, now) else return true
    a.plan == b.plan or adds_amendment(before, after, id, :plan(a.plan, b.plan))
  })
    and after.batches.all_changes(before.batches, (id, was, now) => {
      (some(a), some(b)) = (was, now) else return true
      a.lot == b.lot or adds_amendment(before, after, b.material_id, :lot(id, a.lot, b.lot))
    })
}

fn adds_amendment(before: State, after: State, material_id: Str, what: Amended) -> Bool {
  not after.amendments.all_changes(before.amendments, (_, _, changed) => {
    amendment = changed else return true
    amendment.material_id != material_id or amendment.what != what
  })
}

pub fn amendments_are_truthful(before: State, after: State) -> Bool {
  after.amendments.all_changes(before.amendments, (_, _, changed) => {
    amendment = changed else return true
    match amendment.what {
      :plan(was, now) => was != now
        and before.materials.get(amendment.material_id)?.plan == was
        and after.materials.get(amendment.material_id)?.plan == now
      :lot(batch_id, was, now) => was != now
        and before.batches.get(batch_id)?.lot == was
        and after.batches.get(batch_id) is some(batch)
        and batch.lot == now
        and batch.material_id == amendment.material_id
    }
  })
}

// Everyone can read a line's note, so what a withdrawal was for may only go in its private row.
pub fn keeps_experiments_out_of_the_log(before: State, after: State) -> Bool {
  after.log.all_changes(before.log, (_, _, changed) => {
    entry = changed else return true
    entry.reason is :weighing or entry.note.is_empty()
  })
    and after.experiments.all_changes(before.experiments, (id, _, _) => {
      not before.log.has(id) and after.log.get(id)?.reason == :withdrawal
    })
}

// Without this, a line could get past the rules above by naming another batch or another reason.
pub fn lines_are_truthful(before: State, after: State) -> Bool {
  after.bottles.all_changes(before.bottles, (_, was, now) => {
    now is some(bottle) and (was is none or was?.batch_id == bottle.batch_id)
  })
    and after.log.all_changes(before.log, (_, _, changed) => {
      entry = changed else return true
      after.bottles.get(entry.bottle)?.batch_id == entry.batch_id
        and fits_reason(before, after, entry)
    })
}

fn fits_reason(before: State, after: State, entry: Entry) -> Bool {
  match entry.reason {
    :delivery =>
      not before.bottles.has(entry.bottle) and after.bottles.get(entry.bottle)?.size == entry.change
    :withdrawal => entry.change < 0
    :undo(withdrawal_id) => before.log.get(withdrawal_id) is some(undone)
      and undone.reason is :withdrawal
      and undone.bottle == entry.bottle
      and entry.change.units == correction_rules.amount_of(before, withdrawal_id)
    :correction(withdrawal_id, was, now) => before.log.get(withdrawal_id) is some(corrected)
      and corrected.reason is :withdrawal
      and corrected.bottle == entry.bottle
      and was != now
      and entry.change == was - now
    :comparison(comparison_id) => entry.change < 0
      and not before.comparisons.has(comparison_id)
      and after.comparisons.get(comparison_id) is some(comparison)
      and (entry.batch_id == comparison.old_batch_id or entry.batch_id == comparison.new_batch_id)
    :weighing => entry.change == 0 or not entry.note.is_blank()
    :sent_back => entry.change < 0
      and before.batches.get(entry.batch_id)?.status == :waiting
      and after.batches.get(entry.batch_id)?.status == :sent_back
  }
}

// What's free is worked out from these figures, so one that's far too large frees the held amount.
// An undo or a correction only puts back what the bottle had, which an older build may have
// allowed.
pub fn overfills_no_bottle(before: State, after: State) -> Bool {
  after.log.all_changes(before.log, (_, _, changed) => {
    entry = changed else return true
    if entry.change <= 0 or entry.reason is :undo(_) | :correction(_, _, _) { return true }
    bottle = after.bottles.get(entry.bottle) else return false
    i128(bottle.left.units) * 100 <= i128(bottle.size.units) * 110
  })
}

// A second undo would add material that isn't there, and so would one that a weighing has counted.
pub fn undoes_only_what_stands(before: State, after: State) -> Bool {
  after.log.all_changes(before.log, (_, _, changed) => {
    entry = changed else return true
    :undo(withdrawal_id) = entry.reason else return true
    after.log.count_by(it => it.undone, withdrawal_id) == 1
      and before.log.all_with_key(it => it.weighed, entry.bottle).after(withdrawal_id).count() == 0
  })
}

// A comparison may take what's held, so it has to be a real one, whatever its outcome.
pub fn comparisons_are_side_by_side(before: State, after: State) -> Bool {
  after.comparisons.all_changes(before.comparisons, (_, _, changed) => {
    comparison = changed else return true
    old_batch = before.batches.get(comparison.old_batch_id) else return false
    new_batch = before.batches.get(comparison.new_batch_id) else return false
    before.materials.get(comparison.material_id)?.batch_in_use == comparison.old_batch_id
      and new_batch.material_id == comparison.material_id
      and new_batch.status is :waiting
      and comparison.new_used > 0
      and (comparison.old_used > 0 or (old_batch.left == 0 and not comparison.findings.is_blank()))
  })
}

// Other rules say that only a pass opens and frees a batch. This says that a pass always does.
pub fn outcomes_take_effect(before: State, after: State) -> Bool {
  after.comparisons.all_changes(before.comparisons, (id, _, changed) => {
    Comparison { material_id, new_batch_id, outcome, .. } = changed else return true
    batch = after.batches.get(new_batch_id) else return false
    match outcome {
      :passed => batch.status == :passed(id)
        and after.materials.get(material_id)?.batch_in_use == new_batch_id
      :failed => batch.status is :rejected
      :inconclusive => batch.status is :waiting
    }
  })
}

// A line can only cite a comparison that's saved with it, so these totals stay true for good.
pub fn comparisons_match_their_lines(before: State, after: State) -> Bool {
  after.comparisons.all_changes(before.comparisons, (id, _, changed) => {
    comparison = changed else return true
    total_cited(before, after, id, comparison.old_batch_id) == -comparison.old_used.units
      and total_cited(before, after, id, comparison.new_batch_id) == -comparison.new_used.units
  })
}

// What this change's lines do to the batch in that comparison's name.
fn total_cited(before: State, after: State, comparison_id: Str, batch_id: Str) -> i128 {
  claim if cited_sum(before, after, comparison_id, batch_id) is some(sum) { result == sum }

  after.log.total_change(before.log, entry => cited_change(entry, comparison_id, batch_id))
}

pub spec fn cited_sum(before: State, after: State, comparison_id: Str, batch_id: Str) -> Int? {
  opaque
  after.log.sum_change(before.log, entry => cited_change(entry, comparison_id, batch_id))
}

fn cited_change(entry: Entry, comparison_id: Str, batch_id: Str) -> Int {
  is_cited = entry.reason is :comparison(cited) and cited == comparison_id
  if is_cited and entry.batch_id == batch_id { entry.change.units } else { 0 }
}

// What has left the lab mustn't go on counting in the log.
pub fn sends_back_everything(before: State, after: State) -> Bool {
  after.batches.all_changes(before.batches, (id, was, now) => {
    batch = now else return true
    if batch.status is not :sent_back { return true }
    was?.status == :sent_back or has_empty_bottles(after, id)
  })
}

fn has_empty_bottles(db: State, batch_id: Str) -> Bool {
  claim result == every number: Int {
    if db.bottles.row(number) is some(bottle) and bottle.batch_id == batch_id { bottle.left == 0 }
  }

  db.bottles.all_with_key(it => it.batch, batch_id).values().all(it => it.left == 0)
}

pub fn signs_sending_back(before: State, after: State, tx: Tx) -> Bool {
  after.batches.all_changes(before.batches, (_, was, now) => {
    batch = now else return true
    if batch.status is :sent_back and was?.status != :sent_back {
      batch.sent_back_by == tx.user_id
    } else {
      batch.sent_back_by == was?.sent_back_by
    }
  })
}
