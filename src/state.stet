// What the server saves, and the rules that it follows. Rows are held in memory, and each change is
// synced to a log on disk before the reply is sent.
import server/members
import server/private_rows { Private }
import server/saved_state
import server/store { InMemory, Table }
import ./booking_rules
import ./correction_rules
import ./indexes {
  AmendmentIndexes, BatchIndexes, BottleIndexes, ComparisonIndexes, EntryIndexes, MaterialIndexes,
}
import ./records {
  Amendment, Batch, Booking, Bottle, Comparison, Detail, Entry, Material, Release, Taken,
}
import ./references
import ./roles { Role }
import ./rules

// A form shows the message that follows each `where`.
pub type UserName = Text
  where not it.is_blank() and it.char_count() <= 100, "Enter a name of up to 100 characters."

// Ids sort by age, so the log is in the order of its lines.
pub type State {
  // By user id. Show these to others, and not email addresses.
  pub names: Table<Text, UserName> = Table(),
  pub materials: Table<Text, Material, InMemory, MaterialIndexes> = Table(),
  pub batches: Table<Text, Batch, InMemory, BatchIndexes> = Table(),
  pub bottles: Table<Int, Bottle, InMemory, BottleIndexes> = Table(),  // by the number on its label
  pub comparisons: Table<Text, Comparison, InMemory, ComparisonIndexes> = Table(),
  pub log: Table<Text, Entry, InMemory, EntryIndexes> = Table(),
  pub amendments: Table<Text, Amendment, InMemory, AmendmentIndexes> = Table(),

  // The withdrawals that have been corrected, by their ids in the log.
  pub corrected: Table<Text, Taken> = Table(),

  // What each withdrawal was for, by its id in the log. These can name unpublished molecules.
  pub experiments: Table<Text, Private<Detail>> = Table(),

  // By batch, oldest first. A list has at most one for each person, and some may have lapsed.
  pub bookings: Table<Text, List<Booking>> = Table(),

  // What each person's latest booking of a batch is for, by the batch and the person.
  pub purposes: Table<(Text, Text), Private<Detail>> = Table(),

  // By the booking's owner and its id.
  pub releases: Table<(Text, Text), Release> = Table(),
}

pub State is store.Tables

pub const database = saved_state.Database<State>.new()

// Users sign in with an email address that they've shown is theirs. Their session is in a cookie.
pub const store_options: saved_state.Options = saved_state.Options {
  members: members.Options {
    token_transport: :cookie,
    names: :confirmed_emails,
    // So that an admin who leaves can be removed by another.
    top_role: Role.admin.rank(),
  },
}

pub State is saved_state.Stored {
  keeps_members = true
  keeps_jobs = true
  staff_role = Role.steward.rank()  // The lowest rank for an export that takes `Staff`.

  // This runs after every change, whichever mutation, job or sign-up made it. If a rule is broken,
  // nothing is saved.
  fn rules(before: State, after: State, edit tx: saved_state.Tx) {
    // A new table won't compile until it's listed here, as a reminder to give it a rule.
    State {
      names,
      materials: _,
      batches: _,
      bottles: _,
      comparisons: _,
      log: _,
      amendments: _,
      corrected: _,
      experiments: _,
      bookings: _,
      purposes: _,
      releases: _,
    } = after

    is_steward = tx.role >= Role.steward.rank()

    only_own_name = names.all_changes(before.names, (member_id, _, _) => member_id == tx.user_id)
    kept_names =
      tx.keeps_rule("only a steward can set someone else's name", only_own_name or is_steward)
    proved require kept_names

    kept_held = tx.keeps_rule(
      "a withdrawal never cuts into the held amount",
      rules.spares_held_amount(before, after),
    )
    proved require kept_held

    kept_covers = tx.keeps_rule(
      "no withdrawal or booking reduces what someone else's booking covers",
      booking_rules.spares_others_cover(before, after, tx),
    )
    proved require kept_covers

    kept_bookings = tx.keeps_rule(
      "a person has one booking of a batch, which keeps its place and which only they can change",
      booking_rules.leaves_bookings_to_owners(before, after, tx, is_steward),
    )
    proved require kept_bookings

    kept_approved = tx.keeps_rule(
      "experiments use only approved batches",
      rules.uses_approved_batches(before, after),
    )
    proved require kept_approved

    kept_waiting = tx.keeps_rule(
      "only a passed comparison approves a new batch",
      rules.approves_by_comparison(before, after),
    )
    proved require kept_waiting

    kept_old_batch = tx.keeps_rule(
      "only a passed comparison frees an old batch",
      rules.frees_by_comparison(before, after),
    )
    proved require kept_old_batch

    kept_roles = tx.keeps_rule(
      "a chemist can only book, withdraw, and undo or correct their own withdrawals",
      is_steward or rules.is_chemists_work(before, after, tx),
    )
    proved require kept_roles

    kept_orders = tx.keeps_rule(
      "an order is dated when it's marked, and keeps that date while it's open",
      rules.orders_keep_their_dates(before, after, tx),
    )
    proved require kept_orders

    kept_open = tx.keeps_rule(
      "a lot that's too small to supply an experiment leaves an order open",
      rules.small_lots_leave_orders_open(before, after),
    )
    proved require kept_open

    kept_records = tx.keeps_rule(
      "records are signed, and never changed",
      rules.only_adds_signed_records(before, after, tx),
    )
    proved require kept_records

    kept_amendments = tx.keeps_rule(
      "a plan or a label only changes with a record of just that change",
      rules.records_each_amendment(before, after) and rules.amendments_are_truthful(before, after),
    )
    proved require kept_amendments

    kept_private = tx.keeps_rule(
      "what a withdrawal was for is saved only in its private row",
      rules.keeps_experiments_out_of_the_log(before, after),
    )
    proved require kept_private

    kept_lines = tx.keeps_rule(
      "a line of the log fits its bottle and its reason",
      rules.lines_are_truthful(before, after),
    )
    proved require kept_lines

    kept_sizes = tx.keeps_rule(
      "nothing but an undo or a correction raises a bottle above 110% of its size",
      rules.overfills_no_bottle(before, after),
    )
    proved require kept_sizes

    kept_undoing = tx.keeps_rule(
      "a withdrawal is undone at most once, and not after a weighing",
      rules.undoes_only_what_stands(before, after),
    )
    proved require kept_undoing

    kept_corrections = tx.keeps_rule(
      "a withdrawal's amount changes only with a line for just that difference",
      correction_rules.corrections_match_their_lines(before, after),
    )
    proved require kept_corrections

    kept_correcting = tx.keeps_rule(
      "a withdrawal isn't corrected once it's undone, or after a weighing",
      correction_rules.corrects_only_what_stands(before, after),
    )
    proved require kept_correcting

    kept_pairs = tx.keeps_rule(
      "a comparison uses some of a waiting batch, and of the one in use",
      rules.comparisons_are_side_by_side(before, after),
    )
    proved require kept_pairs

    kept_outcomes =
      tx.keeps_rule("an outcome takes effect", rules.outcomes_take_effect(before, after))
    proved require kept_outcomes

    kept_used = tx.keeps_rule(
      "a comparison used just what its lines took",
      rules.comparisons_match_their_lines(before, after),
    )
    proved require kept_used

    kept_sent_back = tx.keeps_rule(
      "sending a batch back empties its bottles",
      rules.sends_back_everything(before, after),
    )
    proved require kept_sent_back

    kept_sender = tx.keeps_rule(
      "a batch is sent back in the name of whoever did it",
      rules.signs_sending_back(before, after, tx),
    )
    proved require kept_sender

    // Only the tests that break a rule on purpose skip the proof.
    if not tx.skips_proof {
      proved require if references.are_sound(before) { references.are_sound(after) }
    }
  }

  // These tie the amounts to the log, so nothing can leave a bottle without facing the rules above,
  // and tie the rows to one another.
  fn invariants(before: State, after: State, edit checks: saved_state.Checks) {
    State { batches, bottles, log, .. } = after

    bottles_add_up = log.totals_match(
      before.log,
      key: entry => entry.bottle,
      amount: entry => entry.change.units,
      totals: bottles,
      totals_before: before.bottles,
      total: bottle => bottle.left.units,
    )
    kept_bottles_add_up = checks.keeps_rule("a bottle has the sum of its lines", bottles_add_up)
    proved require kept_bottles_add_up

    batches_add_up = log.totals_match(
      before.log,
      key: entry => entry.batch_id,
      amount: entry => entry.change.units,
      totals: batches,
      totals_before: before.batches,
      total: batch => batch.left.units,
    )
    kept_batches_add_up = checks.keeps_rule("a batch has the sum of its lines", batches_add_up)
    proved require kept_batches_add_up

    kept_in_use = checks.keeps_rule(
      "a material's batch in use is its own, and is approved",
      references.uses_own_approved_batch(before, after),
    )
    proved require kept_in_use

    kept_material = checks.keeps_rule(
      "a line of the log is under its batch's material",
      references.lines_name_their_material(before, after),
    )
    proved require kept_material
  }
}
