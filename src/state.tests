// These tests break each rule on purpose. The mutations never do, so nothing else would notice if a
// rule were weakened or removed.
import ../share/amounts { Mg }
import ./ledger
import ./records { Amended, Drawn, Lot, Outcome, Plan, Reason, Status }

// TPBi holds back 150 mg. Bottle 1 has 200 mg of the batch "old", which is in use, after Ann's
// withdrawal "w" of 10 mg. Bottle 2 has 500 mg of the batch "new", which is waiting, after the
// inconclusive comparison "earlier".
fn sample_state() -> State {
  var db = State {}
  plan = Plan {
    name: "TPBi",
    purpose: "",
    experiment_size: 40,
    held: 150,
    comparison_days: 5,
    delivery_days: 21,
  }

  db.materials.put("tpbi", Material { plan, batch_in_use: "old", added_at: Moment.epoch() })
  db.batches.put("old", Batch { ..batch_of_tpbi(:baseline), left: 200 })
  db.batches.put("new", Batch { ..batch_of_tpbi(:waiting), left: 500 })
  db.bottles.put(1, Bottle { batch_id: "old", place: "", size: 210, left: 200 })
  db.bottles.put(2, Bottle { batch_id: "new", place: "", size: 500, left: 500 })
  db.log.put("w", anns_withdrawal())
  db.comparisons.put("earlier", sams_comparison(:inconclusive))
  db
}

fn batch_of_tpbi(status: Status) -> Batch {
  Batch {
    material_id: "tpbi",
    lot: Lot { number: "A", supplier: "" },
    status,
    arrived_at: Moment.epoch(),
  }
}

fn anns_withdrawal() -> Entry {
  Entry {
    material_id: "tpbi",
    batch_id: "old",
    bottle: 1,
    reason: :withdrawal,
    change: -10,
    note: "",
    by: "ann",
    at: Moment.epoch(),
  }
}

fn sams_comparison(outcome: Outcome) -> Comparison {
  Comparison {
    material_id: "tpbi",
    old_batch_id: "old",
    new_batch_id: "new",
    old_used: 30,
    new_used: 20,
    outcome,
    findings: "",
    by: "sam",
    at: Moment.epoch(),
  }
}

// Returns the name of the first rule that the edit breaks, or "" if it's allowed. Sam is the
// steward, and anyone else is a chemist.
fn broken_by(user_id: Str, make_edit: fn(edit State, edit saved_state.Tx)) -> Text {
  broken_from(sample_state(), user_id, make_edit)
}

fn broken_from(
  before: State,
  user_id: Str,
  make_edit: fn(edit State, edit saved_state.Tx),
) -> Text {
  role: Role = if user_id == "sam" { :steward } else { :chemist }
  var after = copy before, tx = saved_state.fake_tx(user_id, Moment.epoch(), role.rank())
  make_edit(edit after, edit tx)
  saved_state.run_rules(before, after, edit tx)
  if tx.broken_rule is some(rule) { "{rule.text()}" } else { "" }
}

fn broken_by_line(user_id: Str, bottle: Int, change: Mg, reason: Reason) -> Text {
  broken_by(user_id, (db, tx) => { _ = ledger.post(edit db, edit tx, bottle, change, reason) })
}

// Saves the comparison as "c", with a line for each of these bottles and amounts.
fn save_comparison(
  edit db: State,
  edit tx: saved_state.Tx,
  comparison: Comparison,
  taken: [(Int, Mg)] = [(1, 30), (2, 20)],
) {
  db.comparisons.put("c", comparison)
  for (bottle, amount) in taken {
    _ = ledger.post(edit db, edit tx, bottle, -amount, :comparison("c"))
  }
}

// Saves what a passed comparison does, whatever its outcome and whichever batch it was against.
fn force_pass(
  edit db: State,
  edit tx: saved_state.Tx,
  by: Str,
  outcome: Outcome = :passed,
  against: Str = "old",
) {
  comparison = Comparison { ..sams_comparison(outcome), old_batch_id: against, by }
  save_comparison(edit db, edit tx, comparison)
  set_status(edit db, "new", :passed("c"))
  put_in_use(edit db, "new")
}

fn set_status(edit db: State, id: Str, status: Status) {
  _ = db.batches.update(id, batch => { batch.status = status })
}

fn put_in_use(edit db: State, id: Str) {
  _ = db.materials.update("tpbi", material => { material.batch_in_use = id })
}

test "only a steward can set someone else's name" {
  expect broken_by(each("ann", "sam"), (db, _) => db.names.put("ann", "Ann")) == ""
  expect broken_by("bo", (db, _) => db.names.put("ann", "Ann")).contains("someone else's name")
}

test "a withdrawal never cuts into the held amount, even a steward's" {
  who = each("ann", "sam")
  expect broken_by_line(who, 1, -50, :withdrawal) == ""
  expect broken_by_line(who, 1, -50.01, :withdrawal).contains("never cuts into")
}

test "experiments use only approved batches" {
  expect broken_by_line(each("ann", "sam"), 2, -1, :withdrawal).contains("only approved batches")
}

test "only a passed comparison with the batch in use approves a new batch" {
  rule = "approves a new batch"
  expect broken_by("sam", (db, tx) => force_pass(edit db, edit tx, "sam")) == ""
  expect broken_by(
    "sam",
    (db, tx) => force_pass(edit db, edit tx, "sam", outcome: each(:failed, :inconclusive)),
  ).contains(rule)
  expect broken_by("sam", (db, tx) => force_pass(edit db, edit tx, "sam", against: "new"))
    .contains(rule)

  approved: Status = each(:baseline, :passed("c"))
  expect broken_by("sam", (db, _) => set_status(edit db, "new", approved)).contains(rule)
  expect broken_by("sam", (db, _) => db.batches.put("next", batch_of_tpbi(approved))).contains(rule)
  expect broken_by("sam", (db, _) => db.batches.put("next", batch_of_tpbi(:waiting))) == ""
}

fn add_npb(edit db: State, batch_in_use: Str) {
  var material = db.materials.get("tpbi") else panic("it's in the sample")
  (material.plan.name, material.batch_in_use) = ("NPB", batch_in_use)
  db.materials.put("npb", material)
}

test "a new material has just one batch that needs no comparison" {
  is_second = each(false, true)
  broken = broken_by("sam", (db, _) => {
    add_npb(edit db, "first")
    baseline = Batch { ..batch_of_tpbi(:baseline), material_id: "npb" }
    db.batches.put("first", baseline)
    if is_second { db.batches.put("second", baseline) }
  })

  expect if is_second { broken.contains("approves a new batch") } else { broken == "" }
}

test "a new material can't use another's batch, a missing one or one that's waiting" {
  batch_in_use = each("old", "new", "missing", "first")
  expect broken_by("sam", (db, _) => {
    add_npb(edit db, batch_in_use)
    db.batches.put("first", Batch { ..batch_of_tpbi(:waiting), material_id: "npb" })
  }).contains("batch in use is its own")
}

test "the batch in use can't be removed, closed or given to another material" {
  expect broken_by("sam", (db, _) => match each(1..=3) {
    1 => db.batches.remove("old")
    2 => set_status(edit db, "old", each(:waiting, :rejected, :sent_back))
    else => db.batches.put("old", Batch { ..batch_of_tpbi(:baseline), material_id: "npb" })
  }).contains("approves a new batch")
}

test "only a passed comparison frees an old batch" {
  expect broken_by("sam", (db, _) => put_in_use(edit db, each("new", "")))
    .contains("frees an old batch")
  expect broken_by("sam", (db, _) => db.materials.remove("tpbi")).contains("frees an old batch")
}

test "a chemist can only book, withdraw, and undo or correct their own withdrawals" {
  rule = "a chemist can only"
  expect broken_by("ann", (db, _) => db.bookings.put("old", [booking("ann", 20)])) == ""
  expect broken_by_line("ann", 1, -10, :withdrawal) == ""
  expect broken_by("ann", (db, tx) => correct(edit db, edit tx, 4)) == ""
  expect broken_by_line(each("ann", "sam"), 1, 10, :undo("w")) == ""
  expect broken_by_line("bo", 1, 10, :undo("w")).contains(rule)
  expect broken_by_line("ann", 1, -100, :weighing).contains(rule)
  expect broken_by_line("ann", 1, 100, :delivery).contains(rule)
  expect broken_by("ann", (db, tx) => force_pass(edit db, edit tx, "ann")).contains(rule)
  expect broken_by("ann", (db, _) => set_status(edit db, "new", :sent_back)).contains(rule)
  expect broken_by("ann", (db, _) => {
    _ = db.batches.update("old", it => { it.arrived_at += 1h })
  }).contains(rule)

  expect broken_by("ann", (db, _) => {
    _ = db.bottles.update(1, it => { it.size = 1 })
  }).contains(rule)

  expect broken_by("ann", (db, _) => {
    _ = db.materials.update("tpbi", it => { it.plan.held = 1 })
  }).contains(rule)
}

fn set_order(edit db: State, ordered_at: Moment?) {
  _ = db.materials.update("tpbi", it => { (it.is_on_order, it.ordered_at) = (true, ordered_at) })
}

test "an order is dated when it's marked, and keeps that date while it's open" {
  (rule, now, earlier) = ("an order is dated", Moment.epoch(), Moment.epoch() - 24h)
  expect broken_by("sam", (db, _) => set_order(edit db, now)) == ""
  expect broken_by("sam", (db, _) => set_order(edit db, each(none, earlier))).contains(rule)

  var before = sample_state()
  set_order(edit before, each(none, earlier))
  expect broken_from(before, "sam", (db, _) => set_order(edit db, now)).contains(rule)
}

test "a lot that's too small to supply an experiment leaves an order open" {
  (size, closes_order, is_allowed): (Mg, Bool, Bool) =
    each((339.99, true, false), (339.99, false, true), (340, true, true))

  var before = sample_state()
  set_order(edit before, Moment.epoch())
  broken = broken_from(before, "sam", (db, tx) => {
    db.batches.put("next", batch_of_tpbi(:waiting))
    db.bottles.put(3, Bottle { batch_id: "next", place: "", size })
    _ = ledger.post(edit db, edit tx, 3, size, :delivery)
    _ = db.materials.update("tpbi", it => { it.is_on_order = not closes_order })
  })

  expect if is_allowed { broken == "" } else { broken.contains("leaves an order open") }
}

test "records are signed, and never changed" {
  rule = "records are signed"
  expect broken_by("sam", (db, _) => db.log.remove("w")).contains(rule)
  expect broken_by("ann", (db, _) => db.log.put("w", Entry { ..anns_withdrawal(), note: "x" }))
    .contains(rule)
  expect broken_by("bo", (db, _) => db.log.put("x", anns_withdrawal())).contains(rule)
  expect broken_by("sam", (db, tx) => force_pass(edit db, edit tx, "ann")).contains(rule)
  backdated = Comparison { ..sams_comparison(:inconclusive), at: Moment.epoch() - 1h }
  expect broken_by("sam", (db, tx) => save_comparison(edit db, edit tx, backdated)).contains(rule)
  expect broken_by("sam", (db, _) => db.comparisons.remove("earlier")).contains(rule)
  expect broken_by("sam", (db, _) => db.comparisons.put("earlier", sams_comparison(:passed)))
    .contains(rule)
  expect broken_by("bo", (db, _) => db.experiments.put("w", Private("ann", "x"))).contains(rule)
}

fn amend(edit db: State, what: Amended, material_id: Str = "tpbi", by: Str = "sam") {
  db.amendments.put("a", Amendment { material_id, what, by, at: Moment.epoch() })
}

fn plan_holding(held: Mg) -> Plan {
  Plan { ..(sample_state().materials.get("tpbi") else panic("it's in the sample")).plan, held }
}

fn lower_held(edit db: State) {
  _ = db.materials.update("tpbi", it => { it.plan.held = 1 })
}

test "a plan only changes with a record of just that change" {
  rule = "a record of just that change"
  lowering: Amended = :plan(plan_holding(150), plan_holding(1))
  expect broken_by("sam", (db, _) => lower_held(edit db)).contains(rule)
  expect broken_by(each("ann", "sam"), (db, tx) => amend(edit db, lowering, by: tx.user_id))
    .contains(rule)
  expect broken_by("sam", (db, _) => amend(edit db, :plan(plan_holding(150), plan_holding(150))))
    .contains(rule)

  (was, now, material_id, is_allowed): (Mg, Mg, Str, Bool) = each(
    (150, 1, "tpbi", true),
    (149, 1, "tpbi", false),
    (150, 2, "tpbi", false),
    (150, 1, "npb", false),
  )

  broken = broken_by("sam", (db, _) => {
    lower_held(edit db)
    amend(edit db, :plan(plan_holding(was), plan_holding(now)), material_id: material_id)
  })

  expect if is_allowed { broken == "" } else { broken.contains(rule) }
}

test "a label only changes with a record of just that change" {
  was = Lot { number: "A", supplier: "" }
  now = each(Lot { ..was, number: "a" }, Lot { ..was, supplier: "Lumora" })
  (batch_id, material_id, is_allowed): (Str?, Str, Bool) = each(
    ("old", "tpbi", true),
    (none, "tpbi", false),
    ("new", "tpbi", false),
    ("old", "npb", false),
  )

  broken = broken_by("sam", (db, _) => {
    _ = db.batches.update("old", it => { it.lot = now })
    if batch_id is some(id) { amend(edit db, :lot(id, was, now), material_id: material_id) }
  })

  expect if is_allowed { broken == "" } else { broken.contains("a record of just that change") }
}

test "the record of a change is signed, and never changed or removed" {
  rule = "records are signed"
  lowering: Amended = :plan(plan_holding(150), plan_holding(1))
  expect broken_by("sam", (db, _) => {
    lower_held(edit db)
    amend(edit db, lowering)
    _ = db.amendments.update("a", it => if each(true, false) { it.by = "ann" } else { it.at -= 1h })
  }).contains(rule)

  var before = sample_state()
  amend(edit before, lowering, by: "sue")
  expect broken_from(before, "sam", (db, _) => db.amendments.remove("a")).contains(rule)
  expect broken_from(before, "sam", (db, _) => amend(edit db, lowering)).contains(rule)
}

test "what a withdrawal was for is saved only in its private row" {
  rule = "only in its private row"
  expect broken_by("ann", (db, tx) => {
    id = ledger.post(edit db, edit tx, 1, -10, :withdrawal)
    db.experiments.put(id, Private("ann", "X-17"))
  }) == ""

  (change, reason): (Mg, Reason) = each((-10, :withdrawal), (10, :undo("w")))
  expect broken_by("ann", (db, tx) => {
    _ = ledger.post(edit db, edit tx, 1, change, reason, note: "X-17")
  }).contains(rule)

  // Bo's row would hide or replace the note on a line that isn't his.
  expect broken_by("bo", (db, _) => db.experiments.put(each("w", "x"), Private("bo", "X-17")))
    .contains(rule)
}

test "a line of the log fits its bottle and its reason" {
  rule = "fits its bottle"
  expect broken_by_line("ann", 1, 5, :withdrawal).contains(rule)
  expect broken_by_line("ann", 1, each(11, -100), :undo("w")).contains(rule)
  expect broken_by_line("ann", 2, 10, :undo("w")).contains(rule)
  expect broken_by_line("sam", 1, -100, each(:delivery, :comparison("c"))).contains(rule)
  expect broken_by("ann", (db, _) => db.log.put("x", Entry { ..anns_withdrawal(), bottle: 2 }))
    .contains(rule)
  expect broken_by("sam", (db, _) => {
    _ = db.bottles.update(2, it => { it.batch_id = "old" })
  }).contains(rule)
}

test "only a batch that's being sent back gets a line that says so" {
  (bottle, left): (Int, Mg) = each((1, 200), (2, 500))
  expect broken_by_line("sam", bottle, -left, :sent_back).contains("fits its bottle")
}

test "a delivery fills a new bottle to its size" {
  rule = "fits its bottle"
  expect broken_by_line("sam", 1, each(10, 210), :delivery).contains(rule)

  amount: Mg = each(99, 100, 101)
  broken = broken_by("sam", (db, tx) => {
    db.bottles.put(3, Bottle { batch_id: "old", place: "", size: 100 })
    _ = ledger.post(edit db, edit tx, 3, amount, :delivery)
  })

  expect if amount == 100 { broken == "" } else { broken.contains(rule) }
}

test "a weighing that differs from the register says why" {
  expect broken_by_line("sam", 1, 0, :weighing) == ""
  expect broken_by_line("sam", 1, each(-100, 5), :weighing).contains("fits its bottle")
}

test "nothing but an undo or a correction raises a bottle above 110% of its size" {
  // Bottle 1's size is 210 mg, so it may have 231 mg. An older build may have given it far more.
  (left, change, reason, is_allowed): (Mg, Mg, Reason, Bool) = each(
    (200, 31, :weighing, true),
    (200, 31.01, :weighing, false),
    (900, 0.01, :weighing, false),
    (900, 0, :weighing, true),
    (900, -1, :weighing, true),
    (900, 10, :undo("w"), true),
  )

  var before = sample_state()
  _ = before.bottles.update(1, it => { it.left = left })
  broken = broken_from(before, "sam", (db, tx) => {
    note = if reason is :weighing { "Unknown" } else { "" }
    _ = ledger.post(edit db, edit tx, 1, change, reason, note: note)
  })

  expect if is_allowed { broken == "" } else { broken.contains("above 110%") }
}

fn send_back(edit db: State, edit tx: saved_state.Tx, amount: Mg, by: Text?) {
  set_status(edit db, "new", :sent_back)
  set_sender(edit db, by)
  _ = ledger.post(edit db, edit tx, 2, -amount, :sent_back)
}

fn set_sender(edit db: State, by: Text?) {
  _ = db.batches.update("new", batch => { batch.sent_back_by = by })
}

test "a batch is sent back in the name of whoever did it" {
  rule = "in the name of whoever did it"
  expect broken_by("sam", (db, tx) => send_back(edit db, edit tx, 500, each(none, "ann")))
    .contains(rule)
  expect broken_by("sam", (db, _) => set_sender(edit db, "sam")).contains(rule)

  var before = sample_state()
  set_status(edit before, "new", :sent_back)
  set_sender(edit before, "sue")
  expect broken_from(before, "sam", (db, _) => set_sender(edit db, "sam")).contains(rule)
}

test "sending a batch back empties its bottles" {
  expect broken_by("sam", (db, _) => set_status(edit db, "new", :sent_back)).contains("empties its")
  amount: Mg = each(499.99, 500)
  broken = broken_by("sam", (db, tx) => { send_back(edit db, edit tx, amount, "sam") })

  expect if amount == 500 { broken == "" } else { broken.contains("empties its") }

  // One that an older build sent back full can still be edited.
  var before = sample_state()
  set_status(edit before, "new", :sent_back)
  expect broken_from(before, "sam", (db, _) => {
    _ = db.batches.update("new", it => { it.arrived_at += 1h })
  }) == ""
}

test "a withdrawal is undone at most once, and not after its bottle has been weighed" {
  // The log is in the order of its ids, so "v" is from before the withdrawal, and "x" from after.
  (id, bottle, reason, is_allowed): (Str, Int, Reason, Bool) = each(
    ("x", 1, :undo("w"), false),
    ("x", 1, :weighing, false),
    ("x", 2, :weighing, true),
    ("v", 1, :weighing, true),
  )

  var before = sample_state()
  before.log.put(id, Entry { ..anns_withdrawal(), bottle, reason })
  broken =
    broken_from(before, "ann", (db, tx) => { _ = ledger.post(edit db, edit tx, 1, 10, :undo("w")) })

  expect if is_allowed { broken == "" } else { broken.contains("undone at most once") }
}

test "held material can't be taken in an earlier comparison's name" {
  expect broken_by_line("sam", each(1, 2), -100, :comparison("earlier")).contains("fits its bottle")
}

const side_by_side = "some of a waiting batch, and of the one in use"

// This saves a line for each amount that the comparison says it used.
fn broken_by_comparing(before: State, comparison: Comparison) -> Text {
  taken: List<(Int, Mg)> = [(1, comparison.old_used), (2, comparison.new_used)]
  broken_from(before, "sam", (db, tx) => {
    save_comparison(edit db, edit tx, comparison, taken: taken.filter(it => it.1 > 0))
  })
}

test "a comparison is of a material's waiting batch with its batch in use" {
  var before = sample_state(), comparison = sams_comparison(:inconclusive)
  expect broken_by_comparing(before, comparison) == ""
  match each(1..=4) {
    1 => set_status(edit before, "new", each(:rejected, :sent_back, :passed("earlier")))
    2 => put_in_use(edit before, "another")
    3 => comparison.material_id = "npb"
    else => {
      _ = before.batches.update("new", it => { it.material_id = "npb" })
    }
  }

  expect broken_by_comparing(before, comparison).contains(side_by_side)
}

test "a comparison uses some of both, unless the old batch is gone and the findings stand in" {
  var before = sample_state()
  usual = Comparison { ..sams_comparison(:inconclusive), findings: "As in February" }
  (new_only, old_only) = (Comparison { ..usual, old_used: 0 }, Comparison { ..usual, new_used: 0 })
  expect broken_by_comparing(before, each(new_only, old_only)).contains(side_by_side)

  _ = before.batches.update("old", it => { it.left = 0 })
  expect broken_by_comparing(before, new_only) == ""
  expect broken_by_comparing(before, Comparison { ..new_only, findings: " " })
    .contains(side_by_side)
}

test "an outcome takes effect" {
  (outcome, status): (Outcome, Status) = each(
    (:passed, :waiting),
    (:passed, :rejected),
    (:failed, :waiting),
    (:failed, :sent_back),
    (:inconclusive, :rejected),
  )

  expect broken_by("sam", (db, tx) => {
    save_comparison(edit db, edit tx, sams_comparison(outcome))
    set_status(edit db, "new", status)
  }).contains("takes effect")
}

fn broken_by_taking(taken: [(Int, Mg)]) -> Text {
  broken_by("sam", (db, tx) => {
    save_comparison(edit db, edit tx, sams_comparison(:inconclusive), taken: taken)
  })
}

test "a comparison used just what its lines took, of each batch" {
  rule = "just what its lines took"
  expect broken_by_taking([(1, 30), (2, 20)]) == ""
  expect broken_by_taking([(1, 10), (2, 20), (1, 20)]) == ""
  expect broken_by_taking([]).contains(rule)
  expect broken_by_taking([(1, each(29.99, 30.01)), (2, 20)]).contains(rule)
  expect broken_by_taking([(1, 30), (2, each(19.99, 20.01))]).contains(rule)
  expect broken_by_taking([(1, 20), (2, 30)]).contains(rule)

  // The amount has left the bottle, but not in the comparison's name.
  expect broken_by("sam", (db, tx) => {
    save_comparison(edit db, edit tx, sams_comparison(:inconclusive), taken: [(2, 20)])
    _ = ledger.post(edit db, edit tx, 1, -30, :weighing, note: "A spill")
  }).contains(rule)
}

// Saves another of Ann's withdrawals of 10 mg from bottle 1, with its line written by hand.
fn withdraw_as(edit db: State, line: Entry) {
  db.log.put("x", line)
  _ = db.bottles.update(1, it => { it.left -= 10 })
  _ = db.batches.update("old", it => { it.left -= 10 })
}

test "a line of the log is under its batch's material" {
  expect broken_by("ann", (db, _) => withdraw_as(edit db, anns_withdrawal())) == ""
  misfiled = Entry { ..anns_withdrawal(), material_id: each("npb", "") }
  expect broken_by("ann", (db, _) => withdraw_as(edit db, misfiled)).contains("batch's material")
}

test "nothing leaves a bottle or a batch without a line in the log" {
  expect broken_by("sam", (db, _) => {
    _ = db.bottles.update(1, it => { it.left = 0 })
  }).contains("a bottle has the sum")

  expect broken_by("sam", (db, _) => {
    _ = db.batches.update("old", it => { it.left = 0 })
  }).contains("a batch has the sum")
}

// ## Corrections

// Saves the line and the row for a correction of "w", which was 10 mg.
fn correct(edit db: State, edit tx: saved_state.Tx, amount: Mg, drawn: Drawn? = none) {
  _ = ledger.post(edit db, edit tx, 1, 10 - amount, :correction("w", 10, amount))
  db.corrected.put("w", Taken { amount, drawn, times_corrected: 1 })
}

test "only a withdrawal's chemist or a steward corrects it" {
  expect broken_by(each("ann", "sam"), (db, tx) => correct(edit db, edit tx, 4)) == ""
  expect broken_by("bo", (db, tx) => correct(edit db, edit tx, 4)).contains("a chemist can only")
}

test "a higher amount never cuts into the held amount, or uses a batch that isn't approved" {
  who = each("ann", "sam")
  expect broken_by(who, (db, tx) => correct(edit db, edit tx, 60)) == ""
  expect broken_by(who, (db, tx) => correct(edit db, edit tx, 60.01)).contains("never cuts into")

  var before = sample_state()
  set_status(edit before, "old", :rejected)
  expect broken_from(before, who, (db, tx) => correct(edit db, edit tx, 11))
    .contains("only approved batches")
}

test "a correction's line has the difference between its amounts, in the withdrawal's bottle" {
  (bottle, change, reason): (Int, Mg, Reason) = each(
    (1, 7, :correction("w", 10, 4)),
    (2, 6, :correction("w", 10, 4)),
    (1, 6, :correction("missing", 10, 4)),
    (1, 0, :correction("w", 10, 10)),
  )

  expect broken_by_line("sam", bottle, change, reason).contains("fits its bottle")

  var before = sample_state()
  before.log.put("w", Entry { ..anns_withdrawal(), reason: :weighing })
  expect broken_from(before, "sam", (db, tx) => correct(edit db, edit tx, 4))
    .contains("fits its bottle")
}

test "a withdrawal's amount changes only with a line for just that difference" {
  (lines, amount, times_corrected): (List<(Mg, Mg)>, Mg, Int) = each(
    ([], 4, 1),
    ([], 10, 1),
    ([(10, 5)], 4, 1),
    ([(11, 5)], 4, 1),
    ([(10, 4), (10, 4)], 4, 1),
    ([(10, 4)], 4, 0),
  )

  rule = "just that difference"
  expect broken_by_line("ann", 1, 6, :correction("w", 10, 4)).contains(rule)
  expect broken_by("ann", (db, tx) => {
    for (was, now) in lines {
      _ = ledger.post(edit db, edit tx, 1, was - now, :correction("w", was, now))
    }

    db.corrected.put("w", Taken { amount, drawn: none, times_corrected })
  }).contains(rule)
}

test "a corrected withdrawal keeps its latest amount, which is what an undo puts back" {
  var before = sample_state()
  before.corrected.put("w", Taken { amount: 4, drawn: none, times_corrected: 1 })
  expect broken_from(before, "sam", (db, _) => db.corrected.remove("w"))
    .contains("just that difference")

  change: Mg = each(4, 10)
  broken = broken_from(before, "ann", (db, tx) => {
    _ = ledger.post(edit db, edit tx, 1, change, :undo("w"))
  })

  expect if change == 4 { broken == "" } else { broken.contains("fits its bottle") }
}

test "a withdrawal isn't corrected once it's undone, or after its bottle has been weighed" {
  (id, reason, is_allowed): (Str, Reason, Bool) =
    each(("x", :undo("w"), false), ("x", :weighing, false), ("v", :weighing, true))

  var before = sample_state()
  before.log.put(id, Entry { ..anns_withdrawal(), reason })
  broken = broken_from(before, "ann", (db, tx) => correct(edit db, edit tx, 4))
  expect if is_allowed { broken == "" } else { broken.contains("isn't corrected once") }
}

// ## Bookings

fn booking(owner: Str, left: Mg, id: Str = "") -> Booking {
  Booking { id: "{owner}{id}", owner, left, lapses_at: Moment.epoch() + 24h }
}

// Of the 50 mg that "old" has beyond the held amount, Ann has booked 20 mg, and then Bo 20 mg. Her
// withdrawal "w" took 4 mg from that booking.
fn booked_state() -> State {
  var db = sample_state()
  db.bookings.put("old", [booking("ann", 20), booking("bo", 20)])
  db.log.put("w", Entry { ..anns_withdrawal(), drawn: Drawn { booking_id: "ann", amount: 4 } })
  db
}

fn broken_by_saving(user_id: Str, bookings: List<Booking>, taken: Mg = 0) -> Text {
  broken_from(booked_state(), user_id, (db, tx) => {
    db.bookings.put("old", bookings)
    if taken > 0 { _ = ledger.post(edit db, edit tx, 1, -taken, :withdrawal) }
  })
}

test "no withdrawal reduces what someone else's booking covers, even a steward's" {
  (rule, anns, bos) = ("reduces what someone else's", booking("ann", 20), booking("bo", 20))
  expect broken_by_saving("sam", [anns, bos], taken: 10) == ""
  expect broken_by_saving(each("sam", "ann"), [anns, bos], taken: 10.01).contains(rule)
  expect broken_by_saving("ann", [booking("ann", 0), bos], taken: 30) == ""
  expect broken_by_saving("ann", [booking("ann", 0), bos], taken: 30.01).contains(rule)
  expect broken_by_saving("bo", [anns, booking("bo", 0)], taken: 30.01).contains(rule)
}

test "no booking reduces what someone else's covers, even a steward's" {
  (rule, anns, bos) = ("reduces what someone else's", booking("ann", 20), booking("bo", 20))
  expect broken_by_saving("ann", [booking("ann", 30), bos]) == ""
  expect broken_by_saving("ann", [booking("ann", 30.01), bos]).contains(rule)
  expect broken_by_saving("sam", [anns, booking("bo", 19.99)]).contains(rule)
  expect broken_by_saving("sam", [booking("sam", 40), anns, bos]).contains(rule)
}

test "a booking doesn't open the held amount, or a batch that's waiting" {
  var before = sample_state()
  for id in ["old", "new"] { before.bookings.put(id, [booking("ann", 100)]) }
  (id, bottle, rule) = each(("old", 1, "never cuts into"), ("new", 2, "only approved batches"))
  expect broken_from(before, "ann", (db, tx) => {
    db.bookings.put(id, [booking("ann", 0)])
    _ = ledger.post(edit db, edit tx, bottle, -100, :withdrawal)
  }).contains(rule)
}

const own_bookings = "which only they can change"

test "a person has one booking of a batch, which keeps its place and which only they can change" {
  (anns, bos) = (booking("ann", 20), booking("bo", 20))
  renewed = Booking { ..bos, lapses_at: bos.lapses_at + 1h }
  expect broken_by_saving("sam", [anns, bos, booking("sam", 5)]) == ""
  expect broken_by_saving("bo", [anns, renewed]) == ""

  refused: List<(Text, List<Booking>)> = [
    ("sam", [anns, renewed]),
    ("sam", [anns, booking("bo", 21)]),
    ("sam", [anns, bos, booking("cy", 5)]),
    ("sam", [anns, bos, booking("sam", 1), booking("sam", 1, id: "2")]),
    ("bo", [anns, bos, booking("bo", 5, id: "2")]),
    ("bo", [bos, anns]),
  ]

  for (user_id, bookings) in refused {
    expect broken_by_saving(user_id, bookings).contains(own_bookings)
  }
}

test "a steward's undo gives a booking back just what came out of it" {
  left: Mg = each(23.99, 24, 30)
  broken = broken_from(booked_state(), "sam", (db, tx) => {
    db.bookings.put("old", [booking("ann", left), booking("bo", 20)])
    _ = ledger.post(edit db, edit tx, 1, 10, :undo("w"))
  })

  expect if left == 24 { broken == "" } else { broken.contains(own_bookings) }
}

test "a steward's correction gives a booking back just what's no longer out of it" {
  left: Mg = each(20.99, 21, 27)
  broken = broken_from(booked_state(), "sam", (db, tx) => {
    db.bookings.put("old", [booking("ann", left), booking("bo", 20)])
    correct(edit db, edit tx, 3, drawn: Drawn { booking_id: "ann", amount: 3 })
  })

  expect if left == 21 { broken == "" } else { broken.contains(own_bookings) }
}

test "a higher amount reduces only what its chemist's booking covers, whoever enters it" {
  other = each("bo", "sam")
  (amount, is_allowed): (Mg, Bool) = each((40, true), (40.01, false))
  var before = booked_state()
  before.bookings.put("old", [booking("ann", 20), booking(other, 20)])
  broken = broken_from(before, each("ann", "sam"), (db, tx) => {
    db.bookings.put("old", [booking("ann", 0), booking(other, 20)])
    correct(edit db, edit tx, amount, drawn: Drawn { booking_id: "ann", amount: 24 })
  })

  expect if is_allowed { broken == "" } else { broken.contains("reduces what someone else's") }
}

test "a higher amount doesn't come out of someone else's booking, even a part that's short" {
  var before = booked_state()
  before.bookings.put("old", [booking("ann", 20), booking("bo", 100)])
  expect broken_from(before, "sam", (db, tx) => {
    db.bookings.put("old", [booking("ann", 15), booking("bo", 95)])
    correct(edit db, edit tx, 15, drawn: Drawn { booking_id: "bo", amount: 5 })
  }).contains(own_bookings)
}

test "only a steward releases someone else's booking, and that's recorded in their name" {
  (user_id, by, is_allowed): (Str, Str?, Bool) = each(
    ("ann", none, true),
    ("sam", "sam", true),
    ("sam", none, false),
    ("sam", "sue", false),
    ("bo", "bo", false),
  )

  broken = broken_from(booked_state(), user_id, (db, _) => {
    db.bookings.put("old", [booking("bo", 20)])
    if by is some(name) {
      release = Release { batch_id: "old", booking: booking("ann", 20), by: name }
      db.releases.put(("ann", "ann"), release)
    }
  })

  expect if is_allowed { broken == "" } else { broken.contains(own_bookings) }
  expect broken_by_saving("ann", []).contains(own_bookings)
  expect broken_by_saving("ann", [booking("bo", 1)]).contains(own_bookings)
  expect broken_from(booked_state(), "sam", (db, _) => db.bookings.remove("old"))
    .contains(own_bookings)
}

test "what a booking is for is saved by its owner, and as theirs" {
  (person, owner) = each(("ann", "ann"), ("ann", "bo"), ("bo", "ann"))
  broken = broken_by("ann", (db, _) => db.purposes.put(("old", person), Private(owner, "X-17")))
  expect if person == owner { broken == "" } else { broken.contains(own_bookings) }
}
