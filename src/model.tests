// Plays random weeks in the lab against the server and against the model in plain_lab.tests. After
// each step, the shelf, the bookings and the log have to be just as the model says.
import calls { Edit, ExportCall, Seen }
import random { Rng }
import extra/data_table { Query }
import server/scenarios { TestClient, kill, start, wait }
import ../share/amounts { Mg }
import ./account { signed_in }
import ./amendments { PastAmendment }
import ./booking_lists
import ./bookings { BookedDays, Terms }
import ./comparisons { Pairing, Portion }
import ./inventory { ShownBatch, ShownMaterial }
import ./lab {
  bottles, correcting, lot, named, open_lab, plan_for, sending_back, taking, terms, weighing,
}
import ./log { Line }
import ./main { play }
import ./plain_lab { Person, PlainBatch, PlainBooking, PlainLab, PlainMaterial }
import ./records { Outcome, Plan }
import ./shelf
import ./withdrawals
import ./deliveries
import ./materials

with scenarios

type Tens = Int where 1 <= it <= 40
type Count = Int where 1 <= it <= 3

// One of a list's items, counted from its end, and round again if the list is shorter.
type Pick = Int where 0 <= it <= 11

// An amount, which may be right at the limit for its bottle, or a hundredth of a milligram over.
type Dose = tens(Tens) | limit | over_limit

type Amending = change(Dose?) | renew(BookedDays) | release

type Step =
  | withdraw(Person, Pick, Dose)
  | undo(Person, Pick)
  | correct(Person, Pick, Dose?)
  | book(Person, Pick, Dose, BookedDays)
  | amend(Person, Pick, Amending)
  | weigh(Pick, Dose?)
  | receive(Pick, Count, Tens)
  | add_bottles(Pick, Count, Tens)
  | send_back(Pick)
  | compare(Pick, Dose?, Dose?, Outcome)
  | plan(Pick, held: Tens, experiment: Tens)
  | order(Pick, Bool)
  | add_material
  | wait_days(Tens)
  | wait_hours(Tens)
  | restart

data World {
  people: List<TestClient>,
  material_ids: List<Text>,
  model: PlainLab,
  booking_terms: Map<Int, Seen<Terms>> = Map(),  // each booking as it was last shown
}

fn open_world() -> World {
  lab = open_lab()
  var model = PlainLab {
    materials: [PlainMaterial { held: 15_000, experiment: 4_000, added_hour: 0 }],
    batches: [PlainBatch { material: 0, fate: :in_use }],
  }

  model.deliver(0, 1, 50_000)
  World { people: [copy lab.ann, copy lab.bo, copy lab.sam], material_ids: [copy lab.tpbi], model }
}

fn picked(pick: Pick, count: Int) -> Int { count - 1 - pick % count }

fn units(dose: Dose, limit: Int) -> Int {
  match dose {
    :tens(tens) => tens * 1_000
    :limit => max(1, limit)
    :over_limit => limit + 1
  }
}

fn World.ask<T: Owned>(self, call: ExportCall<T>) -> T { @people[Int(Person.sam)].send(call) }

fn World.shown(self, material: Int) -> ShownMaterial {
  @ask(Server.shelf.material(@material_ids[material]))
}

// A batch's first bottle tells it from the others.
fn World.shown_batch(self, batch: Int) -> ShownBatch {
  shown = @shown(@model.batches[batch].material)
  number = @model.bottles_of(batch)[0] + 1
  batches = shown.others + [shown.in_use]
  copy (batches.first_where(it => it.bottles[0].number == number) else panic("it isn't shown"))
}

fn World.newest_lines(self, person: Person, material_id: Text?) -> List<Line> {
  @people[Int(person)].send(Server.log.page(material_id, Query { page_size: 12 })).rows
}

// Sends the call, and expects it to be accepted just if the model allows it, which it returns.
fn World.attempt(
  self,
  call: ExportCall<()>,
  is_allowed: Bool,
  person: Person = :sam,
  refusal: Int = 400,
) -> Bool {
  expect @people[Int(person)].post_call(call).status() == if is_allowed { 200 } else { refusal }
  is_allowed
}

// ## The steps. Each returns whether it was accepted.

fn World.take_step(edit self, step: Step) -> Bool {
  (materials, batches) = (@model.materials.size, @model.batches.size)
  bottle_count = @model.batch_of_bottle.size
  match step {
    :withdraw(person, pick, dose) => return @withdraw(person, picked(pick, bottle_count), dose)
    :undo(person, pick) => return @undo(person, picked(pick, @model.lines.size))
    :correct(person, pick, dose) => return @correct(person, pick, dose)
    :book(person, pick, dose, days) => return @book(person, picked(pick, batches), dose, days)
    :amend(person, pick, amending) => {
      count = @model.bookings.size
      return count > 0 and @amend(person, picked(pick, count), amending)
    }
    :weigh(pick, dose) => return @weigh(picked(pick, bottle_count), dose)
    :receive(pick, count, tens) => @receive(picked(pick, materials), count, tens * 1_000)
    :add_bottles(pick, count, tens) =>
      return @add_bottles(picked(pick, batches), count, tens * 1_000)
    :send_back(pick) => return @send_back(picked(pick, batches))
    :compare(pick, of_old, of_new, outcome) => {
      return @compare(picked(pick, batches), of_old, of_new, outcome)
    }
    :plan(pick, held, experiment) => @plan(picked(pick, materials), held * 1_000, experiment * 125)
    :order(pick, is_on_order) => @order(picked(pick, materials), is_on_order)
    :add_material => @add_material()
    :wait_days(days) => @pass_hours(days * 24)
    :wait_hours(hours) => @pass_hours(hours)
    :restart => {
      kill()
      start([])
    }
  }

  true
}

fn World.withdraw(edit self, person: Person, bottle: Int, dose: Dose) -> Bool {
  limit = @model.most_from(bottle, person)
  amount = units(dose, limit)
  call = taking(Mg.units(amount), bottle: bottle + 1, experiment: "Run {@model.lines.size}")
  if not @attempt(call, amount <= limit, person: person) { return false }
  @model.withdraw(bottle, amount, person)
  true
}

fn World.undo(edit self, person: Person, at: Int) -> Bool {
  call = Server.withdrawals.undo(@newest_lines(person, none)[@model.lines.size - 1 - at].id)
  if not @attempt(call, @model.may_undo(person, at), person: person, refusal: 403) { return false }
  @model.undo(at, person)
  true
}

// This picks among the withdrawals in the newest lines, if there are any.
fn World.correct(edit self, person: Person, pick: Pick, dose: Dose?) -> Bool {
  shown = @newest_lines(person, none)
  withdrawals = shown.filter(it => it.kind is :withdrawal)
  line = withdrawals.get(pick % max(1, withdrawals.size)) else shown[0]
  at = @model.lines.size - 1 - (shown.find(line) else panic("it came from there"))
  was = @model.amount(at)
  limit = was + @model.most_from(@model.lines[at].bottle, @model.lines[at].person)
  amount = dose.map(it => max(0, units(it, limit))) else 0
  has_right = @model.may_undo(person, at)
  is_allowed = has_right and 0 < amount <= limit and amount != was
  call = correcting(line, Mg.units(amount))
  if not @attempt(call, is_allowed, person: person, refusal: if has_right { 400 } else { 403 }) {
    return false
  }

  // as from a second form that was open meanwhile
  _ = @attempt(correcting(line, Mg.units(was)), false, person: person)
  @model.correct(at, amount, person)
  true
}

fn World.book(edit self, person: Person, batch: Int, dose: Dose, days: Int) -> Bool {
  free = @model.free(batch)
  left = units(dose, free)
  purpose = "Series {@model.bookings.size}"
  call = Server.bookings.book(@shown_batch(batch).id, Mg.units(left), days, purpose)
  is_allowed = left <= free and @model.booking_of(person, batch) is none
  if not @attempt(call, is_allowed, person: person) { return false }
  last_hour = @model.hour + days * 24 - 1
  @model.bookings.push(PlainBooking { batch, owner: person, left, last_hour })
  true
}

fn World.amend(edit self, person: Person, at: Int, amending: Amending) -> Bool {
  seen = copy (@booking_terms.get(at) else panic("it has been shown"))
  var booking = copy @model.bookings[at]
  most = booking.left + @model.free(booking.batch)
  has_right = person == booking.owner or (person is :sam and amending is :release)
  call = match amending {
    :change(dose) => {
      booking.left = dose.map(it => units(it, most)) else 0
      Server.bookings.change(seen, Mg.units(booking.left))
    }
    :renew(days) => {
      booking.last_hour = @model.hour + days * 24 - 1
      Server.bookings.renew(seen, days)
    }
    :release => {
      booking.released_by = person
      Server.bookings.release(seen)
    }
  }

  is_allowed = @model.is_active(at) and has_right and booking.left <= most
  refusal = if @model.is_active(at) and not has_right { 403 } else { 400 }
  if not @attempt(call, is_allowed, person: person, refusal: refusal) { return false }
  @model.bookings[at] = booking
  true
}

fn World.weigh(edit self, bottle: Int, dose: Dose?) -> Bool {
  (expected, limit) = (@model.in_bottle(bottle), @model.heaviest_reading(bottle))
  found = dose.map(it => units(it, limit)) else 0
  call = weighing(Mg.units(expected), Mg.units(found), bottle: bottle + 1)
  if not @attempt(call, found <= limit) { return false }
  @model.write(bottle, found - expected, :weighing)
  true
}

fn World.receive(edit self, material: Int, count: Int, size: Int) {
  (batch, delivery) = (@model.batches.size, bottles(Mg.units(size), count: count))
  @ask(Server.deliveries.receive(@material_ids[material], lot("L{batch}"), delivery))
  @model.batches.push(PlainBatch { material, fate: :waiting })
  @model.deliver(batch, count, size)
}

fn World.add_bottles(edit self, batch: Int, count: Int, size: Int) -> Bool {
  delivery = bottles(Mg.units(size), count: count)
  call =
    Server.deliveries.add_bottles(@shown_batch(batch).id, @model.bottles_of(batch).size, delivery)
  if not @attempt(call, @model.batches[batch].fate is not :rejected | :sent_back) { return false }
  _ = @attempt(call, false)  // as from a second form that was open meanwhile
  @model.deliver(batch, count, size)
  true
}

fn World.send_back(edit self, batch: Int) -> Bool {
  call = sending_back(@shown_batch(batch))
  if not @attempt(call, @model.batches[batch].fate is :waiting) { return false }
  @model.batches[batch].fate = :sent_back
  for (bottle, left) in @doses(batch, :limit) { @model.write(bottle, -left, :sent_back) }
  true
}

// The dose from each of the batch's bottles that isn't empty, as the form offers them.
fn World.doses(self, batch: Int, dose: Dose?) -> List<(Int, Int)> {
  given = dose else return []
  @model.bottles_of(batch)
    .filter(bottle => @model.in_bottle(bottle) > 0)
    .map(bottle => (bottle, units(given, @model.in_bottle(bottle))))
}

fn World.compare(edit self, batch: Int, of_old: Dose?, of_new: Dose?, outcome: Outcome) -> Bool {
  current = @model.batch_in_use(@model.batches[batch].material)
  (from_old, from_new) = (@doses(current, of_old), @doses(batch, of_new))
  used = from_old + from_new
  is_allowed = @model.may_compare(batch)
    and not from_new.is_empty()
    and (not from_old.is_empty() or @model.in_batch(current) == 0)
    and used.all(((bottle, amount)) => amount <= @model.in_bottle(bottle))

  pairing = Pairing { in_use: named(@shown_batch(current)), candidate: named(@shown_batch(batch)) }
  portions =
    used.map(((bottle, amount)) => Portion { bottle: bottle + 1, amount: Mg.units(amount) })
  times_compared = @model.batches[batch].times_compared
  call = Server.comparisons.record(Seen.of(pairing), times_compared, portions, outcome, "As before")
  if not @attempt(call, is_allowed) { return false }
  _ = @attempt(call, false)  // as from a second form that was open meanwhile

  @model.batches[batch].times_compared += 1
  for (bottle, amount) in used { @model.write(bottle, -amount, :comparison) }
  if outcome is :failed { @model.batches[batch].fate = :rejected }
  if outcome is :passed {
    @model.batches[current].fate = :freed
    @model.batches[batch].fate = :in_use
  }

  past = @ask(Server.comparisons.history(none))[0]
  expect (past.old_used.units, past.new_used.units, past.outcome)
    == (from_old.sum(it => it.1), from_new.sum(it => it.1), outcome)
  true
}

fn World.plan(edit self, material: Int, held: Int, experiment: Int) {
  saved = @shown(material).plan
  plan = Plan { ..saved, held: Mg.units(held), experiment_size: Mg.units(experiment) }
  _ = @ask(Server.materials.change_plan(@material_ids[material], Edit.of(saved, plan)))
  edit plain = @model.materials[material]
  was = (plain.held, plain.experiment)
  if was != (held, experiment) { plain.earlier_plans.push(was) }
  (plain.held, plain.experiment) = (held, experiment)
}

fn World.order(edit self, material: Int, is_on_order: Bool) {
  @ask(Server.materials.set_ordered(Seen.of(@shown(material).stocking), is_on_order))
  edit ordered_hour = @model.materials[material].ordered_hour
  ordered_hour = if is_on_order { ordered_hour else @model.hour } else { none }
}

fn World.add_material(edit self) {
  material = @model.materials.size
  adding = Server.materials.add(plan_for("M{material}"), lot("A1"), bottles(120, count: 3))
  @material_ids.push(@ask(adding))
  @model.materials.push(PlainMaterial { held: 15_000, experiment: 4_000, added_hour: @model.hour })
  @model.batches.push(PlainBatch { material, fate: :in_use })
  @model.deliver(@model.batches.size - 1, 3, 12_000)
}

// Everyone signs in again afterward, since a session doesn't last for ever.
fn World.pass_hours(edit self, hours: Int) {
  wait(1h * hours)
  @model.pass_hours(hours)
  @people = Person.all.map(person => signed_in(person.name))
}

// ## What has to agree

fn World.expect_agreement(edit self, reader: Person) {
  @expect_same_releases(reader)
  for material in 0..@model.materials.size {
    shown = @shown(material)
    expect_same_stock(@model, material, shown)
    expect_same_outlook(@model, material, shown)
    @expect_same_bookings(material, reader)
    expect_same_log(@model, material, reader, @newest_lines(reader, @material_ids[material]))
    amendments = @people[Int(reader)].send(Server.amendments.history(@material_ids[material]))
    expect_same_plans(@model.materials[material], amendments)
  }
}

fn World.expect_same_bookings(edit self, material: Int, reader: Person) {
  shown = @people[Int(reader)].send(Server.booking_lists.of_material(@material_ids[material]))
  batches = @model.batches_of(material)
  active = @model.active_bookings().filter(it => batches.has(@model.bookings[it].batch))
  expect shown.size == active.size
  for position, at in active {
    (it, booking) = (shown[position], @model.bookings[at])
    expect (it.left.units, it.covered.units) == (booking.left, @model.covered(at))
    expect it.person.lower_ascii() == booking.owner.name and it.is_own == (reader == booking.owner)
    expect it.purpose == if reader == booking.owner or reader is :sam { "Series {at}" } else { "" }
    @booking_terms[at] = terms(it)
  }
}

fn World.expect_same_releases(self, reader: Person) {
  released = @model.bookings.filter(it => {
    it.owner == reader
      and it.released_by is some(by)
      and by != reader
      and @model.hour <= it.last_hour
  })

  expect @people[Int(reader)].send(Server.booking_lists.released()).map(it => it.left.units)
    == released.map(it => it.left)
}

fn expect_same_stock(model: PlainLab, material: Int, shown: ShownMaterial) {
  (batches, current) = (model.batches_of(material), model.batch_in_use(material))
  expect shown.free.units == batches.sum(it => model.free(it))
  expect shown.booked.units == batches.sum(it => model.booked(it))
  expect shown.experiments_left == model.experiments_left(material)
  expect shown.others.size == batches.size - 1
  expect_same_batch(model, current, shown.in_use)
  for at, batch in batches.filter(it => it != current) {
    expect_same_batch(model, batch, shown.others[at])
  }
}

fn expect_same_batch(model: PlainLab, batch: Int, shown: ShownBatch) {
  expect shown.standing.name == model.batches[batch].fate.name
  expect shown.times_compared == model.batches[batch].times_compared
  expect (shown.left.units, shown.free.units, shown.booked.units, shown.held.units)
    == (model.in_batch(batch), model.free(batch), model.booked(batch), model.held(batch))
  expect shown.bottles.map(it => (it.number - 1, it.left.units, it.free.units))
    == model.bottles_of(batch)
      .map(it => (it, model.in_bottle(it), min(model.in_bottle(it), model.free(batch))))
}

// A comparison takes 5 days, and a delivery 21.
fn expect_same_outlook(model: PlainLab, material: Int, shown: ShownMaterial) {
  expect shown.daily_use.map(it => it.units) == model.daily_use(material)
  pace = model.pace(material)
  expect (shown.pace.used.units, shown.pace.days, shown.pace.left_out)
    == (pace.used, pace.days, pace.left_out)
  expect shown.schedule.map(it => (it.runs_out_in, it.compare_in, it.order_in))
    == model.days_left(material, 365 + 26).map(days => (days, days - 5, days - 26))

  has_replacement = model.batches_of(material).any(it => model.is_replacement(it))
  expect (shown.next_step is :compare) == has_replacement
  ordered_hour = model.materials[material].ordered_hour
  expect (shown.next_step is :order) == (not has_replacement and ordered_hour is none)
  expect shown.ordered_at.map(at => (shown.as_of - at).ms() / 1h.ms())
    == ordered_hour.map(hour => model.hour - hour)
}

fn expect_same_log(model: PlainLab, material: Int, reader: Person, shown: [Line]) {
  newest_first = model.lines_of(material).reversed()
  expect shown.size == min(12, newest_first.size)
  for position, it in shown {
    at = newest_first[position]
    line = model.lines[at]
    expect (it.bottle - 1, it.change.units) == (line.bottle, line.change)
    expect it.kind.name == line.cause.name and it.person.lower_ascii() == line.person.name
    expect (it.is_undone, it.may_undo) == (line.is_undone, model.may_undo(reader, at))
    times = model.corrections_of(at).size
    expect it.times_corrected == times
    expect it.corrected_to?.units == if times > 0 { some(model.amount(at)) } else { none }
    expect it.correction.map(made => (made.was.units, made.now.units, made.chemist.lower_ascii()))
      == line.corrects.map(of => {
        (
          model.amount_as_of(of, at),
          model.amount_as_of(of, at + 1),
          Text(model.lines[of].person.name),
        )
      })

    may_read = line.cause is :withdrawal and (reader == line.person or reader is :sam)
    expect it.note
      == if may_read { "Run {at}" } else if line.cause is :weighing { "A spill" } else { "" }
  }
}

fn expect_same_plans(material: PlainMaterial, shown: [PastAmendment]) {
  newest_first = [(material.held, material.experiment)] + material.earlier_plans.reversed()
  expect shown.size == newest_first.size - 1
  for position, it in shown {
    :plan(was, now) = it.what else panic("no step corrects a label")
    expect (now.held.units, now.experiment_size.units) == newest_first[position]
    expect (was.held.units, was.experiment_size.units) == newest_first[position + 1]
  }
}

// Returns whether each step was accepted.
fn play_steps(steps: [Step]) -> List<Bool> {
  var accepted = List<Bool>()
  play(() => {
    var world = open_world()
    for position, step in steps {
      accepted.push(world.take_step(step))
      world.expect_agreement(Person.all[position % 3])
    }
  })

  accepted
}

type Steps = List<Step> where it.size <= 30

test "the server agrees with a plain model" (steps: Steps) {
  set_time_limit(5m)
  _ = play_steps(steps)
}

// Each kind of step that was played, with whether it was accepted.
type Met = Set<(Text, Bool)>

// Plays a run of this length for each seed from 1 to `runs`.
fn play_runs(runs: Int, length: Int, next_step: fn(edit Rng) -> Step) -> Met {
  var met = Set<(Text, Bool)>()
  for seed in 1..=runs {
    var rng = random.new(seed), steps = List<Step>()
    for _ in 0..length { steps.push(next_step(edit rng)) }
    for position, is_accepted in play_steps(steps) {
      _ = met.add((kind_of(steps[position]), is_accepted))
    }
  }

  met
}

// The runs would show little if some kind of step were never accepted, or never refused.
fn expect_accepted_and_refused(met: Met, kinds: [Str]) {
  for kind in kinds { expect met.has((kind, true)) and met.has((kind, false)) }
}

// The short lists above seldom get as far as a third batch, so these runs are long, and are mostly
// the steps that lead somewhere.
test "the server agrees with a plain model over many months" {
  set_time_limit(5m)
  expect_accepted_and_refused(play_runs(3, 250, likely_step), [
    "withdraw", "undo", "weigh", "add_bottles", "send_back", "passed", "failed", "inconclusive",
  ])
}

// Here there are few lots, which are seldom enough for everyone's bookings.
test "the server agrees with a plain model in a lab that books" {
  set_time_limit(5m)
  expect_accepted_and_refused(play_runs(4, 150, booking_step), [
    "withdraw", "undo", "book", "change", "renew", "release", "passed",
  ])
}

test "the server agrees with a plain model in a lab that books and corrects" {
  set_time_limit(5m)
  expect_accepted_and_refused(play_runs(4, 150, correcting_step), [
    "withdraw", "undo", "correct", "book", "release",
  ])
}

// Here the lab often has too little for an experiment, and every kind of change can begin or end
// that.
test "the server agrees with a plain model in a lab that keeps running out" {
  set_time_limit(5m)
  _ = play_runs(4, 150, scarce_step)
}

fn scarce_step(edit rng: Rng) -> Step {
  (person, pick) = (Person.all[rng.below(3)], rng.below(4))
  match rng.below(100) {
    0..=21 => :withdraw(person, pick, if rng.chance(0.7) { :limit } else { :tens(1) })
    22..=27 => :undo(:sam, rng.below(2))
    28..=32 => :correct(:sam, 0, likely_dose(edit rng))
    33..=36 => :book(person, pick, :limit, rng.between(1, 9))
    37..=41 => :weigh(pick, :tens(rng.between(1, 20)))
    42..=49 => :plan(0, rng.between(10, 20), rng.between(8, 40))
    50..=54 => :receive(0, 1, rng.between(15, 25))
    55..=57 => :add_bottles(pick, 1, rng.between(1, 5))
    58..=66 => :compare(0, :tens(rng.between(1, 15)), :tens(1), Outcome.all[rng.below(4) % 3])
    67 => :send_back(0)
    68..=82 => :wait_hours(rng.between(1, 40))
    83..=96 => :wait_days(rng.between(1, 4))
    97..=98 => :wait_days(rng.between(28, 40))
    else => :restart
  }
}

fn correcting_step(edit rng: Rng) -> Step {
  person = Person.all[rng.below(3)]
  match rng.below(100) {
    0..=29 => :correct(person, rng.below(3), likely_dose(edit rng))
    30..=31 => :correct(person, 0, none)
    32..=39 => :withdraw(person, rng.below(3), :tens(rng.between(1, 6)))
    40..=44 => :undo(person, rng.below(6))
    else => booking_step(edit rng)
  }
}

fn booking_step(edit rng: Rng) -> Step {
  (person, pick, days) = (Person.all[rng.below(3)], rng.below(3), rng.between(1, 9))
  dose: Dose = if rng.chance(0.5) { likely_dose(edit rng) } else { :tens(rng.between(1, 15)) }
  match rng.below(100) {
    0..=21 => :book(person, pick, dose, days)
    22..=41 => :withdraw(person, pick, dose)
    42..=53 => :undo(person, pick)
    54..=65 => :amend(person, pick, :change(if rng.chance(0.1) { none } else { dose }))
    66..=70 => :amend(person, pick, :renew(days))
    71..=75 => :amend(person, pick, :release)
    76..=82 => :weigh(pick, if rng.chance(0.5) { :limit } else { :tens(rng.between(10, 40)) })
    83..=87 => :plan(0, rng.between(1, 30), 32)
    88..=89 => :receive(0, 1, 40)
    90..=94 => :compare(0, :tens(1), :tens(1), Outcome.all[rng.below(2)])
    95..=98 => :wait_days(rng.between(1, 3))
    else => :restart
  }
}

fn likely_step(edit rng: Rng) -> Step {
  (person, pick, recent) = (Person.all[rng.below(3)], rng.below(12), rng.below(3))
  (count, tens) = (rng.between(1, 3), rng.between(1, 40))
  match rng.below(100) {
    0..=33 => :withdraw(person, pick, likely_dose(edit rng))
    34..=48 => :undo(person, rng.below(5))
    49..=53 => :weigh(pick, match rng.below(10) {
      0..=2 => none
      3..=6 => :tens(tens)
      7..=8 => :limit
      else => :over_limit
    })
    54..=61 => :receive(pick, count, tens)
    62..=65 => :add_bottles(pick, count, tens)
    66..=69 => :send_back(rng.below(5))
    70..=84 => {
      of_old: Dose? = if rng.chance(0.15) { none } else { likely_dose(edit rng) }
      :compare(recent, of_old, likely_dose(edit rng), Outcome.all[rng.below(3)])
    }
    85..=87 => :plan(pick, tens, rng.between(1, 40))
    88..=89 => :order(pick, rng.chance(0.7))
    90 => :add_material
    91..=94 => :wait_days(tens)
    95..=98 => :wait_hours(tens)
    else => :restart
  }
}

fn likely_dose(edit rng: Rng) -> Dose {
  match rng.below(10) {
    0 => :limit
    1 => :over_limit
    else => :tens(rng.between(1, 4))
  }
}

fn kind_of(step: Step) -> Text {
  match step {
    :withdraw(_, _, _) => "withdraw"
    :undo(_, _) => "undo"
    :correct(_, _, _) => "correct"
    :book(_, _, _, _) => "book"
    :amend(_, _, :change(_)) => "change"
    :amend(_, _, :renew(_)) => "renew"
    :amend(_, _, :release) => "release"
    :weigh(_, _) => "weigh"
    :add_bottles(_, _, _) => "add_bottles"
    :send_back(_) => "send_back"
    :compare(_, _, _, outcome) => outcome.name
    else => "other"
  }
}
