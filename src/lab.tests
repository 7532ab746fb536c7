// The lab that most scenes start from, and the things that its people do.
import calls { Edit, ExportCall, Seen }
import extra/data_table { Query }
import server/scenarios { TestClient }
import ../share/amounts { Amount, Reading, Stock }
import ./booking_lists { ShownBooking }
import ./bookings { BookedDays, Terms }
import ./bottles { Contents }
import ./comparisons { Pairing, Portion }
import ./deliveries { Bottles, NamedBatch }
import ./inventory { ShownBatch, ShownMaterial }
import ./log { Line }
import ./materials
import ./people { invited }
import ./records { Lot, Outcome, Plan }
import ./shelf
import ./withdrawals

// Sam is the steward, and Ann and Bo are chemists.
pub data Lab { sam: TestClient, ann: TestClient, bo: TestClient, tpbi: Text }

// Bottle 1 has 500 mg of TPBi's lot A1, of which 150 mg is held. An experiment takes 40 mg.
pub fn open_lab() -> Lab {
  sam = invited("Sam", :steward).0
  tpbi = sam.send(Server.materials.add(plan_for("TPBi"), lot("A1"), bottles(500)))
  Lab { sam, ann: invited("Ann").0, bo: invited("Bo").0, tpbi }
}

// Bottle 1 has 500 mg of lot A1, which is in use, and bottle 2 has 1,000 mg of lot B2.
pub fn lab_with_new_batch() -> Lab {
  lab = open_lab()
  lab.receive("B2")
  lab
}

// Bottle 3 is lot A1's too, 4 is B2's and 5 is C3's.
pub fn lab_with_three_lots() -> Lab {
  lab = lab_with_new_batch()
  for number in ["A1", "B2"] { lab.sam.send(lab.adding(number, bottles(50))) }
  lab.receive("C3")
  lab
}

pub fn plan_for(name: Str) -> Plan {
  Plan {
    name,
    purpose: "Electron transport",
    experiment_size: 40,
    held: 150,
    comparison_days: 5,
    delivery_days: 21,
  }
}

pub fn lot(number: Str) -> Lot { Lot { number, supplier: "Lumora" } }

pub fn bottles(size: Amount, count: Int = 1) -> Bottles {
  Bottles { count, size, place: "Glovebox 1" }
}

// TPBi as it is now.
pub fn Lab.shown(self) -> ShownMaterial { @ann.send(Server.shelf.material(@tpbi)) }

pub fn Lab.set_held(self, held: Amount) {
  plan = @shown().plan
  _ = @sam.send(Server.materials.change_plan(@tpbi, Edit.of(plan, Plan { ..plan, held })))
}

pub fn Lab.mark_ordered(self) {
  @sam.send(Server.materials.set_ordered(Seen.of(@shown().stocking), true))
}

// Has a new batch of TPBi arrive, in one bottle.
pub fn Lab.receive(self, number: Str, size: Amount = 1_000) {
  @sam.send(Server.deliveries.receive(@tpbi, lot(number), bottles(size)))
}

// The call from a form that's opened now, to add bottles to this lot.
pub fn Lab.adding(self, number: Str, more: Bottles) -> ExportCall<()> {
  batch = @batch(number)
  Server.deliveries.add_bottles(batch.id, batch.bottles.size, more)
}

// TPBi's newest batch with this lot number.
pub fn Lab.batch(self, number: Str) -> ShownBatch {
  tpbi = @shown()
  batches = tpbi.others + [tpbi.in_use]
  copy (batches.last_where(it => it.lot.number == number) else panic("no such lot"))
}

// The call that records a comparison of this lot with the one that's in use now. `used` has each
// bottle's number, and what was taken from it.
pub fn Lab.comparing(
  self,
  number: Str,
  outcome: Outcome,
  used: [(Int, Amount)],
  findings: Str = "",
) -> ExportCall<()> {
  candidate = @batch(number)
  pairing = Pairing { in_use: named(@shown().in_use), candidate: named(candidate) }
  portions = used.map(((bottle, amount)) => Portion { bottle, amount })
  Server.comparisons.record(Seen.of(pairing), candidate.times_compared, portions, outcome, findings)
}

pub fn named(batch: ShownBatch) -> NamedBatch { NamedBatch { id: batch.id, lot: batch.lot } }

pub fn sending_back(batch: ShownBatch) -> ExportCall<()> {
  Server.deliveries.send_back(Seen.of(named(batch)))
}

pub fn taking(amount: Amount, bottle: Int = 1, experiment: Str = "") -> ExportCall<()> {
  Server.withdrawals.record(bottle, amount, experiment)
}

// The call from a form that was opened for this line.
pub fn correcting(line: Line, amount: Reading) -> ExportCall<()> {
  Server.withdrawals.correct(line.id, line.times_corrected, amount)
}

// The newest withdrawal's line, as it is now.
pub fn Lab.withdrawal(self) -> Line {
  @sam.send(Server.log.page(none, Query { filter: "kind:withdrawal" })).rows[0]
}

pub fn Lab.booking(
  self,
  amount: Amount,
  number: Str = "A1",
  days: BookedDays = 14,
  purpose: Str = "",
) -> ExportCall<()> {
  Server.bookings.book(@batch(number).id, amount, days, purpose)
}

// TPBi's active bookings, as this person is shown them.
pub fn Lab.bookings_for(self, person: TestClient) -> List<ShownBooking> {
  person.send(Server.booking_lists.of_material(@tpbi))
}

pub fn terms(shown: ShownBooking) -> Seen<Terms> {
  ShownBooking { batch_id, id, left, lapses_at, .. } = shown
  Seen.of(Terms { batch_id, id, left, lapses_at })
}

// This person's oldest booking, as it is now.
pub fn booking_of(person: TestClient) -> Seen<Terms> {
  terms(person.send(Server.booking_lists.own())[0])
}

// Has Bo make each call about a booking, so that two_worlds learns their arguments.
pub fn Lab.try_booking_calls(self) {
  @bo.send(@booking(1))
  @bo.send(Server.bookings.change(booking_of(@bo), 2))
  @bo.send(Server.bookings.renew(booking_of(@bo), 2))
  @bo.send(Server.bookings.release(booking_of(@bo)))
}

// The call that weighs a bottle, for which the register said `expected`.
pub fn weighing(expected: Stock, found: Reading, bottle: Int = 1) -> ExportCall<()> {
  Server.bottles.weigh(Seen.of(Contents { bottle, left: expected }), found, "A spill")
}

// The newest lines of the log, as this person is shown them.
pub fn lines_for(person: TestClient) -> List<Line> {
  person.send(Server.log.page(none, Query {})).rows
}

// What someone else can do to either of the lots that are being compared in `lab_with_three_lots`.
pub fn changes_meanwhile(lab: Lab) -> List<ExportCall<()>> {
  var changes: List<ExportCall<()>> = [
    taking(10),
    taking(50, bottle: 3),
    sending_back(lab.batch("B2")),
  ]

  for bottle, left in [500, 1_000, 50, 50] {
    changes.push(weighing(Stock.units(left * 100), found: 0, bottle: bottle + 1))
  }

  for number in ["A1", "B2"] { changes.push(lab.adding(number, bottles(50))) }

  for outcome in Outcome.all {
    changes.push(lab.comparing("B2", outcome, [(3, 50), (4, 50)]))
    changes.push(lab.comparing("C3", outcome, [(3, 50), (5, 50)]))
  }

  changes
}
