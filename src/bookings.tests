// A scene starts on March 1, just after 9:00.
import server/scenarios { kill, start, wait }
import ../share/amounts { Mg }
import ./lab { Lab, booking_of, bottles, lines_for, open_lab, taking, weighing }
import ./main { play }
import ./booking_lists
import ./materials
import ./people { invited }
import ./withdrawals

with scenarios

// What the lot has free, booked and held.
fn Lab.split(self, number: Str = "A1") -> (Mg, Mg, Mg) {
  batch = @batch(number)
  (batch.free, batch.booked, batch.held)
}

// What remains of each booking, and how much of that is short.
fn Lab.remains(self) -> List<(Mg, Mg)> {
  @bookings_for(@sam).map(it => (it.left, it.left - it.covered))
}

test "what's booked isn't free, and nobody else can book or take it, even after a restart" {
  play(() => {
    lab = open_lab()
    lab.ann.send(lab.booking(200, purpose: "EML-17"))
    if each(false, true) {
      kill()
      start([])
    }

    expect lab.split() == (150, 200, 150) and lab.shown().experiments_left == 3
    expect lines_for(lab.sam).map(it => it.kind) == [:delivery]
    expect lab.bo.send(lab.booking(150.01)) fails e and e.message == "Only 150 mg is free."
    for person in [copy lab.bo, copy lab.sam] {
      expect person.send(taking(150.01)) fails e
        and e.message == "You can take only 150 mg. Ann has booked 200 mg of this lot."
    }

    lab.bo.send(taking(150))
    expect lab.split() == (0, 200, 150) and lab.shown().experiments_left == 0
    expect lab.bo.send(taking(0.01)) fails e
      and e.message == "You can take only 0 mg. Ann has booked 200 mg of this lot."
  })
}

test "a booking is of the lot, in any of its bottles, and never reaches the held amount" {
  play(() => {
    lab = open_lab()
    lab.sam.send(lab.adding("A1", bottles(100)))
    lab.ann.send(lab.booking(450))
    expect lab.ann.send(taking(101, bottle: 2)) fails e
      and e.message == "This bottle has only 100 mg."
    lab.ann.send(taking(100, bottle: 2))
    expect lab.ann.send(taking(350.01)) fails e
      and e.message == "You can take only 350 mg. The other 150 mg is held for the comparison."
    lab.ann.send(taking(350))
    expect lab.split() == (0, 0, 150)
  })
}

test "a refusal blames the bottle when that's all that's free, until the least booking is made" {
  play(() => {
    lab = open_lab()
    lab.sam.send(lab.adding("A1", bottles(150)))
    expect lab.shown().free == 500
    expect lab.ann.send(taking(500.01)) fails e and e.message == "This bottle has only 500 mg."

    lab.bo.send(lab.booking(0.01))
    expect lab.ann.send(taking(500)) fails e
      and e.message == "You can take only 499.99 mg. Bo has booked 0.01 mg of this lot."
    lab.ann.send(taking(499.99))
    expect lab.batch("A1").bottles.map(it => it.left) == [0.01, 150] and lab.shown().free == 0
  })
}

test "a refusal names everyone else whose booking covers anything" {
  play(() => {
    lab = open_lab()
    lab.ann.send(lab.booking(100))
    lab.bo.send(lab.booking(50))
    lab.sam.send(lab.booking(20))
    expect lab.bo.send(taking(231)) fails e
      and e.message
        == "You can take only 230 mg. Ann has booked 100 mg of this lot. Sam has booked 20 mg of this lot."

    lab.sam.send(taking(20))
    expect lab.bo.send(taking(231)) fails e
      and e.message == "You can take only 230 mg. Ann has booked 100 mg of this lot."
  })
}

test "a booking lasts 1 to 90 days, and a person has one on a lot" {
  play(() => {
    lab = open_lab()
    for days in ["0", "91", "-1", "1.5", "90"] {
      reply = lab.bo.post(
        "/_calls/bookings/book",
        "\{\"batch_id\":\"{lab.batch("A1").id}\",\"amount\":1,\"purpose\":\"\",\"days\":{days}}",
      )
      expect reply.status() == if days == "90" { 200 } else { 400 }
    }

    expect lab.bo.send(lab.booking(10)) fails e and e.message.starts_with("You already have")
    lab.bo.send(taking(1))
    expect lab.bo.send(lab.booking(10)) fails e and e.message.starts_with("You already have")
  })
}

test "a booking lapses on the minute" {
  play(() => {
    lab = open_lab()
    lab.ann.send(lab.booking(300, days: 2))
    seen = booking_of(lab.ann)
    wait(48h - 1m)
    expect lab.bo.send(taking(60)) fails e and e.message.contains("Ann")
    wait(2m)
    expect lab.split() == (350, 0, 150) and lab.remains() == []
    expect lab.ann.send(Server.bookings.renew(seen, 5)) fails e
      and e.message == "That booking has lapsed or been released."
    lab.bo.send(taking(60))
    lab.ann.send(lab.booking(10))
  })
}

test "only an approved lot can be booked, and a comparison moves no booking" {
  play(() => {
    lab = open_lab()
    lab.ann.send(lab.booking(300))
    lab.receive("B2")
    expect lab.bo.send(lab.booking(1, number: "B2")) fails e
      and e.message.contains("until a steward records a passed comparison")

    is_passed = each(true, false)
    outcome = if is_passed { records.Outcome.passed } else { :failed }
    lab.sam.send(lab.comparing("B2", outcome, [(1, 150), (2, 150)]))
    if is_passed {
      expect lab.split() == (50, 300, 0) and lab.shown().experiments_left == 18
      lab.bo.send(lab.booking(200, number: "B2"))
      expect lab.shown().experiments_left == 13 and lab.shown().booked == 500
      lab.bo.send(lab.booking(50))
    } else {
      expect lab.split() == (0, 200, 150) and lab.remains() == [(300, 100)]
      expect lab.bo.send(lab.booking(1, number: "B2")) fails e and e.message.contains("failed")
    }
  })
}

test "a withdrawal comes out of the taker's booking first, and anyone's undo gives that back" {
  play(() => {
    lab = open_lab()
    lab.ann.send(lab.booking(100))
    lab.ann.send(taking(130))
    expect lab.split() == (220, 0, 150) and lab.remains() == [(0, 0)]
    each(copy lab.ann, copy lab.sam).send(Server.withdrawals.undo(lines_for(lab.ann)[0].id))
    expect lab.split() == (250, 100, 150)
    lab.ann.send(taking(60))
    expect lab.split() == (250, 40, 150)
  })
}

test "an undo gives nothing to a later booking" {
  play(() => {
    lab = open_lab()
    lab.ann.send(lab.booking(100, days: 1))
    lab.ann.send(taking(60))
    wait(25h)
    lab.ann.send(lab.booking(10))
    lab.ann.send(Server.withdrawals.undo(lines_for(lab.ann)[0].id))
    expect lab.split() == (340, 10, 150)
  })
}

test "only its owner changes a booking, and they're shown who else released it" {
  play(() => {
    lab = open_lab()
    lab.ann.send(lab.booking(100))
    lab.ann.send(taking(60))
    anns = booking_of(lab.ann)
    expect lab.bo.send(Server.bookings.release(anns)) fails e and e.kind is :forbidden
    for person in [copy lab.bo, copy lab.sam] {
      expect person.send(Server.bookings.change(anns, 1)) fails e and e.kind is :forbidden
      expect person.send(Server.bookings.renew(anns, 1)) fails e and e.kind is :forbidden
    }

    lab.sam.send(Server.bookings.release(anns))
    expect lab.split() == (290, 0, 150) and lab.remains() == []
    lab.ann.send(lab.booking(10))
    lab.ann.send(Server.withdrawals.undo(lines_for(lab.ann)[0].id))
    expect lab.split() == (340, 10, 150)

    // Releasing her own leaves no notice.
    lab.ann.send(Server.bookings.release(booking_of(lab.ann)))
    released = Server.booking_lists.released()
    wait(24h * 14 - 1m)
    expect lab.ann.send(released).map(it => (it.steward, it.lot, it.left)) == [("Sam", "A1", 40)]
    expect lab.bo.send(released).is_empty() and lab.sam.send(released).is_empty()
    wait(2m)
    expect lab.ann.send(released).is_empty()
  })
}

test "when there isn't enough, the oldest booking is covered first, even once it's renewed" {
  play(() => {
    lab = open_lab()
    lab.ann.send(lab.booking(200))
    lab.bo.send(lab.booking(100))
    lab.ann.send(Server.bookings.renew(booking_of(lab.ann), 14))
    lab.sam.send(weighing(500, found: 400))
    expect lab.split() == (0, 250, 150) and lab.remains() == [(200, 0), (100, 50)]
    expect lab.bo.send(Server.bookings.change(booking_of(lab.bo), 100.01)) fails e
      and e.message == "Only 0 mg is free, so this booking can have at most 100 mg."
    expect lab.bo.send(taking(50.01)) fails e
      and e.message == "You can take only 50 mg. Ann has booked 200 mg of this lot."

    lab.bo.send(taking(50))
    expect lab.remains() == [(200, 0), (50, 50)]
    lab.set_held(120)
    expect lab.remains() == [(200, 0), (50, 20)]
    lab.ann.send(Server.bookings.change(booking_of(lab.ann), 100))
    expect lab.split() == (80, 150, 120) and lab.remains() == [(100, 0), (50, 0)]

    expect lab.ann.send(Server.bookings.change(booking_of(lab.ann), 180.01)) fails _
    lab.ann.send(Server.bookings.change(booking_of(lab.ann), 180))
    expect lab.remains() == [(180, 0), (50, 0)]
  })
}

test "a renewal counts from when it's made, and may end a booking sooner" {
  play(() => {
    lab = open_lab()
    lab.ann.send(lab.booking(300, days: each(2, 90)))
    wait(24h)
    lab.ann.send(Server.bookings.renew(booking_of(lab.ann), 5))
    expect "{lab.bookings_for(lab.bo)[0].lapses_at}".starts_with("2027-03-07T09:00")
  })
}

test "a change to a booking of a batch that isn't there is refused like any that has ended" {
  play(() => {
    lab = open_lab()
    lab.ann.send(lab.booking(100))
    unknown = Seen.of(Terms { ..booking_of(lab.ann).value, batch_id: "missing" })
    expect lab.ann.send(Server.bookings.change(unknown, 50)) fails e
      and e.message == "That booking has lapsed or been released."
  })
}

test "a form from before a withdrawal doesn't put back what was taken" {
  play(() => {
    lab = open_lab()
    lab.ann.send(lab.booking(100))
    seen = booking_of(lab.ann)
    lab.ann.send(taking(60))
    expect lab.ann.send(Server.bookings.change(seen, 90)) fails _
    expect lab.remains() == [(40, 0)]
  })
}

test "archiving the material or disabling its owner doesn't end a booking" {
  play(() => {
    (lab, (cy, cys_id)) = (open_lab(), invited("Cy"))
    cy.send(lab.booking(300))
    lab.sam.send(Server.materials.set_archived(lab.tpbi, true))
    lab.sam.send(Server.people.set_disabled(cys_id, true))
    expect lab.bo.send(taking(60)) fails e and e.message.contains("Cy has booked 300 mg")
  })
}
