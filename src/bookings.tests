// A scene starts on March 1, just after 9:00.
import calls { Edit }
import server/scenarios { kill, start, wait }
import ../share/amounts { Mg }
import ./lab { Lab, bottles, lines_for, open_lab, taking }
import ./main { play }
import ./deliveries
import ./withdrawals

with scenarios

// What the lot has free, booked and held.
fn Lab.split(self, number: Str = "A1") -> (Mg, Mg, Mg) {
  batch = @batch(number)
  (batch.free, batch.booked, batch.held)
}

test "what's booked isn't free, and nobody else can book or take it, even after a restart" {
  play(() => {
    lab = open_lab()
    lab.ann.send(lab.booking(200, purpose: "EML-17"))
    if each(false, true) {
      kill()
      start([])
    }

    expect lab.split() == (150, 200, 150) and lab.shown().experiments_left == 3
    expect lines_for(lab.sam).map(it => it.kind) == [:delivery]
    expect lab.bo.send(lab.booking(150.01)) fails e and e.message == "Only 150 mg is free."
    for person in [copy lab.bo, copy lab.sam] {
      expect person.send(taking(150.01)) fails e
        and e.message == "You can take only 150 mg. Ann has booked 200 mg of this lot."
    }

    lab.bo.send(taking(150))
    expect lab.split() == (0, 200, 150) and lab.shown().experiments_left == 0
    expect lab.bo.send(taking(0.01)) fails e
      and e.message == "You can take only 0 mg. Ann has booked 200 mg of this lot."
  })
}

test "a booking is of the lot, in any of its bottles, and never reaches the held amount" {
  play(() => {
    lab = open_lab()
    lab.sam.send(Server.deliveries.add_bottles(lab.batch("A1").id, bottles(100)))
    lab.ann.send(lab.booking(450))
    expect lab.ann.send(taking(101, bottle: 2)) fails e
      and e.message == "This bottle has only 100 mg."
    lab.ann.send(taking(100, bottle: 2))
    expect lab.ann.send(taking(350.01)) fails e
      and e.message == "You can take only 350 mg. The other 150 mg is held for the comparison."
    lab.ann.send(taking(350))
    expect lab.split() == (0, 0, 150)
  })
}

test "a refusal names everyone else whose booking covers anything" {
  play(() => {
    lab = open_lab()
    lab.ann.send(lab.booking(100))
    lab.bo.send(lab.booking(50))
    lab.sam.send(lab.booking(20))
    expect lab.bo.send(taking(231)) fails e
      and e.message
        == "You can take only 230 mg. Ann has booked 100 mg of this lot. Sam has booked 20 mg of this lot."

    lab.sam.send(taking(20))
    expect lab.bo.send(taking(231)) fails e
      and e.message == "You can take only 230 mg. Ann has booked 100 mg of this lot."
  })
}

test "a booking lasts 1 to 90 days, and a person has one on a lot" {
  play(() => {
    lab = open_lab()
    for days in ["0", "91", "-1", "1.5", "90"] {
      reply = lab.bo.post(
        "/_calls/bookings/book",
        "\{\"batch_id\":\"{lab.batch("A1").id}\",\"amount\":1,\"purpose\":\"\",\"days\":{days}}",
      )
      expect reply.status() == if days == "90" { 200 } else { 400 }
    }

    expect lab.bo.send(lab.booking(10)) fails e and e.message.starts_with("You already have")
    lab.bo.send(taking(1))
    expect lab.bo.send(lab.booking(10)) fails e and e.message.starts_with("You already have")
  })
}

test "a booking lapses on the minute" {
  play(() => {
    lab = open_lab()
    lab.ann.send(lab.booking(300, days: 2))
    wait(48h - 1m)
    expect lab.bo.send(taking(60)) fails e and e.message.contains("Ann")
    wait(2m)
    expect lab.split() == (350, 0, 150)
    lab.bo.send(taking(60))
    lab.ann.send(lab.booking(10))
  })
}

test "only an approved lot can be booked, and a comparison moves no booking" {
  play(() => {
    lab = open_lab()
    lab.ann.send(lab.booking(300))
    lab.receive("B2")
    expect lab.bo.send(lab.booking(1, number: "B2")) fails e
      and e.message.contains("until a steward records a passed comparison")

    is_passed = each(true, false)
    outcome = if is_passed { records.Outcome.passed } else { :failed }
    lab.sam.send(lab.comparing("B2", outcome, [(1, 150), (2, 150)]))
    if is_passed {
      expect lab.split() == (50, 300, 0) and lab.shown().experiments_left == 18
      lab.bo.send(lab.booking(200, number: "B2"))
      expect lab.shown().experiments_left == 13 and lab.shown().booked == 500
      lab.bo.send(lab.booking(50))
    } else {
      expect lab.split() == (0, 200, 150)
      expect lab.bo.send(lab.booking(1, number: "B2")) fails e and e.message.contains("failed")
    }
  })
}

test "a withdrawal comes out of the taker's booking first, and anyone's undo gives that back" {
  play(() => {
    lab = open_lab()
    lab.ann.send(lab.booking(100))
    lab.ann.send(taking(130))
    expect lab.split() == (220, 0, 150)
    each(copy lab.ann, copy lab.sam).send(Server.withdrawals.undo(lines_for(lab.ann)[0].id))
    expect lab.split() == (250, 100, 150)
    lab.ann.send(taking(60))
    expect lab.split() == (250, 40, 150)
  })
}

test "an undo gives nothing to a later booking" {
  play(() => {
    lab = open_lab()
    lab.ann.send(lab.booking(100, days: 1))
    lab.ann.send(taking(60))
    wait(25h)
    lab.ann.send(lab.booking(10))
    lab.ann.send(Server.withdrawals.undo(lines_for(lab.ann)[0].id))
    expect lab.split() == (340, 10, 150)
  })
}
