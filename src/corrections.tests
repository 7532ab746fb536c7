// Correcting a withdrawal's amount. A scene starts on March 1, just after 9:00.
import server/scenarios { kill, start, wait }
import ../share/amounts { Mg }
import ./account { signed_in }
import ./bookings
import ./lab { Lab, booking_of, bottles, correcting, lines_for, open_lab, taking, weighing }
import ./main { play }
import ./shelf
import ./withdrawals

with scenarios

fn Lab.in_bottle(self) -> Mg { @batch("A1").bottles[0].left }

// What remains of each booking, and what's free.
fn Lab.booked_and_free(self) -> (List<Mg>, Mg) {
  (@bookings_for(@sam).map(it => it.left), @shown().free)
}

test "a lower amount puts the difference back, even after a restart" {
  play(() => {
    lab = open_lab()
    lab.ann.send(taking(200))
    lab.ann.send(correcting(lab.withdrawal(), 20))
    if each(false, true) {
      kill()
      start([])
    }

    tpbi = lab.shown()
    expect (lab.in_bottle(), tpbi.free, tpbi.experiments_left) == (480, 330, 8)
    expect (tpbi.pace.used, tpbi.pace.days) == (20, 7)
    expect lines_for(lab.bo).map(it => (it.kind, it.change))
      == [(:correction, 180), (:withdrawal, -200), (:delivery, 500)]
  })
}

test "a higher amount takes the difference, and an undo puts back the latest" {
  play(() => {
    lab = open_lab()
    lab.ann.send(taking(8))
    lab.ann.send(correcting(lab.withdrawal(), 80))
    expect (lab.in_bottle(), lab.shown().experiments_left) == (420, 6)
    lab.ann.send(correcting(lab.withdrawal(), 60))
    expect lab.in_bottle() == 440
    lab.ann.send(Server.withdrawals.undo(lab.withdrawal().id))
    expect (lab.in_bottle(), lab.shown().pace.used) == (500, 0)
    expect lab.ann.send(correcting(lab.withdrawal(), 50)) fails e
      and e.message == "That withdrawal has already been undone."
  })
}

test "the pace counts the new amount on the day that it was taken" {
  play(() => {
    lab = open_lab()
    lab.ann.send(taking(80))
    (later, used, days): (Duration, Mg, Int) = each((24h * 30, 0, 28), (24h * 14 + 1h, 100, 14))
    wait(later)
    ann = signed_in("ann")
    ann.send(correcting(lines_for(ann)[0], 100))
    tpbi = ann.send(Server.shelf.material(lab.tpbi))
    expect (tpbi.in_use.left, tpbi.pace.used, tpbi.pace.days) == (400, used, days)
    expect tpbi.daily_use[27 - 14] == used
  })
}

test "a higher amount stops at the held amount, and at what the bottle has" {
  play(() => {
    lab = open_lab()
    person = each(copy lab.ann, copy lab.sam)
    lab.ann.send(taking(40))
    expect person.send(correcting(lab.withdrawal(), 350.01)) fails e
      and e.message
        == "This withdrawal can be at most 350 mg. The other 150 mg is held for the comparison."
    person.send(correcting(lab.withdrawal(), 350))

    lab.sam.send(lab.adding("A1", bottles(1_000)))
    expect person.send(correcting(lab.withdrawal(), 500.01)) fails e
      and e.message == "This withdrawal can be at most 500 mg. This bottle has only 150 mg."
    person.send(correcting(lab.withdrawal(), 500))
    expect lab.batch("A1").bottles.map(it => it.left) == [0, 1_000]
  })
}

test "a lower amount is accepted while the held amount is short" {
  play(() => {
    lab = open_lab()
    lab.ann.send(taking(200))
    lab.set_held(490)
    lab.ann.send(correcting(lab.withdrawal(), 20))
    expect lab.ann.send(correcting(lab.withdrawal(), 20.01)) fails e
      and e.message.starts_with("This withdrawal can be at most 20 mg. All that's left")
    expect lab.in_bottle() == 480
  })
}

test "a steward's correction draws on the chemist's booking, and spares the steward's own" {
  play(() => {
    lab = open_lab()
    lab.ann.send(taking(40))
    lab.sam.send(lab.booking(200))
    lab.ann.send(lab.booking(100))
    expect lab.sam.send(correcting(lab.withdrawal(), 150.01)) fails e
      and e.message == "This withdrawal can be at most 150 mg. Sam has booked 200 mg of this lot."
    lab.sam.send(correcting(lab.withdrawal(), 145))
    expect lab.booked_and_free() == ([200, 0], 5)
    lab.ann.send(Server.withdrawals.undo(lab.withdrawal().id))
    expect lab.booked_and_free() == ([200, 100], 50)
  })
}

test "a booking gets back what came out of it beyond the new amount, and the rest on an undo" {
  play(() => {
    lab = open_lab()
    person = each(copy lab.ann, copy lab.sam)
    lab.ann.send(lab.booking(100))
    lab.ann.send(taking(130))
    person.send(correcting(lab.withdrawal(), 110))
    expect lab.booked_and_free() == ([0], 240)
    person.send(correcting(lab.withdrawal(), 30))
    expect lab.booked_and_free() == ([70], 250)
    lab.sam.send(correcting(lab.withdrawal(), 50))
    expect lab.booked_and_free() == ([50], 250)
    person.send(Server.withdrawals.undo(lab.withdrawal().id))
    expect lab.booked_and_free() == ([100], 250) and lab.in_bottle() == 500
  })
}

test "a lower amount gives nothing to a later booking" {
  play(() => {
    lab = open_lab()
    lab.ann.send(lab.booking(100, days: 1))
    lab.ann.send(taking(60))
    if each(true, false) {
      wait(25h)
    } else {
      lab.sam.send(Server.bookings.release(booking_of(lab.ann)))
    }

    lab.ann.send(lab.booking(10))
    lab.ann.send(correcting(lab.withdrawal(), 6))
    expect lab.booked_and_free() == ([10], 334)
  })
}

test "a later booking gives to a higher amount, and gets back only what it gave" {
  play(() => {
    lab = open_lab()
    lab.ann.send(lab.booking(100, days: 1))
    lab.ann.send(taking(60))
    wait(25h)
    lab.ann.send(lab.booking(50))
    steps: [(Mg, Mg)] = [(80, 30), (70, 30), (15, 35)]
    for (amount, booked) in steps {
      lab.ann.send(correcting(lab.withdrawal(), amount))
      expect lab.booked_and_free() == ([booked], 350 - amount - booked)
    }

    lab.ann.send(Server.withdrawals.undo(lab.withdrawal().id))
    expect lab.booked_and_free() == ([50], 300)
  })
}

test "a form from before the latest correction is refused, even if the amount is as it was" {
  play(() => {
    lab = open_lab()
    lab.ann.send(taking(40))
    first = correcting(lab.withdrawal(), 50)
    lab.sam.send(first)
    lab.sam.send(correcting(lab.withdrawal(), 40))
    expect lab.sam.send(first) fails e and e.message.contains("is now 40 mg.")
    expect lab.in_bottle() == 460 and lines_for(lab.sam).size == 4
  })
}

test "a correction is saved once, even if the server crashes or its disk fails" {
  play(() => {
    lab = open_lab()
    lab.ann.send(taking(40))
    call = correcting(lab.withdrawal(), 50)
    same_call = lab.sam.with_header("idempotency-key", "first-correction")
    _ = simulate(() => same_call.post_call(call))
    same_call.send(call)
    kill()
    start([])
    same_call.send(call)
    expect lab.in_bottle() == 450 and lines_for(lab.sam).size == 3
  })
}

test "a correction to nothing or to the same amount is refused, as is one that couldn't be undone" {
  play(() => {
    lab = open_lab()
    lab.ann.send(taking(40))
    (line, lines) = (lab.withdrawal(), lines_for(lab.ann))
    expect lab.ann.send(correcting(line, 0)) fails e
      and e.message == "If nothing was taken, undo the withdrawal instead."
    expect lab.ann.send(correcting(line, 40)) fails e
      and e.message == "It's already recorded as 40 mg."
    expect lab.bo.send(correcting(line, 30)) fails e
      and e.message == "Only a steward can correct someone else's withdrawal."
    expect lines_for(lab.ann) == lines

    lab.sam.send(weighing(460, found: 460))
    for person in [copy lab.ann, copy lab.sam] {
      expect person.send(correcting(line, 30)) fails e
        and e.message == "The bottle has been weighed since, so its amount is already right."
    }
  })
}

test "no other kind of line can be corrected, nor a correction undone" {
  play(() => {
    lab = open_lab()
    lab.sam.send(weighing(500, found: 490))
    lab.receive("B2")
    lab.sam.send(lab.comparing("B2", :inconclusive, [(1, 10), (2, 10)]))
    lab.ann.send(taking(40))
    lab.ann.send(correcting(lab.withdrawal(), 30))
    expect lab.ann.send(Server.withdrawals.undo(lines_for(lab.ann)[0].id)) fails e
      and e.message == "Only a withdrawal can be undone."

    lab.ann.send(Server.withdrawals.undo(lab.withdrawal().id))
    for line in lines_for(lab.sam).filter(it => it.kind is not :withdrawal) {
      expect lab.sam.send(correcting(line, 5)) fails e
        and e.message == "Only a withdrawal can be corrected."
    }
  })
}
