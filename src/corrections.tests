// Correcting a withdrawal's amount. A scene starts on March 1, just after 9:00.
import server/scenarios { kill, start, wait }
import ../share/amounts { Mg }
import ./bookings
import ./lab { Lab, booking_of, correcting, lines_for, open_lab, taking, weighing }
import ./main { play }
import ./withdrawals

with scenarios

fn Lab.in_bottle(self) -> Mg { @batch("A1").bottles[0].left }

// What remains of each booking, and what's free.
fn Lab.booked_and_free(self) -> (List<Mg>, Mg) {
  (@bookings_for(@sam).map(it => it.left), @shown().free)
}

test "a lower amount puts the difference back, even after a restart" {
  play(() => {
    lab = open_lab()
    lab.ann.send(taking(200))
    lab.ann.send(correcting(lab.withdrawal(), 20))
    if each(false, true) {
      kill()
      start([])
    }

    tpbi = lab.shown()
    expect (lab.in_bottle(), tpbi.free, tpbi.experiments_left) == (480, 330, 8)
    expect (tpbi.pace.used, tpbi.pace.days) == (20, 7)
    expect lines_for(lab.bo).map(it => (it.kind, it.change))
      == [(:correction, 180), (:withdrawal, -200), (:delivery, 500)]
  })
}

test "a booking gets back what came out of it beyond the new amount, and the rest on an undo" {
  play(() => {
    lab = open_lab()
    person = each(copy lab.ann, copy lab.sam)
    lab.ann.send(lab.booking(100))
    lab.ann.send(taking(130))
    person.send(correcting(lab.withdrawal(), 110))
    expect lab.booked_and_free() == ([0], 240)
    person.send(correcting(lab.withdrawal(), 30))
    expect lab.booked_and_free() == ([70], 250)
    person.send(Server.withdrawals.undo(lab.withdrawal().id))
    expect lab.booked_and_free() == ([100], 250) and lab.in_bottle() == 500
  })
}

test "a lower amount gives nothing to a later booking" {
  play(() => {
    lab = open_lab()
    lab.ann.send(lab.booking(100, days: 1))
    lab.ann.send(taking(60))
    if each(true, false) {
      wait(25h)
    } else {
      lab.sam.send(Server.bookings.release(booking_of(lab.ann)))
    }

    lab.ann.send(lab.booking(10))
    lab.ann.send(correcting(lab.withdrawal(), 6))
    expect lab.booked_and_free() == ([10], 334)
  })
}

test "a correction to nothing or to the same amount is refused, as is one that couldn't be undone" {
  play(() => {
    lab = open_lab()
    lab.ann.send(taking(40))
    (line, lines) = (lab.withdrawal(), lines_for(lab.ann))
    expect lab.ann.send(correcting(line, 0)) fails e
      and e.message == "If nothing was taken, undo the withdrawal instead."
    expect lab.ann.send(correcting(line, 40)) fails e
      and e.message == "It's already recorded as 40 mg."
    expect lab.bo.send(correcting(line, 30)) fails e
      and e.message == "Only a steward can correct someone else's withdrawal."
    expect lines_for(lab.ann) == lines

    lab.sam.send(weighing(460, found: 460))
    for person in [copy lab.ann, copy lab.sam] {
      expect person.send(correcting(line, 30)) fails e
        and e.message == "The bottle has been weighed since, so its amount is already right."
    }
  })
}

test "no other kind of line can be corrected, nor a correction undone" {
  play(() => {
    lab = open_lab()
    lab.sam.send(weighing(500, found: 490))
    lab.receive("B2")
    lab.sam.send(lab.comparing("B2", :inconclusive, [(1, 10), (2, 10)]))
    lab.ann.send(taking(40))
    lab.ann.send(correcting(lab.withdrawal(), 30))
    expect lab.ann.send(Server.withdrawals.undo(lines_for(lab.ann)[0].id)) fails e
      and e.message == "Only a withdrawal can be undone."

    lab.ann.send(Server.withdrawals.undo(lab.withdrawal().id))
    for line in lines_for(lab.sam).filter(it => it.kind is not :withdrawal) {
      expect lab.sam.send(correcting(line, 5)) fails e
        and e.message == "Only a withdrawal can be corrected."
    }
  })
}
