// Different calls on one bottle, sent together. Whichever is saved first, the result has to be what
// that order would have given. Where one person will do, only the admin signs in, so that there's
// time to try many orders.
import calls { Edit, ExportCall }
import tasks
import server/scenarios
import ../share/amounts { Mg }
import ./account { signed_in }
import ./lab { Lab, bottles, correcting, lines_for, lot, plan_for, sending_back, taking, weighing }
import ./main { play }
import ./people { invited }
import ./records { Plan }
import ./materials
import ./withdrawals

with scenarios

// Bottle 1 has 500 mg of TPBi's lot A1, of which 150 mg is held.
fn admins_lab() -> Lab {
  admin = signed_in("admin")
  tpbi = admin.send(Server.materials.add(plan_for("TPBi"), lot("A1"), bottles(500)))
  Lab { sam: copy admin, ann: copy admin, bo: admin, tpbi }
}

// Sends two calls together, and returns whether each was accepted.
fn race(first: fn() -> Int, second: fn() -> Int) -> (Bool, Bool) {
  statuses = tasks.map_index(2, i => if i == 0 { first() } else { second() })
  expect statuses.all(status => status < 500)
  (statuses[0] == 200, statuses[1] == 200)
}

test "of two withdrawals that only fit alone, one is saved" {
  play(() => {
    lab = admins_lab()
    simulate(only: [], () => {
      (first, second) = race(
        () => lab.ann.post_call(taking(200)).status(),
        () => lab.bo.post_call(taking(151)).status(),
      )
      expect first != second and lab.shown().in_use.left == if first { 300 } else { 349 }
    })
  })
}

test "of a booking and someone else's withdrawal or booking that only fit alone, one is saved" {
  set_time_limit(2m)
  play(() => {
    lab = Lab { ..admins_lab(), bo: invited("Bo").0 }
    (anns, bos) = (lab.booking(200), each(taking(200), lab.booking(200)))
    simulate(only: [], () => {
      (first, second) =
        race(() => lab.ann.post_call(anns).status(), () => lab.bo.post_call(bos).status())
      expect first != second and lab.shown().free == 150
    })
  })
}

test "a withdrawal that races a larger held amount is only saved if it came first" {
  play(() => {
    lab = admins_lab()
    raising = Edit.of(plan_for("TPBi"), Plan { ..plan_for("TPBi"), held: 400 })
    simulate(only: [], () => {
      (is_taken, is_raised) = race(
        () => lab.ann.post_call(taking(200)).status(),
        () => lab.sam.post_call(Server.materials.change_plan(lab.tpbi, raising)).status(),
      )
      batch = lab.shown().in_use
      expect is_raised and (batch.left, batch.free) == if is_taken { (300, 0) } else { (500, 100) }
    })
  })
}

test "an undo that races a weighing never counts the amount twice" {
  play(() => {
    lab = admins_lab()
    lab.ann.send(taking(40))
    undoing = Server.withdrawals.undo(lines_for(lab.ann)[0].id)
    simulate(only: [], () => {
      (is_undone, is_weighed) = race(
        () => lab.ann.post_call(undoing).status(),
        () => lab.sam.post_call(weighing(460, found: 499)).status(),
      )
      expect is_undone != is_weighed
        and lab.shown().in_use.left == if is_undone { 500 } else { 499 }
    })
  })
}

test "a higher amount isn't saved along with another correction, or a withdrawal that needs it" {
  play(() => {
    lab = admins_lab()
    lab.ann.send(taking(40))
    raising = correcting(lab.withdrawal(), 200)
    (other, left): (ExportCall<()>, Mg) =
      each((correcting(lab.withdrawal(), 30), 470), (taking(151), 309))
    simulate(only: [], () => {
      (first, second) =
        race(() => lab.ann.post_call(raising).status(), () => lab.sam.post_call(other).status())
      expect first != second and lab.shown().in_use.left == if first { 300 } else { left }
    })
  })
}

test "a correction that races an undo or a weighing never counts the difference twice" {
  play(() => {
    lab = admins_lab()
    lab.ann.send(taking(40))
    (lowering, undoing) =
      (correcting(lab.withdrawal(), 4), Server.withdrawals.undo(lab.withdrawal().id))
    is_undo = each(true, false)
    other = if is_undo { undoing } else { weighing(460, found: 495) }
    simulate(only: [], () => {
      (first, second) =
        race(() => lab.ann.post_call(lowering).status(), () => lab.sam.post_call(other).status())
      left = lab.shown().in_use.left
      if is_undo {
        expect second and left == 500
      } else {
        expect first != second and left == if first { 496 } else { 495 }
      }
    })
  })
}

test "a batch that's passed and sent back together ends up as just one of those" {
  play(() => {
    lab = admins_lab()
    lab.receive("B2")
    passing = lab.comparing("B2", :passed, [(1, 150), (2, 150)])
    returning = sending_back(lab.batch("B2"))
    simulate(only: [], () => {
      (is_passed, is_sent_back) =
        race(() => lab.sam.post_call(passing).status(), () => lab.sam.post_call(returning).status())
      expect is_passed != is_sent_back
      expect (lab.batch("B2").standing, lab.shown().free)
        == if is_passed { (:in_use, 1_050) } else { (:sent_back, 350) }
    })
  })
}

test "of two saves of one inconclusive comparison, one comes off" {
  play(() => {
    lab = admins_lab()
    lab.receive("B2")
    recording = lab.comparing("B2", :inconclusive, [(1, 150), (2, 150)])
    simulate(only: [], () => {
      (first, second) = race(
        () => lab.sam.post_call(recording).status(),
        () => lab.bo.post_call(recording).status(),
      )
      expect first != second and (lab.batch("A1").left, lab.batch("B2").left) == (350, 850)
    })
  })
}

test "of two stewards' saves of one delivery, one is added" {
  set_time_limit(2m)
  play(() => {
    (lab, sue) = (admins_lab(), invited("Sue", :steward).0)
    adding = lab.adding("A1", bottles(200))
    simulate(only: [], () => {
      (first, second) =
        race(() => lab.sam.post_call(adding).status(), () => sue.post_call(adding).status())
      expect first != second and lab.batch("A1").bottles.map(it => it.left) == [500, 200]
    })
  })
}
