// The server on registers that older builds saved.
import calls { Seen }
import test_tabs { css }
import time
import server/scenarios { anonymous, checkpoint, wait }
import ../share/amounts { Mg }
import ./account { mailed_code, signed_in }
import ./booking_lists
import ./lab { Lab, correcting, lines_for, taking, weighing }
import ./main { play_on }
import ./materials
import ./reset
import ./screens { outlook_of, outlook_on_march_27 }
import ./shelf

with scenarios

const empty_journal: [u8] = embed "../test/old_register/state.0"
const journal: [u8] = embed "../test/old_register/state.1"
const booked_empty_journal: [u8] = embed "../test/booked_register/state.0"
const booked_journal: [u8] = embed "../test/booked_register/state.1"
const stopped_empty_journal: [u8] = embed "../test/stopped_register/state.0"
const stopped_journal: [u8] = embed "../test/stopped_register/state.1"

// This has the types of saved/0002. The admin did all of this in January.
// - TPBi's lot A1 is in bottle 1, which is a 500 mg bottle that was weighed at 1,800 mg.
// - Its lot B2 was sent back, with 500 mg in bottle 2.
// - Its lot C3 has 400 mg in bottle 3, after an inconclusive comparison.
// - NPB has only its held 150 mg, in bottle 4, and is marked as ordered.
fn play_old_register(scene: fn(Lab)) { play_register(empty_journal, journal, scene) }

// This has the types of saved/0007. On January 9 the admin booked 100 mg of TPBi's 500 mg for 90
// days, took 40 mg for "EML-17", and marked an order.
fn play_booked_register(scene: fn(Lab)) {
  play_register(booked_empty_journal, booked_journal, scene)
}

// The admin stands in for everyone.
fn play_register(first: [u8], second: [u8], scene: fn(Lab)) {
  play_on([("data/state.0", first), ("data/state.1", second)], () => {
    // A scene can't match a real password's hash, so the admin chooses theirs again.
    since = checkpoint()
    anonymous().send(Server.reset.send_link("admin@example.com"))
    anonymous().send(Server.reset.set_password(mailed_code("admin", since), "a-password"))
    admin = signed_in("admin")
    tpbi = admin.send(Server.shelf.list()).last()?.id else panic("TPBi is listed last")
    scene(Lab { sam: copy admin, ann: copy admin, bo: admin, tpbi })
  })
}

test "an older register opens, with every milligram in its log" {
  play_old_register(lab => {
    expect ["A1", "B2", "C3"].map(it => lab.batch(it)).map(it => (it.standing, it.left))
      == [(:in_use, 1_800), (:sent_back, 500), (:waiting, 400)]
    changes: List<Mg> = [-350, 100, -100, -100, 500, 500, 500, 1_620, -320, 500]
    expect lines_for(lab.ann).map(it => it.change) == changes
  })
}

test "an older register has no bookings, and its amounts and dates are as they were" {
  play_old_register(lab => {
    shelf = lab.ann.send(Server.shelf.list())
    expect shelf.map(it => (it.free, it.booked, it.in_use.held, it.experiments_left))
      == [(0, 0, 150, 0), (1_650, 0, 150, 41)]
    expect shelf.map(it => it.schedule?.compare_in) == [some(-5), none]
    expect shelf.all(it => lab.ann.send(Server.booking_lists.of_material(it.id)).is_empty())

    lab.ann.send(lab.booking(1_650))
    lab.ann.send(taking(50))
    expect (lab.shown().free, lab.shown().booked) == (0, 1_600)
  })
}

test "a bottle that's already far over its size can be weighed down, but not up" {
  play_old_register(lab => {
    expect lab.sam.send(weighing(1_800, found: 1_801)) fails e and e.message.contains("500 mg")
    lab.sam.send(weighing(1_800, found: 1_800))
    lab.sam.send(weighing(1_800, found: 1_700))
    expect lab.batch("A1").left == 1_700
  })
}

test "a withdrawal from a bottle that's far over its size can be lowered" {
  play_old_register(lab => {
    lab.ann.send(taking(200))
    lab.ann.send(correcting(lab.withdrawal(), 20))
    expect lab.batch("A1").left == 1_780
  })
}

test "an order with no date is never overdue, and marking it again doesn't give it one"
    with test_tabs {
  play_old_register(lab => {
    npb = lab.ann.send(Server.shelf.list())[0]
    lab.sam.send(Server.materials.set_ordered(Seen.of(npb.stocking), true))
    tab = lab.ann.open_tab("/materials/{npb.id}")
    expect tab.texts(css(".outlook hgroup p")) == ["A new batch is on order"]
    expect tab.is_visible("Expect at least 5 days without any.")
    expect tab.count(css(".bar.delivery")) == 0
  })
}

test "a lot that an older build compared can be compared again" {
  play_old_register(lab => {
    expect lab.batch("C3").times_compared == 1
    lab.sam.send(lab.comparing("C3", :passed, [(1, 150), (3, 150)]))
    expect lab.shown().free == 1_750
  })
}

test "a register from before corrections is as it was, and its withdrawal can be corrected" {
  play_booked_register(lab => {
    (tpbi, booking, line) = (lab.shown(), lab.bookings_for(lab.ann)[0], lab.withdrawal())
    expect (tpbi.in_use.left, tpbi.free, tpbi.booked, tpbi.experiments_left) == (460, 250, 60, 6)
    expect (line.change, line.note, booking.purpose) == (-40, "EML-17", "Series 1")
    expect (some(line.at), tpbi.ordered_at, some(booking.lapses_at))
      == (
        time.parse("2027-01-09T02:22:29.521Z"),
        time.parse("2027-01-09T02:22:29.523Z"),
        time.parse("2027-04-09T02:22:29.520Z"),
      )

    lab.ann.send(correcting(line, 30))
    expect (lab.shown().in_use.bottles[0].left, lab.shown().booked) == (470, 70)
  })
}

// This has the types of saved/0008. The admin took 40 mg at noon on each of March 1 to 8. On March
// 27 at 10:00, lot B2 arrived with 1,500 mg and passed, using 150 mg of each lot.
test "a stoppage that an older build recorded is left out of the pace" with test_tabs {
  play_register(stopped_empty_journal, stopped_journal, lab => {
    wait(24h * 26 + 1h + 1m)
    expect lab.shown().experiments_left == 30 and outlook_of(lab) == outlook_on_march_27
  })
}
