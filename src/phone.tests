// The screens and forms on a phone, with long names. These need layout, so they run in Chromium.
import calls { Edit }
import test_tabs { BrowserTab, css }
import server/scenarios { wait }
import ./account { signed_in }
import ./bookings
import ./deliveries { Bottles }
import ./lab { Lab, booking_of, bottles, correcting, open_lab, plan_for, taking }
import ./main { play }
import ./materials
import ./people { invited_as }
import ./records { Lot, Plan }
import ./shelf

with scenarios, test_tabs

const holders_of_text =
  "main, dialog, hgroup, h1, h2, h3, p, small, li, dd, td, label, legend, .two-lines, .toast"

// The page doesn't scroll sideways, no text spills out of its box or is cut off, and no box is off
// the screen, as in a table that scrolls.
fn expect_fits(tab: BrowserTab, width: Int = 390) {
  expect not tab.overflows_horizontally(css("html"))
  expect not tab.overflows_horizontally(css(holders_of_text))
  expect tab.bounding_boxes(css(holders_of_text))
    .all(it => 0.0 <= it.x and it.x + it.width <= F64(width))
}

test "a long name and an 80-digit lot number fit a phone" {
  set_time_limit(2m)
  play(() => {
    (lab, name) = (open_lab(), "Tetrafluorotetracyanoquinodimethane")
    lot = Lot { number: "1234567890".repeat(8), supplier: "Lumora" }
    id = lab.sam.send(Server.materials.add(plan_for(name), lot, bottles(500)))
    tab = lab.sam.open_tab("/materials/{id}")
    tab.resize(390, 800)
    expect_fits(tab)
    tab.click("Take")
    expect_fits(tab)
    for address in ["/", "/comparisons", "/log"] {
      tab.visit(address)
      expect_fits(tab)
    }
  })
}

// As wide as a name can be, with nowhere to break it.
fn widest(last: Str) -> Text { "W".repeat(79) + last }

fn widest_lot(last: Str) -> Lot { Lot { number: widest(last), supplier: widest("s") } }

// Every text in this lab is as wide as it can be. Lot A is freed, B is in use and C is waiting, the
// material is due now, and another is archived.
fn widest_lab() -> Lab {
  steward = invited_as(widest("p"), "sam", :steward).0
  plan = Plan { ..plan_for(widest("m")), purpose: widest("u") }
  delivery = Bottles { count: 1, size: 500, place: widest("k") }
  first_plan = Plan { ..plan, name: widest("o") }
  id = steward.send(Server.materials.add(first_plan, widest_lot("A"), delivery))
  _ = steward.send(Server.materials.change_plan(id, Edit.of(first_plan, plan)))

  lab = Lab { sam: copy steward, ann: copy steward, bo: copy steward, tpbi: id }
  for last in ["B", "X"] {
    steward.send(Server.deliveries.receive(id, widest_lot(last), delivery))
  }

  relabeling = Edit.of(widest_lot("X"), widest_lot("C"))
  _ = steward.send(Server.deliveries.correct_lot(lab.batch(widest("X")).id, relabeling))
  steward.send(lab.comparing(widest("B"), :passed, [(1, 9), (2, 300)], findings: widest("f")))
  steward.send(taking(49, experiment: widest("e")))
  steward.send(correcting(lab.withdrawal(), 490))

  archived = steward.send(Server.materials.add(plan_for(widest("a")), widest_lot("A"), delivery))
  steward.send(Server.materials.set_archived(archived, true))
  lab
}

// The steward books all of lots A and B, the second of which is then short, and some of the
// archived material. The admin has released an earlier booking.
fn book_widest(lab: Lab) {
  booking = lab.booking(1, number: widest("A"), purpose: widest("b"))
  lab.sam.send(booking)
  signed_in("admin").send(Server.bookings.release(booking_of(lab.sam)))
  lab.sam.send(booking)
  lab.sam.send(lab.booking(50, number: widest("B"), purpose: widest("b")))
  lab.set_held(170)
  archived = lab.sam.send(Server.shelf.list())[0]
  lab.sam.send(Server.bookings.book(archived.in_use.id, 100, 14, widest("b")))
}

test "the widest names fit every screen" {
  set_time_limit(3m)
  play(() => {
    lab = widest_lab()
    book_widest(lab)
    tab = lab.sam.open_tab("/")
    width = each(390, 800, 1_280)
    tab.resize(width, 800)
    for address in ["/", "/materials/{lab.tpbi}", "/comparisons", "/log", "/people", "/account"] {
      tab.visit(address)
      expect_fits(tab, width: width)
    }
  })
}

test "the widest names fit every form, question and refusal on a phone" {
  set_time_limit(3m)
  play(() => {
    lab = widest_lab()
    tab = lab.sam.open_tab("/materials/{lab.tpbi}")
    tab.resize(390, 800)
    waiting = widest("C")
    forms: List<List<Text>> = [
      ["Edit plan"],
      ["Change lot {waiting}", "Add bottles"],
      ["Change lot {waiting}", "Correct the label"],
      ["Change lot {waiting}", "Send back"],
      ["Change bottle 3", "Weigh it"],
      ["Change bottle 3", "Move it"],
      ["Correct 490 mg of {widest("m")}"],
      ["Undo 490 mg of {widest("m")}"],
    ]

    for presses in forms {
      for press in presses { tab.click(press) }
      expect_fits(tab)
      tab.press("escape")
    }

    tab.click("Receive a batch")
    tab.type("Lot number", waiting)
    tab.type("In each bottle", "1")
    tab.click("Receive")
    expect tab.is_visible("Lot {waiting} is already in the register.")
    expect_fits(tab)
    tab.click("Cancel")

    tab.click("Change lot {waiting}")
    tab.click("Add bottles")
    tab.type("In each bottle", "1")
    lab.sam.send(lab.adding(waiting, bottles(1)))
    tab.click("Add")
    expect tab.has_text(css(".form-dialog"), "{widest("p")} added it.")
    expect_fits(tab)
    tab.click("Cancel")

    tab.click("Take")
    expect_fits(tab)
    tab.type("Amount", "1")
    tab.click("Record")
    expect tab.is_visible("Recorded 1 mg of {widest("m")}.")
    expect_fits(tab)

    tab.click("Record a comparison of lot {waiting}")
    tab.type("Findings", widest("f"))
    tab.click("Passed")
    tab.click("Record outcome")
    expect_fits(tab)
    tab.click("Record it")
    expect tab.is_visible("Enter how much of lot {widest("B")} the comparison used.")
    expect_fits(tab)

    // The form says who has decided the lot, and keeps what was typed.
    lab.sam.send(lab.comparing(waiting, :failed, [(2, 9), (3, 9)]))
    wait(15s)
    expect tab.has_text(css(".form-dialog"), "{widest("p")} has failed lot {waiting}")
    expect tab.value("Findings") == widest("f")
    tab.scroll_by(css(".form-dialog"), 0.0, -2_000.0)
    news = tab.bounding_box(css(".too-late"))
    expect 0.0 <= news.y and news.y + news.height <= 800.0
    expect_fits(tab)
  })
}

test "the widest names fit the forms and refusals about bookings on a phone" {
  set_time_limit(3m)
  play(() => {
    lab = widest_lab()
    tab = lab.sam.open_tab("/materials/{lab.tpbi}")
    tab.resize(390, 800)
    tab.click("Book lot {widest("B")}")
    expect_fits(tab)
    tab.click("Cancel")

    book_widest(lab)
    tab.reload()
    for press in ["Change the amount", "Renew", "Release"] {
      tab.click("Change your booking of lot {widest("B")}")
      tab.click(press)
      expect_fits(tab)
      tab.press("escape")
    }

    tab.click("Take")
    expect_fits(tab)

    lab.sam.send(Server.bookings.change(booking_of(lab.sam), 0.5))
    other = signed_in("admin").open_tab("/materials/{lab.tpbi}")
    other.resize(390, 800)
    other.click("Take")
    other.type("Amount", "1")
    other.click("Record")
    expect other.is_visible(
      "You can take only 0.5 mg. {widest("p")} has booked 0.5 mg of this lot."
    )
    expect_fits(other)
  })
}
