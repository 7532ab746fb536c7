// Bookings through the page. A scene starts on March 1, just after 9:00.
import test_tabs { BrowserTab, css }
import server/scenarios { wait }
import ./bookings
import ./lab { booking_of, bottles, lot, open_lab, plan_for, taking, weighing }
import ./main { play }
import ./materials

with scenarios, test_tabs

fn rows_on(tab: BrowserTab) -> List<Text> { tab.texts(css(".bookings tbody tr")) }

test "a material's screen shows and draws what's free, booked and held, and lists the bookings" {
  play(() => {
    lab = open_lab()
    lab.ann.send(lab.booking(200, purpose: "EML-17"))
    tab = lab.bo.open_tab("/materials/{lab.tpbi}")
    expect tab.texts(css(".stats dd:first-of-type")) == ["3", "150 mg", "200 mg", "150 mg"]
    expect tab.texts(css(".batch .amounts")) == ["150 mg free, 200 mg booked and 150 mg held"]

    // The bottle is 70 units deep, and each level is drawn from its floor.
    expect ["level", "booked", "held"].map(
      it => tab.attribute(css(".vial .{it}"), "height") else ""
    ) == ["70", "49", "21"]
    expect rows_on(tab) == ["Ann A1 200 mg Mar 15, 2027, 9:00 AM"]
    expect rows_on(lab.sam.open_tab("/materials/{lab.tpbi}"))
      == ["Ann A1 200 mg EML-17 Mar 15, 2027, 9:00 AM Change"]
  })
}

test "what's short is flagged in the list and on its owner's shelf, and isn't counted as booked" {
  play(() => {
    lab = open_lab()
    _ = lab.sam.send(Server.materials.add(plan_for("NPB"), lot("N1"), bottles(500)))
    lab.ann.send(lab.booking(200))
    lab.bo.send(lab.booking(100, days: 2))
    lab.sam.send(weighing(500, found: 400))
    (anns, bos) = (lab.ann.open_tab("/"), lab.bo.open_tab("/"))
    expect anns.texts(css(".own-booking"))
      == ["You have 200 mg of lot A1 booked, until Mar 15, 2027, 9:00 AM."]
    expect bos.texts(css(".own-booking"))
      == ["You have 100 mg of lot A1 booked, until Mar 3, 2027, 9:00 AM. 50 mg short"]
    expect bos.texts(css(".amounts"))
      == ["350 mg free 150 mg held", "0 mg free 250 mg booked 150 mg held"]

    anns.click("TPBi")
    expect rows_on(anns) == [
      "Ann A1 200 mg Mar 15, 2027, 9:00 AM Change",
      "Bo A1 100 mg 50 mg short Mar 3, 2027, 9:00 AM",
    ]

    lab.sam.send(Server.materials.set_archived(lab.tpbi, true))
    bos.reload()
    expect bos.texts(css(".own-booking"))
      == ["You have 100 mg of TPBi lot A1 booked, until Mar 3, 2027, 9:00 AM. 50 mg short"]
  })
}

test "a freed lot that's all booked is still shown and drawn" {
  play(() => {
    lab = open_lab()
    lab.ann.send(lab.booking(350))
    lab.receive("B2")
    lab.sam.send(lab.comparing("B2", :passed, [(1, 150), (2, 150)]))
    tab = lab.bo.open_tab("/")
    expect tab.attribute(css(".vial"), "aria-label") == "700 mg free, 350 mg booked and 150 mg held"
    tab.click("TPBi")
    expect tab.texts(css(".batch .amounts"))
      == ["700 mg free and 150 mg held", "0 mg free and 350 mg booked"]
  })
}

test "a booking leaves an open screen when it lapses" {
  play(() => {
    lab = open_lab()
    lab.ann.send(lab.booking(300, days: 2))
    wait(48h - 1m)
    tab = lab.bo.open_tab("/materials/{lab.tpbi}")
    expect rows_on(tab).size == 1
    wait(2m)
    expect rows_on(tab).is_empty() and tab.is_visible("350 mg free and 150 mg held")
  })
}

test "its owner is shown who released a booking" {
  play(() => {
    lab = open_lab()
    npb = lab.sam.send(Server.materials.add(plan_for("NPB"), lot("N1"), bottles(500)))
    lab.ann.send(lab.booking(40))
    lab.sam.send(Server.bookings.release(booking_of(lab.ann)))
    tab = lab.ann.open_tab("/materials/{npb}")
    expect tab.count(css(".release")) == 0
    for address in ["/", "/materials/{lab.tpbi}"] {
      tab.visit(address)
      expect tab.texts(css(".release"))
        == ["Sam released your booking of TPBi lot A1, which had 40 mg left."]
    }
  })
}

// ## The Take form

test "when all that's left is booked, only its owner can take any" {
  play(() => {
    lab = open_lab()
    lab.ann.send(lab.booking(200))
    lab.bo.send(taking(150))
    (address, button) = each(("/", "Take TPBi"), ("/materials/{lab.tpbi}", "Take"))
    expect lab.bo.open_tab(address).is_disabled(button)
    tab = lab.ann.open_tab(address)
    tab.click(button)
    expect tab.texts(css(".limit")) == ["up to 200 mg"]
    tab.type("Amount", "40")
    tab.click("Record")
    expect lab.batch("A1").booked == 160
  })
}

// The bottle that this tab's Take form suggests, and what it offers from each.
fn offers_on(tab: BrowserTab) -> (Text, List<Text>) {
  tab.reload()
  tab.click("Take TPBi")
  bottles = tab.texts(css(".choices strong"))
  suggested = bottles.first_where(it => tab.is_checked(it)) else panic("one is always chosen")
  offers = tab.texts(css(".limit"))
  tab.click("Cancel")
  (suggested, offers)
}

test "the form suggests the lot of the reader's oldest booking that covers anything" {
  play(() => {
    lab = open_lab()
    lab.ann.send(lab.booking(300))
    lab.receive("B2")
    lab.sam.send(lab.comparing("B2", :passed, [(1, 150), (2, 150)]))
    lab.bo.send(lab.booking(200, number: "B2"))
    (anns, bos) = (lab.ann.open_tab("/"), lab.bo.open_tab("/"))
    expect offers_on(anns) == ("Bottle 1", ["up to 350 mg", "up to 500 mg"])
    expect offers_on(bos) == ("Bottle 2", ["up to 50 mg", "up to 700 mg"])

    // Bo's later booking is of the older lot, and is suggested once his first is used up.
    lab.bo.send(lab.booking(10))
    expect offers_on(bos).0 == "Bottle 2"
    lab.bo.send(taking(200, bottle: 2))
    lab.sam.send(taking(40))
    expect offers_on(bos) == ("Bottle 1", ["up to 10 mg", "up to 500 mg"])

    // Now that one is all short.
    lab.sam.send(weighing(310, found: 300))
    expect offers_on(bos) == ("Bottle 2", ["up to 500 mg"])
  })
}

test "of a booked lot's bottles, the form suggests the oldest that has enough" {
  play(() => {
    lab = open_lab()
    lab.sam.send(lab.adding("A1", bottles(100, count: 2)))
    lab.bo.send(taking(470))
    lab.ann.send(lab.booking(80))
    expect offers_on(lab.ann.open_tab("/"))
      == ("Bottle 2", ["up to 30 mg", "up to 80 mg", "up to 80 mg"])
  })
}

// ## Booking, changing and releasing

test "a chemist books, and is told of each mistake" {
  play(() => {
    lab = open_lab()
    lab.receive("B2")
    tab = lab.ann.open_tab("/materials/{lab.tpbi}")
    expect not tab.is_visible("Book lot B2")
    tab.click("Book lot A1")
    tab.type("Amount", "350.01")
    tab.type("What it's for", "EML-17")
    for days in ["0", "91"] {
      tab.type("Lasts", days)
      tab.click("Book it")
      expect tab.is_visible("Enter a number of days from 1 to 90.")
    }

    tab.type("Lasts", "14")
    tab.click("Book it")
    expect tab.is_visible("Only 350 mg is free.")
    tab.type("Amount", "200")
    tab.set_network(each(:ok, :lost_reply(1)))
    tab.click("Book it")
    wait(45s)
    expect rows_on(tab) == ["Ann A1 200 mg EML-17 Mar 15, 2027, 9:00 AM Change"]
    expect not tab.is_visible("Book it") and not tab.is_visible("Book lot A1")
  })
}

test "a chemist who was too slow keeps what they typed" {
  play(() => {
    lab = open_lab()
    tab = lab.ann.open_tab("/materials/{lab.tpbi}")
    tab.click("Book lot A1")
    tab.type("Amount", "200")
    tab.type("Lasts", "14")
    lab.bo.send(lab.booking(350))
    wait(15s)
    tab.click("Book it")
    expect tab.is_visible("Only 0 mg is free.") and tab.value("Amount") == "200"
  })
}

test "its owner changes, renews and releases a booking" {
  play(() => {
    lab = open_lab()
    lab.bo.send(lab.booking(50))
    lab.ann.send(lab.booking(200))
    tab = lab.ann.open_tab("/materials/{lab.tpbi}")
    expect not tab.is_visible("Change Bo's booking of lot A1")
    menu = "Change your booking of lot A1"
    tab.click(menu)
    tab.click("Change the amount")
    tab.type("Amount to keep booked", "301")
    tab.click("Save")
    expect tab.is_visible("Only 100 mg is free, so this booking can have at most 300 mg.")
    tab.type("Amount to keep booked", "0")
    tab.click("Save")

    tab.click(menu)
    tab.click("Renew")
    tab.type("Lasts", "5")
    tab.click("Renew it")
    expect rows_on(tab)[1] == "Ann A1 0 mg Mar 6, 2027, 9:00 AM Change"

    for press in [menu, "Release", "Release it"] { tab.click(press) }
    expect rows_on(tab) == ["Bo A1 50 mg Mar 15, 2027, 9:00 AM"] and tab.is_visible("Book lot A1")
  })
}

test "a steward can only release someone else's booking" {
  play(() => {
    lab = open_lab()
    lab.ann.send(lab.booking(200))
    tab = lab.sam.open_tab("/materials/{lab.tpbi}")
    tab.click("Change Ann's booking of lot A1")
    expect not tab.is_visible("Change the amount") and not tab.is_visible("Renew")
    for press in ["Release", "Release it"] { tab.click(press) }
    expect rows_on(tab).is_empty() and lab.shown().free == 350
  })
}
