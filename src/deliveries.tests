import random
import test_tabs { BrowserTab, css }
import server/scenarios { wait }
import ../share/amounts { Mg }
import ./lab { bottles, lines_for, lot, open_lab, plan_for, sending_back, taking, weighing }
import ./main { play }
import ./materials
import ./people { invited }
import ./withdrawals

with scenarios

test "a new batch can't be used, even by the steward, and adds no experiments" {
  play(() => {
    lab = open_lab()
    lab.receive("B2")
    for person in [copy lab.ann, copy lab.sam] {
      expect person.send(taking(1, bottle: 2)) fails e
        and e.message == "This batch can't be used until a steward records a passed comparison."
    }

    expect lab.shown().experiments_left == 8 and lab.shown().in_use.held == 150
  })
}

test "a lot is only received once, unless it was sent back" {
  play(() => {
    lab = open_lab()
    lab.receive("B2")
    expect lab.receive("b2") fails e and e.message == "Lot B2 is already in the register."
    correcting = Server.deliveries.correct_lot(lab.batch("B2").id, Edit.of(lot("B2"), lot("A1")))
    expect lab.sam.send(correcting) fails e and e.message == "Lot A1 is already in the register."

    lab.sam.send(sending_back(lab.batch("B2")))
    lab.receive("B2")
    expect lab.shown().others.map(it => it.standing) == [:sent_back, :waiting]
  })
}

test "only a waiting batch can be sent back, and then it's closed for good" {
  play(() => {
    lab = open_lab()
    expect lab.sam.send(sending_back(lab.batch("A1"))) fails e
      and e.message.contains("no longer waiting")

    lab.receive("B2")
    lab.sam.send(sending_back(lab.batch("B2")))
    expect lab.ann.send(taking(1, bottle: 2)) fails e and e.message.contains("was sent back")
    expect lab.sam.send(lab.adding("B2", bottles(5))) fails e
      and e.message.contains("takes no more bottles")
  })
}

test "a chemist can't receive, add to, correct or send back a batch" {
  play(() => {
    lab = open_lab()
    lab.receive("B2")
    batch = lab.batch("B2")
    expect lab.ann.post_call(Server.deliveries.receive(lab.tpbi, lot("C3"), bottles(5))).status()
      == 403
    expect lab.ann.post_call(lab.adding("B2", bottles(5))).status() == 403
    expect lab.ann.post_call(Server.deliveries.correct_lot(batch.id, Edit.of(batch.lot, lot("X"))))
        .status()
      == 403
    expect lab.ann.post_call(sending_back(batch)).status() == 403
  })
}

test "the steward receives a batch, corrects its label and sends it back" with test_tabs {
  play(() => {
    lab = open_lab()
    tab = lab.sam.open_tab("/materials/{lab.tpbi}")
    tab.click("Receive a batch")
    tab.type("Lot number", "B3")
    tab.type("In each bottle", "1000")
    tab.click("Receive")
    expect tab.texts(css(".batch h3")) == ["Lot A1 In use", "Lot B3 Awaiting comparison"]

    tab.click("Change lot B3")
    tab.click("Correct the label")
    tab.type("Lot number", "B2")
    tab.click("Save")
    tab.click("Change lot B2")
    tab.click("Send back")
    tab.click("Send it back")
    tab.click("Show 1 finished batch")
    expect tab.texts(css(".batch h3")) == ["Lot A1 In use", "Lot B2 Sent back"]
  })
}

test "more bottles of the lot in use can be used at once" with test_tabs {
  play(() => {
    lab = open_lab()
    tab = lab.sam.open_tab("/materials/{lab.tpbi}")
    tab.click("Change lot A1")
    tab.click("Add bottles")
    tab.type("In each bottle", "250")
    tab.click("Add")
    expect tab.texts(css(".bottle .left")) == ["500 mg of 500 mg", "250 mg of 250 mg"]
    expect lab.shown().experiments_left == 15
  })
}

test "sending a lot back empties its bottles, by lines that can't be undone and aren't use"
    with test_tabs {
  play(() => {
    lab = open_lab()
    lab.sam.send(Server.deliveries.receive(lab.tpbi, lot("B2"), bottles(500, count: 2)))
    lab.sam.send(weighing(500, found: 0, bottle: 3))
    lab.sam.send(sending_back(lab.batch("B2")))

    sheet = lab.ann.get("/log.csv").body.lines()[1..].map(row => row.split('"').list()[11])
    expect sheet.sum(change => Mg.read(change) else panic("it's an amount")) == 500

    tab = lab.sam.open_tab("/materials/{lab.tpbi}")
    expect tab.texts(css(".change")) == ["−500 mg", "−500 mg", "+500 mg", "+500 mg", "+500 mg"]
    expect tab.texts(css("tbody td"))[..5]
      == ["TPBi Lot B2 · Bottle 2", "−500 mg", "Sent back", "", "Sam"]
    expect tab.is_visible("No recent use") and not tab.is_visible("Undo 500 mg of TPBi")
    expect lab.sam.send(Server.withdrawals.undo(lines_for(lab.sam)[0].id)) fails e
      and e.message == "Only a withdrawal can be undone."
  })
}

test "a chemist sees each bottle in the place that was entered for it" with test_tabs {
  play(() => {
    lab = open_lab()
    first = Bottles { count: 1, size: 500, place: "Glovebox 2" }
    npb = lab.sam.send(Server.materials.add(plan_for("NPB"), lot("N1"), first))
    tab = lab.sam.open_tab("/materials/{npb}")
    tab.click("Receive a batch")
    tab.type("Lot number", "N2")
    tab.type("In each bottle", "300")
    tab.type("Kept in", "Freezer")
    tab.click("Receive")
    tab.click("Change lot N2")
    tab.click("Add bottles")
    tab.type("In each bottle", "200")
    tab.type("Kept in", "Cabinet 3")
    tab.click("Add")

    expect lab.ann.open_tab("/materials/{npb}").texts(css(".bottle")) == [
      "Bottle 2 Glovebox 2 500 mg of 500 mg",
      "Bottle 3 Freezer 300 mg of 300 mg",
      "Bottle 4 Cabinet 3 200 mg of 200 mg",
    ]
  })
}

fn fill_in_bottles(tab: BrowserTab, size: Str, number: Str = "A1", count: Int = 1) {
  tab.click("Change lot {number}")
  tab.click("Add bottles")
  tab.type("Bottles", "{count}")
  tab.type("In each bottle", size)
}

test "of two stewards who enter the same delivery, the second is told who has" with test_tabs {
  play(() => {
    (lab, sue) = (open_lab(), invited("Sue", :steward).0)
    lab.ann.send(taking(350))
    (sams, sues) =
      (lab.sam.open_tab("/materials/{lab.tpbi}"), sue.open_tab("/materials/{lab.tpbi}"))
    fill_in_bottles(sams, "200")
    fill_in_bottles(sues, "200")

    // The place that her form suggests follows the lot's latest bottle.
    sams.type("Kept in", "Freezer")
    sues.type("Kept in", "Cabinet 3")
    sams.click("Add")
    wait(each(0s, 15s))  // Her page may or may not have heard of it.

    // Pressing again doesn't get it through.
    for _ in 0..2 {
      sues.click("Add")
      expect lab.batch("A1").bottles.map(it => it.left) == [150, 200]
      expect sues.has_text(
        css(".form-dialog"),
        "Lot A1 has gained 1 bottle since you opened this form, so this wasn't saved. Sam added it.",
      )
      expect sues.value("In each bottle") == "200" and sues.value("Kept in") == "Cabinet 3"
      expect lines_for(sue).size == 3
    }

    sues.click("Cancel")
    fill_in_bottles(sues, "100")
    lab.ann.send(taking(40))
    sues.click("Add")
    expect lab.batch("A1").left == 410
  })
}

test "in any order, a form adds its bottles just if its lot has gained none since it was opened"
    with test_tabs {
  set_time_limit(3m)
  play(() => {
    (lab, sue) = (open_lab(), invited("Sue", :steward).0)
    lab.receive("B2")
    (lots, names): ([Str], [Str]) = (["A1", "B2"], ["Sam", "Sam", "Sue"])
    tabs = [copy lab.sam, copy lab.sam, sue].map(it => it.open_tab("/materials/{lab.tpbi}"))

    // For each lot, who added each of its bottles. For each open form, its lot and how many that
    // had.
    var adders: List<List<Text>> = [["Sam"], ["Sam"]], forms = Map<Int, (Int, Int)>()
    var rng = random.new(1), saved = 0, refused = 0
    for _ in 0..60 {
      who = rng.below(3)
      (tab, count) = (tabs[who], who + 1)
      if forms.get(who) is some((at, had)) and rng.chance(0.7) {
        if rng.chance(0.3) { lab.ann.send(taking(1)) }
        tab.click("Add")
        gained = adders[at].size - had
        if gained == 0 {
          adders[at].grow_by(count, names[who])
          _ = forms.swap_remove(who)
          saved += 1
        } else {
          expect tab.has_text(css(".form-dialog"), "has gained {gained} bottle")
          expect tab.has_text(css(".form-dialog"), "{adders[at][had + gained - 1]} added")
          refused += 1
        }
      } else {
        if forms.has(who) { tab.click("Cancel") }
        wait(15s)
        at = rng.below(2)
        fill_in_bottles(tab, "10", number: lots[at], count: count)
        forms[who] = (at, adders[at].size)
      }

      expect lots.map(it => lab.batch(it).bottles.size) == adders.map(it => it.size)
    }

    expect saved >= 5 and refused >= 5
  })
}

test "a call that has seen more bottles than there are is refused" {
  play(() => {
    lab = open_lab()
    expect lab.sam.send(Server.deliveries.add_bottles(lab.batch("A1").id, 2, bottles(5))) fails e
      and e.message.contains("doesn't have so many")
  })
}

test "a steward whose reply is lost isn't refused for their own bottles" with test_tabs {
  play(() => {
    lab = open_lab()
    tab = lab.sam.open_tab("/materials/{lab.tpbi}")
    fill_in_bottles(tab, "200")
    tab.set_network(:lost_reply(1))
    tab.click("Add")
    wait(15s)
    expect tab.count(css(".form-dialog")) == 0 and lab.batch("A1").left == 700
  })
}
