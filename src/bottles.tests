import test_tabs { BrowserTab, css }
import server/scenarios
import ./lab { bottles, open_lab, sending_back, taking, weighing }
import ./main { play }

with scenarios

test "a weighing can show that the held amount is short, and then nothing is free" {
  play(() => {
    lab = open_lab()
    lab.sam.send(weighing(500, found: 100))
    expect (lab.shown().free, lab.shown().in_use.held) == (0, 100)
    expect lab.ann.send(taking(1)) fails e and e.message.contains("held for the comparison")
  })
}

test "a weighing that's far over the bottle's size is refused, and frees nothing" {
  play(() => {
    lab = open_lab()
    lab.ann.send(taking(320))
    expect lab.sam.send(weighing(180, found: each(1_800, 550.01))) fails e
      and e.message == "That's too much for a 500 mg bottle. Check the weight."
      and e.field == "found"
    expect (lab.shown().in_use.left, lab.shown().free) == (180, 30)
    lab.sam.send(weighing(180, found: 550))
    expect lab.shown().in_use.left == 550
  })
}

test "a weighing doesn't wipe out a withdrawal that the steward hasn't seen" {
  play(() => {
    lab = open_lab()
    lab.ann.send(taking(40))
    expect lab.sam.send(weighing(500, found: 498)) fails e and e.code == "changed_elsewhere"
    expect lab.shown().in_use.left == 460
  })
}

test "a chemist can't weigh or move a bottle" {
  play(() => {
    lab = open_lab()
    expect lab.ann.send(weighing(500, found: 900)) fails e and e.kind is :forbidden
    expect lab.ann.send(Server.bottles.relocate(1, Edit.of("Glovebox 1", "Desk"))) fails e
      and e.kind is :forbidden
  })
}

test "the steward weighs a bottle, explains the difference and moves it" with test_tabs {
  play(() => {
    lab = open_lab()
    tab = lab.sam.open_tab("/materials/{lab.tpbi}")
    tab.click("Change bottle 1")
    tab.click("Weigh it")
    tab.type("Material in the bottle", "491.5")
    tab.click("Record weight")
    expect tab.has_text(css("dialog"), "Say why it differs from the register")
    tab.type("Why it differs", "Static")
    tab.click("Record weight")
    expect tab.texts(css(".bottle .left")) == ["491.5 mg of 500 mg"]

    tab.click("Change bottle 1")
    tab.click("Move it")
    tab.type("Kept in", "Desiccator")
    tab.click("Save")
    expect tab.texts(css(".bottle small")) == ["Desiccator"]
  })
}

fn weighing_form_warns(tab: BrowserTab, bottle: Int) -> Bool {
  tab.click("Change bottle {bottle}")
  tab.click("Weigh it")
  warns = tab.has_text(css(".form-dialog"), "If a comparison is running, record it first.")
  tab.click("Cancel")
  warns
}

test "once a lot is waiting, the weighing form says to record its comparison first" with test_tabs {
  play(() => {
    lab = open_lab()
    tab = lab.sam.open_tab("/materials/{lab.tpbi}")
    expect not weighing_form_warns(tab, 1)
    lab.receive("B2", size: 500)
    tab.reload()
    expect weighing_form_warns(tab, 1) and weighing_form_warns(tab, 2)
  })
}

test "the weighing form warns for just the bottles that a comparison could be using"
    with test_tabs {
  play(() => {
    // Bottles 1 to 4 are of a freed lot, the one in use, a rejected one and one that was sent back.
    lab = open_lab()
    for number in ["B2", "C3", "D4"] { lab.receive(number) }
    lab.sam.send(lab.comparing("B2", :passed, [(1, 9), (2, 9)]))
    lab.sam.send(lab.comparing("C3", :failed, [(2, 9), (3, 9)]))
    lab.sam.send(sending_back(lab.batch("D4")))
    lab.sam.send(lab.adding("B2", bottles(50)))

    // A lot of any size may be compared, and one that's been weighed as empty may have been.
    left: Reading? = each(none, 1_000, 20, 0)
    if left is some(found) {
      lab.receive("E5")
      lab.sam.send(weighing(1_000, found: found, bottle: 6))
    }

    tab = lab.sam.open_tab("/materials/{lab.tpbi}")
    tab.click("Show 2 finished batches")
    numbers = List.filled_by(tab.count(css(".bottle")), i => i + 1)
    expected: List<Int> = if left is none { [] } else { [2, 5, 6] }
    expect numbers.filter(it => weighing_form_warns(tab, it)) == expected
  })
}
