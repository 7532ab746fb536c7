// Correcting a withdrawal through the page. A scene starts on March 1, just after 9:00.
import test_tabs { BrowserTab, css }
import server/scenarios { wait }
import ./lab { correcting, lines_for, open_lab, taking, weighing }
import ./main { play }
import ./withdrawals

with scenarios, test_tabs

fn correct(tab: BrowserTab, from: Str, to: Str) {
  tab.click("Correct {from} mg of TPBi")
  tab.type("Right amount", to)
  tab.click("Save correction")
}

test "a chemist corrects 200 mg to 20 mg, and the material's figures follow" {
  play(() => {
    lab = open_lab()
    lab.ann.send(taking(200))
    tab = lab.ann.open_tab("/materials/{lab.tpbi}")
    tab.click("Correct 200 mg of TPBi")
    expect tab.texts(css("dialog .two-lines"))
      == ["200 mg from bottle 1 Lot A1 · Taken by Ann on Mar 1, 2027, 9:00 AM"]
    tab.type("Right amount", "20")
    tab.click("Save correction")
    expect tab.is_visible("Corrected to 20 mg of TPBi.") and not tab.is_visible("Save correction")
    expect tab.texts(css(".bottle .left")) == ["480 mg of 500 mg"]
    expect tab.texts(css(".stats dd:first-of-type")) == ["8", "330 mg", "150 mg"]
    expect tab.is_visible("20 mg a week")
  })
}

test "a withdrawal is corrected twice and undone, and then can't be corrected" {
  play(() => {
    lab = open_lab()
    lab.ann.send(taking(8))
    tab = lab.ann.open_tab("/materials/{lab.tpbi}")
    correct(tab, "8", "80")
    expect tab.texts(css(".bottle .left")) == ["420 mg of 500 mg"]
    expect tab.texts(css(".stats dd:first-of-type"))[0] == "6"
    expect tab.is_visible("Compare by Mar 17")
    correct(tab, "80", "60")
    expect tab.texts(css(".bottle .left")) == ["440 mg of 500 mg"]
    tab.click("Undo 60 mg of TPBi")
    tab.click("Undo it")
    expect tab.texts(css(".bottle .left")) == ["500 mg of 500 mg"]
    expect tab.is_visible("No recent use") and tab.count(css("tbody button")) == 0
  })
}

test "a withdrawal that a steward has corrected is still its chemist's" {
  play(() => {
    lab = open_lab()
    lab.ann.send(taking(40, experiment: "EML-17"))
    bos = lab.bo.open_tab("/log")
    expect bos.count(css("tbody button")) == 0
    expect lab.bo.send(correcting(lab.withdrawal(), 45)) fails e and e.kind is :forbidden

    correct(lab.sam.open_tab("/log"), "40", "45")
    expect lab.shown().in_use.left == 455
    anns = lab.ann.open_tab("/log")
    cells = anns.texts(css("tbody td"))
    expect (cells[2], cells[4]) == ("Correction", "Sam")
    expect cells[9..12] == ["Withdrawal Now 45 mg", "EML-17", "Ann"]
    correct(anns, "45", "44")
    anns.click("Undo 44 mg of TPBi")
    anns.click("Undo it")
    expect lab.shown().in_use.left == 500
    bos.reload()
    expect not bos.screen().contains("EML-17")
  })
}

test "a refused amount stays in the form, and isn't carried to another line's" {
  play(() => {
    lab = open_lab()
    lab.ann.send(taking(10))
    lab.ann.send(taking(40))
    tab = lab.ann.open_tab("/log")
    (typed, refusal) = each(
      ("0", "If nothing was taken, undo the withdrawal instead."),
      ("40", "It's already recorded as 40 mg."),
      (
        "400",
        "This withdrawal can be at most 340 mg. The other 150 mg is held for the comparison.",
      ),
    )

    correct(tab, "40", typed)
    expect tab.is_visible(refusal) and tab.value("Right amount") == typed
    expect lines_for(lab.ann).size == 3
    tab.click("Cancel")
    tab.click("Correct 10 mg of TPBi")
    expect tab.value("Right amount") == ""
  })
}

test "of two open forms, the first is saved once, and the second is shown the new amount" {
  play(() => {
    lab = open_lab()
    lab.ann.send(taking(40))
    (anns, sams) = (lab.ann.open_tab("/log"), lab.sam.open_tab("/log"))
    anns.click("Correct 40 mg of TPBi")
    anns.type("Right amount", "45")
    sams.click("Correct 40 mg of TPBi")
    sams.type("Right amount", "50")
    sams.set_network(each(:lost_request(1), :lost_reply(1), :repeat(5s)))
    sams.click("Save correction")
    wait(45s)
    expect not sams.is_visible("Save correction")

    for _ in 0..2 {
      anns.click("Save correction")
      expect anns.has_text(css("dialog"), "since you opened this form, and is now 50 mg.")
      expect anns.is_visible("50 mg from bottle 1") and anns.value("Right amount") == "45"
    }

    expect lab.shown().in_use.left == 450
    expect lines_for(lab.bo).count(it => it.kind is :correction) == 1
    anns.click("Cancel")
    correct(anns, "50", "45")
    expect lab.shown().in_use.left == 455
  })
}

test "the form keeps what was typed when its line leaves the page, or can't be corrected any more" {
  play(() => {
    lab = open_lab()
    lab.ann.send(taking(40))
    line = lab.withdrawal()
    tab = lab.ann.open_tab("/materials/{lab.tpbi}")
    tab.click("Correct 40 mg of TPBi")
    tab.type("Right amount", "45")
    meanwhile = each(1..=3)
    match meanwhile {
      1 => for _ in 0..10 { lab.bo.send(taking(1)) }
      2 => lab.sam.send(weighing(460, found: 460))
      else => lab.sam.send(Server.withdrawals.undo(line.id))
    }

    wait(15s)
    expect tab.value("Right amount") == "45"
    tab.click("Save correction")
    expect tab.is_visible(match meanwhile {
      1 => "Corrected to 45 mg of TPBi."
      2 => "The bottle has been weighed since, so its amount is already right."
      else => "That withdrawal has already been undone."
    })
  })
}

test "a correction can take all of a freed lot that isn't booked, and the lot is then finished" {
  play(() => {
    lab = open_lab()
    lab.receive("B2")
    lab.ann.send(lab.booking(100))
    lab.bo.send(taking(40))
    lab.sam.send(lab.comparing("B2", :passed, [(1, 150), (2, 150)]))
    expect lab.bo.send(correcting(lab.withdrawal(), 250.01)) fails e
      and e.message == "This withdrawal can be at most 250 mg. Ann has booked 100 mg of this lot."
    expect lab.ann.send(taking(310.01)) fails e and e.message == "This bottle has only 310 mg."

    lab.bo.send(correcting(lab.withdrawal(), 250))
    lab.ann.send(taking(100))
    tab = lab.ann.open_tab("/materials/{lab.tpbi}")
    expect tab.texts(css(".batch h3")) == ["Lot B2 In use"]
    tab.click("Show 1 finished batch")
    expect tab.texts(css("[aria-label='Lot A1'] .amounts")) == ["Used up"]
  })
}
