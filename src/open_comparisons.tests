// What becomes of a comparison's form when the register changes while it's open.
import calls { Edit, ExportCall }
import random
import test_tabs { css }
import server/scenarios { TestClient, becomes_true, wait }
import ./account { signed_in }
import ./comparisons
import ./deliveries
import ./materials
import ./records { Lot }
import ./lab {
  Lab, changes_meanwhile, lab_with_new_batch, lab_with_three_lots, lot, sending_back, weighing,
}
import ./main { play }
import ./people { id_of, invited }
import ./screens { a_failure, expect_still_filled_in, sams_form }

with scenarios, test_tabs

table Decision | told: Str {
  pass         | "Sue has passed lot B2"
  failure      | "Sue has failed lot B2"
  send_back    | "Sue has sent back lot B2"
}

fn deciding(lab: Lab, decision: Decision) -> ExportCall<()> {
  match decision {
    :pass => lab.comparing("B2", :passed, [(1, 150), (2, 150)])
    :failure => lab.comparing("B2", :failed, [(1, 150), (2, 150)])
    :send_back => sending_back(lab.batch("B2"))
  }
}

test "a steward whose lot is decided meanwhile is told who did what, and keeps their typing" {
  set_time_limit(2m)
  play(() => {
    (lab, sue) = (lab_with_new_batch(), invited("Sue", :steward).0)
    tab = sams_form(lab, a_failure)
    (decision, is_asked, has_heard) =
      (Decision.all[each(0..3)], each(true, false), each(true, false))
    if is_asked { tab.click("Record outcome") }
    sue.send(deciding(lab, decision))
    if has_heard { wait(15s) }
    expect tab.screen().contains(decision.told) == has_heard
    if not is_asked and not has_heard { tab.click("Record outcome") }
    if is_asked or not has_heard { tab.click("Record it") }

    wait(1m)
    expect tab.texts(css(".form-dialog [role=alert]")) == [
      "{decision.told}, so this comparison can't be saved. What you entered stays here until you dismiss it.",
    ]
    expect_still_filled_in(tab, a_failure)
    expect tab.is_disabled("Record outcome")

    stewards = sue.send(Server.comparisons.history(none)).map(it => it.steward)
    expect (stewards.join(" "), lab.batch("A1").left, lab.batch("B2").left)
      == if decision is :send_back { ("", 500, 0) } else { ("Sue", 350, 850) }
    tab.click("Dismiss")
    expect not tab.screen().contains(decision.told) and tab.count(css(".form-dialog")) == 0
  })
}

// Every kind of save that the form's screen shows. One that no longer fits is just refused.
fn saves_by(admin: TestClient, lab: Lab) -> List<scenarios.Call> {
  relabeling = Edit.of(lot("B2"), Lot { number: "B2", supplier: "Novaled" })
  changes_meanwhile(lab).map(it => admin.new_call(it)) + [
    admin.new_call(Server.deliveries.correct_lot(lab.batch("B2").id, relabeling)),
    admin.new_call(Server.materials.set_archived(lab.tpbi, true)),
    admin.new_call(lab.booking(100)),
    admin.new_call(Server.people.set_role(id_of(admin, "sam"), :chemist)),
  ]
}

// The decision that the form has to tell of, if it can no longer be saved.
fn news_in(lab: Lab) -> Text? {
  match lab.batch("B2").standing {
    :in_use | :freed => "Admin has passed lot B2"
    :rejected => "Admin has failed lot B2"
    :sent_back => "Admin has sent back lot B2"
    :waiting => if lab.batch("A1").standing is :in_use { none } else { "Admin has passed lot C3" }
  }
}

// Each run begins with another of those saves, and draws the rest.
test "whatever someone else saves, the form keeps what was typed, and says if it's too late" {
  set_time_limit(5m)
  play(() => {
    (lab, admin) = (lab_with_three_lots(), signed_in("admin"))
    tab = sams_form(lab, a_failure)
    var pick = each(0..saves_by(admin, lab).size), rng = random.new(pick)
    is_asked = rng.chance(0.5)
    if is_asked { tab.click("Record outcome") }
    for round in 0..4 {
      saves = saves_by(admin, lab)
      _ = saves[pick].send()
      pick = rng.below(saves.size)
      wait(5s)
      if is_asked and round == 0 { tab.press("escape") }
      expect_still_filled_in(tab, a_failure)
      expect match news_in(lab) {
        some(news) => tab.has_text(css(".form-dialog"), news) and tab.is_disabled("Record outcome")
        none =>
          tab.count(css(".form-dialog [role=alert]")) == 0 and tab.is_enabled("Record outcome")
      }
    }
  })
}

// Its bottles have nothing to empty, so no line of the log says who did it.
test "the form names whoever sends back a lot that's already empty" {
  play(() => {
    (lab, sue) = (lab_with_new_batch(), invited("Sue", :steward).0)
    tab = sams_form(lab, a_failure)
    signed_in("admin").send(weighing(1_000, found: 0, bottle: 2))
    sue.send(deciding(lab, :send_back))
    wait(15s)
    expect_still_filled_in(tab, a_failure)
    expect tab.has_text(css(".form-dialog"), "Sue has sent back lot B2")
  })
}

test "a steward whose reply is slow isn't told that their own outcome came first" {
  play(() => {
    lab = lab_with_new_batch()
    tab = sams_form(lab, a_failure)
    tab.click("Record outcome")
    tab.set_network(each(:lost_reply(3), :late_reply(5s)))
    tab.click("Record it")
    expect not becomes_true(30s, () => tab.screen().contains("can't be saved"))
    expect tab.count(css(".form-dialog")) == 0 and lab.batch("B2").standing is :rejected
  })
}
