// What becomes of a comparison's form when the register changes while it's open.
import calls { ExportCall, Seen }
import test_tabs { BrowserTab, css }
import server/scenarios { wait }
import ./deliveries
import ./lab { Lab, named, open_lab }
import ./main { play }
import ./people { invited }
import ./comparisons

with scenarios, test_tabs

// Sam has filled in the form for lot B2, which is in bottle 2.
pub fn open_form(lab: Lab) -> BrowserTab {
  tab = lab.sam.open_tab("/materials/{lab.tpbi}")
  fill_in(tab)
  tab
}

pub fn fill_in(tab: BrowserTab) {
  tab.click("Record a comparison of lot B2")
  tab.type("From bottle 1", "120")
  tab.type("From bottle 2", "130")
  tab.click("Failed")
  tab.type("Findings", "Lifetime halved, see run 7")
}

pub fn expect_still_filled_in(tab: BrowserTab) {
  expect tab.texts(css(".form-dialog h2")) == ["Compare lot B2 with lot A1"]
  expect ["From bottle 1", "From bottle 2", "Findings"].map(it => tab.value(it))
    == ["120", "130", "Lifetime halved, see run 7"]
  expect tab.is_checked("Failed")
}

table Decision | told: Str {
  pass         | "Sue has passed lot B2"
  failure      | "Sue has failed lot B2"
  send_back    | "Sue has sent back lot B2"
}

fn deciding(lab: Lab, decision: Decision) -> ExportCall<()> {
  match decision {
    :pass => lab.comparing("B2", :passed, [(1, 150), (2, 150)])
    :failure => lab.comparing("B2", :failed, [(1, 150), (2, 150)])
    :send_back => Server.deliveries.send_back(Seen.of(named(lab.batch("B2"))))
  }
}

test "a steward whose lot is decided meanwhile is told who did what, and keeps their typing" {
  set_time_limit(2m)
  play(() => {
    (lab, sue) = (open_lab(), invited("Sue", :steward).0)
    lab.receive("B2")
    tab = open_form(lab)
    (decision, is_asked, has_heard) =
      (Decision.all[each(0..3)], each(true, false), each(true, false))
    if is_asked { tab.click("Record outcome") }
    if not has_heard { tab.set_network(:hold_streams) }
    sue.send(deciding(lab, decision))
    if has_heard { wait(15s) }
    expect tab.screen().contains(decision.told) == has_heard
    if not is_asked and not has_heard { tab.click("Record outcome") }
    if is_asked or not has_heard { tab.click("Record it") }

    wait(1m)
    expect tab.texts(css(".form-dialog [role=alert]")) == [
      "{decision.told}, so this comparison can't be saved. What you entered stays here until you dismiss it.",
    ]
    expect_still_filled_in(tab)
    expect tab.is_disabled("Record outcome")

    stewards = sue.send(Server.comparisons.history(none)).map(it => it.steward)
    expect (stewards.join(" "), lab.batch("A1").left, lab.batch("B2").left)
      == if decision is :send_back { ("", 500, 0) } else { ("Sue", 350, 850) }
    tab.click("Dismiss")
    expect not tab.screen().contains(decision.told) and tab.count(css(".form-dialog")) == 0
  })
}
