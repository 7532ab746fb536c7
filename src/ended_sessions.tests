// Forms that are open when a session ends. What Escape does to a dialog is up to the browser, so
// these run in Chromium.
import test_tabs { BrowserTab, css }
import server/scenarios { TestClient, wait }
import ./account { sign_in_by_form }
import ./lab { open_lab }
import ./main { play }
import ./open_comparisons { expect_still_filled_in, open_form }
import ./comparisons

with scenarios, test_tabs

fn end_session(person: TestClient, tab: BrowserTab) {
  expect person.post("/_calls/sign_out", "").status() == 204
  wait(15s)

  // Asking about layout is what moves a test to Chromium.
  expect tab.bounding_box(css(".sign-in-again")).height > 0.0
}

fn press_escape(tab: BrowserTab, times: Int) {
  for _ in 0..times { tab.press("escape") }
}

test "a comparison is as it was left, and can be recorded, however often Escape was pressed" {
  set_time_limit(3m)
  play(() => {
    lab = open_lab()
    lab.receive("B2")
    tab = open_form(lab)
    end_session(lab.sam, tab)
    press_escape(tab, each(3, 10))
    sign_in_by_form(tab, "sam", "a-password")
    expect_still_filled_in(tab)
    tab.click("Record outcome")
    tab.click("Record it")
    expect lab.ann.send(Server.comparisons.history(none))
        .map(it => (it.old_used, it.new_used, it.outcome, it.findings[..]))
      == [(120, 130, :failed, "Lifetime halved, see run 7")]
  })
}

test "so is a withdrawal" {
  set_time_limit(3m)
  play(() => {
    lab = open_lab()
    tab = lab.ann.open_tab("/")
    tab.click("Take TPBi")
    tab.type("Amount", "35")
    tab.type("Experiment", "EML-17")
    end_session(lab.ann, tab)
    press_escape(tab, each(3, 10))
    sign_in_by_form(tab, "ann", "a-password")
    expect tab.count(css(".form-dialog")) == 1
    tab.click("Record")
    expect (lab.withdrawal().change, lab.withdrawal().note) == (-35, "EML-17")
  })
}

test "someone else who signs in there sees nothing of what was typed" {
  set_time_limit(3m)
  play(() => {
    lab = open_lab()
    lab.receive("B2")
    tab = open_form(lab)
    end_session(lab.sam, tab)
    press_escape(tab, 3)
    expect not tab.screen().contains("Compare lot") and not tab.is_visible("Findings")
    sign_in_by_form(tab, "admin", "a-password")
    expect tab.count(css("dialog")) == 0 and not tab.screen().contains("Lifetime halved")
    tab.click("Record a comparison of lot B2")
    expect ["From bottle 1", "From bottle 2", "Findings"].all(it => tab.value(it) == "")
    expect not tab.is_checked("Failed")
  })
}
