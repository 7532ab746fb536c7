// Forms that are open when a session ends. What Escape does to a dialog is up to the browser, so
// these run in Chromium.
import test_tabs { BrowserTab, css }
import server/scenarios { TestClient, wait }
import ./account { sign_in_by_form, signed_in }
import ./comparisons
import ./lab { lab_with_new_batch, open_lab, taking }
import ./main { play }
import ./screens { a_failure, expect_still_filled_in, record_outcome, sams_form }

with scenarios, test_tabs

fn end_session(person: TestClient, tab: BrowserTab) {
  expect person.post("/_calls/sign_out", "").status() == 204
  wait(15s)

  // Asking about layout is what moves a test to Chromium.
  expect tab.bounding_box(css(".sign-in-again")).height > 0.0
}

fn press_escape(tab: BrowserTab, times: Int) {
  for _ in 0..times { tab.press("escape") }
}

test "a comparison is as it was left, and can be recorded, however often Escape was pressed" {
  set_time_limit(3m)
  play(() => {
    lab = lab_with_new_batch()
    tab = sams_form(lab, a_failure)
    end_session(lab.sam, tab)
    press_escape(tab, each(3, 10))
    sign_in_by_form(tab, "sam", "a-password")
    expect_still_filled_in(tab, a_failure)
    expect tab.is_focused("Findings")
    record_outcome(tab)
    expect lab.ann.send(Server.comparisons.history(none))
        .map(it => (it.old_used, it.new_used, it.outcome, it.findings[..]))
      == [(120, 130, :failed, "Lifetime halved, see run 7")]
  })
}

test "a withdrawal is as it was left, and can be recorded, however often Escape was pressed" {
  set_time_limit(3m)
  play(() => {
    lab = open_lab()
    tab = lab.ann.open_tab("/")
    tab.click("Take TPBi")
    tab.type("Amount", "35")
    tab.type("Experiment", "EML-17")
    end_session(lab.ann, tab)
    press_escape(tab, each(3, 10))
    sign_in_by_form(tab, "ann", "a-password")
    expect tab.count(css(".form-dialog")) == 1
    tab.click("Record")
    expect (lab.withdrawal().change, lab.withdrawal().note) == (-35, "EML-17")
  })
}

test "someone else who signs in there sees nothing of what was typed" {
  set_time_limit(3m)
  play(() => {
    lab = lab_with_new_batch()
    tab = sams_form(lab, a_failure)
    end_session(lab.sam, tab)
    press_escape(tab, 3)
    expect not tab.screen().contains("Compare lot") and not tab.is_visible("Findings")
    sign_in_by_form(tab, "admin", "a-password")
    expect tab.count(css("dialog")) == 0 and not tab.screen().contains("Lifetime halved")
    tab.click("Record a comparison of lot B2")
    expect ["From bottle 1", "From bottle 2", "Findings"].all(it => tab.value(it) == "")
    expect not tab.is_checked("Failed")
  })
}

test "pressing Sign out in another tab discards an open form" {
  set_time_limit(3m)
  play(() => {
    lab = lab_with_new_batch()
    tab = sams_form(lab, a_failure)
    lab.sam.open_tab("/").click("Sign out")
    wait(15s)
    sign_in_by_form(tab, "sam", "a-password")
    expect tab.count(css("dialog")) == 0 and not tab.screen().contains("Lifetime halved")
    expect lab.batch("B2").standing is :waiting
    tab.click("Record a comparison of lot B2")
    expect tab.value("Findings") == ""
  })
}

test "a steward whose lot was decided while they were signed out is told, and keeps their typing" {
  set_time_limit(3m)
  play(() => {
    lab = lab_with_new_batch()
    tab = sams_form(lab, a_failure)
    end_session(lab.sam, tab)
    signed_in("admin").send(lab.comparing("B2", :failed, [(1, 150), (2, 150)]))
    sign_in_by_form(tab, "sam", "a-password")
    expect_still_filled_in(tab, a_failure)
    expect tab.has_text(css(".form-dialog"), "Admin has failed lot B2")
  })
}

// Each form, by the presses that open it and one of its fields.
const forms: List<(List<Text>, Text)> = [
  (["Shelf", "Add a material"], "Lot number"),
  (["Take"], "Amount"),
  (["Edit plan"], "A delivery takes"),
  (["Receive a batch"], "Lot number"),
  (["Change lot A1", "Add bottles"], "In each bottle"),
  (["Change lot A1", "Correct the label"], "Supplier"),
  (["Change bottle 1", "Weigh it"], "Material in the bottle"),
  (["Change bottle 1", "Move it"], "Kept in"),
  (["Book lot A1"], "Amount"),
  (["Correct 40 mg of TPBi"], "Right amount"),
  (["Record a comparison of lot B2"], "Findings"),
]

// Chromium closes more with each press that nothing else has come between.
fn try_to_escape(tab: BrowserTab) {
  press_escape(tab, 4)
  tab.click("Email")
  for _ in 0..4 { tab.press("shift+escape") }

  // A click on the backdrop, and then tabbing through the form, each take the focus elsewhere.
  tab.point_at(css(".sign-in-again"), -20.0, 0.0)
  tab.pointer_down()
  tab.pointer_up()
  press_escape(tab, 4)
  for _ in 0..6 {
    tab.press("tab")
    press_escape(tab, 3)
  }

  tab.key_down("escape")
  for _ in 0..4 { tab.key_repeat("escape") }
  tab.key_up("escape")
}

test "every form is as it was left, wherever and however Escape was pressed" {
  set_time_limit(5m)
  play(() => {
    lab = lab_with_new_batch()
    lab.sam.send(taking(40))
    tab = lab.sam.open_tab("/materials/{lab.tpbi}")
    (presses, field) = forms[each(0..forms.size)]
    for press in presses { tab.click(press) }
    tab.type(field, "17")
    left = tab.texts(css("dialog"))
    end_session(lab.sam, tab)
    try_to_escape(tab)
    sign_in_by_form(tab, "sam", "a-password")
    expect tab.texts(css("dialog")) == left and tab.value(field) == "17"

    // Now that it can be seen, Escape closes it.
    tab.press("escape")
    expect tab.count(css("dialog")) == 0
  })
}

test "a comparison is as it was left if its question was open, or was answered too late" {
  set_time_limit(3m)
  play(() => {
    lab = lab_with_new_batch()
    tab = sams_form(lab, a_failure)
    tab.click("Record outcome")
    is_answered = each(false, true)
    if is_answered {
      tab.set_network(:late_request(1s))
      tab.click("Record it")
    }

    end_session(lab.sam, tab)
    try_to_escape(tab)
    sign_in_by_form(tab, "sam", "a-password")
    expect_still_filled_in(tab, a_failure)
    if is_answered { tab.click("Record outcome") }
    tab.click("Record it")
    expect lab.batch("B2").standing is :rejected
  })
}
