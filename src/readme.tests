// The example in README.md, step by step. If either changes, change the other.
import test_tabs { BrowserTab, css, open_tab }
import server/scenarios
import ./account { sign_in_by_form }
import ./main { play }
import ./screens { record_outcome }

with scenarios, test_tabs

// The experiments that are left, what's free and what's held.
fn figures(tab: BrowserTab) -> List<Text> { tab.texts(css(".stats dd:first-of-type")) }

fn take_amount(tab: BrowserTab, amount: Str) {
  tab.click("Take")
  tab.type("Amount", amount)
  tab.click("Record")
}

test "the README's example goes as it says" {
  play(() => {
    tab = open_tab("/")
    sign_in_by_form(tab, "admin", "a-password")

    tab.click("Add a material")
    tab.type("Name", "TPBi")
    tab.type("A usual experiment takes", "40")
    tab.type("Hold back for a comparison", "150")
    tab.type("A comparison takes", "5")
    tab.type("A delivery takes", "21")
    tab.type("Lot number", "A1")
    tab.type("In each bottle", "500")
    tab.click("Add to the shelf")
    expect figures(tab) == ["8", "350 mg", "150 mg"]

    take_amount(tab, "300")
    expect figures(tab) == ["1", "50 mg", "150 mg"] and tab.is_visible("Order a new batch now")

    take_amount(tab, "60")
    expect tab.is_visible("Only 50 mg is free. The other 150 mg is held for the comparison.")
    tab.click("Cancel")

    tab.click("Receive a batch")
    tab.type("Lot number", "B2")
    tab.type("In each bottle", "1000")
    tab.click("Receive")
    expect tab.texts(css(".batch h3")) == ["Lot A1 In use", "Lot B2 Awaiting comparison"]

    tab.click(css("button", text: "Record comparison"))
    tab.type("From bottle 1", "150")
    tab.type("From bottle 2", "150")
    tab.click("Passed")
    record_outcome(tab)
    expect tab.texts(css(".batch h3")) == ["Lot B2 In use", "Lot A1 Freed"]
    expect tab.texts(css(".batch .amounts")) == ["700 mg free and 150 mg held", "All 50 mg is free"]
    expect figures(tab) == ["18", "750 mg", "150 mg"]
  })
}
