// What several files' scenes do and read on a material's screen.
import test_tabs { BrowserTab, css }
import ./lab { Lab }

// ## The comparison form

// What a steward enters to compare lot B2, which is in bottle 2, with lot A1, in bottle 1.
pub data Entries { of_old: Text, of_new: Text, outcome: Text, findings: Text }

pub const a_pass = Entries {
  of_old: "120",
  of_new: "140",
  outcome: "Passed",
  findings: "EQE within 2%",
}

pub const a_failure = Entries {
  of_old: "120",
  of_new: "130",
  outcome: "Failed",
  findings: "Lifetime halved, see run 7",
}

pub fn inconclusive(of_each: Str) -> Entries {
  Entries { of_old: of_each, of_new: of_each, outcome: "Inconclusive", findings: "Too noisy" }
}

// Opens the form, and fills it in.
pub fn fill_in(tab: BrowserTab, entries: Entries) {
  tab.click("Record a comparison of lot B2")
  tab.type("From bottle 1", entries.of_old)
  tab.type("From bottle 2", entries.of_new)
  tab.click(entries.outcome)
  tab.type("Findings", entries.findings)
}

// A new tab, in which Sam has done that.
pub fn sams_form(lab: Lab, entries: Entries) -> BrowserTab {
  tab = lab.sam.open_tab("/materials/{lab.tpbi}")
  fill_in(tab, entries)
  tab
}

pub fn expect_still_filled_in(tab: BrowserTab, entries: Entries) {
  expect tab.texts(css(".form-dialog h2")) == ["Compare lot B2 with lot A1"]
  expect (tab.value("From bottle 1"), tab.value("From bottle 2"), tab.value("Findings"))
    == (entries.of_old, entries.of_new, entries.findings)
  expect tab.is_checked(entries.outcome)
}

// Sends the form, and answers its question.
pub fn record_outcome(tab: BrowserTab) {
  tab.click("Record outcome")
  tab.click("Record it")
}

// ## The dates and the pace

// When to compare, and when to order.
pub fn advice_on(tab: BrowserTab) -> List<Text> { tab.texts(css(".outlook hgroup > *")) }

// That advice and then the pace, as Ann would be shown them now.
pub fn outlook_of(lab: Lab) -> List<Text> {
  tab = lab.ann.open_tab("/materials/{lab.tpbi}")
  shown = advice_on(tab) + tab.texts(css(".usage hgroup > *"))
  tab.close()
  shown
}

// After 40 mg was taken on each of March 1 to 8, and a lot of 1,500 mg passed on March 27.
pub const outlook_on_march_27: List<Text> = [
  "Compare by Apr 21",
  "Order a new batch by Mar 31",
  "280 mg a week",
  "Experiments took 320 mg in 8 days. That leaves out 18 days with too little for an experiment.",
]
