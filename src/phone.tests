// Every screen and form on a phone, with names that are as long as they can be. These need layout,
// so they run in Chromium.
import test_tabs { BrowserTab, css }
import server/scenarios
import ./lab { bottles, open_lab, plan_for }
import ./main { play }
import ./materials
import ./records { Lot }

with scenarios, test_tabs

// The page must not scroll sideways, and nor must a form that is open on it.
fn expect_fits(tab: BrowserTab) {
  expect not tab.overflows_horizontally(css("html"))
  expect not tab.overflows_horizontally(css("main, dialog[open]"))
}

test "a long name and an 80-digit lot number fit a phone" {
  set_time_limit(2m)
  play(() => {
    (lab, name) = (open_lab(), "Tetrafluorotetracyanoquinodimethane")
    lot = Lot { number: "1234567890".repeat(8), supplier: "Lumora" }
    id = lab.sam.send(Server.materials.add(plan_for(name), lot, bottles(500)))
    tab = lab.sam.open_tab("/materials/{id}")
    tab.resize(390, 800)
    expect_fits(tab)
    tab.click("Take")
    expect_fits(tab)
    for address in ["/", "/comparisons", "/log"] {
      tab.visit(address)
      expect_fits(tab)
    }
  })
}
