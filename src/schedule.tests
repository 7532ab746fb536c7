// The dates as the page shows them. A scene starts on March 1.
import calls { Edit }
import test_tabs { BrowserTab, css, open_blank_tab }
import server/scenarios { wait }
import ../share/amounts { Mg }
import ./lab { bottles, lot, open_lab, plan_for, taking, weighing }
import ./main { play }
import ./materials
import ./records { Days, Plan }
import ./screens { advice_on }

with scenarios, test_tabs

fn style_of(tab: BrowserTab, bar: Str) -> Text { tab.attribute(css(".bar.{bar}"), "style") else "" }

test "a material's screen says when to order and compare, and draws the days ahead" {
  play(() => {
    lab = open_lab()
    tab = lab.sam.open_tab("/materials/{lab.tpbi}")
    expect advice_on(tab) == ["No recent use", "No new batch is on order"]

    // The 7 experiments that are left take 280 mg, which is 28 days at 70 mg a week.
    lab.ann.send(taking(70))
    tab.reload()
    expect advice_on(tab) == ["Compare by Mar 24", "Order a new batch by Mar 3"]
    expect tab.texts(css(".forecast")) == ["At this pace the experiments run out around Mar 29."]
    expect tab.is_visible("70 mg a week")
    expect tab.texts(css(".axis span")) == ["Today", "Mar 15", "Mar 29", "Apr 12"]
    expect style_of(tab, "supply") == "inset-inline-start: 0%; width: 50%;"
    expect style_of(tab, "delivery") == "inset-inline-start: 3.6%; width: 37.5%;"
    expect style_of(tab, "comparison") == "inset-inline-start: 41.1%; width: 8.9%;"

    tab.click("Mark as ordered")
    expect advice_on(tab) == ["Compare by Mar 24", "A new batch is on order, due Mar 22"]
    expect style_of(tab, "delivery") == "inset-inline-start: 0%; width: 37.5%;"
    expect style_of(tab, "comparison") == "inset-inline-start: 41.1%; width: 8.9%;"
  })
}

test "a date that has passed is shown as due now, with the days that will be lost" {
  play(() => {
    lab = open_lab()

    // The 2 experiments that are left last 2 days at 245 mg a week.
    lab.ann.send(taking(245))
    tab = lab.ann.open_tab("/materials/{lab.tpbi}")
    expect advice_on(tab) == ["Comparison due now", "Order a new batch now"]
    expect tab.is_visible("Expect at least 24 days without any.")
      and not tab.is_visible("Mark as ordered")

    lab.receive("B2")
    tab.reload()
    expect advice_on(tab) == ["Compare now", "Lot B2 is waiting"]
    expect tab.is_visible("Expect at least 3 days without any.")
    tab.visit("/")
    expect tab.texts(css(".material .status.danger")) == ["Compare now"]
  })
}

fn stoppage_on(tab: BrowserTab) -> List<Text> { tab.texts(css(".forecast .danger")) }

test "marking an order leaves the stoppage as it was, which then counts down to the delivery" {
  play(() => {
    lab = open_lab()
    lab.ann.send(taking(350))
    tab = lab.sam.open_tab("/materials/{lab.tpbi}")
    expect stoppage_on(tab) == ["Expect at least 26 days without any."]
    tab.click("Mark as ordered")
    expect stoppage_on(tab) == ["Expect at least 26 days without any."]
    tab.close()

    // These are March 1, 11, 22 and 23. The drawing spans 28 days, and the comparison follows the
    // delivery.
    days: [(Int, Int, Str, Str)] = [
      (0, 26, "75%", "A new batch is on order, due Mar 22"),
      (10, 16, "39.3%", "A new batch is on order, due Mar 22"),
      (11, 5, "0%", "A new batch is on order, due Mar 22"),
      (1, 5, "0%", "The order due Mar 22 is overdue"),
    ]

    for (later, stoppage, delivery, order) in days {
      wait(24h * later)
      today = lab.ann.open_tab("/materials/{lab.tpbi}")
      expect stoppage_on(today) == ["Expect at least {stoppage} days without any."]
      expect advice_on(today)[1] == order
      expect style_of(today, "delivery") == "inset-inline-start: 0%; width: {delivery};"
      expect style_of(today, "comparison").starts_with("inset-inline-start: {delivery};")
      today.close()
    }
  })
}

test "the dates count only what's free, and the pace counts withdrawals from bookings too" {
  play(() => {
    lab = open_lab()
    tab = lab.bo.open_tab("/materials/{lab.tpbi}")
    steps = [
      (taking(80), "6", "Mar 17", "5 days without any."),
      (lab.booking(120), "3", "Mar 6", "16 days without any. That's for unbooked work."),
      (taking(40), "3", "Mar 3", "19 days without any. That's for unbooked work."),

      // Her booking is still active, but it's used up.
      (taking(80), "3", "", "22 days without any."),
    ]

    for position, (call, experiments, date, stoppage) in steps {
      (if position == 0 { lab.bo } else { lab.ann }).send(call)
      tab.reload()
      expect tab.texts(css(".stats dd"))[0] == experiments
      expect advice_on(tab)[0]
        == if date == "" { "Comparison due now" } else { "Compare by {date}" }
      expect stoppage_on(tab) == ["Expect at least {stoppage}"]
    }
  })
}

test "an order that will come too late is flagged as due now, wherever there's a flag" {
  play(() => {
    lab = open_lab()
    lab.bo.send(taking(80))
    lab.mark_ordered()

    // Alq3 has to be ordered in two days, which is sooner than TPBi's comparison.
    _ = lab.sam.send(Server.materials.add(plan_for("Alq3"), lot("X"), bottles(500)))
    lab.bo.send(taking(70, bottle: 2))

    tab = lab.ann.open_tab("/materials/{lab.tpbi}")
    expect stoppage_on(tab) == ["Expect at least 5 days without any."]
    for address in ["/materials/{lab.tpbi}", "/comparisons", "/"] {
      tab.visit(address)
      expect tab.texts(css(".status.danger")) == ["Compare by Mar 17"]
    }

    expect tab.has_text(css(".alert"), "no time to spare for replacing TPBi.")
    tab.visit("/comparisons")
    expect tab.texts(css(".about a")) == ["TPBi", "Alq3"]
  })
}

test "an order is overdue from the reader's next midnight, and is then due now, whatever the pace" {
  play(() => {
    lab = open_lab()
    lab.mark_ordered()

    // It's then 23:00 on March 22 in UTC, which is 08:00 on March 23 in Tokyo.
    wait(24h * 21 + 14h)
    tab = lab.ann.open_tab("/materials/{lab.tpbi}")
    expect advice_on(tab) == ["No recent use", "A new batch is on order, due Mar 22"]
    expect tab.count(css("h2.danger")) == 0

    open_blank_tab(browser: "tokyo").set_time_zone("Asia/Tokyo")
    abroad = lab.bo.open_tab("/materials/{lab.tpbi}", browser: "tokyo")
    expect advice_on(abroad) == ["No recent use", "The order due Mar 22 is overdue"]
    expect abroad.count(css("h2.danger")) == 1
    abroad.visit("/")
    expect abroad.has_text(css(".alert"), "no time to spare for replacing TPBi")
  })
}

test "an open order keeps its date when it's marked again, but follows the plan's delivery days" {
  play(() => {
    lab = open_lab()
    lab.mark_ordered()
    wait(24h * 3)
    lab.mark_ordered()
    tab = lab.sam.open_tab("/materials/{lab.tpbi}")
    expect advice_on(tab)[1] == "A new batch is on order, due Mar 22"

    tab.click("Edit plan")
    tab.type("A delivery takes", "30")
    tab.click("Save")
    expect advice_on(tab)[1] == "A new batch is on order, due Mar 31"
    tab.click("Mark as not ordered")
    tab.click("Mark as ordered")
    expect advice_on(tab)[1] == "A new batch is on order, due Apr 3"
  })
}

type Taken = Int where 1 <= it <= 350
type Hour = Int where 0 <= it <= 23

// Nothing arrives any sooner for having been marked.
test "whatever the plan and the hour, marking an order doesn't change that day's stoppage" (
  taken: Taken,
  comparison_days: Days,
  delivery_days: Days,
  hour: Hour,
) {
  set_time_limit(2m)
  play(() => {
    lab = open_lab()
    saved = lab.shown().plan
    change = Edit.of(saved, Plan { ..saved, comparison_days, delivery_days })
    _ = lab.sam.send(Server.materials.change_plan(lab.tpbi, change))
    lab.ann.send(taking(Mg.units(taken * 100)))
    wait(1h * (15 + hour))  // until that hour of March 2

    tab = lab.sam.open_tab("/materials/{lab.tpbi}")
    warned = stoppage_on(tab)
    tab.click("Mark as ordered")
    expect stoppage_on(tab) == warned
    expect warned.is_empty() or tab.count(css("h2.danger")) == 1
    tab.close()
    wait(1h * (23 - hour))
    expect stoppage_on(lab.ann.open_tab("/materials/{lab.tpbi}")) == warned
  })
}

test "a waiting lot with nothing left doesn't hide that another has to be ordered" {
  play(() => {
    lab = open_lab()
    lab.ann.send(taking(70))
    lab.receive("B2")
    used_up = lab.comparing("B2", :inconclusive, [(1, 100), (2, 1_000)])
    lab.sam.send(each(copy used_up, weighing(1_000, found: 0, bottle: 2)))
    lab.ann.send(taking(20))

    tab = lab.sam.open_tab("/materials/{lab.tpbi}")
    expect advice_on(tab)[1] == "Order a new batch now"
    expect tab.is_visible("Nothing is left to compare")
      and not tab.is_visible("Record a comparison of lot B2")
    tab.click("Mark as ordered")
    expect advice_on(tab)[1] == "A new batch is on order, due Mar 22"

    lab.receive("C3")
    tab.reload()
    expect advice_on(tab)[1] == "Lot C3 is waiting"
  })
}

test "a waiting lot is only the replacement if it has twice the held amount and an experiment" {
  play(() => {
    lab = open_lab()
    lab.receive("B2", size: 339.99)
    tab = lab.sam.open_tab("/materials/{lab.tpbi}")
    expect advice_on(tab)[1] == "No new batch is on order"
    expect tab.is_visible("Record a comparison of lot B2")

    tab.click("Mark as ordered")
    tab.close()
    wait(24h * 2)
    lab.receive("C3", size: 20)
    later = lab.sam.open_tab("/materials/{lab.tpbi}")
    expect advice_on(later)[1] == "A new batch is on order, due Mar 22"

    lab.receive("D4", size: 340)
    later.reload()
    expect advice_on(later)[1] == "Lot D4 is waiting" and lab.shown().ordered_at is none

    // What an inconclusive comparison leaves of it is too little, and the order has closed.
    lab.sam.send(lab.comparing("D4", :inconclusive, [(1, 1), (4, 0.01)]))
    later.reload()
    expect advice_on(later)[1] == "No new batch is on order"
  })
}

test "the lots that are said to be waiting are those that are large enough for today's plan" {
  play(() => {
    lab = open_lab()
    lab.ann.send(taking(70))
    for number in ["B2", "C3"] { lab.receive(number, size: 340) }
    lab.receive("D4", size: 339.99)
    tab = lab.ann.open_tab("/materials/{lab.tpbi}")
    expect advice_on(tab) == ["Compare by Mar 24", "2 lots are waiting"]

    lab.set_held(149.99)
    tab.reload()
    expect advice_on(tab) == ["Compare by Mar 24", "3 lots are waiting"]

    lab.set_held(150.01)
    tab.reload()
    expect advice_on(tab) == ["Compare by Mar 20", "Order a new batch now"]
  })
}

test "a lot that its own comparison would use up doesn't close the order or hide the stoppage" {
  play(() => {
    lab = open_lab()
    lab.ann.send(taking(280))
    lab.mark_ordered()
    lab.receive("B2", size: 190)
    tab = lab.sam.open_tab("/materials/{lab.tpbi}")
    for more in [bottles(149.99), bottles(0.01)] {
      expect advice_on(tab) == ["Comparison due now", "A new batch is on order, due Mar 22"]
      expect stoppage_on(tab) == ["Expect at least 25 days without any."]
      expect tab.is_visible("Record a comparison of lot B2")
      lab.sam.send(lab.adding("B2", more))
      tab.reload()
    }

    expect advice_on(tab) == ["Compare now", "Lot B2 is waiting"] and lab.shown().ordered_at is none
    expect stoppage_on(tab) == ["Expect at least 4 days without any."]
    lab.sam.send(lab.comparing("B2", :passed, [(1, 150), (2, 150)]))
    expect lab.shown().experiments_left == 2
  })
}

test "more bottles of a small lot close the order once they make it large enough" {
  play(() => {
    lab = open_lab()
    lab.receive("B2", size: 100)
    lab.mark_ordered()
    lab.sam.send(lab.adding("B2", bottles(239.99)))
    expect lab.shown().next_step is :await_delivery
    lab.sam.send(lab.adding("B2", bottles(0.01)))
    expect lab.shown().next_step is :compare and lab.shown().ordered_at is none
  })
}

test "a step is flagged from two weeks before its date, and is due now on the day" {
  play(() => {
    lab = open_lab()
    lab.ann.send(taking(70))  // so that the experiments run out in 28 days
    tab = lab.sam.open_tab("/materials/{lab.tpbi}")
    cases: [(Days, Days, Str, Str, Str)] = [
      (5, 8, "success", "Compare by Mar 24", "Order a new batch by Mar 16"),
      (5, 9, "warning", "Compare by Mar 24", "Order a new batch by Mar 15"),
      (27, 0, "warning", "Compare by Mar 2", "Order a new batch by Mar 2"),
      (28, 0, "danger", "Comparison due now", "Order a new batch now"),
      (5, 23, "danger", "Compare by Mar 24", "Order a new batch now"),
    ]

    for (comparison_days, delivery_days, tone, comparing, ordering) in cases {
      saved = lab.shown().plan
      change = Edit.of(saved, Plan { ..saved, comparison_days, delivery_days })
      _ = lab.sam.send(Server.materials.change_plan(lab.tpbi, change))
      tab.reload()
      expect advice_on(tab) == [comparing, ordering] and tab.count(css("h2.{tone}")) == 1
    }

    // Once the batch is on order, the next date is the comparison's.
    tab.click("Mark as ordered")
    expect tab.count(css("h2.success")) == 1
  })
}

test "a date that's over half a year off has its year" {
  play(() => {
    lab = open_lab()
    lab.ann.send(taking(10))
    tab = lab.ann.open_tab("/materials/{lab.tpbi}")
    expect tab.texts(css(".stats dd"))[0] == "8"
    expect advice_on(tab) == ["Compare by Oct 6, 2027", "Order a new batch by Sep 15, 2027"]
    expect tab.texts(css(".forecast"))
      == ["At this pace the experiments run out around Oct 11, 2027."]
  })
}

test "a material that's barely used has no date, and says why" {
  play(() => {
    lab = open_lab()
    lab.ann.send(taking(1))
    expect advice_on(lab.ann.open_tab("/materials/{lab.tpbi}"))
      == ["Over a year's supply", "No new batch is on order"]
  })
}

test "each day's use is drawn in its place" {
  play(() => {
    lab = open_lab()
    lab.ann.send(taking(80))
    wait(24h * 14)
    lab.ann.send(taking(20))
    tab = lab.ann.open_tab("/materials/{lab.tpbi}")
    expect tab.attribute(css(".days div:nth-child(14)"), "style") == "height: 100%;"
    expect tab.attribute(css(".days div:nth-child(28)"), "style") == "height: 25%;"
    expect tab.is_visible("50 mg a week")
  })
}

test "the lab's schedule has the most pressing first, and the shelf warns of those due now" {
  play(() => {
    lab = open_lab()
    for name in ["Alq3", "NPB"] {
      _ = lab.sam.send(Server.materials.add(plan_for(name), lot("X"), bottles(500)))
    }

    lab.ann.send(taking(70))
    lab.ann.send(taking(245, bottle: 3))
    tab = lab.ann.open_tab("/")
    expect tab.texts(css(".alert"))
      == ["There's no time to spare for replacing NPB. See what's due"]
    tab.click("See what's due")
    expect tab.texts(css(".about")) == [
      "NPB 2 experiments left Comparison due now Order a new batch now",
      "TPBi 7 experiments left Compare by Mar 24 Order a new batch by Mar 3",
      "Alq3 8 experiments left No recent use No new batch is on order",
    ]
    expect tab.texts(css(".status.warning")) == ["Compare by Mar 24"]
    expect tab.texts(css(".axis span")) == ["Today", "Mar 22", "Apr 12", "May 3"]
    expect tab.attribute(css(".lane:nth-child(3) .supply"), "style")
      == "inset-inline-start: 0%; width: 33.3%;"
    expect tab.is_visible("No comparison has been recorded yet.")
  })
}
