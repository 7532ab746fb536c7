import csv
import tasks
import test_tabs { css }
import server/scenarios { anonymous, kill, start, wait }
import server/two_worlds
import ./lab { bottles, correcting, lines_for, lot, open_lab, plan_for, taking, weighing }
import ./main { play }
import ./materials
import ./withdrawals

with scenarios

test "the log has each line, newest first, and can be narrowed" {
  play(() => {
    lab = open_lab()
    _ = lab.sam.send(Server.materials.add(plan_for("NPB"), lot("N1"), bottles(300)))
    lab.ann.send(taking(40, experiment: "Run 7"))
    lab.bo.send(taking(25, bottle: 2))

    expect lines_for(lab.sam).map(it => it.change) == [-25, -40, 300, 500]
    cases: [(Query, List<Mg>)] = [
      (Query { search: "run 7" }, [-40]),
      (Query { search: "n1" }, [-25, 300]),
      (Query { search: "Lot A1" }, [-40, 500]),
      (Query { search: "Bottle 1" }, [-40, 500]),
      (Query { search: "bottle 2 Sam" }, [300]),
      (Query { search: "Bo" }, [-25]),
      (Query { filter: "kind:delivery", sort: "at" }, [500, 300]),
      (Query { page: 2, page_size: 3 }, [500]),
    ]

    for (query, changes) in cases {
      expect lab.sam.send(Server.log.page(none, query)).rows.map(it => it.change) == changes
    }

    expect lab.sam.send(Server.log.page(lab.tpbi, Query {})).rows.map(it => it.change) == [-40, 500]
  })
}

test "what a withdrawal was for is shown to its chemist and to stewards" {
  play(() => {
    lab = open_lab()
    lab.ann.send(taking(40, experiment: "Emitter X-17"))
    expect [copy lab.ann, copy lab.sam, copy lab.bo].map(it => copy lines_for(it)[0].note)
      == ["Emitter X-17", "Emitter X-17", ""]
  })
}

test "nothing that another chemist reads or does tells them what a withdrawal was for" {
  set_time_limit(5m)
  two_worlds.run(play, worlds => {
    lab = open_lab()
    lab.bo.send(taking(1))
    lab.try_booking_calls()
    _ = worlds.secretly_either(
      owner: lab.ann,
      outsiders: [copy lab.bo, anonymous()],
      () => lab.ann.post_call(taking(40, experiment: "perylene")),
      () => lab.ann.post_call(taking(40, experiment: "anthracene")),
    )

    _ = lab.bo.post_call(Server.log.page(none, Query { search: "perylene" }))
    _ = lab.bo.post_call(weighing(459, found: 0))
  })
}

test "a withdrawal is undone once, by its chemist or a steward, even if both try together" {
  play(() => {
    lab = open_lab()
    lab.ann.send(taking(40))
    undoing = Server.withdrawals.undo(lines_for(lab.ann)[0].id)
    people = [copy lab.ann, copy lab.sam, copy lab.bo]
    expect people.map(it => lines_for(it)[0].may_undo) == [true, true, false]
    expect lab.bo.send(undoing) fails e
      and e.message == "Only a steward can undo someone else's withdrawal."

    simulate(only: [], () => {
      replies = tasks.map_index(2, i => people[i].post_call(undoing))
      expect replies.count(reply => reply.status() == 200) == 1
      expect replies.count(reply => reply.contains("already been undone")) == 1
      expect lab.shown().in_use.left == 500
    })
  })
}

test "a withdrawal can't be undone once a weighing has counted it, but a later one can" {
  play(() => {
    lab = open_lab()
    lab.ann.send(taking(40))
    lab.sam.send(weighing(460, found: 500))
    lab.ann.send(taking(10))
    lines = lines_for(lab.sam)
    expect lines.map(it => it.may_undo) == [true, false, false, false]
    expect lab.sam.send(Server.withdrawals.undo(lines[2].id)) fails e
      and e.message == "The bottle has been weighed since, so its amount is already right."
    expect lab.sam.send(Server.withdrawals.undo(lines[each(1, 3)].id)) fails e
      and e.message == "Only a withdrawal can be undone."
  })
}

test "the spreadsheet has what its reader may see, and no formulas" {
  play(() => {
    lab = open_lab()
    lab.ann.send(taking(12.5, experiment: "=X17"))
    expect lab.ann.get("/log.csv").contains(`"TPBi","'A1","1","withdrawal","-12.50","Ann","'=X17"`)
    expect lab.bo.get("/log.csv").contains(`"TPBi","'A1","1","withdrawal","-12.50","Ann",""`)
    expect anonymous().get("/log.csv").status() == 401
  })
}

test "the spreadsheet has a correction's amounts, who made it and when, and whose withdrawal it was" {
  play(() => {
    lab = open_lab()
    lab.ann.send(taking(200, experiment: "EML-17"))
    wait(1h)
    lab.sam.send(correcting(lab.withdrawal(), 20))
    [correction, withdrawal, ..] = lines_for(lab.bo) else panic("it has both")
    expect correction.at - withdrawal.at >= 1h

    rows = csv.rows(lab.bo.get("/log.csv").body.utf8_lossy(), ',')
    expect rows[0][8..] == ["Old amount (mg)", "New amount (mg)", "Taken by", "Taken at (UTC)"]
    expect rows[2][4..] == ["withdrawal", "-200.00", "Ann", "", "", "", "", ""]
    expect rows[3][0] == "{correction.at}"
    expect rows[3][4..]
      == ["correction", "180.00", "Sam", "", "200.00", "20.00", "Ann", "{withdrawal.at}"]
  })
}

// ## Through the page

test "the log shows each correction, and marks the withdrawal with its latest amount"
    with test_tabs {
  play(() => {
    lab = open_lab()
    lab.ann.send(taking(200, experiment: "EML-17"))
    lab.ann.send(correcting(lab.withdrawal(), 20))
    wait(1h)
    lab.sam.send(correcting(lab.withdrawal(), 25))
    if each(false, true) {
      kill()
      start([])
    }

    (tab, bottle) = (lab.bo.open_tab("/log"), "TPBi Lot A1 · Bottle 1")
    (first, later) = ("Mar 1, 2027, 9:00 AM", "Mar 1, 2027, 10:00 AM")
    expect tab.texts(css("tbody tr"))[..3] == [
      "{bottle} −5 mg Correction From 20 mg to 25 mg Taken by Ann on {first} Sam {later}",
      "{bottle} +180 mg Correction From 200 mg to 20 mg Taken by Ann on {first} Ann {first}",
      "{bottle} −200 mg Withdrawal Now 25 mg Ann {first}",
    ]

    tab.type("Search", "ann")
    wait(1s)
    expect tab.texts(css(".change")) == ["−5 mg", "+180 mg", "−200 mg"]

    anns = lab.ann.open_tab("/log")
    anns.click("Undo 25 mg of TPBi")
    anns.click("Undo it")
    expect anns.texts(css("tbody td"))[1..3] == ["+25 mg", "Undo"]
    expect anns.texts(css("tbody .badge")) == ["Undone"]
  })
}

test "a chemist finds their mistake in the log, and undoes it" with test_tabs {
  play(() => {
    lab = open_lab()
    lab.bo.send(taking(25))
    lab.ann.send(taking(300, experiment: "Run 7"))
    tab = lab.ann.open_tab("/log")
    expect tab.texts(css("tbody td"))[..5]
      == ["TPBi Lot A1 · Bottle 1", "−300 mg", "Withdrawal", "Run 7", "Ann"]
    expect not tab.is_visible("Undo 25 mg of TPBi")

    tab.click("Undo 300 mg of TPBi")
    tab.click("Undo it")
    expect tab.texts(css(".change")) == ["+300 mg", "−300 mg", "−25 mg", "+500 mg"]
    expect tab.texts(css(".undone")) == ["−300 mg"] and not tab.is_visible("Undo 300 mg of TPBi")
    tab.type("Search", "bo")
    wait(1s)
    expect tab.texts(css(".change")) == ["−25 mg"]
  })
}

test "searching for a row's first cell, as it's drawn, finds just the rows that have it"
    with test_tabs {
  play(() => {
    lab = open_lab()
    _ = lab.sam.send(Server.materials.add(plan_for("α-NPD"), lot("2"), bottles(300, count: 11)))
    _ = lab.sam.send(Server.materials.add(plan_for("Bottle 1 blend"), lot("Lot 13"), bottles(300)))
    lab.ann.send(taking(40, bottle: 2))

    (tab, first_cells) = (lab.bo.open_tab("/log"), css("tbody .two-lines"))
    cells = tab.texts(first_cells)
    expect cells.size == 14
    for cell in cells {
      tab.type("Search", cell)
      wait(1s)
      expect tab.texts(first_cells) == cells.filter(it => it == cell)
    }
  })
}

test "a material's screen has only its own lines" with test_tabs {
  play(() => {
    lab = open_lab()
    npb = lab.sam.send(Server.materials.add(plan_for("NPB"), lot("N1"), bottles(300)))
    lab.ann.send(taking(40))
    expect lab.ann.open_tab("/materials/{npb}").texts(css(".change")) == ["+300 mg"]
  })
}
