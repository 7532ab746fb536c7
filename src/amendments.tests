import calls { Edit }
import tasks
import test_tabs { BrowserTab, css }
import server/scenarios { kill, move_clock, start, wait }
import ../share/amounts { Amount }
import ./deliveries
import ./lab { Lab, bottles, lot, open_lab, plan_for, taking }
import ./main { play }
import ./materials
import ./people { invited }
import ./records { Lot, Plan }

with scenarios

fn history_of(lab: Lab) -> List<PastAmendment> { lab.ann.send(Server.amendments.history(lab.tpbi)) }

fn holding(held: Amount) -> Plan { Plan { ..plan_for("TPBi"), held } }

// Sam frees nearly all of the held amount, takes it and covers up. Sue then corrects lot A1 to A7.
fn lab_with_changes() -> Lab {
  (lab, sue) = (open_lab(), invited("Sue", :steward).0)
  lab.set_held(1)
  lab.sam.send(taking(499))
  wait(1h)
  lab.set_held(150)
  lab.set_held(150)
  wait(1h)
  _ = sue.send(Server.deliveries.correct_lot(lab.batch("A1").id, Edit.of(lot("A1"), lot("A7"))))
  lab
}

test "each change to a plan or a label is recorded, newest first, and survives a restart" {
  play(() => {
    lab = lab_with_changes()
    history = history_of(lab)
    expect history.map(it => (it.steward[..], copy it.what)) == [
      ("Sue", :lot(lab.batch("A7").id, lot("A1"), lot("A7"))),
      ("Sam", :plan(holding(1), holding(150))),
      ("Sam", :plan(holding(150), holding(1))),
    ]

    kill()
    start([])
    expect history_of(lab) == history
  })
}

test "a save that's refused or changes nothing records nothing, and nor does another material's" {
  play(() => {
    lab = open_lab()
    lab.receive("B2")
    npb = lab.sam.send(Server.materials.add(plan_for("NPB"), lot("N1"), bottles(300)))
    renaming = Edit.of(plan_for("NPB"), plan_for("NPD"))
    _ = lab.sam.send(Server.materials.change_plan(npb, renaming))

    (plan, batch_id) = (plan_for("TPBi"), lab.batch("A1").id)
    replanning = [
      Edit.of(plan, plan),
      Edit.of(plan, plan_for("NPD")),
      Edit.of(holding(9), holding(1)),
    ].map(it => lab.sam.post_call(Server.materials.change_plan(lab.tpbi, it)).status() == 200)
    relabeling = [
      Edit.of(lot("A1"), lot("A1")), Edit.of(lot("A1"), lot("B2")), Edit.of(lot("X"), lot("Y")),
    ].map(it => lab.sam.post_call(Server.deliveries.correct_lot(batch_id, it)).status() == 200)
    expect replanning == [true, false, false] and relabeling == [true, false, false]
    expect lab.ann.send(Server.materials.change_plan(lab.tpbi, Edit.of(plan, holding(1)))) fails _

    expect history_of(lab).is_empty() and lab.ann.send(Server.amendments.history(npb)).size == 1
  })
}

test "of two changes that are saved together, just the one that took effect is recorded" {
  play(() => {
    lab = open_lab()
    changes = [holding(1), holding(2)].map(
      it => Server.materials.change_plan(lab.tpbi, Edit.of(holding(150), it))
    )
    simulate(only: [], () => {
      _ = tasks.map_index(2, i => lab.sam.post_call(changes[i]))
      expect history_of(lab).map(it => copy it.what) == [:plan(holding(150), lab.shown().plan)]
    })
  })
}

test "the changes stay in order if the server's clock is put back" {
  play(() => {
    lab = open_lab()
    lab.set_held(1)
    move_clock(-2h)
    lab.set_held(2)
    expect history_of(lab)[0].what == :plan(holding(1), holding(2))
  })
}

// ## Through the page

fn cells_on(tab: BrowserTab) -> List<Text> {
  tab.texts(css("[aria-label='Changes to the plan and labels'] tbody td"))
}

test "a chemist sees who changed what and when, and the log has today's label" with test_tabs {
  play(() => {
    lab = lab_with_changes()
    tab = lab.ann.open_tab("/materials/{lab.tpbi}")
    expect cells_on(tab).chunks(3).map(row => row.join(" | ")) == [
      "Lot A1 Lot number: from A1 to A7 | Sue | Mar 1, 2027, 11:00 AM",
      "Plan Hold back for a comparison: from 1 mg to 150 mg | Sam | Mar 1, 2027, 10:00 AM",
      "Plan Hold back for a comparison: from 150 mg to 1 mg | Sam | Mar 1, 2027, 9:00 AM",
    ]
    expect tab.texts(css("[aria-label=Log] .two-lines small"))
      == ["Lot A7 · Bottle 1", "Lot A7 · Bottle 1"]
  })
}

test "every field that changed is shown, with its old and new value" with test_tabs {
  play(() => {
    lab = open_lab()
    plan = Plan {
      name: "TPBI",
      purpose: "",
      experiment_size: 40.01,
      held: 1_500,
      comparison_days: 1,
      delivery_days: 0,
    }

    _ = lab.sam.send(Server.materials.change_plan(lab.tpbi, Edit.of(plan_for("TPBi"), plan)))
    relabeling = Edit.of(lot("A1"), Lot { number: "A1", supplier: "Ossila" })
    _ = lab.sam.send(Server.deliveries.correct_lot(lab.batch("A1").id, relabeling))
    expect lab.ann.open_tab("/materials/{lab.tpbi}").texts(css(".amended div")) == [
      "Supplier: from Lumora to Ossila",
      "Name: from TPBi to TPBI",
      "Used as: from Electron transport to blank",
      "A usual experiment takes: from 40 mg to 40.01 mg",
      "Hold back for a comparison: from 150 mg to 1,500 mg",
      "A comparison takes: from 5 days to 1 day",
      "A delivery takes: from 21 days to 0 days",
    ]
  })
}

test "however many changes follow one, it can still be reached" with test_tabs {
  play(() => {
    lab = open_lab()
    for held in 1..=30 { lab.set_held(Amount.units(held * 100)) }
    tab = lab.ann.open_tab("/materials/{lab.tpbi}")
    expect cells_on(tab)[0].ends_with("from 29 mg to 30 mg")
    tab.click("Page 2")
    expect tab.texts(css(".amended div")).last()
      == "Hold back for a comparison: from 150 mg to 1 mg"
  })
}
