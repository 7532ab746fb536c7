import test_tabs { css }
import server/scenarios
import ./lab { bottles, lot, open_lab, plan_for, taking }
import ./main { play }
import ./shelf

with scenarios

test "a first batch is in use at once, less what's held back" {
  play(() => {
    tpbi = open_lab().shown()
    expect (tpbi.in_use.left, tpbi.in_use.held, tpbi.free) == (500, 150, 350)
    expect tpbi.experiments_left == 8
  })
}

test "a batch in several bottles holds the amount back once" {
  play(() => {
    lab = open_lab()
    id = lab.sam.send(Server.materials.add(plan_for("NPB"), lot("N1"), bottles(100, count: 3)))
    npb = lab.ann.send(Server.shelf.material(id))
    expect npb.free == 150 and npb.experiments_left == 3
    expect npb.in_use.bottles.map(it => it.number) == [2, 3, 4]
    expect npb.in_use.bottles.all(it => it.free == 100)
  })
}

test "the steward can hold back more, even more than is left" {
  play(() => {
    lab = open_lab()
    lab.set_held(460)
    expect lab.shown().experiments_left == 1
    lab.set_held(600)
    expect lab.shown().free == 0 and lab.shown().in_use.held == 500
  })
}

test "two materials can't share a name" {
  play(() => {
    lab = open_lab()
    expect lab.sam.send(Server.materials.add(plan_for(" tpbi"), lot("B"), bottles(9))) fails e
      and e.message == "The lab already has TPBi."

    npb = lab.sam.send(Server.materials.add(plan_for("NPB"), lot("N1"), bottles(9)))
    renaming = Server.materials.change_plan(npb, Edit.of(plan_for("NPB"), plan_for("TPBI")))
    expect lab.sam.send(renaming) fails e and e.message == "The lab already has TPBi."
  })
}

test "a plan that's out of date doesn't undo a newer one" {
  play(() => {
    lab = open_lab()
    lab.set_held(300)
    late = Edit.of(plan_for("TPBi"), Plan { ..plan_for("TPBi"), delivery_days: 9 })
    expect lab.sam.send(Server.materials.change_plan(lab.tpbi, late)) fails _
    expect lab.shown().plan.held == 300
  })
}

test "a chemist can't add a material or change what's held" {
  play(() => {
    lab = open_lab()
    expect lab.ann.send(Server.materials.add(plan_for("NPB"), lot("N1"), bottles(9))) fails e
      and e.kind is :forbidden

    lowering = Edit.of(plan_for("TPBi"), Plan { ..plan_for("TPBi"), held: 1 })
    expect lab.ann.send(Server.materials.change_plan(lab.tpbi, lowering)) fails e
      and e.kind is :forbidden
  })
}

test "the steward raises what's held, and the screen shows that it's short" with test_tabs {
  play(() => {
    lab = open_lab()
    tab = lab.sam.open_tab("/materials/{lab.tpbi}")
    tab.click("Edit plan")
    tab.type("Hold back for a comparison", "520")
    tab.click("Save")
    expect tab.texts(css(".stats dd:first-of-type"))[..3] == ["0", "0 mg", "500 mg"]
    expect tab.is_visible("20 mg short of the plan") and tab.is_disabled("Take")
    expect not lab.ann.open_tab("/materials/{lab.tpbi}").is_visible("Edit plan")
  })
}

test "an archived material leaves the shelf and the schedule, but frees nothing" with test_tabs {
  play(() => {
    lab = open_lab()
    expect lab.ann.send(Server.materials.set_archived(lab.tpbi, true)) fails e
      and e.kind is :forbidden

    tab = lab.sam.open_tab("/materials/{lab.tpbi}")
    tab.click("Archive")
    expect lab.ann.send(taking(351)) fails e and e.message.starts_with("Only 350 mg is free.")
    tab.visit("/comparisons")
    expect tab.count(css(".lane")) == 0
    tab.visit("/")
    expect tab.count(css(".material")) == 0

    tab.click("TPBi")
    tab.click("Put back on the shelf")
    tab.visit("/")
    expect tab.count(css(".material")) == 1
  })
}
