import test_tabs { css }
import server/scenarios { anonymous }
import ./lab { bottles, lot, open_lab, plan_for, taking }
import ./main { play }
import ./materials
import ./people { invited }

with scenarios, test_tabs

test "a new lab's shelf is empty, and a visitor can't see it" {
  play(() => {
    expect invited("ann").0.open_tab("/").is_visible("Nothing on the shelf yet")
    expect anonymous().send(Server.shelf.list()) fails e and e.kind is :signed_out
  })
}

test "a card shows what's free, what's held and how many experiments that leaves" {
  play(() => {
    tab = open_lab().ann.open_tab("/")
    expect tab.texts(css(".count")) == ["8 experiments left"]
    expect tab.texts(css(".amounts span")) == ["350 mg free", "150 mg held"]

    // The bottle is 70 units deep, and 150 of its 500 mg are held.
    expect tab.attribute(css(".vial .level"), "height") == "70"
    expect tab.attribute(css(".vial .held"), "height") == "21"
    expect not tab.is_visible("Add a material")
  })
}

test "the shelf is in the order of names, and can be searched by lot" {
  play(() => {
    lab = open_lab()
    _ = lab.sam.send(Server.materials.add(plan_for("mCBP"), lot("Z9"), bottles(200)))
    tab = lab.ann.open_tab("/")
    expect tab.texts(css(".material h2")) == ["mCBP", "TPBi"]
    for search in ["a1", "A1 ", " TPBi", "Lot A1", "TPBi A1"] {
      tab.type("Search", search)
      expect tab.texts(css(".material h2")) == ["TPBi"]
    }

    tab.type("Search", "xyz")
    expect tab.is_visible("No material matches that.")
  })
}

test "a steward adds a material, and is told of a mistake" {
  play(() => {
    tab = open_lab().sam.open_tab("/")
    tab.click("Add a material")
    tab.type("Name", "tpbi")
    tab.type("A usual experiment takes", "12.5")
    tab.type("Hold back for a comparison", "0")
    tab.type("A comparison takes", "3")
    tab.type("A delivery takes", "14")
    tab.type("Lot number", "L-1")
    tab.type("Bottles", "2")
    tab.type("In each bottle", "50")
    tab.click("Add to the shelf")
    expect tab.is_visible("Enter an amount from 0.01 mg to 10,000,000 mg.")
    tab.type("Hold back for a comparison", "30")
    tab.click("Add to the shelf")
    expect tab.is_visible("The lab already has TPBi.")
    tab.type("Name", "Liq")
    tab.click("Add to the shelf")
    tab.visit("/")
    expect tab.texts(css(".count")) == ["5 experiments left", "8 experiments left"]
  })
}

test "a card draws the freed remainder too, but doesn't suggest one that's too small" {
  play(() => {
    lab = open_lab()
    for number in ["B2", "C3"] { lab.receive(number) }
    lab.sam.send(lab.comparing("B2", :passed, [(1, 470), (2, 280)]))
    tab = lab.ann.open_tab("/")

    // Lots A1 and B2 came to 1,500 mg, of which 30 mg and 720 mg are left. Lot C3 doesn't count.
    expect tab.is_visible("600 mg free")
    expect tab.attribute(css(".vial .level"), "height") == "35"
    expect tab.attribute(css(".vial .held"), "height") == "7"
    tab.click("Take TPBi")
    expect tab.is_checked("Bottle 2")
  })
}

test "the bottle that's suggested is the oldest with just enough, or else the one with the most" {
  play(() => {
    lab = open_lab()
    lab.receive("B2")
    lab.sam.send(lab.comparing("B2", :passed, [(1, 460), (2, 800)]))

    // An experiment takes 40 mg. Bottle 1 has just that, and bottle 2 has 50 mg free.
    tab = lab.ann.open_tab("/")
    tab.click("Take TPBi")
    expect tab.is_checked("Bottle 1")
    tab.click("Cancel")

    lab.ann.send(taking(30, bottle: 1))
    lab.ann.send(taking(20, bottle: 2))
    tab.reload()
    tab.click("Take TPBi")
    expect tab.is_checked("Bottle 2")
  })
}
