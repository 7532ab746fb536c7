import tasks
import test_tabs { css }
import server/scenarios { anonymous, kill, start, wait }
import ./lab { bottles, lot, open_lab, plan_for, taking }
import ./main { play }
import ./materials
import ./shelf

with scenarios

test "a chemist can take all that's free, and nobody can take a hundredth of a milligram more" {
  play(() => {
    lab = open_lab()
    lab.ann.send(taking(310.25))
    expect lab.bo.send(taking(39.76)) fails e
      and e.message == "Only 39.75 mg is free. The other 150 mg is held for the comparison."

    lab.bo.send(taking(39.75))
    expect lab.sam.send(taking(0.01)) fails e
      and e.message == "All that's left of this batch is held for the comparison."
    expect lab.shown().in_use.left == 150
  })
}

test "a bottle can be emptied while the batch's others cover what's held" {
  play(() => {
    lab = open_lab()
    _ = lab.sam.send(Server.materials.add(plan_for("NPB"), lot("N1"), bottles(100, count: 3)))
    expect lab.ann.send(taking(101, bottle: 2)) fails e
      and e.message == "This bottle has only 100 mg."
    lab.ann.send(taking(100, bottle: 2))
    expect lab.ann.send(taking(51, bottle: 3)) fails e
      and e.message.starts_with("Only 50 mg is free.")
  })
}

test "of five who save together from different bottles, only as many as fit succeed" {
  play(() => {
    lab = open_lab()
    id = lab.sam.send(Server.materials.add(plan_for("NPB"), lot("N1"), bottles(60, count: 5)))
    simulate(only: [], () => {
      people = [copy lab.ann, copy lab.bo, copy lab.sam]
      replies = tasks.map_index(5, i => people[i % 3].post_call(taking(50, bottle: 2 + i)))
      expect replies.count(reply => reply.status() == 200) == 3
      expect lab.ann.send(Server.shelf.material(id)).in_use.left == 150
    })
  })
}

test "a withdrawal is saved once, even if the server crashes or its disk fails" {
  play(() => {
    lab = open_lab()
    same_call = lab.ann.with_header("idempotency-key", "first-withdrawal")
    _ = simulate(() => same_call.post_call(taking(40)))
    same_call.send(taking(40))
    kill()
    start([])
    same_call.send(taking(40))
    expect lab.shown().in_use.left == 460
  })
}

test "a visitor can't take anything, and nobody can take from a bottle that isn't there" {
  play(() => {
    lab = open_lab()
    expect anonymous().send(taking(1)) fails e and e.kind is :signed_out
    expect lab.ann.send(taking(1, bottle: 7)) fails e and e.message == "There's no bottle 7."
  })
}

test "an amount that's negative, zero, too fine or too large is refused by the server itself" {
  play(() => {
    lab = open_lab()
    for amount in ["-5", "0", "0.001", "1e30", "5"] {
      reply = lab.ann.post(
        "/_calls/withdrawals/record",
        `{"bottle":1,"experiment":"","amount":` + amount + "}",
      )
      expect reply.status() == if amount == "5" { 200 } else { 400 }
    }

    expect lab.shown().in_use.left == 495
  })
}

// ## Through the page

test "a chemist takes from the shelf, and everyone's screen follows" with test_tabs {
  play(() => {
    lab = open_lab()
    (anns, bos) = (lab.ann.open_tab("/"), lab.bo.open_tab("/materials/{lab.tpbi}"))
    anns.click("Take TPBi")
    expect anns.texts(css(".limit")) == ["up to 350 mg"]
    anns.type("Amount", "42.5")
    anns.click("Record")
    expect anns.is_visible("Recorded 42.5 mg of TPBi.") and not anns.is_visible("Record")
    expect anns.texts(css(".count")) == ["7 experiments left"]
    wait(15s)
    expect bos.texts(css(".stats dd:first-of-type"))[..3] == ["7", "307.5 mg", "150 mg"]
    expect bos.texts(css(".bottle .left")) == ["457.5 mg of 500 mg"]
  })
}

test "of two chemists who both see enough, the second is told what's left" with test_tabs {
  play(() => {
    lab = open_lab()
    (anns, bos) = (lab.ann.open_tab("/"), lab.bo.open_tab("/"))
    bos.click("Take TPBi")
    bos.type("Amount", "200")
    anns.click("Take TPBi")
    anns.type("Amount", "200")
    bos.set_network(:late_request(2s))
    bos.click("Record")
    anns.click("Record")
    wait(5s)
    expect bos.is_visible("Only 150 mg is free. The other 150 mg is held for the comparison.")
    expect bos.value("Amount") == "200" and lab.shown().in_use.left == 300
  })
}

test "a withdrawal is recorded once, whatever the network does" with test_tabs {
  play(() => {
    lab = open_lab()
    tab = lab.ann.open_tab("/")
    tab.click("Take TPBi")
    tab.type("Amount", "40")
    tab.set_network(each(:lost_request(1), :lost_reply(1), :repeat(5s)))
    tab.click("Record")
    wait(45s)
    expect lab.shown().in_use.left == 460
  })
}

test "the chosen bottle stays chosen when someone else empties it" with test_tabs {
  play(() => {
    lab = open_lab()
    _ = lab.sam.send(Server.materials.add(plan_for("NPB"), lot("N1"), bottles(100, count: 3)))
    tab = lab.ann.open_tab("/")
    tab.click("Take NPB")
    lab.bo.send(taking(100, bottle: 2))
    wait(15s)
    expect tab.is_checked("Bottle 2")
    expect tab.texts(css(".limit")) == ["up to 0 mg", "up to 50 mg", "up to 50 mg"]
    tab.click("Bottle 4")
    tab.type("Amount", "30")
    tab.click("Record")
    expect lab.ann.send(Server.shelf.list())[0].in_use.bottles.map(it => it.left) == [0, 100, 70]
  })
}
