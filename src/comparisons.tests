import random
import tasks
import test_tabs { css }
import server/scenarios { kill, start, wait }
import ./inventory { ShownMaterial }
import ./lab {
  Lab, bottles, changes_meanwhile, lab_with_new_batch, lab_with_three_lots, lot, open_lab, plan_for,
  taking,
}
import ./main { play }
import ./materials
import ./people { invited }
import ./screens {
  Entries, a_pass, expect_still_filled_in, fill_in, inconclusive, record_outcome, sams_form,
}

with scenarios

test "a pass opens the new batch and frees the old one, even after a restart" {
  play(() => {
    lab = lab_with_new_batch()
    lab.ann.send(taking(350))
    lab.sam.send(lab.comparing("B2", :passed, [(1, 120), (2, 140)]))
    kill()
    start([])

    // The old batch's 30 mg and the new one's 710 mg aren't mixed, so they make 17 and not 18.
    expect (lab.shown().free, lab.shown().experiments_left) == (740, 17)
    lab.ann.send(taking(30, bottle: 1))
    lab.ann.send(taking(710, bottle: 2))
    expect lab.ann.send(taking(1, bottle: 2)) fails e
      and e.message.contains("held for the comparison")
  })
}

test "a failure rejects the new batch, and the old one holds the full amount again" {
  play(() => {
    lab = lab_with_new_batch()
    lab.sam.send(lab.comparing("B2", :failed, [(1, 150), (2, 150)]))
    expect (lab.shown().free, lab.shown().in_use.held) == (200, 150)
    expect lab.ann.send(taking(1, bottle: 2)) fails e
      and e.message.contains("failed its comparison")
    expect lab.sam.send(lab.comparing("B2", :passed, [(1, 1), (2, 1)])) fails e
      and e.message == "Lot B2 is no longer waiting for a comparison."
  })
}

test "an inconclusive comparison opens and frees nothing, and can be run again" {
  play(() => {
    lab = lab_with_new_batch()
    lab.ann.send(taking(350))
    lab.sam.send(lab.comparing("B2", :inconclusive, [(1, 100), (2, 100)]))
    expect lab.ann.send(taking(1, bottle: each(1, 2))) fails _
    lab.sam.send(lab.comparing("B2", :passed, [(1, 50), (2, 50)]))
    expect lab.shown().free == 700
  })
}

test "a comparison needs some of both lots, from their own bottles, and a refusal saves nothing" {
  play(() => {
    lab = lab_with_new_batch()
    lab.receive("C3")
    cases: [(List<(Int, Amount)>, Str)] = [
      ([(2, 10)], "Enter how much of lot A1 the comparison used."),
      ([(1, 10)], "Enter how much of lot B2 the comparison used."),
      ([(1, 10), (2, 10), (3, 10)], "Bottle 3 isn't from either of these lots."),
      ([(1, 300), (2, 10), (1, 300)], "Bottle 1 has only 200 mg."),
    ]

    untouched = lab.shown()
    for (used, refusal) in cases {
      expect lab.sam.send(lab.comparing("B2", :passed, used)) fails e and e.message == refusal
    }

    expect ShownMaterial { ..lab.shown(), as_of: untouched.as_of } == untouched
    expect lab.ann.send(Server.comparisons.history(none)).is_empty()
  })
}

test "if the old batch is all gone, the steward has to say what they compared with" {
  play(() => {
    lab = lab_with_new_batch()
    lab.sam.send(lab.comparing("B2", :inconclusive, [(1, 500), (2, 100)]))
    expect lab.sam.send(lab.comparing("B2", :passed, [(2, 100)])) fails e
      and e.message.starts_with("Nothing is left of lot A1")
    lab.sam.send(lab.comparing("B2", :passed, [(2, 100)], findings: "Matches February's devices"))
    expect lab.shown().free == 650
  })
}

test "of two batches that pass together against the same one, only one replaces it" {
  play(() => {
    lab = lab_with_new_batch()
    lab.receive("C3")
    passes = [
      lab.comparing("B2", :passed, [(1, 9), (2, 9)]),
      lab.comparing("C3", :passed, [(1, 9), (3, 9)]),
    ]
    simulate(only: [], () => {
      replies = tasks.map_index(2, i => lab.sam.post_call(passes[i]))
      expect replies.count(reply => reply.status() == 200) == 1
      expect replies.count(reply => reply.contains("changed since you saw it")) == 1
      expect lab.shown().others.map(it => it.standing) == [:freed, :waiting]
    })
  })
}

test "a save from before the lot's latest comparison names who recorded that, whatever its outcome" {
  play(() => {
    (lab, sue) = (lab_with_new_batch(), invited("Sue", :steward).0)
    late = lab.comparing("B2", :passed, [(1, 9), (2, 9)])
    lab.sam.send(lab.comparing("B2", :inconclusive, [(1, 9), (2, 9)]))
    sue.send(lab.comparing("B2", each(:passed, :failed, :inconclusive), [(1, 9), (2, 9)]))
    expect lab.sam.send(late) fails e
      and e.message.starts_with("Sue has recorded a comparison of lot B2")
  })
}

test "a lot is shown as decided by whoever recorded its last comparison, and not an earlier try" {
  play(() => {
    (lab, sue) = (lab_with_new_batch(), invited("Sue", :steward).0)
    lab.sam.send(lab.comparing("B2", :inconclusive, [(1, 9), (2, 9)]))
    expect lab.batch("B2").decided_by is none
    sue.send(lab.comparing("B2", each(:passed, :failed), [(1, 9), (2, 9)]))
    expect lab.batch("B2").decided_by == "Sue" and lab.batch("A1").decided_by is none
  })
}

test "the history is newest first, and a material has only its own" {
  play(() => {
    lab = lab_with_new_batch()
    npb = lab.sam.send(Server.materials.add(plan_for("NPB"), lot("N1"), bottles(300)))
    lab.sam.send(lab.comparing("B2", :inconclusive, [(1, 9), (2, 9)]))
    lab.sam.send(lab.comparing("B2", :failed, [(1, 9), (2, 9)]))
    expect lab.ann.send(Server.comparisons.history(none)).map(it => it.outcome)
      == [:failed, :inconclusive]
    expect lab.ann.send(Server.comparisons.history(npb)).is_empty()
  })
}

test "a chemist can't record a comparison" {
  play(() => {
    lab = lab_with_new_batch()
    expect lab.ann.send(lab.comparing("B2", :passed, [(1, 9), (2, 9)])) fails e
      and e.kind is :forbidden
  })
}

// ## Through the page

test "the steward records a pass, and the old lot's remainder is offered first" with test_tabs {
  play(() => {
    lab = lab_with_new_batch()
    tab = sams_form(lab, Entries { ..a_pass, of_old: "501" })
    record_outcome(tab)
    expect tab.is_visible("Bottle 1 has only 500 mg.")
    tab.type("From bottle 1", "120")
    record_outcome(tab)

    expect tab.texts(css(".batch h3")) == ["Lot B2 In use", "Lot A1 Freed"]
    expect tab.texts(css(".stats dd:first-of-type"))[..3] == ["26", "1,090 mg", "150 mg"]
    expect tab.texts(css(".batch .amounts"))
      == ["710 mg free and 150 mg held", "All 380 mg is free"]
    expect tab.is_visible("including 380 mg from older lots")
    expect tab.texts(css("[aria-label='Past comparisons'] tbody td")) == [
      "TPBi", "B2 140 mg used", "A1 120 mg used", "Passed", "EQE within 2%", "Mar 1, 2027 by Sam",
    ]

    tab.click("Take")
    expect tab.texts(css(".limit")) == ["up to 380 mg", "up to 710 mg"]
      and tab.is_checked("Bottle 1")
  })
}

test "an outcome isn't recorded against a lot that the steward didn't see" with test_tabs {
  play(() => {
    lab = lab_with_new_batch()
    lab.receive("C3")
    tab = sams_form(lab, a_pass)
    tab.click("Record outcome")
    lab.sam.send(lab.comparing("C3", :passed, [(1, 9), (3, 9)]))
    wait(15s)
    tab.click("Record it")
    expect tab.has_text(css("body"), "has changed since")
    expect lab.batch("B2").standing is :waiting
  })
}

test "an amount that's been entered isn't dropped when its bottle is emptied" with test_tabs {
  play(() => {
    lab = lab_with_new_batch()
    lab.sam.send(lab.adding("A1", bottles(50)))
    tab = sams_form(lab, Entries { ..a_pass, of_old: "100" })
    tab.type("From bottle 3", "20")
    lab.ann.send(taking(50, bottle: 3))
    wait(15s)
    record_outcome(tab)
    expect lab.batch("B2").standing is :waiting
    expect tab.is_visible("Bottle 3 has only 0 mg.")

    tab.type("From bottle 3", "")
    tab.type("From bottle 1", "120")
    record_outcome(tab)
    expect lab.batch("A1").left == 380 and tab.texts(css("#notices")).all(it => it.is_blank())
  })
}

test "of two stewards who record the same comparison, the second is told who has" with test_tabs {
  play(() => {
    (lab, sue) = (open_lab(), invited("Sue", :steward).0)
    lab.receive("B2", size: 500)
    (sams, sues) =
      (lab.sam.open_tab("/materials/{lab.tpbi}"), sue.open_tab("/materials/{lab.tpbi}"))
    fill_in(sams, inconclusive("150"))
    fill_in(sues, inconclusive("150"))
    record_outcome(sams)
    wait(each(0s, 15s))  // Her page may or may not have heard of it.

    // Pressing again doesn't get it through.
    for _ in 0..2 {
      record_outcome(sues)
      expect (lab.batch("A1").left, lab.batch("B2").left) == (350, 350)
      expect sues.has_text(css(".form-dialog"), "Sam has recorded a comparison of lot B2")
      expect_still_filled_in(sues, inconclusive("150"))
    }

    sues.click("Cancel")
    fill_in(sues, inconclusive("150"))
    record_outcome(sues)
    expect (lab.batch("A1").left, lab.batch("B2").left) == (200, 200)
  })
}

test "in any order, a form is saved just if it was opened after its lot's last comparison"
    with test_tabs {
  set_time_limit(3m)
  play(() => {
    (lab, sue) = (lab_with_new_batch(), invited("Sue", :steward).0)
    tabs = [copy lab.sam, copy lab.sam, sue].map(it => it.open_tab("/materials/{lab.tpbi}"))
    for tab in tabs { fill_in(tab, inconclusive("10")) }

    var rng = random.new(1), is_current = [true; 3], saved = 0, refused = 0
    for _ in 0..40 {
      who = rng.below(3)
      tab = tabs[who]
      if not tab.is_visible("Record outcome") or rng.chance(0.4) {
        if tab.is_visible("Cancel") { tab.click("Cancel") }
        wait(15s)
        fill_in(tab, inconclusive("10"))
        is_current[who] = true
      } else {
        record_outcome(tab)
        if is_current[who] { (is_current, saved) = ([false; 3], saved + 1) } else { refused += 1 }
      }

      expect lab.batch("A1").left.units == 50_000 - 1_000 * saved
    }

    expect saved >= 3 and refused >= 3
  })
}

test "whatever happens meanwhile, the form saves just what was entered, or nothing" with test_tabs {
  set_time_limit(2m)
  play(() => {
    lab = lab_with_three_lots()
    tab = sams_form(lab, Entries { ..a_pass, of_old: "100" })
    tab.type("From bottle 3", "20")
    tab.type("From bottle 4", "5")
    changes = changes_meanwhile(lab)
    lab.sam.send(changes[each(0..changes.size)])
    wait(15s)

    expect tab.is_enabled("Record outcome")
      == (lab.batch("B2").standing is :waiting and lab.batch("A1").standing is :in_use)
    if tab.is_enabled("Record outcome") { record_outcome(tab) }

    // It's saved just if the lots are as they were, and each bottle still has what was entered.
    saved = lab.sam.send(Server.comparisons.history(none)).filter(it => it.findings != "")
    if saved.is_empty() {
      expect not is_still_possible(lab)
    } else {
      expect saved.map(it => (it.old_lot[..], it.old_used, it.new_lot[..], it.new_used))
        == [("A1", 120, "B2", 145)]
    }
  })
}

fn is_still_possible(lab: Lab) -> Bool {
  (old_lot, new_lot) = (lab.batch("A1"), lab.batch("B2"))
  old_lot.standing is :in_use
    and new_lot.standing is :waiting
    and (old_lot.bottles + new_lot.bottles).all(it => it.left > 0)
}

test "a chemist is offered neither a waiting batch nor its comparison" with test_tabs {
  play(() => {
    lab = lab_with_new_batch()
    tab = lab.ann.open_tab("/materials/{lab.tpbi}")
    expect not tab.is_visible("Record a comparison of lot B2")
    tab.click("Take")
    expect tab.texts(css(".choices strong")) == ["Bottle 1"]
  })
}
