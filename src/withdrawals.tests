import tasks
import server/scenarios { anonymous, kill, start }
import ./lab { bottles, lot, open_lab, plan_for, taking }
import ./main { play }
import ./materials
import ./shelf

with scenarios

test "a chemist can take all that's free, and nobody can take a hundredth of a milligram more" {
  play(() => {
    lab = open_lab()
    lab.ann.send(taking(310.25))
    expect lab.bo.send(taking(39.76)) fails e
      and e.message == "Only 39.75 mg is free. The other 150 mg is held for the comparison."

    lab.bo.send(taking(39.75))
    expect lab.sam.send(taking(0.01)) fails e
      and e.message == "All that's left of this batch is held for the comparison."
    expect lab.shown().in_use.left == 150
  })
}

test "a bottle can be emptied while the batch's others cover what's held" {
  play(() => {
    lab = open_lab()
    _ = lab.sam.send(Server.materials.add(plan_for("NPB"), lot("N1"), bottles(100, count: 3)))
    expect lab.ann.send(taking(101, bottle: 2)) fails e
      and e.message == "This bottle has only 100 mg."
    lab.ann.send(taking(100, bottle: 2))
    expect lab.ann.send(taking(51, bottle: 3)) fails e
      and e.message.starts_with("Only 50 mg is free.")
  })
}

test "of five who save together from different bottles, only as many as fit succeed" {
  play(() => {
    lab = open_lab()
    id = lab.sam.send(Server.materials.add(plan_for("NPB"), lot("N1"), bottles(60, count: 5)))
    simulate(only: [], () => {
      people = [copy lab.ann, copy lab.bo, copy lab.sam]
      replies = tasks.map_index(5, i => people[i % 3].post_call(taking(50, bottle: 2 + i)))
      expect replies.count(reply => reply.status() == 200) == 3
      expect lab.ann.send(Server.shelf.material(id)).in_use.left == 150
    })
  })
}

test "a withdrawal is saved once, even if the server crashes or its disk fails" {
  play(() => {
    lab = open_lab()
    same_call = lab.ann.with_header("idempotency-key", "first-withdrawal")
    _ = simulate(() => same_call.post_call(taking(40)))
    same_call.send(taking(40))
    kill()
    start([])
    same_call.send(taking(40))
    expect lab.shown().in_use.left == 460
  })
}

test "a visitor can't take anything, and nobody can take from a bottle that isn't there" {
  play(() => {
    lab = open_lab()
    expect anonymous().send(taking(1)) fails e and e.kind is :signed_out
    expect lab.ann.send(taking(1, bottle: 7)) fails e and e.message == "There's no bottle 7."
  })
}
