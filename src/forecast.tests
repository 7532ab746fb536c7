import calls { Seen }
import server/scenarios { wait }
import ./lab { bottles, lines_for, open_lab, plan_for, taking, weighing }
import ./main { play }
import ./materials
import ./withdrawals

// An experiment takes 40 mg, a comparison 5 days and a delivery 21.
fn schedule_for(experiments_left: Size, used: Stock) -> Schedule? {
  schedule(plan_for("TPBi"), experiments_left, Pace { used, days: 28 })
}

expect schedule_for(10, 280) == Schedule { order_in: 14, compare_in: 35, runs_out_in: 40 }
expect schedule_for(1, 2_000) == Schedule { order_in: -26, compare_in: -5, runs_out_in: 0 }
expect schedule_for(0, 0) == Schedule { order_in: -26, compare_in: -5, runs_out_in: 0 }
expect schedule_for(10, 0) is none
expect schedule_for(391, 1_120)?.order_in == 365 and schedule_for(392, 1_120) is none
expect schedule_for(1_000_000_000, 0.01) is none

test "the pace counts only experiments that stand" with scenarios {
  play(() => {
    lab = open_lab()
    lab.receive("B2")
    lab.ann.send(taking(70))
    lab.ann.send(taking(200))
    lab.ann.send(Server.withdrawals.undo(lines_for(lab.ann)[0].id))
    lab.sam.send(weighing(430, found: 420))
    lab.sam.send(lab.comparing("B2", :inconclusive, [(1, 20), (2, 20)]))

    // That leaves 250 mg free, or 6 experiments, which last 24 days at 10 mg a day.
    expect lab.shown().pace == Pace { used: 70, days: 7 }
    expect lab.shown().schedule == Schedule { order_in: -2, compare_in: 19, runs_out_in: 24 }
  })
}

test "the pace is over the last four weeks, or the material's life if that's shorter"
    with scenarios {
  play(() => {
    lab = open_lab()
    lab.ann.send(taking(100))
    wait(24h * 10)
    lab.ann.send(taking(30))
    expect lab.shown().pace == Pace { used: 130, days: 10 }
    wait(24h * 18 - 1h)
    expect lab.shown().pace == Pace { used: 130, days: 27 }
    wait(1h)
    expect lab.shown().pace == Pace { used: 30, days: 28 }
  })
}

test "the next step goes from ordering to waiting to comparing, and round again" with scenarios {
  play(() => {
    lab = open_lab()
    expect lab.shown().next_step is :order
    ordering = Server.materials.set_ordered(Seen.of(lab.shown().stocking), true)
    expect lab.ann.send(ordering) fails e and e.kind is :forbidden
    lab.sam.send(ordering)
    expect lab.shown().next_step is :await_delivery
    lab.sam.send(lab.adding("A1", bottles(100)))
    expect lab.shown().next_step is :order
    lab.sam.send(Server.materials.set_ordered(Seen.of(lab.shown().stocking), true))
    lab.receive("B2")
    expect lab.shown().next_step is :compare
    lab.sam.send(lab.comparing("B2", :failed, [(1, 9), (3, 9)]))
    expect lab.shown().next_step is :order

    // A press from before the delivery mustn't hide that another has to be ordered.
    expect lab.sam.send(ordering) fails e and e.code == "changed_elsewhere"
  })
}
