import ../share/amounts { Mg }
import ./lab { lot, plan_for }
import ./records { Batch, Entry }

const today = Moment.epoch() + 24h * 1_000

// A log with a withdrawal for each of these ages and amounts, saved in this order. They have left
// this much of a lot that holds back 150 mg, and of which an experiment takes 40 mg.
fn days_after(withdrawals: [(Duration, Mg)], left: Stock) -> List<Day> {
  var db = State {}
  added_at = Moment.epoch()
  db.batches.put("old", Batch {
    material_id: "tpbi",
    lot: lot("A1"),
    status: :baseline,
    arrived_at: added_at,
    left,
  })

  for position, (age, amount) in withdrawals {
    db.log.put("{position}", Entry {
      material_id: "tpbi",
      batch_id: "old",
      bottle: 1,
      reason: :withdrawal,
      change: -amount,
      note: "",
      by: "ann",
      at: today - age,
    })
  }

  recent_days(db, "tpbi", Material { plan: plan_for("TPBi"), batch_in_use: "old", added_at }, today)
}

fn use_after(withdrawals: [(Duration, Mg)]) -> List<Stock> { daily(days_after(withdrawals, 500)) }

test "the window has the last 28 days, to the millisecond" {
  totals = use_after([(24h * 28, 1), (24h * 28 - 1ms, 2), (24h, 4), (24h - 1ms, 8), (0s, 16)])
  expect (totals[0], totals[26], totals[27]) == (2, 4, 24) and totals.sum(it => it) == 30
}

test "a line that's dated in the future counts as today's" {
  expect use_after([(24h * -400, 5), (1h, 10)])[27] == 15
}

test "a line from when the clock was far behind doesn't hide the lines before it" {
  expect use_after([(48h, 70), (24h * 900, 5), (1h, 10)]).sum(it => it) == 80
}

test "a stoppage begins with the first day that starts short, to the millisecond" {
  cases: [(Duration, Stock, Int)] = [(48h, 189.99, 2), (48h - 1ms, 189.99, 1), (48h, 190, 0)]
  for (age, left, stopped) in cases {
    expect days_after([(age, 1)], left).count(it => it.is_stopped()) == stopped
  }
}

test "the pace reaches back over a stoppage of any length, to the 28th day that wasn't stopped" {
  days = days_after([(24h * 928, 1), (24h * 928 - 1ms, 2), (24h * 900, 40)], 150)
  expect pace(days, 24h * 1_000) == Pace { used: 42, days: 28, left_out: 900 }
}

test "a day that began short counts if something was still taken" {
  expect pace(days_after([(24h * 5, 10)], 150), 24h * 1_000)
    == Pace { used: 10, days: 7, left_out: 999 }
}
