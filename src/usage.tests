import ../share/amounts { Mg }
import ./records { Entry }

const today = Moment.epoch() + 24h * 1_000

// A log with a withdrawal for each of these ages and amounts, saved in this order.
fn use_after(withdrawals: [(Duration, Mg)]) -> List<Stock> {
  var db = State {}
  for position, (age, amount) in withdrawals {
    db.log.put("{position}", Entry {
      material_id: "tpbi",
      batch_id: "old",
      bottle: 1,
      reason: :withdrawal,
      change: -amount,
      note: "",
      by: "ann",
      at: today - age,
    })
  }

  daily(db, "tpbi", today)
}

test "the window has the last 28 days, to the millisecond" {
  totals = use_after([(24h * 28, 1), (24h * 28 - 1ms, 2), (24h, 4), (24h - 1ms, 8), (0s, 16)])
  expect (totals[0], totals[26], totals[27]) == (2, 4, 24) and totals.sum(it => it) == 30
}

test "a line that's dated in the future counts as today's" {
  expect use_after([(24h * -400, 5), (1h, 10)])[27] == 15
}

test "a line from when the clock was far behind doesn't hide the lines before it" {
  expect use_after([(48h, 70), (24h * 900, 5), (1h, 10)]).sum(it => it) == 80
}
