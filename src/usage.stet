// How fast a material is being used.
import ../share/amounts { Stock }
import ./forecast { Pace }
import ./ledger
import ./state { State }

const window_days = 28

// Without this, a new material's first busy day would pass for its usual pace.
const fewest_days = 7

// What experiments took in each 24 hours of the window, oldest first.
pub fn daily(db: State, material_id: Str, now: Moment) -> List<Stock> {
  var totals = List<Stock>.filled(window_days, 0)

  // This goes by the lines' times, which aren't in the log's order if the clock was ever put back.
  for row in db.log.all_by(it => it.taken).under(material_id).reversed() {
    entry = row.value()
    age = days_since(entry.at, now)
    if age >= window_days { break }
    if ledger.is_undone(db, row.key()) { continue }
    totals[window_days - 1 - age] += ledger.taken(db, row.key(), entry).amount
  }

  totals
}

pub fn pace(totals: [Stock], added_at: Moment, now: Moment) -> Pace {
  // It's all of the use, over the material's whole days, counted as at least 7 and at most 28.
  claim result.used.units == totals.sum(it => it.units)
  claim result.days == min(28, max(7, (now - added_at).ms() / 86_400_000))

  Pace {
    used: totals.sum(it => it),
    days: days_since(added_at, now).clamp(fewest_days, window_days),
  }
}

// If the server's clock has been put back, what seems to be in the future counts as today.
fn days_since(then: Moment, now: Moment) -> Int { max(0, (now - then).ms() / 24h.ms()) }

expect pace([], Moment.epoch() + 100h, Moment.epoch()).days == 7
