// How fast a material is being used.
import ../share/amounts { Stock }
import ./forecast { Pace }
import ./hindsight { Past }
import ./ledger
import ./records { Material }
import ./state { State }

const window_days = 28

// Without this, a new material's first busy day would pass for its usual pace.
const fewest_days = 7

// What experiments took in 24 hours, and whether there was too little for one as those began.
pub data Day { used: Stock, began_short: Bool }

fn Day.is_stopped(self) -> Bool { @began_short and @used == 0 }

// The days from now back to the 28th that wasn't stopped, newest first.
pub fn recent_days(db: State, material_id: Str, material: Material, now: Moment) -> List<Day> {
  var days = List<Day>(), unstopped = 0, past = Past(db, material_id, material)

  // This goes by the lines' times, which aren't in the log's order if the clock was ever put back.
  // What seems to be in the future counts as today's.
  var lines = db.log.all_by(it => it.dated).under(material_id).reversed()
  var next = lines.next()
  while unstopped < window_days {
    start = now - 24h * (days.size + 1)
    var used: Stock = 0
    while next is some(row) and row.walk_key().1 > start {
      (id, line) = (row.key(), row.value())
      past.wind_back_line(line)
      if line.reason is :withdrawal and not ledger.is_undone(db, id) {
        used += ledger.taken(db, id, line).amount
      }

      next = lines.next()
    }

    past.wind_back_decisions(start)

    // A material wasn't short before it was added, so this loop ends.
    day = Day { used, began_short: start >= material.added_at and not past.has_an_experiment() }
    if not day.is_stopped() { unstopped += 1 }
    days.push(day)
  }

  days
}

// What experiments took on each of the last 28 of those days, stopped or not, oldest first.
pub fn daily(days: [Day]) -> List<Stock> { days[..window_days].map(it => it.used).reversed() }

// `age` is how long ago the material was added.
pub fn pace(days: [Day], age: Duration) -> Pace {
  // It's all of the use, over the material's whole days that weren't stopped, counted as at least 7
  // and at most 28.
  claim result.used.units == days.sum(it => it.used.units)
  claim result.left_out == days.count(it => it.began_short and it.used == 0)
  claim result.days == min(28, max(7, age.ms() / 86_400_000 - result.left_out))

  left_out = days.count(it => it.is_stopped())
  Pace {
    used: days.sum(it => it.used),
    days: (age.ms() / 24h.ms() - left_out).clamp(fewest_days, window_days),
    left_out,
  }
}

// Wherever it falls, one more stopped day leaves the pace as it was.
pub proof fn stoppage_keeps_pace(
  days: [Day],
  age: Duration,
  longer: [Day],
  longer_age: Duration,
  at: Int,
) {
  require 0 <= at < longer.size and days == longer[..at] + longer[at + 1..]
  require longer[at] == Day { used: 0, began_short: true }
  require age.ms() >= 0 and longer_age.ms() == age.ms() + 86_400_000
  claim pace(longer, longer_age).used == pace(days, age).used
  claim pace(longer, longer_age).days == pace(days, age).days
}

// If the server's clock has been put back, a material may seem to be from the future.
expect pace([], -100h).days == 7
