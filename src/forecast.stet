// When the experiments will run out, and so when the comparison has to be run.
import ../share/amounts { Stock }
import ./records { Plan }

// What experiments have taken, and over how many days. Those don't include the stopped days that
// were left out.
pub data Pace { used: Stock, days: Int, left_out: Int = 0 } where 1 <= days <= 365

// Each of these is a number of days from now. One that's 0 or less is due already.
pub data Schedule { order_in: Int, compare_in: Int, runs_out_in: Int }

// A date that's further off than this would only be a guess.
const horizon = 365

pub fn schedule(plan: Plan, experiments_left: Size, pace: Pace) -> Schedule? {
  spec supply = experiments_left * plan.experiment_size.units
  spec lead = plan.comparison_days + plan.delivery_days

  // At this pace, a comparison that starts on its date ends before the experiments run out, and one
  // that starts a day later doesn't.
  claim if result is some(dates) and supply > 0 {
    (dates.compare_in + plan.comparison_days) * pace.used.units <= supply * pace.days
      and (dates.compare_in + 1 + plan.comparison_days) * pace.used.units > supply * pace.days
  }

  // The experiments last until the day that they're said to run out, and not a whole day longer.
  claim if result is some(dates) and supply > 0 {
    dates.runs_out_in * pace.used.units <= supply * pace.days
      and supply * pace.days < (dates.runs_out_in + 1) * pace.used.units
  }

  claim if result is some(dates) and supply == 0 { dates.runs_out_in == 0 }

  // A lab that keeps to these dates loses no day, and is never shown a run-out in the past.
  claim if result is some(dates) {
    dates.compare_in + plan.comparison_days == dates.runs_out_in and dates.runs_out_in >= 0
  }

  // What's ordered on its date is there for the comparison.
  claim if result is some(dates) { dates.order_in + plan.delivery_days == dates.compare_in }

  // A lab that has run out is never told to wait, or left without a date if it needs one this year.
  claim if experiments_left == 0 { result is some(dates) and dates.compare_in <= 0 }
  claim (result is none) == (supply > 0 and supply * pace.days >= (366 + lead) * pace.used.units)

  runs_out_in = try days_of_supply(experiments_left * plan.experiment_size.units, pace)
  compare_in = runs_out_in - plan.comparison_days
  order_in = compare_in - plan.delivery_days
  if order_in > horizon { none } else { Schedule { order_in, compare_in, runs_out_in } }
}

fn days_of_supply(units: Int, pace: Pace) -> Int? {
  if units == 0 { return 0 }
  if pace.used == 0 { none } else { units * pace.days / pace.used.units }
}
