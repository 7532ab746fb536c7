// How figures are written.
import locale
import ../../share/amounts { Mg }
import ../../src/records { Outcome }

pub fn mg(amount: Mg) -> Text { "{locale.number(amount)} mg" }

pub fn split(free: Mg, booked: Mg, held: Mg) -> Text {
  if booked == 0 { return "{mg(free)} free and {mg(held)} held" }
  "{mg(free)} free, {mg(booked)} booked and {mg(held)} held"
}

pub fn experiments(count: Int) -> Text { count.with_noun("experiment", "experiments") }

pub fn days(count: Int) -> Text { count.with_noun("day", "days") }

pub table outcome_label(outcome: Outcome) -> Str {
  :passed       => "Passed"
  :failed       => "Failed"
  :inconclusive => "Inconclusive"
}
