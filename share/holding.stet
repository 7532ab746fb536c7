// How much of a batch is held back, and how much experiments can use.
import ./amounts { Amount, Stock }

pub table Standing | label: Str {
  in_use           | "In use"
  freed            | "Freed"
  waiting          | "Awaiting comparison"
  rejected         | "Failed comparison"
  sent_back        | "Sent back"
}

// What ordinary experiments may take from a batch that has `left`, whether it's free or booked.
pub fn usable_part(standing: Standing, left: Stock, held: Amount) -> Stock {
  // All that isn't held back is usable, and an old batch that has been replaced holds nothing back.
  claim if standing is :in_use and left >= held { result + held == left }
  claim if standing is :freed { result == left }

  // Whoever takes what's offered hasn't used an unproven batch, or spoiled a comparison.
  claim if result > 0 {
    standing is :freed or (standing is :in_use and left - result >= held)
  }

  match standing {
    :in_use => if left > held { left - held } else { 0 }
    :freed => left
    :waiting | :rejected | :sent_back => 0
  }
}

// What's really there for the comparison, which is less than `held` if the batch has run short.
pub fn held_part(standing: Standing, left: Stock, held: Amount) -> Stock {
  // Only the batch in use holds anything: the plan's amount, or all that it has if that's less.
  claim if standing is :in_use {
    result == if left >= held { held } else { left }
  } else {
    result == 0
  }

  // Nothing is shown as both usable and held, and nothing of a usable batch is left out.
  claim if standing is :in_use | :freed { result + usable_part(standing, left, held) == left }

  if standing is :in_use { min(left, held) } else { 0 }
}

// The most that someone may take from a bottle, if their booking of its batch covers `covered`.
pub fn offered(in_bottle: Stock, free: Stock, covered: Stock) -> Stock {
  min(in_bottle, free + covered)
}

// A comparison has to use some of the new batch, so one that's used up can't be compared.
pub fn is_candidate(standing: Standing, left: Stock) -> Bool { standing is :waiting and left > 0 }

// Its comparison is taken to use the held amount of it, and once it passes it holds that much back
// in its turn. So a smaller one would supply nothing.
pub fn is_replacement(
  standing: Standing,
  left: Stock,
  held: Amount,
  experiment_size: Amount,
) -> Bool {
  // The lab is never told to wait for a batch that it can't compare, or that would supply no
  // experiment after a pass that used the held amount of it.
  claim if result {
    is_candidate(standing, left)
      and left >= held
      and usable_part(:in_use, left - held, held) >= experiment_size
  }

  standing is :waiting and left >= held * 2 + experiment_size
}

pub fn whole_experiments(free: Stock, experiment_size: Amount) -> Int {
  // There's enough for this many, and not for one more.
  claim result * experiment_size.units <= free.units < (result + 1) * experiment_size.units

  free.units / experiment_size.units
}

expect usable_part(:in_use, 200, 150) == 50 and held_part(:in_use, 200, 150) == 150
expect usable_part(:in_use, 90, 150) == 0 and held_part(:in_use, 90, 150) == 90
expect usable_part(:freed, 90, 150) == 90 and held_part(:freed, 90, 150) == 0
expect whole_experiments(119.99, 40) == 2 and whole_experiments(120, 40) == 3
