// How figures are written.
import locale
import ../../share/amounts { Mg }

pub fn mg(amount: Mg) -> Text { "{locale.number(amount)} mg" }

pub fn experiments(count: Int) -> Text { count.with_noun("experiment", "experiments") }
