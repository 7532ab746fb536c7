// How far a batch covers its bookings. `usable` is what it has for experiments, once the held
// amount is set aside. Nothing here is saved, so a booking is covered again once there's enough.
import server/store { Table }
import ../share/amounts { Stock }
import ./records { Booking }

pub type Bookings = Table<Text, List<Booking>>

// The batch's bookings that haven't lapsed, oldest first. A change saves an edit of this list, so
// the lapsed ones never pile up.
pub fn active(by_batch: Bookings, batch_id: Str, now: Moment) -> List<Booking> {
  saved = by_batch.get(batch_id) else return []
  saved.filter(it => now < it.lapses_at)
}

pub fn position_of(bookings: [Booking], person_id: Str) -> Int? {
  bookings.find_where(it => it.owner == person_id)
}

// What's neither held nor booked.
pub fn free(usable: Stock, bookings: [Booking]) -> Stock { remainder(usable, wanted(bookings)) }

// A booking gets what the older ones leave.
pub fn covered(usable: Stock, bookings: [Booking], position: Int) -> Stock {
  covered_after(usable, wanted(bookings[..position]), bookings[position])
}

pub fn covered_after(usable: Stock, older_want: Stock, booking: Booking) -> Stock {
  min(booking.left, remainder(usable, older_want))
}

pub fn wanted(bookings: [Booking]) -> Stock { bookings.sum(it => it.left) }

fn remainder(usable: Stock, taken: Stock) -> Stock {
  if usable > taken { usable - taken } else { 0 }
}
