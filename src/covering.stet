// How far a batch covers its bookings. `usable` is what it has for experiments, once the held
// amount is set aside. Nothing here is saved, so a booking is covered again once there's enough.
import ../share/amounts { Stock }
import ./records { Booking }
import ./state { State }

// The batch's bookings that haven't lapsed, oldest first. A change saves an edit of this list, so
// the lapsed ones never pile up.
pub fn standing(db: State, batch_id: Str, now: Moment) -> List<Booking> {
  saved = db.bookings.get(batch_id) else return []
  saved.filter(it => now < it.lapses_at)
}

pub fn position_of(bookings: [Booking], person_id: Str) -> Int? {
  bookings.find_where(it => it.owner == person_id)
}

// What's neither held nor booked.
pub fn free(usable: Stock, bookings: [Booking]) -> Stock {
  wanted = bookings.sum(it => it.left)
  if usable > wanted { usable - wanted } else { 0 }
}

// A booking gets what the older ones leave.
pub fn covered(usable: Stock, bookings: [Booking], position: Int) -> Stock {
  min(bookings[position].left, free(usable, bookings[..position]))
}
