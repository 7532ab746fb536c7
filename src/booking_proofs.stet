// Why no change to a batch's bookings reduces what another of them covers. None of this is built.
import ./booking_rules { cover, free, spares_batch, standing, total, unheld }
import ./records { Booking }
import ./state { State }

// Bookings that all fit are all covered, so any of them may grow, and others may be added.
pub proof fn all_fit(before: State, after: State, user_id: Str, at: Moment, batch_id: Str) {
  spec (was, now) = (standing(before, batch_id, at), standing(after, batch_id, at))

  require now.size >= was.size and total(now) <= unheld(after, batch_id)
  require every i in 0..was.size { was[i].owner == user_id or now[i].left >= was[i].left }

  claim spares_batch(before, after, user_id, at, batch_id)

  prove every i in 0..now.size { total(now[..i]) + now[i].left.units <= total(now) } by {
    fits_in(now, i, now.size)
  }
}

// If one booking changes, the later ones lose nothing so long as as much is left after it. The
// earlier ones lose nothing if the batch hasn't shrunk, or still covers them all.
pub proof fn one_changes(
  before: State,
  after: State,
  user_id: Str,
  at: Moment,
  batch_id: Str,
  position: Int,
) {
  spec (was, now) = (standing(before, batch_id, at), standing(after, batch_id, at))
  spec (had, has) = (unheld(before, batch_id), unheld(after, batch_id))

  require now.size == was.size and 0 <= position < was.size
  require every i in 0..was.size { i == position or now[i] == was[i] }
  require had <= 0 or has - now[position].left.units >= had - was[position].left.units
  require has >= had or total(was[..position]) <= has
  require was[position].owner == user_id
    or (has >= had and now[position].left >= was[position].left)

  claim spares_batch(before, after, user_id, at, batch_id)

  prove every i in 0..=was.size {
    total(now[..i])
      == total(was[..i])
        + if i > position { now[position].left.units - was[position].left.units } else { 0 }
  } by {
    moves_totals(was, now, position, i)
  }

  prove every i in 0..position {
    total(was[..i]) + was[i].left.units <= total(was[..position])
  } by {
    fits_in(was, i, position)
  }
}

// Someone takes no more than what's free and what their booking covers, and out of that first.
pub proof fn one_draws(
  before: State,
  after: State,
  user_id: Str,
  at: Moment,
  batch_id: Str,
  units: Int,
) {
  spec (was, now) = (standing(before, batch_id, at), standing(after, batch_id, at))
  spec (own, covered) =
    (was.find_where(it => it.owner == user_id), cover(before, batch_id, user_id, at))

  require 0 < units <= free(before, batch_id, at) + covered
  require unheld(after, batch_id) == unheld(before, batch_id) - units
  require now.size == was.size and every i in 0..was.size {
    if own == i {
      now[i].left.units == was[i].left.units - min(units, covered)
    } else {
      now[i] == was[i]
    }
  }

  claim spares_batch(before, after, user_id, at, batch_id)

  if own is some(position) and units <= covered {
    one_changes(before, after, user_id, at, batch_id, position)
  } else {
    if own is some(position) {
      moves_totals(was, now, position, was.size)
      fits_in(was, position, was.size)
    }

    all_fit(before, after, user_id, at, batch_id)
  }
}

// The batch gets something back, and this booking, if it stands, gets no more than that.
pub proof fn one_gets_back(
  before: State,
  after: State,
  user_id: Str,
  at: Moment,
  batch_id: Str,
  booking_id: Str,
) {
  spec (was, now) = (standing(before, batch_id, at), standing(after, batch_id, at))
  spec (had, has) = (unheld(before, batch_id), unheld(after, batch_id))
  spec found = was.find_where(it => it.id == booking_id)

  require has >= had
  require now.size == was.size and every i in 0..was.size {
    now[i] == was[i]
      or (found == i
        and now[i].left >= was[i].left
        and (had <= 0 or now[i].left.units - was[i].left.units <= has - had))
  }

  claim spares_batch(before, after, user_id, at, batch_id)

  if was.size > 0 {
    one_changes(before, after, user_id, at, batch_id, found else 0)
  }
}

proof fn fits_in(bookings: [Booking], position: Int, end: Int) {
  require 0 <= position < end <= bookings.size
  claim total(bookings[..position]) + bookings[position].left.units <= total(bookings[..end])

  if position + 1 < end { fits_in(bookings, position, end - 1) }
}

proof fn moves_totals(was: [Booking], now: [Booking], position: Int, end: Int) {
  require now.size == was.size and 0 <= position < was.size and 0 <= end <= was.size
  require every i in 0..was.size { i == position or now[i] == was[i] }
  claim total(now[..end])
    == total(was[..end])
      + if end > position { now[position].left.units - was[position].left.units } else { 0 }

  if end > 0 { moves_totals(was, now, position, end - 1) }
}
