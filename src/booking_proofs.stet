// Why no change to a batch's bookings reduces what another of them covers. None of this is built.
import ./booking_rules { active, cover, free, spares_batch, total, unheld }
import ./records { Booking }
import ./state { State }

// Bookings that all fit are all covered, so any of them may grow, and others may be added.
pub proof fn all_fit(before: State, after: State, user_id: Str, now: Moment, batch_id: Str) {
  spec (was, becomes) = (active(before, batch_id, now), active(after, batch_id, now))

  require becomes.size >= was.size and total(becomes) <= unheld(after, batch_id)
  require every i in 0..was.size { was[i].owner == user_id or becomes[i].left >= was[i].left }

  claim spares_batch(before, after, user_id, now, batch_id)

  prove every i in 0..becomes.size {
    total(becomes[..i]) + becomes[i].left.units <= total(becomes)
  } by {
    fits_in(becomes, i, becomes.size)
  }
}

// If one booking changes, the later ones lose nothing so long as as much is left after it. The
// earlier ones lose nothing if the batch hasn't shrunk, or still covers them all.
pub proof fn one_changes(
  before: State,
  after: State,
  user_id: Str,
  now: Moment,
  batch_id: Str,
  position: Int,
) {
  spec (was, becomes) = (active(before, batch_id, now), active(after, batch_id, now))
  spec (had, has) = (unheld(before, batch_id), unheld(after, batch_id))

  require becomes.size == was.size and 0 <= position < was.size
  require every i in 0..was.size { i == position or becomes[i] == was[i] }
  require had <= 0 or has - becomes[position].left.units >= had - was[position].left.units
  require has >= had or total(was[..position]) <= has
  require was[position].owner == user_id
    or (has >= had and becomes[position].left >= was[position].left)

  claim spares_batch(before, after, user_id, now, batch_id)

  prove every i in 0..=was.size {
    total(becomes[..i])
      == total(was[..i])
        + if i > position { becomes[position].left.units - was[position].left.units } else { 0 }
  } by {
    moves_totals(was, becomes, position, i)
  }

  prove every i in 0..position {
    total(was[..i]) + was[i].left.units <= total(was[..position])
  } by {
    fits_in(was, i, position)
  }
}

// Someone takes no more than what's free and what their booking covers, and out of that first.
pub proof fn one_draws(
  before: State,
  after: State,
  user_id: Str,
  now: Moment,
  batch_id: Str,
  units: Int,
) {
  spec (was, becomes) = (active(before, batch_id, now), active(after, batch_id, now))
  spec (own, covered) =
    (was.find_where(it => it.owner == user_id), cover(before, batch_id, user_id, now))

  require 0 < units <= free(before, batch_id, now) + covered
  require unheld(after, batch_id) == unheld(before, batch_id) - units
  require becomes.size == was.size and every i in 0..was.size {
    if own == i {
      becomes[i].left.units == was[i].left.units - min(units, covered)
    } else {
      becomes[i] == was[i]
    }
  }

  claim spares_batch(before, after, user_id, now, batch_id)

  if own is some(position) and units <= covered {
    one_changes(before, after, user_id, now, batch_id, position)
  } else {
    if own is some(position) {
      moves_totals(was, becomes, position, was.size)
      fits_in(was, position, was.size)
    }

    all_fit(before, after, user_id, now, batch_id)
  }
}

// The batch gets something back, and this booking, if it's active, gets no more than that.
pub proof fn one_gets_back(
  before: State,
  after: State,
  user_id: Str,
  now: Moment,
  batch_id: Str,
  booking_id: Str,
) {
  spec (was, becomes) = (active(before, batch_id, now), active(after, batch_id, now))
  spec (had, has) = (unheld(before, batch_id), unheld(after, batch_id))
  spec found = was.find_where(it => it.id == booking_id)

  require has >= had
  require becomes.size == was.size and every i in 0..was.size {
    becomes[i] == was[i]
      or (found == i
        and becomes[i].left >= was[i].left
        and (had <= 0 or becomes[i].left.units - was[i].left.units <= has - had))
  }

  claim spares_batch(before, after, user_id, now, batch_id)

  if was.size > 0 {
    one_changes(before, after, user_id, now, batch_id, found else 0)
  }
}

proof fn fits_in(bookings: [Booking], position: Int, end: Int) {
  require 0 <= position < end <= bookings.size
  claim total(bookings[..position]) + bookings[position].left.units <= total(bookings[..end])

  if position + 1 < end { fits_in(bookings, position, end - 1) }
}

proof fn moves_totals(was: [Booking], becomes: [Booking], position: Int, end: Int) {
  require becomes.size == was.size and 0 <= position < was.size and 0 <= end <= was.size
  require every i in 0..was.size { i == position or becomes[i] == was[i] }
  claim total(becomes[..end])
    == total(was[..end])
      + if end > position { becomes[position].left.units - was[position].left.units } else { 0 }

  if end > 0 { moves_totals(was, becomes, position, end - 1) }
}
