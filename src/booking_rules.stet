// What NOTES.md says of bookings. Like rules.stet, this calls none of the code that it judges.
// Amounts are in hundredths of a milligram.
import server/saved_state { Tx }
import ./correction_rules { out_of }
import ./records { Booking, Release }
import ./state { State }

pub fn active(db: State, batch_id: Str, now: Moment) -> List<Booking> {
  saved = db.bookings.get(batch_id) else return []
  saved.filter(it => it.lapses_at > now)
}

// What an approved batch has beyond the held amount, which is negative if that's short.
pub fn unheld(db: State, batch_id: Str) -> Int {
  batch = db.batches.get(batch_id) else return 0
  material = db.materials.get(batch.material_id) else return 0
  if batch.status is not :baseline | :passed(_) { return 0 }
  batch.left.units - if material.batch_in_use == batch_id { material.plan.held.units } else { 0 }
}

pub spec fn total(bookings: [Booking]) -> Int { bookings.sum(it => it.left.units) }

pub spec fn free(db: State, batch_id: Str, now: Moment) -> Int {
  max(0, unheld(db, batch_id) - total(active(db, batch_id, now)))
}

// What a booking covers of `units`, after the older bookings.
spec fn cover_at(units: Int, bookings: [Booking], position: Int) -> Int {
  max(0, min(bookings[position].left.units, units - total(bookings[..position])))
}

pub spec fn cover(db: State, batch_id: Str, person_id: Str, now: Moment) -> Int {
  bookings = active(db, batch_id, now)
  position = bookings.find_where(it => it.owner == person_id) else return 0
  cover_at(unheld(db, batch_id), bookings, position)
}

// Whether everyone else's booking covers as much of `has` as it did of `had`.
spec fn cover_is_kept(
  user_id: Str,
  had: Int,
  was: [Booking],
  has: Int,
  becomes: [Booking],
) -> Bool {
  becomes.size >= was.size and every i in 0..was.size {
    was[i].owner == user_id or cover_at(has, becomes, i) >= cover_at(had, was, i)
  }
}

pub spec fn spares_batch(
  before: State,
  after: State,
  user_id: Str,
  now: Moment,
  batch_id: Str,
) -> Bool {
  cover_is_kept(
    user_id,
    unheld(before, batch_id),
    active(before, batch_id, now),
    unheld(after, batch_id),
    active(after, batch_id, now),
  )
}

// This is the harm that a booking is meant to prevent, however the change came about. A correction
// counts as its withdrawal's chemist's, so a steward who makes one keeps their own cover too.
pub fn spares_others_cover(before: State, after: State, tx: Tx) -> Bool {
  after.log.all_changes(before.log, (_, _, changed) => {
    entry = changed else return true
    match entry.reason {
      :withdrawal => keeps_covers(before, after, tx.user_id, tx.now, entry.batch_id)
      :correction(id, _, _) => {
        line = before.log.get(id) else return true
        keeps_covers(before, after, line.by, tx.now, entry.batch_id)
      }
      else => true
    }
  })
    and after.bookings.all_changes(before.bookings, (batch_id, _, changed) => {
      // The rule below judges a release, and the lines above a correction.
      is_release = (changed?.size else 0) < active(before, batch_id, tx.now).size
      is_release
        or adds_correction(before, after, batch_id)
        or keeps_covers(before, after, tx.user_id, tx.now, batch_id)
    })
}

fn adds_correction(before: State, after: State, batch_id: Str) -> Bool {
  not after.log.all_changes(before.log, (_, _, changed) => {
    entry = changed else return true
    entry.reason is not :correction(_, _, _) or entry.batch_id != batch_id
  })
}

fn keeps_covers(before: State, after: State, user_id: Str, now: Moment, batch_id: Str) -> Bool {
  claim result == spares_batch(before, after, user_id, now, batch_id)

  (was, becomes) = (active(before, batch_id, now), active(after, batch_id, now))
  if becomes.size < was.size { return false }
  var had = unheld(before, batch_id), has = unheld(after, batch_id)
  for position, booking in was {
    invariant had == unheld(before, batch_id) - total(was[..position])
    invariant has == unheld(after, batch_id) - total(becomes[..position])
    invariant every i in 0..position {
      was[i].owner == user_id
        or cover_at(unheld(after, batch_id), becomes, i)
          >= cover_at(unheld(before, batch_id), was, i)
    }

    is_reduced = max(0, min(becomes[position].left.units, has)) < min(booking.left.units, had)
    if is_reduced and booking.owner != user_id { return false }
    had -= booking.left.units
    has -= becomes[position].left.units
  }

  true
}

// A change may add the user's own booking at the end, edit bookings in their places, or release
// one.
pub fn leaves_bookings_to_owners(before: State, after: State, tx: Tx, is_steward: Bool) -> Bool {
  after.bookings.all_changes(before.bookings, (batch_id, _, changed) => {
    was = active(before, batch_id, tx.now)
    becomes = changed else return was.is_empty()
    if becomes.size < was.size {
      return releases_one(after, tx, is_steward, batch_id, was, becomes)
    }

    adds_own = becomes.size == was.size + 1
      and becomes[was.size].owner == tx.user_id
      and was.all(it => it.owner != tx.user_id)
    (becomes.size == was.size or adds_own)
      and every i in 0..was.size { may_become(before, after, tx, was[i], becomes[i]) }
  })
    and after.releases.all_changes(before.releases, (_, was, becomes) => {
      is_steward and was is none and becomes?.by == tx.user_id
    })
    and after.purposes.all_changes(before.purposes, (key, _, becomes) => {
      key.1 == tx.user_id and becomes?.owner == tx.user_id
    })
}

pub fn may_become(before: State, after: State, tx: Tx, was: Booking, becomes: Booking) -> Bool {
  if becomes.id != was.id or becomes.owner != was.owner { return false }
  becomes == was
    or was.owner == tx.user_id
    or (becomes.lapses_at == was.lapses_at
      and gives_back(before, after, was, becomes.left.units - was.left.units))
}

// Whether this change's one line undoes or corrects a withdrawal, so that it has just this much
// less out of the booking. It may only have more out of its own chemist's.
fn gives_back(before: State, after: State, booking: Booking, units: Int) -> Bool {
  after.log.size() == before.log.size() + 1
    and after.log.all_changes(before.log, (_, _, changed) => match changed?.reason {
      some(:undo(id)) => units == out_of(before, id, booking.id)
      some(:correction(id, _, _)) => units
          == out_of(before, id, booking.id) - out_of(after, id, booking.id)
        and (units > 0 or before.log.get(id)?.by == booking.owner)
      else => false
    })
}

fn releases_one(
  after: State,
  tx: Tx,
  is_steward: Bool,
  batch_id: Str,
  was: [Booking],
  becomes: [Booking],
) -> Bool {
  any position in 0..was.size {
    booking = was[position]
    is_recorded = after.releases.get((booking.owner, booking.id))
      == Release { batch_id, booking, by: tx.user_id }
    (booking.owner == tx.user_id or (is_steward and is_recorded))
      and becomes == was[..position] + was[position + 1..]
  }
}
