// The active bookings, as one user may read them. They're kept apart from the shelf's queries,
// which are the same for everyone, and so run once for all the open pages.
import fields
import server/backend { Now, User }
import ../share/amounts { Stock }
import ./access
import ./account
import ./booking_rules
import ./covering { Bookings }
import ./inventory
import ./records { Booking, Release }
import ./state { State }

// What isn't `covered` of what's `left` is short.
pub data ShownBooking {
  key id: Text,
  material_id: Text,
  material: Text,
  batch_id: Text,
  lot: Text,
  person: Text,
  left: Stock,
  covered: Stock,
  lapses_at: Moment,
  purpose: Text,
  is_own: Bool,
  may_release: Bool,
}

pub ShownBooking is fields.Fields

// Everyone's bookings of one material, oldest first.
// So that privacy.stet's proof can follow them, this and `own` call `shown` only in a `map`.
export query of_material(user: User, db: State, now: Now, material_id: Text) -> List<ShownBooking> {
  batch_ids = db.batches.all_with_key(it => it.material, material_id).keys()
  oldest_first(db.bookings, batch_ids, now).map(it => shown(db, user, it))
}

// The user's bookings of every material, oldest first.
export query own(user: User, db: State, now: Now) -> List<ShownBooking> {
  owned_by(db.bookings, user.id, now).map(it => shown(db, user, it))
}

pub data ShownRelease {
  key id: Text,
  material_id: Text,
  material: Text,
  lot: Text,
  left: Stock,
  steward: Text,
}

// The user's bookings that someone else has released, until they would have lapsed.
export query released(user: User, db: State, now: Now) -> List<ShownRelease> {
  releases = db.releases.all().under(user.id).values()
  releases.filter(it => now < it.booking.lapses_at).map(it => shown_release(db, it))
}

fn shown_release(db: State, release: Release) -> ShownRelease {
  batch = access.batch(db, release.batch_id)
  ShownRelease {
    id: release.booking.id,
    material_id: batch.material_id,
    material: access.material(db, batch.material_id).plan.name,
    lot: batch.lot.number,
    left: release.booking.left,
    steward: account.name_of(db, release.by),
  }
}

// An active booking, with how much the older ones of its batch want.
data Queued { batch_id: Text, booking: Booking, older_want: Stock }

fn oldest_first(by_batch: Bookings, batch_ids: [Text], now: Moment) -> List<Queued> {
  queues = batch_ids.flat_map(id => queue_of(id, covering.active(by_batch, id, now)))
  queues.sorted_by(it => it.booking.id[..])
}

fn owned_by(by_batch: Bookings, user_id: Str, now: Moment) -> List<Queued> {
  oldest_first(by_batch, by_batch.all().keys(), now)
    .filter(it => access.may_change(user_id, it.booking))
}

fn queue_of(batch_id: Str, bookings: [Booking]) -> List<Queued> {
  claim result.size == bookings.size
  claim every i in 0..bookings.size {
    result[i].booking == bookings[i]
      and result[i].older_want.units == booking_rules.total(bookings[..i])
  }

  List.filled_by(bookings.size, position => Queued {
    batch_id,
    booking: bookings[position],
    older_want: covering.wanted(bookings[..position]),
  })
}

fn shown(db: State, user: User, queued: Queued) -> ShownBooking {
  // It's shown with what the held amount and the older bookings leave for it.
  claim result.left == queued.booking.left
  claim result.covered.units == max(
    0,
    min(result.left.units, booking_rules.unheld(db, queued.batch_id) - queued.older_want.units),
  )

  Queued { batch_id, booking, older_want } = queued
  batch = db.batches.get(batch_id) else panic("a booking's batch exists")
  material = db.materials.get(batch.material_id) else panic("a batch's material exists")
  usable = inventory.usable(material, batch_id, batch)
  ShownBooking {
    id: booking.id,
    material_id: batch.material_id,
    material: material.plan.name,
    batch_id,
    lot: batch.lot.number,
    person: account.name_of(db, booking.owner),
    left: booking.left,
    covered: covering.covered_after(usable, older_want, booking),
    lapses_at: booking.lapses_at,
    purpose: purpose_for(db, user, batch_id, booking.owner),
    is_own: access.may_change(user.id, booking),
    may_release: access.may_release(user, booking),
  }
}

fn purpose_for(db: State, user: User, batch_id: Str, owner: Str) -> Text {
  stored = db.purposes.get((batch_id, owner)) else return ""
  access.private_detail(user, stored) else ""
}
