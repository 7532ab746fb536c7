// The standing bookings, as one user may read them. They're kept apart from the shelf's queries,
// which are the same for everyone, and so run once for all the open pages.
import fields
import server/backend { Now, User }
import ../share/amounts { Stock }
import ./access
import ./account
import ./covering
import ./inventory
import ./records { Release }
import ./state { State }

// What isn't `covered` of what's `left` is short.
pub data ShownBooking {
  key id: Text,
  material_id: Text,
  material: Text,
  batch_id: Text,
  lot: Text,
  person: Text,
  left: Stock,
  covered: Stock,
  lapses_at: Moment,
  purpose: Text,
  is_own: Bool,
  may_release: Bool,
}

pub ShownBooking is fields.Fields

// Everyone's bookings of one material, oldest first.
export query of_material(user: User, db: State, now: Now, material_id: Text) -> List<ShownBooking> {
  of_batches(db, user, now, db.batches.all_with_key(it => it.material, material_id).keys())
}

// The user's bookings of every material, oldest first.
export query own(user: User, db: State, now: Now) -> List<ShownBooking> {
  of_batches(db, user, now, db.bookings.all().keys()).filter(it => it.is_own)
}

pub data ShownRelease {
  key id: Text,
  material_id: Text,
  material: Text,
  lot: Text,
  left: Stock,
  steward: Text,
}

// The user's bookings that someone else has released, until they would have lapsed.
export query released(user: User, db: State, now: Now) -> List<ShownRelease> {
  releases = db.releases.all().under(user.id).values()
  releases.filter(it => now < it.booking.lapses_at).map(it => shown_release(db, it))
}

fn shown_release(db: State, release: Release) -> ShownRelease {
  batch = access.batch(db, release.batch_id)
  ShownRelease {
    id: release.booking.id,
    material_id: batch.material_id,
    material: access.material(db, batch.material_id).plan.name,
    lot: batch.lot.number,
    left: release.booking.left,
    steward: account.name_of(db, release.by),
  }
}

fn of_batches(db: State, user: User, now: Moment, batch_ids: [Text]) -> List<ShownBooking> {
  batch_ids.flat_map(id => of_batch(db, user, now, id)).sorted_by(it => it.id[..])
}

fn of_batch(db: State, user: User, now: Moment, batch_id: Str) -> List<ShownBooking> {
  batch = db.batches.get(batch_id) else panic("a booking's batch exists")
  material = db.materials.get(batch.material_id) else panic("a batch's material exists")
  usable = inventory.usable(material, batch_id, batch)
  bookings = covering.standing(db, batch_id, now)
  List.filled_by(bookings.size, position => {
    booking = bookings[position]
    ShownBooking {
      id: booking.id,
      material_id: batch.material_id,
      material: material.plan.name,
      batch_id,
      lot: batch.lot.number,
      person: account.name_of(db, booking.owner),
      left: booking.left,
      covered: covering.covered(usable, bookings, position),
      lapses_at: booking.lapses_at,
      purpose: purpose_for(db, user, batch_id, booking.owner),
      is_own: access.may_change(user, booking),
      may_release: access.may_release(user, booking),
    }
  })
}

fn purpose_for(db: State, user: User, batch_id: Str, owner: Str) -> Text {
  stored = db.purposes.get((batch_id, owner)) else return ""
  access.experiment(user, stored) else ""
}
