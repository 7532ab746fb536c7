// What's on the shelf, which everyone in the lab may read.
import server/backend { Now, User }
import ./access
import ./inventory { ShownMaterial }
import ./state { State }

// Every material, in the order of their names.
export query list(_user: User, db: State, now: Now) -> List<ShownMaterial> {
  db.materials.all_by(it => it.name).map(row => inventory.describe(db, row.key(), row.value(), now))
}

export query material(_user: User, db: State, now: Now, id: Text) -> ShownMaterial {
  inventory.describe(db, id, access.material(db, id), now)
}
