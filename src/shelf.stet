// The shelf, which lists the lab's materials.
import server/backend { User }
import ./records { Plan }
import ./state { State }

pub data Summary { key id: Text, plan: Plan }

export query list(_user: User, db: State) -> List<Summary> {
  db.materials.all().map(row => Summary { id: row.key(), plan: row.value().plan })
}
