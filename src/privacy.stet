// Proves that the log tells a chemist nothing about what another's withdrawal was for: not by a
// note, a search, a count or a refusal. The same goes for bookings. Nothing calls this code.
import extra/data_table { Query }
import server/backend { User }
import server/private_rows { Private }
import ./booking_lists
import ./log
import ./records { Detail }
import ./roles { Role }
import ./state { State }

type Outcome<T, E> = replied(T) | refused(E)

fn outcome<T, E>(f: fn() -> T fails E) -> Outcome<T, E> {
  :replied(f() catch failure { return :refused(failure) })
}

// Whose experiment this is, if the user may not read it. This doesn't ask access.stet, or a mistake
// there would change the rule along with the code.
fn hidden_owner(db: State, user: User, id: Str) -> Text? {
  stored = try db.experiments.get(id)
  if stored.owner == user.id or user.role >= Role.steward.rank() { none } else { stored.owner }
}

pub fn hidden_experiment_changes_no_page(
  edit db: State,
  user: User,
  material_id: Text?,
  query: Query,
  id: Str,
  other: Detail,
) -> ProofOnly<Bool> fails nothing {
  claim result

  owner = hidden_owner(db, user, id) else return proof_only(true)
  before = outcome(() => log.page(user, db, material_id, query))
  db.experiments.put(id, Private(owner, other))
  after = outcome(() => log.page(user, db, material_id, query))
  proof_only(identical(before, after))
}

pub fn hidden_experiment_changes_no_sheet(
  edit db: State,
  user: User,
  id: Str,
  other: Detail,
) -> ProofOnly<Bool> fails nothing {
  claim result

  owner = hidden_owner(db, user, id) else return proof_only(true)
  before = log.as_sheet(db, user)
  db.experiments.put(id, Private(owner, other))
  after = log.as_sheet(db, user)
  proof_only(identical(before, after))
}

pub fn hidden_purpose_changes_no_list(
  edit db: State,
  user: User,
  now: Moment,
  material_id: Text,
  key: (Text, Text),
  other: Detail,
) -> ProofOnly<Bool> fails nothing {
  claim result

  stored = db.purposes.get(key) else return proof_only(true)
  if stored.owner == user.id or user.role >= Role.steward.rank() { return proof_only(true) }
  before = (
    outcome(() => booking_lists.of_material(user, db, now, material_id)),
    outcome(() => booking_lists.own(user, db, now)),
  )
  db.purposes.put(key, Private(stored.owner, other))
  after = (
    outcome(() => booking_lists.of_material(user, db, now, material_id)),
    outcome(() => booking_lists.own(user, db, now)),
  )
  proof_only(identical(before, after))
}
