// The record of each change to a plan or to a lot's label, which everyone in the lab may read.
import fields
import server/backend { Tx, User }
import ./account
import ./records { Amended, Amendment }
import ./state { State }

pub fn record(edit db: State, edit tx: Tx, material_id: Str, what: Amended) {
  db.amendments.insert(tx.new_id(), Amendment { material_id, what, by: tx.user_id, at: tx.now })
}

pub data PastAmendment { key id: Text, what: Amended, steward: Text, at: Moment }

pub PastAmendment is fields.Fields

// One material's, newest first.
export query history(_user: User, db: State, material_id: Text) -> List<PastAmendment> {
  db.amendments.all_with_key(it => it.material, material_id).reversed().map(row => {
    Amendment { what, by, at, .. } = row.value()
    PastAmendment { id: row.key(), what, steward: account.name_of(db, by), at }
  })
}
