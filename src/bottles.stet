// What a steward does to one bottle.
import calls { Edit, Seen }
import server/backend { Staff, Tx }
import ../share/amounts { Reading, Stock, describe }
import ./access
import ./ledger
import ./records { Bottle, Detail, Remark }
import ./state { State }

// What the register said as the steward went to the balance. If a withdrawal has been recorded
// since, their reading may be from before it.
pub data Contents { bottle: Int, left: Stock }

// This records what's really there, so it may leave less than the held amount.
export mutation weigh(
  _: Staff,
  edit db: State,
  edit tx: Tx,
  seen: Seen<Contents>,
  found: Reading,
  note: Remark,
) {
  claim if succeeds { db.bottles.row(seen.value.bottle)?.left == found }

  // The rules would all hold if a reading that's within the limit were refused too.
  claim succeeds == may_weigh(old db, seen.value, found, note)

  number = seen.value.bottle
  bottle = access.bottle(db, number)
  seen.check_unchanged(Contents { bottle: number, left: bottle.left })

  // A supplier may overfill a bottle a little. Any more than that is a slip in typing.
  if found > bottle.left and found * 10 > bottle.size * 11 {
    fail calls.invalid(
      "That's too much for a {describe(bottle.size)} bottle. Check the weight.",
      field: "found",
    )
  }

  if found != bottle.left and note.is_blank() {
    fail calls.invalid("Say why it differs from the register, if only “unknown”.", field: "note")
  }

  _ = ledger.post(edit db, edit tx, number, found - bottle.left, :weighing, note: note)
}

spec fn may_weigh(db: State, seen: Contents, found: Reading, note: Remark) -> Bool {
  bottle = db.bottles.row(seen.bottle) else return false
  bottle.left == seen.left
    and (found == bottle.left or not note.is_blank())
    and found.units * 100 <= max(bottle.left.units * 100, bottle.size.units * 110)
}

export mutation relocate(_: Staff, edit db: State, number: Int, change: Edit<Detail>) -> Detail {
  bottle = access.bottle(db, number)
  place = change.over(bottle.place)
  db.bottles.put(number, Bottle { ..bottle, place })
  place
}
