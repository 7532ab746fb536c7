import extra/data_table { Query }
import server/access_test { Customer }
import server/scenarios { TestClient, anonymous }
import server/two_worlds
import ./account { signed_in }
import ./amendments
import ./booking_lists
import ./bookings
import ./lab {
  Lab, booking_of, bottles, correcting, lines_for, lot, open_lab, plan_for, taking, weighing,
}
import ./main { play }
import ./people { invited }
import ./materials
import ./roles { Role }
import ./shelf
import ./log
import ./comparisons
import ./withdrawals

// This fails if a user can see or change what's another's, or use what's only for staff. It finds
// each export by itself. The lab shares one register, so the routes that show it are listed here.
test "each route keeps users apart" with scenarios {
  set_time_limit(5m)
  access_test.run(play, set_up_users, [
    :shared("/_calls/account/join"),
    :shared("/_calls/reset/*"),
    :shared("/_calls/shelf/*"),
    :shared("/_calls/log/page"),
    :shared("/log.csv"),
    :shared("/_calls/comparisons/history"),
    :shared("/_calls/amendments/history"),
    :shared("/_calls/withdrawals/record"),
    :shared("/_calls/bookings/book"),
    :shared("/_calls/booking_lists/of_material"),
  ])
}

// `:shared` turns the check above off for these, so it wouldn't notice one that let visitors in.
test "a visitor gets nothing from the routes that the lab shares" with scenarios {
  play(() => {
    (lab, visitor) = (open_lab(), anonymous())
    lab.ann.send(lab.booking(100))
    lab.ann.send(taking(40))
    replies = [
      visitor.post_call(Server.shelf.list()),
      visitor.post_call(Server.shelf.material(lab.tpbi)),
      visitor.post_call(Server.log.page(none, Query {})),
      visitor.post_call(Server.comparisons.history(none)),
      visitor.post_call(Server.amendments.history(lab.tpbi)),
      visitor.post_call(taking(1)),
      visitor.post_call(lab.booking(1)),
      visitor.post_call(Server.booking_lists.of_material(lab.tpbi)),
      visitor.post_call(Server.booking_lists.own()),
      visitor.post_call(Server.booking_lists.released()),
      visitor.post_call(Server.bookings.change(booking_of(lab.ann), 1)),
      visitor.post_call(Server.bookings.renew(booking_of(lab.ann), 1)),
      visitor.post_call(Server.bookings.release(booking_of(lab.ann))),
      visitor.post_call(Server.withdrawals.undo(lines_for(lab.ann)[0].id)),
      visitor.post_call(correcting(lab.withdrawal(), 20)),
      visitor.get("/log.csv"),
    ]

    expect replies.all(reply => reply.status() == 401)
  })
}

test "inviting someone who has joined can't rename their lines or change their role"
    with scenarios {
  play(() => {
    lab = open_lab()
    lab.ann.send(taking(40))
    (inviter, role): (TestClient, Role) = if each(true, false) {
      (copy lab.sam, :chemist)
    } else {
      (signed_in("admin"), :steward)
    }

    expect inviter.send(Server.people.invite("Bo", "ann@example.com", role)) fails _
    expect lines_for(lab.bo)[0].person == "Ann" and not lab.ann.send(Server.account.is_steward())
  })
}

// The first test lets a `:shared` route send anything. This one plays a scene twice, changing only
// a secret, and fails if any route then sends an outsider something different.
test "only staff can tell what a member's email address is" with scenarios {
  set_time_limit(5m)
  two_worlds.run(play, worlds => {
    (admin, (bo, _)) = (signed_in("admin"), invited("bo"))
    tpbi = admin.send(Server.materials.add(plan_for("TPBi"), lot("A1"), bottles(500)))
    bo.send(taking(1))
    Lab { sam: copy admin, ann: copy admin, bo: copy bo, tpbi }.try_booking_calls()
    _ = bo.post_call(weighing(499, found: 0))
    _ = worlds.secretly_either(
      owner: admin,
      outsiders: [bo, anonymous()],
      () => admin.post_call(Server.people.invite("Ann", "ann@example.com", :chemist)),
      () => admin.post_call(Server.people.invite("Ann", "amy@example.com", :chemist)),
    )
  })
}

// List what a lower role may use after `except`, so that a route that's added later is refused too.
const only_for_admins = """
  /_calls/people/* except /_calls/people/list /_calls/people/invite /_calls/people/withdraw
  /_calls/people/set_disabled
  """

// This is called for each of two users, on one server. If the test can't make an export work, it
// prints a line to add here, and a release waits for that.
fn set_up_users(name: Str) -> Customer {
  (user, signed_out, admin) = (invited(name).0, invited("old-{name}").0, signed_in("admin"))
  expect signed_out.post("/_calls/sign_out", "").status() == 204
  ((clerk, _), (leaver, leaver_id)) =
    (invited("clerk-{name}", :steward), invited("left-{name}", :steward))
  id = admin.send(Server.materials.add(plan_for("of-{name}"), lot("A1"), bottles(5_000)))
  batch = user.send(Server.shelf.material(id)).in_use
  user.send(taking(2, bottle: batch.bottles[0].number, experiment: "run-{name}"))
  user.send(correcting(lines_for(user)[0], 1))
  booking = Server.bookings.book(batch.id, 100, 14, "series-{name}")
  for releaser in [copy user, copy clerk] {
    user.send(booking)
    releaser.send(Server.bookings.release(booking_of(user)))
  }

  user.send(booking)
  user.send(Server.bookings.renew(booking_of(user), 30))
  user.send(Server.bookings.change(booking_of(user), 100))
  Customer {
    people: [user],
    staff: [copy admin, copy clerk],  // They may see every user's data.
    staff_only: [
      "/_calls/people/*", "/_calls/materials/*", "/_calls/deliveries/*", "/_calls/bottles/*",
      "/_calls/comparisons/record",
    ],
    refused: [(signed_out, "/_calls/account/my_name"), (clerk, only_for_admins)],
    leavers: [(leaver, admin.new_call(Server.people.set_disabled(leaver_id, true)))],
  }
}
