import server/scenarios { anonymous, wait }
import server/two_worlds
import ./bookings
import ./lab { open_lab, taking, terms }
import ./main { play }

with scenarios

test "everyone sees a booking, and only its owner and the stewards see what it's for" {
  play(() => {
    lab = open_lab()
    lab.ann.send(lab.booking(200, purpose: "EML-17"))
    seen = [copy lab.ann, copy lab.bo, copy lab.sam].flat_map(it => lab.bookings_for(it))
    expect seen.map(it => (it.purpose, it.is_own, it.may_release))
      == [("EML-17", true, true), ("", false, false), ("EML-17", false, true)]
    expect seen.all(it => (it.person, it.lot, it.left, it.covered) == ("Ann", "A1", 200, 200))
    expect "{seen[1].lapses_at}".starts_with("2027-03-15T09:00")
    expect lab.ann.send(Server.booking_lists.own()) == [seen[0]]
    expect lab.sam.send(Server.booking_lists.own()).is_empty()
  })
}

test "a new booking doesn't inherit what the last was for" {
  play(() => {
    lab = open_lab()
    lab.ann.send(lab.booking(200, days: 1, purpose: "EML-17"))
    wait(25h)
    expect lab.bookings_for(lab.ann).is_empty()
    lab.ann.send(lab.booking(10))
    expect lab.bookings_for(lab.ann).map(it => it.purpose) == [""]
  })
}

test "bookings are listed oldest first, whichever lot they're of" {
  play(() => {
    lab = open_lab()
    lab.receive("B2")
    lab.sam.send(lab.comparing("B2", :passed, [(1, 150), (2, 150)]))
    lab.bo.send(lab.booking(1, days: 90))
    lab.ann.send(lab.booking(2, number: "B2"))
    lab.ann.send(lab.booking(3, days: 1))
    expect lab.bookings_for(lab.sam).map(it => it.left) == [1, 2, 3]
    expect lab.ann.send(Server.booking_lists.own()).map(it => it.lot) == ["B2", "A1"]
  })
}

test "nothing that another chemist or a visitor is sent depends on what a booking is for" {
  set_time_limit(5m)
  two_worlds.run(play, worlds => {
    lab = open_lab()
    (first, second) = (lab.booking(200, purpose: "EML-17"), lab.booking(200, purpose: "HTL-3"))
    _ = worlds.secretly_either(
      owner: lab.ann,
      outsiders: [copy lab.bo, anonymous()],
      () => lab.ann.post_call(first),
      () => lab.ann.post_call(second),
    )

    _ = lab.bo.post_call(Server.booking_lists.of_material(lab.tpbi))
    _ = lab.bo.post_call(taking(150.01))
    anns = terms(lab.bookings_for(lab.bo)[0])
    _ = lab.bo.post_call(Server.bookings.change(anns, 1))
    _ = lab.bo.post_call(Server.bookings.renew(anns, 1))
    _ = lab.bo.post_call(Server.bookings.release(anns))
  })
}
