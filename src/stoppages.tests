// The pace after days on which there was too little for an experiment. A scene starts on March 1,
// just after 09:00.
import test_tabs
import server/scenarios { kill, start, wait }
import ../share/amounts { Mg }
import ./account { signed_in }
import ./lab { Lab, open_lab, taking, weighing }
import ./main { play }
import ./screens { outlook_of, outlook_on_march_27 }
import ./withdrawals

with scenarios, test_tabs

// Ann takes 40 mg at noon on each of the first `days` of March. It's then 10:00 on `until`, which
// is counted from the start of March.
fn lab_after_daily_use(days: Int, until: Int) -> Lab {
  lab = open_lab()
  wait(3h)
  for _ in 0..days {
    lab.ann.send(taking(40))
    wait(24h)
  }

  wait(24h * (until - 1 - days) - 2h)
  signed_in_again(lab)
}

// A session doesn't last for ever.
fn signed_in_again(lab: Lab) -> Lab {
  Lab { ..lab, sam: signed_in("sam"), ann: signed_in("ann"), bo: signed_in("bo") }
}

fn pass_new_lot(lab: Lab) {
  lab.receive("B2", size: 1_500)
  lab.sam.send(lab.comparing("B2", :passed, [(1, 150), (2, 150)]))
}

test "after a stoppage, the dates go by the pace from before it, even after a restart" {
  play(() => {
    lab = lab_after_daily_use(8, until: 27)
    pass_new_lot(lab)
    expect lab.shown().experiments_left == 30 and outlook_of(lab) == outlook_on_march_27
    kill()
    start([])
    expect outlook_of(lab) == outlook_on_march_27
  })
}

test "a stoppage of over four weeks keeps the pace, and a later plan doesn't change it" {
  play(() => {
    lab = lab_after_daily_use(8, until: 31 + 30)
    pass_new_lot(lab)
    pace: List<Text> = [
      "280 mg a week",
      "Experiments took 320 mg in 8 days. That leaves out 52 days with too little for an experiment.",
    ]

    expect outlook_of(lab) == ["Compare by May 25", "Order a new batch by May 4"] + pace
    expect lab.shown().daily_use == List.filled(28, 0)
    lab.set_held(100)
    expect outlook_of(lab)[2..] == pace
  })
}

test "a quiet day counts toward the pace, even if all that was there was booked" {
  play(() => {
    lab = lab_after_daily_use(3, until: 4)
    wait(2h)
    lab.ann.send(taking(40))
    is_booked = each(false, true)
    if is_booked { lab.bo.send(lab.booking(190, days: 90)) }
    wait(24h * 23 - 2h)
    expect outlook_of(lab)[3] == "Experiments took 160 mg in the last 26 days."
    expect outlook_of(lab)[0] == if is_booked { "Comparison due now" } else { "Compare by Apr 17" }
  })
}

test "a day stays left out once the withdrawal that stopped it is undone" {
  play(() => {
    lab = open_lab()
    wait(3h)
    lab.ann.send(taking(350))
    wait(25h)
    left_out = "That leaves out 1 day with too little for an experiment."
    expect outlook_of(lab)[3] == "Experiments took 350 mg in 7 days. {left_out}"

    lab.ann.send(Server.withdrawals.undo(lab.withdrawal().id))
    expect outlook_of(lab)[0] == "No recent use"
    expect outlook_of(lab)[3] == "Experiments took 0 mg in 7 days. {left_out}"
  })
}

// So many hours after the last withdrawal, someone takes so many milligrams.
type Pause = Int where 0 <= it <= 200
type Milligrams = Int where 1 <= it <= 50
type Withdrawals = List<(Pause, Milligrams)> where it.size <= 6
type StoppedDays = Int where 1 <= it <= 90

test "however a material was used and then ran short, the days that follow don't lower its pace" (
  withdrawals: Withdrawals,
  stopped_days: StoppedDays,
) {
  set_time_limit(2m)
  play(() => {
    var lab = open_lab()
    for (pause, milligrams) in withdrawals {
      wait(1h * pause)
      lab = signed_in_again(lab)
      lab.ann.send(taking(Mg.units(milligrams * 100)))
    }

    tpbi = lab.shown()
    match each(0..3) {
      0 => lab.ann.send(taking(tpbi.free))
      1 => lab.sam.send(weighing(tpbi.in_use.left, found: 189.99))
      else => lab.set_held(tpbi.in_use.left)
    }

    before = lab.shown().pace
    wait(24h * stopped_days)
    after = signed_in_again(lab).shown().pace
    expect (after.used, after.days) == (before.used, before.days)
  })
}
