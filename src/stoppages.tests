// The pace after days on which there was too little for an experiment. A scene starts on March 1,
// just after 09:00.
import test_tabs { css }
import server/scenarios { kill, start, wait }
import ./account { signed_in }
import ./lab { Lab, open_lab, taking }
import ./main { play }

with scenarios, test_tabs

// Ann takes 40 mg at noon on each of the first `days` of March. It's then 10:00 on `until`, which
// is counted from the start of March.
fn lab_after_daily_use(days: Int, until: Int) -> Lab {
  lab = open_lab()
  wait(3h)
  for _ in 0..days {
    lab.ann.send(taking(40))
    wait(24h)
  }

  wait(24h * (until - 1 - days) - 2h)
  signed_in_again(lab)
}

// A session doesn't last for ever.
fn signed_in_again(lab: Lab) -> Lab {
  Lab { ..lab, sam: signed_in("sam"), ann: signed_in("ann"), bo: signed_in("bo") }
}

fn pass_new_lot(lab: Lab) {
  lab.receive("B2", size: 1_500)
  lab.sam.send(lab.comparing("B2", :passed, [(1, 150), (2, 150)]))
}

// The dates, and then the pace.
pub fn outlook_of(lab: Lab) -> List<Text> {
  tab = lab.ann.open_tab("/materials/{lab.tpbi}")
  shown = tab.texts(css(".outlook hgroup > *")) + tab.texts(css(".usage hgroup > *"))
  tab.close()
  shown
}

pub const outlook_on_march_27: List<Text> = [
  "Compare by Apr 21",
  "Order a new batch by Mar 31",
  "280 mg a week",
  "Experiments took 320 mg in 8 days. That leaves out 18 days with too little for an experiment.",
]

test "after a stoppage, the dates go by the pace from before it, even after a restart" {
  play(() => {
    lab = lab_after_daily_use(8, until: 27)
    pass_new_lot(lab)
    expect lab.shown().experiments_left == 30 and outlook_of(lab) == outlook_on_march_27
    kill()
    start([])
    expect outlook_of(lab) == outlook_on_march_27
  })
}

test "a stoppage of over four weeks keeps the pace, and a later plan doesn't change it" {
  play(() => {
    lab = lab_after_daily_use(8, until: 31 + 30)
    pass_new_lot(lab)
    pace: List<Text> = [
      "280 mg a week",
      "Experiments took 320 mg in 8 days. That leaves out 52 days with too little for an experiment.",
    ]

    expect outlook_of(lab) == ["Compare by May 25", "Order a new batch by May 4"] + pace
    expect lab.shown().daily_use == List.filled(28, 0)
    lab.set_held(100)
    expect outlook_of(lab)[2..] == pace
  })
}

test "a quiet day counts toward the pace, even if all that was there was booked" {
  play(() => {
    lab = lab_after_daily_use(3, until: 4)
    wait(2h)
    lab.ann.send(taking(40))
    is_booked = each(false, true)
    if is_booked { lab.bo.send(lab.booking(190, days: 90)) }
    wait(24h * 23 - 2h)
    expect outlook_of(lab)[3] == "Experiments took 160 mg in the last 26 days."
    expect outlook_of(lab)[0] == if is_booked { "Comparison due now" } else { "Compare by Apr 17" }
  })
}
