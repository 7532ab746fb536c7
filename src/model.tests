// Plays random days in the lab against the server and against a plain model of the brief, which
// shares no code with it. Each batch here is one bottle, and amounts are in tens of milligrams.
import server/scenarios
import ../share/amounts { Mg }
import ./lab { Lab, open_lab, taking }
import ./main { play }
import ./records { Outcome }

type Tens = Int where 1 <= it <= 40
type Pick = Int where 0 <= it <= 3

type Step = withdraw(Pick, Tens) | receive | compare(Pick, Tens, Outcome) | hold(Tens)

type Verdict = approved | undecided | refused

data Model {
  left: List<Int> = [50],
  verdicts: List<Verdict> = [:approved],
  current: Int = 0,
  held: Int = 15,
}

fn Model.free(self, batch: Int) -> Int {
  if @verdicts[batch] is not :approved { return 0 }
  if batch == @current { max(0, @left[batch] - @held) } else { @left[batch] }
}

fn in_mg(tens: Int) -> Mg { Mg.units(tens * 1_000) }

fn take_step(lab: Lab, edit model: Model, step: Step) {
  match step {
    :withdraw(pick, tens) => {
      batch = pick % model.left.size
      is_allowed = tens <= model.free(batch)
      reply = lab.ann.post_call(taking(in_mg(tens), bottle: batch + 1))
      expect reply.status() == if is_allowed { 200 } else { 400 }
      if is_allowed { model.left[batch] -= tens }
    }
    :receive => {
      lab.receive("L{model.left.size}")
      model.left.push(100)
      model.verdicts.push(:undecided)
    }
    :compare(pick, tens, outcome) => compare(lab, edit model, pick % model.left.size, tens, outcome)
    :hold(tens) => {
      lab.set_held(in_mg(tens))
      model.held = tens
    }
  }
}

fn compare(lab: Lab, edit model: Model, batch: Int, tens: Int, outcome: Outcome) {
  current = model.current
  is_allowed =
    model.verdicts[batch] is :undecided and tens <= min(model.left[batch], model.left[current])
  number: Text = if batch == 0 { "A1" } else { "L{batch}" }
  call = lab.comparing(number, outcome, [(current + 1, in_mg(tens)), (batch + 1, in_mg(tens))])
  expect lab.sam.post_call(call).status() == if is_allowed { 200 } else { 400 }
  if not is_allowed { return }

  model.left[current] -= tens
  model.left[batch] -= tens
  if outcome is :failed { model.verdicts[batch] = :refused }
  if outcome is :passed {
    (model.verdicts[batch], model.current) = (Verdict.approved, batch)
  }
}

test "the server agrees with a plain model" (steps: List<Step>) with scenarios {
  set_time_limit(5m)
  play(() => {
    lab = open_lab()
    var model = Model {}
    for step in steps {
      take_step(lab, edit model, step)
      free = List.filled_by(model.left.size, batch => model.free(batch))
      shown = lab.shown()
      expect shown.free == in_mg(free.sum()) and shown.experiments_left == free.sum(it => it / 4)
      expect shown.in_use.left == in_mg(model.left[model.current])
    }
  })
}
