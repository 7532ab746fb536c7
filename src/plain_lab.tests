// A plain model of the lab, written from SPEC.md and NOTES.md. It shares no code with the server.
// It keeps only a log, and works every amount out from that, in hundredths of a milligram.
// Materials, batches, bottles, lines and bookings go by their positions in its lists.

pub type Person = ann | bo | sam
pub type Fate = in_use | freed | waiting | rejected | sent_back
pub type Cause = delivery | withdrawal | correction | undo | comparison | weighing | sent_back

pub data PlainMaterial {
  held: Int,
  experiment: Int,
  added_hour: Int,
  ordered_hour: Int? = none,
  earlier_plans: List<(Int, Int)> = [],
  had_enough: List<Bool> = [],  // for an experiment, in each hour since it was added
}

pub data PlainBatch { material: Int, fate: Fate, times_compared: Int = 0 }

pub data PlainLine {
  bottle: Int,
  change: Int,
  cause: Cause,
  person: Person,
  hour: Int,
  is_undone: Bool = false,
  drawn: Map<Int, Int> = Map(),  // what's still out of each booking
  corrects: Int? = none,         // a correction's withdrawal
}

pub data PlainBooking {
  batch: Int,
  owner: Person,
  left: Int,
  last_hour: Int,
  released_by: Person? = none,
}

pub data PlainLab {
  materials: List<PlainMaterial> = [],
  batches: List<PlainBatch> = [],
  batch_of_bottle: List<Int> = [],
  lines: List<PlainLine> = [],
  bookings: List<PlainBooking> = [],
  hour: Int = 0,
}

pub fn PlainLab.write(edit self, bottle: Int, change: Int, cause: Cause, person: Person = :sam) {
  @lines.push(PlainLine { bottle, change, cause, person, hour: @hour })
}

pub fn PlainLab.deliver(edit self, batch: Int, count: Int, size: Int) {
  for _ in 0..count {
    @batch_of_bottle.push(batch)
    @write(@batch_of_bottle.size - 1, size, :delivery)
  }

  if @batches[batch].fate is not :waiting or @is_replacement(batch) {
    @materials[@batches[batch].material].ordered_hour = none
  }
}

fn positions(count: Int) -> List<Int> { List.filled_by(count, i => i) }

pub fn PlainLab.batches_of(self, material: Int) -> List<Int> {
  positions(@batches.size).filter(batch => @batches[batch].material == material)
}

pub fn PlainLab.bottles_of(self, batch: Int) -> List<Int> {
  positions(@batch_of_bottle.size).filter(bottle => @batch_of_bottle[bottle] == batch)
}

pub fn PlainLab.lines_of(self, material: Int) -> List<Int> {
  positions(@lines.size).filter(at => {
    @batches[@batch_of_bottle[@lines[at].bottle]].material == material
  })
}

pub fn PlainLab.batch_in_use(self, material: Int) -> Int {
  @batches_of(material).first_where(it => @batches[it].fate is :in_use) else panic("one always is")
}

pub fn PlainLab.in_bottle(self, bottle: Int) -> Int {
  @lines.sum(line => if line.bottle == bottle { line.change } else { 0 })
}

pub fn PlainLab.in_batch(self, batch: Int) -> Int { @bottles_of(batch).sum(it => @in_bottle(it)) }

pub fn PlainLab.held(self, batch: Int) -> Int {
  PlainBatch { material, fate, .. } = @batches[batch]
  if fate is :in_use { min(@in_batch(batch), @materials[material].held) } else { 0 }
}

pub fn PlainLab.is_active(self, at: Int) -> Bool {
  @bookings[at].released_by is none and @hour <= @bookings[at].last_hour
}

pub fn PlainLab.active_bookings(self) -> List<Int> {
  positions(@bookings.size).filter(it => @is_active(it))
}

pub fn PlainLab.booking_of(self, person: Person, batch: Int) -> Int? {
  @active_bookings()
    .first_where(it => @bookings[it].owner == person and @bookings[it].batch == batch)
}

// Hands the batch out to its bookings in turn. Returns what each got, and what's then left over.
fn PlainLab.hand_out(self, batch: Int) -> (Map<Int, Int>, Int) {
  var given = Map<Int, Int>(), rest = 0
  if @batches[batch].fate is :in_use | :freed { rest = @in_batch(batch) - @held(batch) }
  for at in @active_bookings() {
    if @bookings[at].batch != batch { continue }
    given[at] = min(rest, @bookings[at].left)
    rest -= min(rest, @bookings[at].left)
  }

  (given, rest)
}

pub fn PlainLab.free(self, batch: Int) -> Int { @hand_out(batch).1 }

pub fn PlainLab.booked(self, batch: Int) -> Int { @hand_out(batch).0.values().sum() }

pub fn PlainLab.covered(self, at: Int) -> Int {
  @hand_out(@bookings[at].batch).0.get(at) else panic("it's active")
}

pub fn PlainLab.most_from(self, bottle: Int, person: Person) -> Int {
  batch = @batch_of_bottle[bottle]
  own = @booking_of(person, batch).map(it => @covered(it)) else 0
  min(@in_bottle(bottle), own + @free(batch))
}

pub fn PlainLab.withdraw(edit self, bottle: Int, amount: Int, person: Person) {
  @write(bottle, -amount, :withdrawal, person: person)
  @draw(@lines.size - 1, amount)
}

fn PlainLab.draw(edit self, at: Int, amount: Int) {
  booking = @booking_of(@lines[at].person, @batch_of_bottle[@lines[at].bottle]) else return
  drawn = min(amount, @bookings[booking].left)
  @bookings[booking].left -= drawn
  @lines[at].drawn.get_or_insert(booking, 0) += drawn
}

// Each booking that's still active gets back what the withdrawal has out of it beyond `kept`.
fn PlainLab.give_back(edit self, at: Int, kept: Int) {
  for booking, drawn in copy @lines[at].drawn {
    if drawn <= kept or not @is_active(booking) { continue }
    @bookings[booking].left += drawn - kept
    @lines[at].drawn[booking] = kept
  }
}

pub fn PlainLab.corrections_of(self, at: Int) -> List<Int> {
  positions(@lines.size).filter(it => @lines[it].corrects == at)
}

// What the withdrawal came to while the log had only its first `lines`.
pub fn PlainLab.amount_as_of(self, at: Int, lines: Int) -> Int {
  -@lines[at].change - @lines[..lines].sum(it => if it.corrects == at { it.change } else { 0 })
}

pub fn PlainLab.amount(self, at: Int) -> Int { @amount_as_of(at, @lines.size) }

pub fn PlainLab.correct(edit self, at: Int, amount: Int, person: Person) {
  more = amount - @amount(at)
  if more > 0 { @draw(at, more) } else { @give_back(at, amount) }
  @write(@lines[at].bottle, -more, :correction, person: person)
  @lines[@lines.size - 1].corrects = at
}

pub fn PlainLab.undo(edit self, at: Int, person: Person) {
  @lines[at].is_undone = true
  @write(@lines[at].bottle, @amount(at), :undo, person: person)
  @give_back(at, 0)
}

pub fn PlainLab.may_undo(self, person: Person, at: Int) -> Bool {
  line = @lines[at]
  line.cause is :withdrawal
    and not line.is_undone
    and (person == line.person or person is :sam)
    and not @lines[at..].any(later => later.cause is :weighing and later.bottle == line.bottle)
}

// A bottle's first line is its delivery, which is its size.
pub fn PlainLab.heaviest_reading(self, bottle: Int) -> Int {
  size = @lines.first_where(it => it.bottle == bottle)?.change else panic("it was delivered")
  max(@in_bottle(bottle), size + size / 10)
}

// Whether any comparison of this batch would be accepted.
pub fn PlainLab.may_compare(self, batch: Int) -> Bool {
  @batches[batch].fate is :waiting and @in_batch(batch) > 0
}

pub fn PlainLab.is_replacement(self, batch: Int) -> Bool {
  PlainBatch { material, fate, .. } = @batches[batch]
  fate is :waiting
    and @in_batch(batch) >= 2 * @materials[material].held + @materials[material].experiment
}

pub fn PlainLab.experiments_left(self, material: Int) -> Int {
  @batches_of(material).sum(batch => @free(batch) / @materials[material].experiment)
}

pub fn PlainLab.pass_hours(edit self, hours: Int) {
  for material in 0..@materials.size {
    has_enough = @batches_of(material).any(batch => {
      @free(batch) + @booked(batch) >= @materials[material].experiment
    })

    @materials[material].had_enough.grow_by(hours, has_enough)
  }

  @hour += hours
}

// What experiments took on each of this many days, newest first.
fn PlainLab.use_by_day(self, material: Int, days: Int) -> List<Int> {
  counted = @lines_of(material)
    .filter(at => @lines[at].cause is :withdrawal and not @lines[at].is_undone)
    .map(at => (@lines[at].hour, @amount(at)))
  positions(days).map(days_ago => {
    counted.sum(((hour, amount)) => if (@hour - hour) / 24 == days_ago { amount } else { 0 })
  })
}

// The last 28 days, oldest first.
pub fn PlainLab.daily_use(self, material: Int) -> List<Int> { @use_by_day(material, 28).reversed() }

pub data PlainPace { used: Int, days: Int, left_out: Int }

pub fn PlainLab.pace(self, material: Int) -> PlainPace {
  had_enough = @materials[material].had_enough
  var used = 0, days = 0, left_out = 0
  for days_ago, taken in @use_by_day(material, had_enough.size / 24 + 1) {
    if days == 28 { break }
    used += taken

    // The material was added partway through the last of these, which isn't a whole day.
    began = had_enough.size - 24 * (days_ago + 1)
    if began < 0 { break }
    if taken == 0 and not had_enough[began] { left_out += 1 } else { days += 1 }
  }

  PlainPace { used, days: max(7, days), left_out }
}

// Counts the whole days that the experiments last, and gives up after `most`.
pub fn PlainLab.days_left(self, material: Int, most: Int) -> Int? {
  supply = @experiments_left(material) * @materials[material].experiment
  if supply == 0 { return 0 }
  PlainPace { used, days, .. } = @pace(material)
  for day in 0..=most {
    if (day + 1) * used > supply * days { return day }
  }

  none
}
