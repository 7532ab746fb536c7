// How much one person may take from one bottle, and what they're told if they ask for more.
import ../share/amounts { Amount, Stock, describe }
import ./access
import ./account
import ./covering
import ./state { State }
import ./supply { Supply }

pub data Allowance {
  person_id: Text,
  supply: Supply,
  in_bottle: Stock,
  covered: Stock,   // by this person's booking
  in_batch: Stock,  // that, and what's free
}

// Refuses a bottle whose batch can't be used at all.
pub fn Allowance.of(db: State, person_id: Str, bottle: Int, now: Moment) -> Allowance {
  source = access.bottle(db, bottle)
  supply = Supply.of(db, source.batch_id, now)
  supply.check_is_approved()
  covered = supply.covered_for(person_id)
  in_batch = covered + supply.free()
  Allowance { person_id, supply, in_bottle: source.left, covered, in_batch }
}

pub fn Allowance.most(self) -> Stock { min(@in_bottle, @in_batch) }

// Why a new withdrawal can't be any larger.
pub fn Allowance.refusal_to_take(self, db: State) -> Text {
  match @obstacle() {
    :bottle | :all_is_held => @explanation(db)
    :held => "Only {describe(@most())} is free. {@explanation(db)}"
    :bookings => "You can take only {describe(@most())}. {@explanation(db)}"
  }
}

// Why a withdrawal that's recorded as `taken` can't be corrected to any more.
pub fn Allowance.refusal_to_raise(self, db: State, taken: Amount) -> Text {
  "This withdrawal can be at most {describe(taken + @most())}. {@explanation(db)}"
}

type Obstacle = bottle | all_is_held | held | bookings

fn Allowance.obstacle(self) -> Obstacle {
  if @in_bottle <= @in_batch { return :bottle }
  if @supply.usable == 0 { return :all_is_held }
  if @supply.booked() == 0 { :held } else { :bookings }
}

fn Allowance.explanation(self, db: State) -> Text {
  match @obstacle() {
    :bottle => "This bottle has only {describe(@in_bottle)}."
    :all_is_held => "All that's left of this batch is held for the comparison."
    :held | :bookings =>
      @others_bookings(db) else "The other {describe(@supply.held)} is held for the comparison."
  }
}

// Names everyone else whose booking covers any of the batch, if there's anyone.
fn Allowance.others_bookings(self, db: State) -> Text? {
  var sentences = List<Text>()
  for position, booking in @supply.bookings {
    covered = covering.covered(@supply.usable, @supply.bookings, position)
    if covered == 0 or booking.owner == @person_id { continue }
    name = account.name_of(db, booking.owner)
    sentences.push("{name} has booked {describe(covered)} of this lot.")
  }

  if sentences.is_empty() { none } else { sentences.join(" ") }
}
