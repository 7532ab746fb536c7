// One batch of a material, with its bottles.
import calls
import icons { Icon }
import locale
import widgets/dialog
import widgets/menus { Menu, MenuItem }
import ../../share/holding { Standing, is_candidate }
import ../../src/deliveries { NamedBatch }
import ../../src/inventory { ShownBatch, ShownMaterial }
import ./booking_dialogs { BookDialog }
import ./bottle_row { BottleRow }
import ./delivery_dialogs { LotDialog, MoreBottlesDialog }
import ./vial { Vial }
import ./words { mg, split }

pub view BatchCard(
  material: ShownMaterial,
  batch: ShownBatch,
  is_steward: Bool,
  has_own_booking: Bool,
  on.compare,
) {
  var is_booking = false
  live may_be_in_comparison = batch.standing is :waiting
    or (batch.standing is :in_use and material.others.any(it => it.standing is :waiting))

  <article class="card batch" aria-label="Lot {batch.lot.number}">
    <Vial batches={[batch]}/>
    <div class="about">
      <h3>
        "Lot {batch.lot.number} "
        <span class="badge {tone(batch.standing)}">{batch.standing.label}</span>
      </h3>
      <p class="muted">{origin(batch)}</p>
      if is_steward and is_candidate(batch.standing, batch.left) {
        <button aria-label="Record a comparison of lot {batch.lot.number}" on.click={on.compare()}>
          <Icon name={icons.blend}/>"Record comparison"
        </button>
      } else {
        <p class="amounts">{amounts(batch)}</p>
      }
      if batch.free > 0 and not has_own_booking {
        <button aria-label="Book lot {batch.lot.number}" on.click={@is_booking = true}>
          <Icon name={icons.bookmark}/>"Book"
        </button>
      }
    </div>
    if is_steward { <BatchMenu batch={batch}/> }
    <ul class="list">
      for bottle in batch.bottles {
        <BottleRow
          bottle={bottle}
          is_steward={is_steward}
          may_be_in_comparison={@may_be_in_comparison}
        />
      }
    </ul>
    if @is_booking {
      <BookDialog material={material} batch={batch} on.close={@is_booking = false}/>
    }
  </article>
}

type OpenForm = adding | correcting

view BatchMenu(batch: ShownBatch) {
  live decision = calls.deciding_on(NamedBatch { id: batch.id, lot: batch.lot })
  var open: OpenForm? = none

  action send_back() {
    skip if running

    detail = "Its bottles are emptied in the log. It stays in the register, but can never be compared or used."
    if await dialog.confirm(
      "Send back lot {batch.lot.number}?",
      detail,
      accept: "Send it back",
      is_destructive: true,
    ) {
      await Server.deliveries.send_back(@decision.seen)
    }
  }

  <Menu class="ghost icon" aria-label="Change lot {batch.lot.number}">
    view label() { <Icon name={icons.ellipsis}/> }
    if batch.standing is not :rejected | :sent_back {
      <MenuItem on.click={@open = :adding}>"Add bottles"</MenuItem>
    }
    <MenuItem on.click={@open = :correcting}>"Correct the label"</MenuItem>
    if batch.standing is :waiting { <MenuItem on.click={send_back()}>"Send back"</MenuItem> }
  </Menu>
  match @open {
    some(:adding) => <MoreBottlesDialog batch={batch} on.close={@open = none}/>
    some(:correcting) => <LotDialog batch={batch} on.close={@open = none}/>
    none => {}
  }
}

table tone(standing: Standing) -> Literal {
  :in_use    => "primary"
  :freed     => "success"
  :waiting   => "warning"
  :rejected  => "danger"
  :sent_back => ""
}

fn amounts(batch: ShownBatch) -> Text {
  match batch.standing {
    :in_use => split(batch.free, batch.booked, batch.held)
    :freed if batch.booked > 0 => "{mg(batch.free)} free and {mg(batch.booked)} booked"
    :freed => if batch.left == 0 { "Used up" } else { "All {mg(batch.free)} is free" }
    :waiting if batch.left == 0 => "Nothing is left to compare"
    :waiting => "Not for experiments until it passes"
    :rejected | :sent_back => "Not for experiments"
  }
}

fn origin(batch: ShownBatch) -> Text {
  day = locale.moment_date(batch.arrived_at)
  if batch.lot.supplier.is_blank() {
    "Received {day}"
  } else {
    "Received {day} from {batch.lot.supplier}"
  }
}
