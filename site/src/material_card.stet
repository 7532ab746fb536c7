// One material on the shelf.
import icons { Icon }
import ../../src/booking_lists { ShownBooking }
import ../../src/inventory { ShownMaterial }
import ./advice { NextDates }
import ./booking_notes { OwnBooking }
import ./take_dialog { TakeDialog, can_take }
import ./vial { Vial }
import ./words { mg }

// `own` has the reader's bookings of it.
pub view MaterialCard(material: ShownMaterial, own: List<ShownBooking>) {
  live count = material.experiments_left
  var is_taking = false

  <li class="card material">
    <Vial batches={material.others.filter(it => it.free + it.booked > 0) + [material.in_use]}/>
    <div class="facts">
      <hgroup>
        <h2><a href="/materials/{material.id}">{material.plan.name}</a></h2>
        <p>{material.plan.purpose}</p>
      </hgroup>
      <p class="count" class.danger={@count == 0}>
        <strong>{@count.with_commas()}</strong>
        if @count == 1 { " experiment left" } else { " experiments left" }
      </p>
      <p class="amounts">
        <span class="key free">"{mg(material.free)} free"</span>
        if material.booked > 0 {
          <span class="key booked">"{mg(material.booked)} booked"</span>
        }
        <span class="key held">"{mg(material.in_use.held)} held"</span>
      </p>
      for booking in own { <OwnBooking booking={booking}/> }
    </div>
    <footer class="row">
      <NextDates material={material}/>
      <button
        class="end"
        aria-label="Take {material.plan.name}"
        disabled={not can_take(material, own)}
        on.click={@is_taking = true}
      >
        <Icon name={icons.pipette}/>"Take"
      </button>
    </footer>
    if @is_taking {
      <TakeDialog material={material} own={own} on.close={@is_taking = false}/>
    }
  </li>
}
