// All that the register knows about one material.
import calls
import icons { Icon }
import extra/data_table { Query }
import ../../src/account
import ../../src/amendments
import ../../src/booking_lists { ShownBooking }
import ../../src/comparisons
import ../../src/inventory { ShownBatch, ShownMaterial }
import ../../src/log
import ../../src/materials
import ../../src/shelf
import ./amendment_table { AmendmentTable }
import ./batch_card { BatchCard }
import ./booking_notes { Releases }
import ./booking_table { BookingTable }
import ./comparison_dialog { ComparisonDialog }
import ./comparison_table { ComparisonTable }
import ./delivery_dialogs { ReceiveDialog }
import ./layout { Shell }
import ./log_table { LogTable }
import ./outlook { Outlook }
import ./plan_dialogs { PlanDialog }
import ./take_dialog { TakeDialog, can_take }
import ./words { mg }

type OpenForm = taking | planning | receiving

view MaterialScreen(id: Text) at "/materials/{id}" in Shell {
  live material = await Server.shelf.material(id)
  live bookings = await Server.booking_lists.of_material(id)
  live released = await Server.booking_lists.released()
  live past = await Server.comparisons.history(id)
  live amended = await Server.amendments.history(id)
  live is_steward = await Server.account.is_steward()
  live own = @bookings.filter(it => it.is_own)
  var open: OpenForm? = none

  <title>{@material.plan.name}</title>
  <header>
    <hgroup>
      <h1>{@material.plan.name}</h1>
      <p>{@material.plan.purpose}</p>
    </hgroup>
    if @is_steward {
      <button
        class="ghost"
        on.click={await Server.materials.set_archived(id, not @material.is_archived)}
      >
        if @material.is_archived { "Put back on the shelf" } else { "Archive" }
      </button>
      <button on.click={@open = :planning}>
        <Icon name={icons.sliders_horizontal}/>"Edit plan"
      </button>
    }
    <button class="primary" disabled={not can_take(@material, @own)} on.click={@open = :taking}>
      <Icon name={icons.pipette}/>"Take"
    </button>
  </header>
  <Releases released={@released.filter(it => it.material_id == id)}/>
  <Figures material={@material}/>
  if @material.is_archived {
    <p class="alert">"This material is archived, so it's left off the shelf and the schedule."</p>
  } else {
    <Outlook material={@material} is_steward={@is_steward}/>
  }
  <section class="stack">
    <header class="row">
      <h2>"Batches"</h2>
      if @is_steward {
        <button class="end" on.click={@open = :receiving}>
          <Icon name={icons.package_plus}/>"Receive a batch"
        </button>
      }
    </header>
    <Batches material={@material} own={@own} is_steward={@is_steward}/>
  </section>
  if not @bookings.is_empty() {
    <section class="stack bookings">
      <h2>"Bookings"</h2>
      <BookingTable active={@bookings}/>
    </section>
  }
  if not @past.is_empty() {
    <section class="stack">
      <h2>"Comparisons"</h2>
      <ComparisonTable past={@past}/>
    </section>
  }
  if not @amended.is_empty() {
    <section class="stack">
      <h2>"Changes to the plan and labels"</h2>
      <AmendmentTable past={@amended}/>
    </section>
  }
  <MaterialLog id={id}/>

  match @open {
    some(:taking) => <TakeDialog
      key={@material.id}
      material={@material}
      own={@own}
      on.close={@open = none}
    />
    some(:planning) => <PlanDialog material={@material} on.close={@open = none}/>
    some(:receiving) => <ReceiveDialog material={@material} on.close={@open = none}/>
    none => {}
  }
}

view Batches(material: ShownMaterial, own: List<ShownBooking>, is_steward: Bool) {
  var shows_all = false

  // The form outlasts its batch's card, which is hidden if someone else fails it or sends it back.
  var comparing: Text? = none
  live batches = [material.in_use] + material.others.reversed()
  live finished_count = @batches.count(is_finished)

  <div class="batches">
    for batch in @batches if @shows_all or not is_finished(batch) {
      <BatchCard
        material={material}
        batch={batch}
        is_steward={is_steward}
        has_own_booking={own.any(it => it.batch_id == batch.id)}
        on.compare={@comparing = batch.id}
      />
    }
  </div>
  if @finished_count > 0 and not @shows_all {
    <div>
      <button class="link" on.click={@shows_all = true}>
        "Show {@finished_count.with_noun("finished batch", "finished batches")}"
      </button>
    </div>
  }
  if @comparing is some(id) {
    <ComparisonDialog key={id} material={material} candidate_id={id} on.close={@comparing = none}/>
  }
}

fn is_finished(batch: ShownBatch) -> Bool {
  batch.standing is :rejected | :sent_back or (batch.standing is :freed and batch.left == 0)
}

view MaterialLog(id: Text) {
  var query = Query { page_size: 10 }
  live latest = Server.log.page(id, @query)
  live found = calls.keep_previous(@latest)

  <section class="stack">
    <h2>"Log"</h2>
    <LogTable found={@found.value} query={@query} on.query={@query = value}/>
  </section>
}

view Figures(material: ShownMaterial) {
  live shortfall = material.plan.held - material.in_use.held
  live freed = material.free - material.in_use.free

  <dl class="stats">
    <div>
      <dt>"Experiments left"</dt>
      <dd>{material.experiments_left.with_commas()}</dd>
      <dd>"at {mg(material.plan.experiment_size)} each"</dd>
    </div>
    <div>
      <dt><span class="key free">"Free to use"</span></dt>
      <dd>{mg(material.free)}</dd>
      if @freed > 0 {
        <dd>"including {mg(@freed)} from older lots"</dd>
      } else {
        <dd>"of lot {material.in_use.lot.number}"</dd>
      }
    </div>
    if material.booked > 0 {
      <div>
        <dt><span class="key booked">"Booked"</span></dt>
        <dd>{mg(material.booked)}</dd>
        <dd>"for planned work"</dd>
      </div>
    }
    <div>
      <dt><span class="key held">"Held for comparison"</span></dt>
      <dd>{mg(material.in_use.held)}</dd>
      if @shortfall > 0 {
        <dd class="danger">"{mg(@shortfall)} short of the plan"</dd>
      } else {
        <dd>"until a new batch passes"</dd>
      }
    </div>
  </dl>
}
