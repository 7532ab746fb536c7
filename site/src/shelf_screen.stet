// The first screen, which has a card for each material.
import icons { Icon }
import locale
import text_search
import ../../share/searching
import ../../src/account
import ../../src/booking_lists
import ../../src/inventory { ShownMaterial }
import ../../src/shelf
import ./booking_notes { OwnBooking, Releases }
import ./deadlines
import ./layout { Shell }
import ./material_card { MaterialCard }
import ./plan_dialogs { NewMaterialDialog }

view ShelfScreen(edit search: Text = "") at "/" in Shell {
  live materials = await Server.shelf.list()
  live own = await Server.booking_lists.own()
  live released = await Server.booking_lists.released()
  live is_steward = await Server.account.is_steward()
  live stocked = @materials.filter(material => not material.is_archived)
  live archived = @materials.filter(material => material.is_archived)
  live found = @stocked.filter(material => is_match(material, @search))
  live pressing = @stocked.filter(material => deadlines.urgency(material) is :now)
  var is_adding = false

  <title>"Shelf"</title>
  <header>
    <h1>"Shelf"</h1>
    <input type="search" aria-label="Search" placeholder="Name, use or lot" value={edit @search}/>
    if @is_steward {
      <button on.click={@is_adding = true}><Icon name={icons.plus}/>"Add a material"</button>
    }
  </header>
  if not @pressing.is_empty() {
    <p class="alert warning">
      <Icon name={icons.triangle_alert}/>
      <span>
        "There's no time to spare for replacing {locale.list(@pressing.map(it => it.plan.name))}. "
        <a href="/comparisons">"See what's due"</a>
      </span>
    </p>
  }
  <Releases released={@released}/>
  if @stocked.is_empty() {
    <div class="empty">
      <Icon name={icons.flask_conical}/>
      <h2>"Nothing on the shelf yet"</h2>
      <p>
        "A steward adds each standard material, and says how much of it to hold back for a comparison."
      </p>
    </div>
  } else if @found.is_empty() {
    <p class="empty">"No material matches that."</p>
  }
  <ul class="shelf">
    for material in @found {
      <MaterialCard material={material} own={@own.filter(it => it.material_id == material.id)}/>
    }
  </ul>
  if not @archived.is_empty() {
    <nav class="row" aria-label="Archived materials">
      <span class="muted">"Archived:"</span>
      for material in @archived {
        <a href="/materials/{material.id}">{material.plan.name}</a>
      }
    </nav>
    for booking in @own if @archived.any(it => it.id == booking.material_id) {
      <OwnBooking booking={booking} names_material={true}/>
    }
  }
  if @is_adding { <NewMaterialDialog on.close={@is_adding = false}/> }
}

fn is_match(material: ShownMaterial, search: Str) -> Bool {
  lots = material.others.map(batch => batch.lot.number) + [material.in_use.lot.number]
  text = "{material.plan.name} {material.plan.purpose} {lots.join(" ")}"
  searching.terms(search).all(term => text_search.contains(text, term))
}
