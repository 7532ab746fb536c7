// A material's active bookings, oldest first.
import calls
import locale
import extra/data_table { actions_column, column }
import widgets/dialog
import widgets/menus { Menu, MenuItem }
import ../../src/booking_lists { ShownBooking }
import ../../src/bookings
import ./booking_dialogs { ChangeDialog, RenewDialog, terms }
import ./booking_notes { Shortfall }
import ./words { mg }

type OpenForm = changing | renewing

pub view BookingTable(active: List<ShownBooking>) {
  var open: (Text, OpenForm)? = none  // with its booking's id
  live columns = [
    column("person", "Who", sortable: false, cell_class: "wrap"),
    column("lot", "Lot", sortable: false, cell_class: "wrap"),
    column("left", "Remains", sortable: false),
    column("purpose", "For", sortable: false, cell_class: "wrap"),
    column("lapses_at", "Lapses", sortable: false),
    actions_column("Change", width: 96),
  ]
  live table = data_table.table(active, it => it.id, @columns)

  <data_table.Table table={@table} label="Bookings">
    view cell(it, field) {
      match field {
        "person" => "{it.person}"
        "lot" => "{it.lot}"
        "left" => <span>{mg(it.left)} <Shortfall booking={it}/></span>
        "purpose" => "{it.purpose}"
        "lapses_at" => <span class="muted">{locale.date_time(it.lapses_at)}</span>
        else => if it.may_release {
          <BookingMenu booking={it} on.open={@open = (it.id, value)}/>
        }
      }
    }
  </data_table.Table>
  if @table.page_count > 1 { <data_table.Footer table={@table}/> }
  if @open is some((id, kind)) and active.first_where(it => it.id == id) is some(booking) {
    match kind {
      :changing => <ChangeDialog booking={booking} on.close={@open = none}/>
      :renewing => <RenewDialog booking={booking} on.close={@open = none}/>
    }
  }
}

view BookingMenu(booking: ShownBooking, on.open: OpenForm) {
  live decision = calls.deciding_on(terms(booking))
  live whose: Text = if booking.is_own { "your" } else { "{booking.person}'s" }

  action release() {
    skip if running

    if await dialog.confirm(
      "Release {@whose} booking of lot {booking.lot}?",
      "It has {mg(booking.left)} left. A new booking would be covered after all the others.",
      accept: "Release it",
      is_destructive: true,
    ) {
      await Server.bookings.release(@decision.seen)
    }
  }

  <Menu class="ghost small" aria-label="Change {@whose} booking of lot {booking.lot}">
    view label() { "Change" }
    if booking.is_own {
      <MenuItem on.click={on.open(:changing)}>"Change the amount"</MenuItem>
      <MenuItem on.click={on.open(:renewing)}>"Renew"</MenuItem>
    }
    <MenuItem on.click={release()}>"Release"</MenuItem>
  </Menu>
}
