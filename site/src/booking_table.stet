// A material's standing bookings, oldest first.
import locale
import extra/data_table { column }
import ../../src/booking_lists { ShownBooking }
import ./booking_notes { Shortfall }
import ./words { mg }

pub view BookingTable(bookings: List<ShownBooking>) {
  live columns = [
    column("person", "Who", sortable: false, cell_class: "wrap"),
    column("lot", "Lot", sortable: false, cell_class: "wrap"),
    column("left", "Remains", sortable: false),
    column("purpose", "For", sortable: false, cell_class: "wrap"),
    column("lapses_at", "Lapses", sortable: false),
  ]
  live table = data_table.table(bookings, it => it.id, @columns)

  <data_table.Table table={@table} label="Bookings">
    view cell(it, field) {
      match field {
        "person" => "{it.person}"
        "lot" => "{it.lot}"
        "left" => <span>{mg(it.left)} <Shortfall booking={it}/></span>
        "purpose" => "{it.purpose}"
        else => <span class="muted">{locale.date_time(it.lapses_at)}</span>
      }
    }
  </data_table.Table>
  if @table.page_count > 1 { <data_table.Footer table={@table}/> }
}
