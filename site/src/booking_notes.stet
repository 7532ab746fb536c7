// What readers are told of their own bookings.
import icons { Icon }
import locale
import ../../src/booking_lists { ShownBooking, ShownRelease }
import ./words { mg }

pub view Shortfall(booking: ShownBooking) {
  if booking.covered < booking.left {
    " " <span class="badge danger">"{mg(booking.left - booking.covered)} short"</span>
  }
}

// `names_material` is for one that isn't on its material's card.
pub view OwnBooking(booking: ShownBooking, names_material: Bool = false) {
  <p class="own-booking">
    "You have {mg(booking.left)} of "
    if names_material { "{booking.material} " }
    "lot {booking.lot} booked, until {locale.date_time(booking.lapses_at)}."
    <Shortfall booking={booking}/>
  </p>
}

pub view Releases(released: List<ShownRelease>) {
  for it in released {
    <p class="alert release">
      <Icon name={icons.bookmark_x}/>
      <span>
        "{it.steward} released your booking of {it.material} lot {it.lot}, which had {mg(it.left)} left."
      </span>
    </p>
  }
}
