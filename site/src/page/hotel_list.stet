// The last page of the brochure, which lists the hotels as they'd be booked.
import fields
import extra/data_table
import ../rules/calendar
import ../rules/hotels { Stay }
import ../rules/tour { Tour }
import ./session

pub data Booking {
  first_day: Int,
  hotel: Text,
  town: Text,
  check_in: Text,
  check_out: Text,
  nights: Int,
}

pub Booking is fields.Fields

pub fn booking(tour: Tour, stay: Stay) -> Booking {
  day = tour.days[stay.first]
  Booking {
    first_day: stay.first + 1,
    hotel: day.hotel.text,
    town: day.ends_in.text,
    check_in: calendar.short_date(tour.departs, stay.first),
    check_out: calendar.short_date(tour.departs, stay.first + stay.nights),
    nights: stay.nights,
  }
}

pub view HotelList() {
  live stays = hotels.stays(session.tour.days)
  live bookings = @stays.map(stay => booking(session.tour, stay))

  // The rows stay in the order of the route, so nothing sorts.
  live columns = [
    data_table.column("hotel", "Hotel", sortable: false, cell_class: "wrap"),
    data_table.column("town", "Town", sortable: false, cell_class: "wrap"),
    data_table.column("check_in", "Check in", sortable: false),
    data_table.column("check_out", "Check out", sortable: false),
    data_table.column("nights", "Nights", sortable: false),
  ]

  // One page holds them all. A table with no pages has fixed columns, too wide for the sheet.
  live query = data_table.Query { page_size: max(@bookings.size, 1) }
  live table = data_table.table(@bookings, row => "{row.first_day}", @columns, @query)

  <section class="hotels sheet">
    <h2>"Your hotels"</h2>
    <data_table.Table table={@table} label="Hotels" empty="No day has a hotel yet."/>
    <p class="total">
      <b>{hotels.nights_booked(@stays).with_noun("night", "nights")}</b>
      " booked, for {hotels.overnight_stops(session.tour.days).with_noun("overnight stop", "overnight stops")}"
    </p>
  </section>
}
