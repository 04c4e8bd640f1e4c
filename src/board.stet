// Draws the carousel, unrolled into two rows that wrap around, in under 80 columns.
import ./carousel { Place, Ring, Seat, Spot }
import ./floor { Floor }

const label_width = 7
const cell_width = 6  // Enough for every rider to share one place.

pub fn draw(floor: Floor) -> List<Text> {
  turned = floor.next_beat().seats
  [
    row("", place => "{place}"),
    row("next", place => preview_at(turned, :outer, place)),
    row("OUTER", place => animal_at(floor.seats, :outer, place)),
    row("", place => riders_at(floor, :on(:outer, place)) else "."),
    row("rail", place => rail_at(floor, place)),
    row("", place => riders_at(floor, :on(:inner, place)) else "."),
    row("INNER", place => animal_at(floor.seats, :inner, place)),
    row("next", place => preview_at(turned, :inner, place)),
  ]
}

fn row(label: Str, cell: fn(Place) -> Text) -> Text {
  var line = label.pad_end(label_width)
  for place in 1..=carousel.places {
    text = cell(place)
    line.add(text.pad_start((cell_width + text.size) / 2).pad_end(cell_width))
  }

  line.trim_end()
}

fn animal_at(seats: [Seat], ring: Ring, place: Place) -> Text {
  found = seats.first_where(seat => seat.ring == ring and seat.place == place) else return ""
  found.animal.title
}

fn preview_at(seats: [Seat], ring: Ring, place: Place) -> Text {
  animal_at(seats, ring, place).lower_ascii()
}

fn riders_at(floor: Floor, spot: Spot) -> Text? {
  var marks = ""
  for rank, rider in floor.riders {
    if floor.spots[rank] == spot { marks.add(rider.mark()) }
  }

  if marks.is_empty() { none } else { marks }
}

fn rail_at(floor: Floor, place: Place) -> Text {
  if not carousel.gaps.has(place) { return "======" }
  if riders_at(floor, :in_gap(place)) is some(blocker) { "=[{blocker}]==" } else { "=   ==" }
}
