// The carousel's shape: two rings of numbered places, and a rail between them with a few gaps.
part shortest_walk

pub const places = 12
pub type Place = Int where 1 <= it <= places
pub const gaps: [Place; 4] = [3, 6, 9, 12]

// The extra steps that it takes to dash through a gap that someone is blocking. A block can't be
// absolute, or blocking every gap could leave an animal empty and two riders out.
pub const squeeze_steps = 3

// Speeds are in places per beat. Both outrun a rider, so nobody can stay beside one animal.
pub table Ring | speed: Int {
  outer        | 2
  inner        | 3
}

pub fn Ring.other(self) -> Ring {
  if self is :outer { :inner } else { :outer }
}

// Where a rider can be.
pub type Spot = on(Ring, Place) | in_gap(Place)

pub const all_spots: List<Spot> = Ring.all.flat_map(
  ring => List.filled_by(places, index => Spot.on(ring, index + 1))
) + gaps.map(gap => Spot.in_gap(gap))

// The word is what a player types. Each begins with a different letter.
pub table Move | word: Str {
  left         | "left"
  right        | "right"
  cross        | "cross"
  block        | "block"
  step_in      | "in"
  step_out     | "out"
}

// An animal, and where its ring has carried it.
pub data Seat { animal: Animal, ring: Ring, place: Place }

pub table Animal | title: Str {
  camel          | "Camel"
  horse          | "Horse"
  lion           | "Lion"
  swan           | "Swan"
  tiger          | "Tiger"
}

fn shifted(place: Place, steps: Int) -> Place { (place - 1 + steps).floor_mod(places) + 1 }

// Where this seat will be on the next beat.
pub fn Seat.turned(self) -> Seat {
  claim result.animal == @animal and result.ring == @ring
  claim is_right_of(result.place, @place, if @ring is :outer { 2 } else { 3 })

  Seat { ..self, place: shifted(@place, @ring.speed) }
}

spec fn is_right_of(to: Place, from: Place, steps: Int) -> Bool {
  to == from + steps or to == from + steps - 12
}

// Where a move leads, or none if the carousel's shape doesn't allow it from here.
pub fn Spot.after(self, move: Move) -> Spot? {
  // No move amounts to standing still.
  claim result != self
  claim every to: Spot { (result == to) == leads_to(self, move, to) }

  match (self, move) {
    (:on(ring, place), :left) => :on(ring, shifted(place, -1))
    (:on(ring, place), :right) => :on(ring, shifted(place, 1))
    (:on(ring, place), :cross) if gaps.has(place) => :on(ring.other(), place)
    (:on(_, place), :block) if gaps.has(place) => :in_gap(place)
    (:in_gap(place), :step_in) => :on(:inner, place)
    (:in_gap(place), :step_out) => :on(:outer, place)
    else => none
  }
}

// The moves, as the game's help describes them.
pub spec fn leads_to(from: Spot, move: Move, to: Spot) -> Bool {
  match (from, to) {
    (:on(ring, place), :on(new_ring, new_place)) => if ring == new_ring {
      (move is :right and is_right_of(new_place, place, 1))
        or (move is :left and is_right_of(place, new_place, 1))
    } else {
      move is :cross and new_place == place and place % 3 == 0
    }
    (:on(_, place), :in_gap(gap)) => move is :block and gap == place and place % 3 == 0
    (:in_gap(gap), :on(:inner, place)) => move is :step_in and place == gap
    (:in_gap(gap), :on(:outer, place)) => move is :step_out and place == gap
    (:in_gap(_), :in_gap(_)) => false
  }
}

// Everywhere that one move can lead, if no gap is blocked.
pub fn Spot.neighbors(self) -> List<Spot> { Move.all.filter_map(move => @after(move)) }

// The steps between two places, the shorter way around.
fn steps_around(from: Place, to: Place) -> Int {
  apart = (from - to).abs()
  min(apart, places - apart)
}

// The length of the shortest dash to a seat, while riders stand in the `blocked` gaps.
pub fn Spot.steps_to(self, seat: Seat, blocked: [Place]) -> Int {
  claim never panics

  match self {
    :in_gap(place) => 1 + steps_around(place, seat.place)
    :on(ring, place) if ring == seat.ring => steps_around(place, seat.place)
    :on(_, place) => {
      routes = gaps.map(gap => {
        crossing = if blocked.has(gap) { 1 + squeeze_steps } else { 1 }
        steps_around(place, gap) + crossing + steps_around(gap, seat.place)
      })

      routes.min() else panic("the rail has gaps")
    }
  }
}

pub fn Spot.steps_to_nearest(self, seats: [Seat], blocked: [Place]) -> Int {
  seats.map(seat => @steps_to(seat, blocked)).min() else panic("there's always an animal")
}
