// What everyone can see during a round: the animals, the riders and their order.
import random
import ./carousel { Animal, Move, Place, Ring, Seat, Spot }

pub type Name = Text where 1 <= it.size <= 8 and it.bytes.all(byte => byte.is_letter())

// Someone who plays alone is `you`, and people who share a terminal go by their names.
pub type Rider = you | person(Name) | ada | bram | cleo | dev | esme | finn

pub const computer_riders: List<Rider> = [:ada, :bram, :cleo, :dev, :esme, :finn]

pub fn Rider.is_person(self) -> Bool { self is :you | :person(_) }

pub fn Rider.title(self) -> Text {
  match self {
    :you => "You"
    :person(name) => name
    :ada => "Ada"
    :bram => "Bram"
    :cleo => "Cleo"
    :dev => "Dev"
    :esme => "Esme"
    :finn => "Finn"
  }
}

pub fn Rider.mark(self) -> Text {
  if self is :you { "@" } else { @title().first_bytes(1) }
}

pub const max_riders = 6

// Riders are listed in the order in which they move and win ties. A rider's position in that order
// is their *rank*, which also indexes `spots`.
pub type Floor {
  pub readonly riders: List<Rider>,
  pub readonly spots: List<Spot>,
  pub readonly seats: List<Seat>,
}
  // There's always one animal too few.
  claim @spots.size == @riders.size and @riders.size == @seats.size + 1 and @seats.size >= 1
  claim are_well_placed(@spots)
  claim are_apart(@seats)

// Nobody stands in the rail itself, and a gap holds only one rider.
spec fn are_well_placed(spots: [Spot]) -> Bool {
  every rank, spot in spots {
    if spot is :in_gap(place) {
      place % 3 == 0 and every other in 0..spots.size { other == rank or spots[other] != spot }
    }
  }
}

// The animals are all different, in alphabetical order, and no two share a place on a ring.
spec fn are_apart(seats: [Seat]) -> Bool {
  every later in 0..seats.size {
    every earlier in 0..later {
      Int(seats[earlier].animal) < Int(seats[later].animal)
        and (seats[earlier].ring != seats[later].ring or seats[earlier].place != seats[later].place)
    }
  }
}

pub fn Floor.new(
  take riders: List<Rider>,
  take spots: List<Spot>,
  take seats: List<Seat>,
) -> Floor {
  require spots.size == riders.size, riders.size == seats.size + 1, seats.size >= 1
  proved require are_well_placed(spots), are_apart(seats)

  Floor { riders, spots, seats }
}

// Spreads the riders and the animals over different places, shared evenly between the rings.
pub fn scatter(riders: [Rider], edit rng: random.Rng) -> Floor {
  require 2 <= riders.size <= max_riders
  claim result.riders == riders

  starts = spread(riders.size, edit rng)
  mounts = spread(riders.size - 1, edit rng)
  seats = List.filled_by(mounts.size, index => {
    Seat { animal: Animal.all[index], ring: mounts[index].0, place: mounts[index].1 }
  })

  Floor.new(riders, starts.map(((ring, place)) => Spot.on(ring, place)), seats)
}

fn spread(count: Size, edit rng: random.Rng) -> List<(Ring, Place)> {
  require count <= carousel.places
  claim result.size == count and result.all_distinct(start => start.1)

  chosen = rng.sample(List.filled_by(carousel.places, index => index + 1), count)
  first_ring = rng.below(2)
  List.filled_by(count, index => (Ring.all[(first_ring + index) % 2], Place(chosen[index])))
}

// Between beats the rings turn, and the first rider in the order goes to the back.
pub fn Floor.next_beat(self) -> Floor {
  claim result.riders == @riders[1..] + [@riders[0]] and result.spots == @spots[1..] + [@spots[0]]
  claim result.seats == @seats.map(seat => seat.turned())

  Floor {
    riders: rotated(@riders),
    spots: rotated(@spots),
    seats: @seats.map(seat => seat.turned()),
  }
}

fn rotated<T: Copy>(items: [T]) -> List<T> { items[1..] + [items[0]] }

// Whether several people ride, and so have to keep their hints from each other.
pub fn Floor.is_shared(self) -> Bool {
  claim result == any later in 0..@riders.size {
    any earlier in 0..later { @riders[earlier].is_person() and @riders[later].is_person() }
  }

  @riders.count(rider => rider.is_person()) >= 2
}

pub fn Floor.blocked_gaps(self) -> List<Place> {
  claim every place: Place {
    result.has(place) == (place % 3 == 0 and @spots.has(:in_gap(place)))
  }

  carousel.gaps.filter(gap => @spots.has(:in_gap(gap)))
}

// Where a move would take this rider, or none if it isn't allowed.
pub fn Floor.destination(self, rank: Size, move: Move) -> Spot? {
  require rank < @spots.size

  // A move is allowed unless it goes into or through a gap that someone is in.
  claim every to: Spot {
    (result == to) == (carousel.leads_to(@spots[rank], move, to) and not is_barred(self, rank, to))
  }

  from = @spots[rank]
  if move is :cross | :block and from is :on(_, place) and @spots.has(:in_gap(place)) {
    return none
  }

  from.after(move)
}

spec fn is_barred(floor: Floor, rank: Int, to: Spot) -> Bool {
  match (floor.spots.get(rank), to) {
    (_, :in_gap(_)) => floor.spots.has(to)
    (some(:on(ring, place)), :on(new_ring, _)) => {
      new_ring != ring and floor.spots.has(:in_gap(place))
    }
    else => false
  }
}

pub fn Floor.legal_moves(self, rank: Size) -> List<Move> {
  require rank < @spots.size

  // Nobody can be boxed in.
  claim result.size >= 2
  claim every move: Move { result.has(move) == (@destination(rank, move) is not none) }

  Move.all.filter(move => @destination(rank, move) is not none)
}

pub fn Floor.after(self, rank: Size, move: Move) -> Floor {
  require rank < @spots.size, @destination(rank, move) is not none

  // The rider ends up somewhere else, and nothing else moves.
  claim result.riders == @riders and result.seats == @seats
  claim every other in 0..@spots.size { (result.spots[other] == @spots[other]) == (other != rank) }
  claim result.spots[rank] == @destination(rank, move)

  var next = copy self
  next.spots[rank] = @destination(rank, move) else panic("the move is legal")
  next
}

// Where a rider who has just moved can go on their next turn, if nobody makes a new block. The
// first rider goes to the back, so theirs is the only block that lasts until then.
pub fn Floor.onward_spots(self, rank: Size) -> List<Spot> {
  require rank < @spots.size

  if @spots[rank] is :on(_, place) and @spots[0] == :in_gap(place) {
    return Move.all.filter_map(move => @destination(rank, move))
  }

  @spots[rank].neighbors()
}

// The length of a rider's dash to the seat with this index.
pub fn Floor.steps(self, rank: Size, seat: Size) -> Int {
  require rank < @spots.size, seat < @seats.size
  claim carousel.is_shortest_walk(@spots[rank], @seats[seat], @blocked_gaps(), result)

  proof carousel.dash_is_shortest_walk(@spots[rank], @seats[seat], @blocked_gaps())
  @spots[rank].steps_to(@seats[seat], @blocked_gaps())
}

// The shortest dash that a rider who has just moved can have, if the music stops on this beat.
// Those who have yet to move will have left their gaps by then.
pub fn Floor.fewest_steps(self, rank: Size) -> Int {
  require rank < @spots.size

  blocked = carousel.gaps.filter(gap => @spots[..rank].has(:in_gap(gap)))
  @spots[rank].steps_to_nearest(@seats, blocked)
}
