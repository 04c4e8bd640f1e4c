// What a move gives away. This is worked out from what everyone can see, so a tell can be a bluff.
import ./carousel { Move }
import ./dash
import ./floor { Floor, Rider }

pub const outlook_beats = 3
const careless_steps = 2  // How much further from a seat than necessary it takes to be noticed.

// A rider has seemed unworried about a beat.
pub data Tell { rider: Rider, beat: Int }

// The beats that a rider seems unworried about, given the other moves that they passed up.
pub fn given_by(floor: Floor, beat: Int, rank: Size, move: Move) -> List<Tell> {
  rider = floor.riders[rank]
  chosen = floor.after(rank, move)
  options = floor.legal_moves(rank).map(option => floor.after(rank, option))
  var tells = List<Tell>()
  if options.any(option => gives_up_a_seat(chosen, option, rank)) {
    tells.push(Tell { rider, beat })
  }

  closest = outlook(chosen, rank)
  others = options.map(option => outlook(option, rank))
  for ahead in 1..outlook_beats {
    if others.any(other => closest[ahead] - other[ahead] >= careless_steps) {
      tells.push(Tell { rider, beat: beat + ahead })
    }
  }

  tells
}

// On the current beat, distance alone says nothing, since a rider who'll get a seat anyway may
// stray.
fn gives_up_a_seat(chosen: Floor, option: Floor, rank: Size) -> Bool {
  chosen.fewest_steps(rank) > option.fewest_steps(rank)
    and dash.settle(chosen).left_out == rank
    and dash.settle(option).left_out != rank
}

// The closest that a rider who has just moved can be to a seat, on this beat and each of the next
// few.
pub fn outlook(floor: Floor, rank: Size) -> List<Int> {
  var closest: List<Int> = [floor.fewest_steps(rank)]
  var seats = copy floor.seats, reach = floor.onward_spots(rank)
  for ahead in 1..outlook_beats {
    seats = seats.map(seat => seat.turned())
    if ahead > 1 { reach = reach.flat_map(spot => spot.neighbors()) }
    closest.push(
      reach.map(spot => spot.steps_to_nearest(seats, [])).min() else panic("there's always a move")
    )
  }

  closest
}
