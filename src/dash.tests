import ./carousel { Spot }
import ./layouts { laid_out }

// Each dash as its rider's rank, its seat and its length.
fn Seating.rows(self) -> List<(Size, Size, Int)> {
  @dashes.map(dash => (dash.rank, dash.seat, dash.steps))
}

test "a shorter dash beats an earlier place in the order" {
  seating = settle(laid_out([:on(:outer, 3), :on(:outer, 12)], [(:outer, 1)]))
  expect seating.rows() == [(1, 0, 1)]
  expect seating.left_out == 0
}

test "a tie goes to the rider who is earlier in the order" {
  expect settle(laid_out([:on(:outer, 2), :on(:outer, 12)], [(:outer, 1)])).left_out == 1
  expect settle(laid_out([:on(:outer, 12), :on(:outer, 2)], [(:outer, 1)])).left_out == 1
}

test "a rider who is beaten to one animal runs on to another" {
  spots = [Spot.on(:outer, 1), :on(:outer, 2), :on(:outer, 9)]
  seating = settle(laid_out(spots, [(:outer, 1), (:outer, 5)]))
  expect seating.rows() == [(0, 0, 0), (1, 1, 3)]
  expect seating.left_out == 2
}

test "a rider midway between two animals takes the first in the alphabet" {
  spots = [Spot.on(:outer, 5), :on(:outer, 7), :on(:outer, 3)]
  seating = settle(laid_out(spots, [(:outer, 6), (:outer, 4)]))
  expect seating.rows() == [(0, 0, 1), (2, 1, 1)]
  expect seating.left_out == 1
}

test "only one rider is left out when every gap is blocked" {
  floor = laid_out(
    [:in_gap(3), :in_gap(6), :in_gap(9), :in_gap(12), :on(:inner, 3), :on(:inner, 3)],
    [(:outer, 3), (:outer, 6), (:outer, 9), (:outer, 12), (:outer, 4)],
  )
  seating = settle(floor)
  expect seating.rows() == [(0, 0, 1), (1, 1, 1), (2, 2, 1), (3, 3, 1), (4, 4, 5)]
  expect seating.left_out == 5
}
