// A slow model of a dash for tests to share. It takes only types from the code that it checks.
import ./carousel { Place, Spot }

// The length of the dash to each spot on a ring, found by spreading out one step at a time.
pub fn walked(start: Spot, blocked: [Place]) -> Map<Spot, Int> {
  var arrivals: List<(Int, Spot)> = [(0, start)], lengths = Map<Spot, Int>()
  while not arrivals.is_empty() {
    arrivals.sort_by(arrival => arrival.0)
    (steps, spot) = arrivals.remove(0)
    if lengths.has(spot) { continue }
    lengths[spot] = steps
    match spot {
      :in_gap(at) => arrivals += [(steps + 1, :on(:outer, at)), (steps + 1, :on(:inner, at))]
      :on(ring, at) => {
        arrivals.push((steps + 1, :on(ring, if at == 12 { 1 } else { at + 1 })))
        arrivals.push((steps + 1, :on(ring, if at == 1 { 12 } else { at - 1 })))
        crossing = if blocked.has(at) { 4 } else { 1 }
        if at % 3 == 0 {
          arrivals.push((steps + crossing, :on(if ring is :outer { :inner } else { :outer }, at)))
        }
      }
    }
  }

  lengths
}
