// Riders and floors for tests to share.
import random
import ./carousel { Animal, Place, Ring, Seat, Spot }
import ./floor { Floor, Rider, scatter }

pub const cast: List<Rider> = [:you, :ada, :bram, :cleo, :dev, :esme]

// These have the longest and shortest names, a computer rider's name, and computer riders'
// initials.
pub const friends: List<Text> = ["Winifred", "Ada", "McKenzie", "Caroline", "Benjamin", "Q"]

// Takes as many riders as there are spots, and names the animals Camel, Horse, Lion and so on.
pub fn laid_out(spots: [Spot], mounts: [(Ring, Place)], riders: [Rider] = cast) -> Floor {
  seats = List.filled_by(mounts.size, index => {
    Seat { animal: Animal.all[index], ring: mounts[index].0, place: mounts[index].1 }
  })

  Floor.new(riders[..spots.size], spots, seats)
}

// Draws a floor whose riders crowd around gap 3, so that blocks and ties often matter. Each of
// `blocks` is a gap, and the chance that someone is put in it.
pub fn crowded(riders: [Rider], edit rng: random.Rng, blocks: [(Place, F64)] = []) -> Floor {
  var spots = List.filled_by(riders.size, _ => Spot.on(Ring.all[rng.below(2)], rng.between(2, 4)))
  for (gap, chance) in blocks {
    if rng.chance(chance) { spots[rng.below(riders.size)] = :in_gap(gap) }
  }

  Floor.new(riders, spots, scatter(riders, edit rng).seats)
}
