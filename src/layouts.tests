// Floors for tests to share.
import ./carousel { Animal, Place, Ring, Seat, Spot }
import ./floor { Floor, Rider }

// Names the riders You, Ada, Bram and so on, and the animals Camel, Horse, Lion and so on.
pub fn laid_out(spots: [Spot], mounts: [(Ring, Place)]) -> Floor {
  seats = List.filled_by(mounts.size, index => {
    Seat { animal: Animal.all[index], ring: mounts[index].0, place: mounts[index].1 }
  })

  Floor.new(Rider.all[..spots.size], spots, seats)
}
