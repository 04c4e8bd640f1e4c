// Riders and floors for tests to share.
import ./carousel { Animal, Place, Ring, Seat, Spot }
import ./floor { Floor, Rider }

pub const cast: List<Rider> = [:you, :ada, :bram, :cleo, :dev, :esme]

// These have the longest and shortest names, a computer rider's name, and computer riders'
// initials.
pub const friends: List<Text> = ["Winifred", "Ada", "McKenzie", "Caroline", "Benjamin", "Q"]

// Takes as many riders as there are spots, and names the animals Camel, Horse, Lion and so on.
pub fn laid_out(spots: [Spot], mounts: [(Ring, Place)], riders: [Rider] = cast) -> Floor {
  seats = List.filled_by(mounts.size, index => {
    Seat { animal: Animal.all[index], ring: mounts[index].0, place: mounts[index].1 }
  })

  Floor.new(riders[..spots.size], spots, seats)
}
