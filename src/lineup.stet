// Who starts a game.
import ./floor { Name, Rider, computer_riders, max_riders }

pub type RiderCount = Int where 2 <= it <= max_riders
const usual_count = 5

// The people as listed, and then the computer riders. The deals go by a rider's position here, and
// never by their name.
pub type Lineup { pub readonly riders: List<Rider> }
  claim 2 <= @riders.size <= max_riders and @riders.all_distinct(rider => rider)

pub table Refusal | message: LogLine {
  bad_name        | "--people takes names of 1 to 8 letters, A to Z, with commas between them"
  named_you       | "--people can't have the name You"
  same_initial    | "--people has two names with the same initial"
  too_few         | "--people needs at least two names"
  too_many        | "--people has more people than there are riders"
}

pub fn Lineup.alone(count: RiderCount? = none) -> Lineup {
  claim result.riders.size == (count else 5) and result.riders.has(:you)

  Lineup { riders: [Rider.you] + computer_riders[..(count else usual_count) - 1] }
}

// `names` has commas between them, as in "Mia,Tom".
pub fn Lineup.named(names: Str, count: RiderCount? = none) -> Lineup {
  var people = List<Rider>()
  for name in names.split(',') {
    invariant people.all_distinct(rider => rider) and every rider in people { rider is :person(_) }

    person = person_called(name)
    if has_mark_of(people, person) { fail Refusal.same_initial }
    people.push(person)
  }

  if people.size < 2 { fail Refusal.too_few }
  if people.size > (count else max_riders) { fail Refusal.too_many }

  // Each person rules out at most one computer rider, so enough are left.
  spare = computer_riders.filter(rider => not has_mark_of(people, rider))
  prove spare.all_distinct(rider => rider) and every rider in spare { rider is not :person(_) }
  total = count else max(usual_count, people.size)
  Lineup { riders: people + spare[..total - people.size] }
}

fn person_called(typed: Str) -> Rider {
  name = Name.of(typed) else fail Refusal.bad_name
  if name.equals_no_case_ascii("You") { fail Refusal.named_you }
  :person(name[..1].upper_ascii() + name[1..])
}

fn has_mark_of(riders: [Rider], other: Rider) -> Bool {
  riders.any(rider => rider.mark() == other.mark())
}

pub fn Lineup.people(self) -> List<Rider> { @riders.filter(rider => rider.is_person()) }

pub fn Lineup.is_alone(self) -> Bool { @riders.has(:you) }
