// Limits each person's signed-in connections, so that one script can't use up the server's.
import ./words { Name }

const max_seats_per_person = 100

pub shared port Seats = State { occupy, release }

pub type State { issued: Int = 0, taken: Map<Name, Set<Int>> = Map() }
  claim every _, numbers in @taken { numbers.size <= 100 }
  claim every _, numbers in @taken {
    every number in numbers { number <= @issued }
  }

// One signed-in connection's place. However it ends, even in a panic, this frees the place.
pub unique type Seat { person: Name, number: Int } cleanup Seats.release(person, number)

pub fn new() -> State { State {} }

spec fn State.count(self, person: Name) -> Int { @taken.get(person)?.size else 0 }

// Returns none if the person has all the seats that they may.
fn State.occupy(edit self, person: Name) -> Seat? {
  claim (result is not none) == ((old self).count(person) < 100)
  claim every other: Name {
    @count(other) == (old self).count(other) + Int(other == person and result is not none)
  }

  edit numbers = @taken.get_or_insert(person, Set())
  if numbers.size >= max_seats_per_person { return none }
  @issued += 1
  numbers.add(@issued)
  Seat { person, number: @issued }
}

// Seats are numbered because a cleanup may run twice.
fn State.release(edit self, person: Name, number: Int) {
  if edit @taken.get(person) is some(numbers) { numbers.swap_remove(number) }
}
