// What a party's votes are divided by, for its first seat, its second and so on.
import json { Json }
import ./figures { Divisor }

pub type Term = Int where 1 <= it <= 1_000_000

// Far more than a parliament can have. It keeps every divisor in range.
pub type SeatsHeld = Int where 0 <= it <= 1_000_000_000

type Terms = List<Term>
  where 1 <= it.size <= 1000 and every at in 1..it.size { it[at - 1] < it[at] },
    "must be 1 to 1000 divisors, each larger than the one before"

// The divisors in `first`, and then each `step` more than the last. Only their ratios matter, so
// 1.4, 3, 5, … is 14 and 30, with a step of 20.
pub data Divisors is Json { first: Terms, step: Term }

// The divisor for the next seat of a party that holds this many.
pub fn Divisors.after(self, seats: SeatsHeld) -> Divisor {
  claim if seats < @first.size { result == @first[seats] }
  claim never panics

  last = @first.size - 1
  if seats <= last { @first[seats] } else { @first[last] + (seats - last) * @step }
}

pub proof fn later_divisors_follow_the_step(divisors: Divisors, seats: SeatsHeld) {
  require seats >= divisors.first.size
  claim divisors.after(seats) == divisors.after(seats - 1) + divisors.step
}

// So a party's figure falls with every seat, and it never ties with itself.
pub proof fn divisors_rise(divisors: Divisors, seats: SeatsHeld) {
  require seats >= 1
  claim divisors.after(seats - 1) < divisors.after(seats)
}
