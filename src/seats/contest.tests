const d_hondt = Divisors { first: [1], step: 1 }
const sainte_lague = Divisors { first: [1], step: 2 }

fn contest_of(votes: [Votes], seats: Size, divisors: Divisors = d_hondt) -> Contest {
  contenders =
    List.filled_by(votes.size, at => Contender { party: "p{at}", votes: votes[at], seats: 0 })
  Contest { contenders, seats, divisors }
}

fn Outcome.seats(self) -> List<Int> { @standings.map(contender => Int(contender.seats)) }

test "the textbook examples" {
  votes: List<Votes> = [100_000, 80_000, 30_000, 20_000]
  expect contest_of(votes, 8).share_out().winners == [0, 1, 0, 1, 0, 2, 1, 0]
  expect contest_of(votes, 8, sainte_lague).share_out().seats() == [3, 3, 1, 1]
}

test "a higher first divisor makes the first seat harder" {
  expect contest_of([100, 40], 2, sainte_lague).share_out().seats() == [1, 1]
  expect contest_of([100, 40], 2, Divisors { first: [14, 30], step: 20 }).share_out().seats()
    == [2, 0]
}

test "a tie decides nothing if there's a seat for each" {
  outcome = contest_of([200, 100], 3).share_out()
  expect outcome.seats() == [2, 1] and outcome.tied.is_empty()
}

test "a tie for the last seats leaves them empty" {
  outcome = contest_of([200, 100, 100, 99], 3).share_out()
  expect outcome.seats() == [1, 0, 0, 0] and outcome.tied == [0, 1, 2]
}

test "with no votes there are no seats, and no tie" {
  expect contest_of([], 3).share_out() == Outcome { standings: [] }
}

type FewVotes = Int where 1 <= it <= 12
type FewSeats = Int where 1 <= it <= 8
type SmallStep = Int where 1 <= it <= 2

// The method as it's done on paper: write out every quotient, and mark the highest.
test "it agrees with a table of all the quotients" (
  votes: [FewVotes; 4],
  seats: FewSeats,
  step: SmallStep,
) {
  scale = 360_360  // Every divisor up to 15 goes into this.
  table = votes.map(each => List.filled_by(seats, n => each * scale / (1 + n * step)))
  ranked = table.flat_map(row => copy row).sorted().reversed()
  best_unseated = ranked[seats]

  outcome =
    contest_of(votes.map(each => Votes(each)), seats, Divisors { first: [1], step }).share_out()
  expect outcome.seats() == table.map(row => row.count(quotient => quotient > best_unseated))
  for at, row in table {
    expect outcome.tied.has(at) == (ranked[seats - 1] == best_unseated and row.has(best_unseated))
  }
}
