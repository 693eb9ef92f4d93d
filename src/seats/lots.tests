import ./divisors { Divisors }

fn contender(party: Str, votes: figures.Votes, seats: divisors.SeatsHeld = 0) -> Contender {
  Contender { party, votes, seats }
}

// Once red has a seat, all three have a figure of 100.
fn three_way(seats: Size) -> Contest {
  Contest {
    contenders: [contender("red", 200), contender("blue", 100), contender("green", 100)],
    seats,
    divisors: Divisors { first: [1], step: 1 },
  }
}

const red = contender("red", 200, 1)
const blue = contender("blue", 100)
const green = contender("green", 100)

test "a deciding tie waits" {
  decision = decide(three_way(3), [])
  expect decision.waits_for_lots() and decision.seats_left() == 2
}

test "the seats go to the first who were drawn" {
  decision = decide(three_way(3), [Drawing { id: 1, order: [green, red, blue] }])
  expect decision.outcome.winners == [0, 2, 0] and not decision.waits_for_lots()
}

test "a drawing for another tie settles nothing" {
  others: List<List<Contender>> = [
    [green, red],
    [green, red, red],
    [green, red, blue, blue],
    [green, red, contender("blue", 99)],
    [green, contender("red", 200, 0), blue],
  ]
  expect decide(three_way(3), others.map(order => Drawing { id: 1, order })).waits_for_lots()
}

test "the first drawing for a tie stands" {
  first = Drawing { id: 1, order: [blue, red, green] }
  expect decide(three_way(2), [first, Drawing { id: 2, order: [red, blue, green] }]).drawing
    == first
}

test "a drawing isn't used if there's a seat for each" {
  expect decide(three_way(4), [Drawing { id: 1, order: [green, red, blue] }]).drawing is none
}
