fn figure(votes: Votes, divisor: Divisor) -> Figure { Figure { votes, divisor } }

test "a remainder counts" {
  expect figure(10, 3).beats(figure(3, 1))
  expect not figure(3, 1).beats(figure(10, 3))
}

test "figures that a float can't tell apart still differ" {
  (larger, smaller) = (figure(1_000_000_001, 1_000_000_000), figure(1_000_000_002, 1_000_000_001))
  expect F64(larger.votes) / F64(larger.divisor) == F64(smaller.votes) / F64(smaller.divisor)
  expect highest([smaller, larger]) == [1]
}

test "equal figures are all highest" {
  expect highest([figure(100, 1), figure(99, 1), figure(300, 3)]) == [0, 2]
  expect highest([]).is_empty()
}

test "the steepest divisors can put a margin past 64 bits" {
  expect "{figure(1, 5_000_000_000).votes_to_beat(figure(2_000_000_000, 1))}"
    == "10000000000000000000"
}
