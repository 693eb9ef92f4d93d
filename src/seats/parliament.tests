import ./explanation

fn rules_with(
  balancing_seats: BalancingSeats,
  threshold: BasisPoints = 0,
  scope: ThresholdScope = :balancing_seats,
) -> Rules {
  Rules {
    threshold_basis_points: threshold,
    threshold_applies_to: scope,
    divisors: Divisors { first: [1], step: 2 },
    balancing_seats,
  }
}

fn district(seats: Size, red: Size, blue: Size, green: Size) -> District {
  District { seats, votes: Map.of_pairs([("red", red), ("blue", blue), ("green", green)]) }
}

fn elect(rules: Rules, districts: [District]) -> Parliament {
  Election { rules, parties: ["red", "blue", "green"], districts }.parliament()
}

// Each party's district seats and balancing seats.
fn Parliament.seats(self) -> List<(Int, Int)> {
  @parties.map(party => (party.district_seats, party.balancing_seats))
}

test "a party that sweeps the districts keeps them, and the others are topped up" {
  expect elect(rules_with(3), List.filled(4, district(1, 41, 39, 20))).seats()
    == [(4, 0), (0, 2), (0, 1)]
}

test "exactly the threshold is enough, and a vote less isn't" {
  expect elect(rules_with(19, 500), [district(1, 600, 350, 50)]).seats()[2] == (0, 1)
  expect elect(rules_with(19, 500), [district(1, 601, 350, 49)]).seats()[2] == (0, 0)
}

test "a local party under the threshold wins its district only if the rules let it" {
  districts = [district(1, 600, 350, 0), district(1, 5, 10, 35)]
  expect elect(rules_with(1, 500, :balancing_seats), districts).seats() == [(1, 0), (0, 1), (1, 0)]
  expect elect(rules_with(1, 500, :all_seats), districts).seats() == [(1, 1), (1, 0), (0, 0)]
}

test "balancing waits for a district's lots" {
  tied = district(1, 50, 50, 10)
  expect elect(rules_with(1), [tied]).seats() == [(0, 0), (0, 0), (0, 0)]

  order = ["blue", "red"].map(party => Contender { party, votes: 50, seats: 0 })
  drawn = District { ..tied, drawings: [Drawing { id: 1, order }] }
  expect elect(rules_with(1), [drawn]).seats() == [(0, 1), (1, 0), (0, 0)]
}

test "seats stay empty if nobody can take them" {
  expect elect(rules_with(2), [district(3, 0, 0, 0)]).seats() == [(0, 0), (0, 0), (0, 0)]
  expect elect(rules_with(2), []).seats() == [(0, 0), (0, 0), (0, 0)]
  expect elect(rules_with(2, 10_000), [district(1, 3, 2, 1)]).seats() == [(1, 0), (0, 0), (0, 0)]
}

// Balancing as Nordic election laws word it: share out the whole house by the national vote, set
// aside any party that already has more than that, and share out the rest again. It's none if that
// meets a deciding tie.
fn seats_by_statute(votes: [Int], held: [Int], balancing_seats: Int) -> List<Int>? {
  var totals = copy held
  var sharing = List.filled_by(votes.size, at => at)
  loop {
    house = sharing.sum(at => held[at]) + balancing_seats
    var table =
      sharing.flat_map(at => List.filled_by(house + 1, n => (at, F64(votes[at]) / F64(2 * n + 1))))
    table.sort_by(entry => -entry.1)
    if table[house - 1].1 == table[house].1 { return none }

    shares = List.filled_by(votes.size, at => table[..house].count(entry => entry.0 == at))
    if sharing.all(at => shares[at] >= held[at]) {
      for at in sharing { totals[at] = shares[at] }
      return totals
    }

    sharing.retain(at => shares[at] >= held[at])
  }
}

type SomeVotes = Int where 1 <= it <= 5000
type FewSeats = Int where 1 <= it <= 5

test "balancing gives each party its national share, as far as the district seats allow" (
  polls: [(FewSeats, SomeVotes, SomeVotes, SomeVotes); 4],
  balancing_seats: FewSeats,
) {
  districts = polls.map(((seats, red, blue, green)) => district(seats, red, blue, green))
  parliament = elect(rules_with(balancing_seats), districts)
  held = elect(rules_with(0), districts).parties.map(party => party.seats)
  expect parliament.parties.map(party => party.district_seats) == held

  votes = [polls.sum(poll => poll.1), polls.sum(poll => poll.2), polls.sum(poll => poll.3)]
  if parliament.balancing is not none
      and seats_by_statute(votes, held, balancing_seats) is some(due) {
    expect parliament.parties.map(party => party.seats) == due
  }
}

// This tries each party in a recount, so it doesn't depend on which of them are listed.
test "in every small district, each party's margin is the fewest votes that would gain it a seat" {
  polled = district(each(1..=3), each(0..=4), each(0..=4), each(0..=4))
  decision = elect(rules_with(0), [polled]).districts[0]
  last_seat = explanation.explain(decision).last_seat else {
    expect decision.seats_left() > 0
    return
  }

  recounted = ["red", "blue", "green"]
    .filter(party => party != last_seat.party)
    .map(party => (votes_to_gain_a_seat(polled, party), "{party}"))

  expect last_seat.rivals.map(rival => (Int(rival.votes_to_overtake), copy rival.party))
    == recounted.sorted()
}

fn votes_to_gain_a_seat(take polled: District, party: Str) -> Int {
  held = seats_won(elect(rules_with(0), [polled]).districts, party)
  var added = 0
  while seats_won(elect(rules_with(0), [polled]).districts, party) == held {
    polled.votes.get_or_insert(party, 0) += 1
    added += 1
  }

  added
}
