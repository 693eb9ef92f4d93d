import ./contest { Contest }
import ./lots { Drawing }

// The parties are p0, p1 and so on.
fn d_hondt(votes: [Int], seats: Size) -> Contest {
  contenders =
    List.filled_by(votes.size, at => Contender { party: "p{at}", votes: votes[at], seats: 0 })
  Contest { contenders, seats, divisors: Divisors { first: [1], step: 1 } }
}

fn Explanation.reasons(self) -> List<Reason> { @awarded.map(seat => seat.reason) }

test "a seat shows both sides of its comparison" {
  expect explain(lots.decide(d_hondt([100, 80, 30], 3), [])).awarded[1] == Seat {
    number: 2,
    party: "p1",
    figure: Figure { votes: 80, divisor: 1 },
    reason: :highest_figure,
    runner_up: Rival {
      party: "p0",
      figure: Figure { votes: 100, divisor: 2 },
      winner_product: 160,
      rival_product: 100,
      votes_to_overtake: 61,
    },
  }
}

test "the closest to the last seat needn't be its runner-up" {
  explanation = explain(lots.decide(d_hondt([270, 100, 85], 3), []))
  expect explanation.awarded[2].runner_up?.party == "p0"
  expect explanation.last_seat is some(last)
    and last.rivals.map(rival => "{rival.party} {rival.votes_to_overtake}") == ["p2 16", "p0 31"]
}

test "a party alone is unopposed" {
  expect explain(lots.decide(d_hondt([5], 2), [])).reasons() == [:unopposed, :unopposed]
}

test "a tie is shown before its drawing, and after" {
  contest = d_hondt([10, 10], 3)
  waiting = explain(lots.decide(contest, []))
  expect waiting.tie == Tie { seats: 1, parties: ["p0", "p1"], drawing_id: none }
  expect waiting.last_seat is none

  order = ["p1", "p0"].map(party => Contender { party, votes: 10, seats: 1 })
  drawn = explain(lots.decide(contest, [Drawing { id: 7, order }]))
  expect drawn.tie == Tie { seats: 1, parties: ["p0", "p1"], drawing_id: 7 }
  expect drawn.reasons() == [:tied_with_a_seat_for_each, :highest_figure, :drawing_of_lots]
  expect drawn.last_seat is some(last)
    and last.party == "p1"
    and last.rivals[0].votes_to_overtake == 1
}

type SomeVotes = Int where 1 <= it <= 300
type FewSeats = Int where 1 <= it <= 9

test "the votes that a rival lacked would gain it a seat, and one fewer wouldn't" (
  polled: [SomeVotes; 4],
  seats: FewSeats,
) {
  contest = d_hondt(polled.map(votes => Int(votes)), seats)
  decision = lots.decide(contest, [])
  last_seat = explain(decision).last_seat else {
    expect decision.waits_for_lots()
    return
  }

  expect last_seat.rivals.size == 3
  for rival in last_seat.rivals {
    lacked = Int(rival.votes_to_overtake)
    held = decision.seats_won_by(rival.party)
    expect seats_with_more_votes(contest, rival.party, lacked) == held + 1
    expect seats_with_more_votes(contest, rival.party, lacked - 1) == held
  }
}

type SmallTerm = Int where 1 <= it <= 30

test "a margin is just as true with other divisors, and with district seats already held" (
  parties: [(SomeVotes, FewSeats); 3],
  seats: FewSeats,
  first: SmallTerm,
  step: SmallTerm,
) {
  contenders = List.filled_by(3, at => Contender {
    party: "p{at}",
    votes: parties[at].0,
    seats: parties[at].1 - 1,
  })

  contest = Contest { contenders, seats, divisors: Divisors { first: [first], step } }
  decision = lots.decide(contest, [])
  last_seat = explain(decision).last_seat else {
    expect decision.waits_for_lots()
    return
  }

  for rival in last_seat.rivals {
    lacked = Int(rival.votes_to_overtake)
    won = decision.seats_won_by(rival.party)

    // Where the divisors are close together, one vote can be worth several seats.
    expect seats_with_more_votes(contest, rival.party, lacked) > won
    expect seats_with_more_votes(contest, rival.party, lacked - 1) == won
  }
}

fn seats_with_more_votes(take contest: Contest, party: Str, votes: Int) -> Int {
  for edit contender in contest.contenders {
    if contender.party == party { contender.votes += votes }
  }

  lots.decide(contest, []).seats_won_by(party)
}

// With so few votes, most contests have equal figures. Any lots favor the last party.
test "in every small contest, a seat is put down to lots just if an equal figure missed out" {
  seats = each(1..=7)
  decision = decide_with_lots(d_hondt([each(1..=4), each(1..=4), each(1..=6)], seats))
  missed =
    decision.outcome.standings.map(party => Figure { votes: party.votes, divisor: party.seats + 1 })
  explanation = explain(decision)
  expect explanation.awarded.size == seats
  for seat in explanation.awarded {
    expect (seat.reason is :drawing_of_lots) == missed.any(figure => not seat.figure.beats(figure))
  }

  expect explanation.reasons().count(reason => reason is :drawing_of_lots)
    == (explanation.tie?.seats else 0)
}

fn decide_with_lots(contest: Contest) -> Decision {
  outcome = contest.share_out()
  order = outcome.tied.reversed().map(at => copy outcome.standings[at])
  lots.decide(contest, [Drawing { id: 1, order }])
}
