// Shares out seats by the highest votes-per-divisor figure. A district is one contest, and the
// balancing seats are another, in which each party starts with its district seats.
import json { Json }
import ./divisors { Divisors, SeatsHeld }
import ./figures { Figure, Votes }

pub data Contender is Json { party: Text, votes: Votes, seats: SeatsHeld }

pub data Contest {
  contenders: List<Contender>,
  seats: Size,
  divisors: Divisors,

  // The parties that the threshold doesn't bar. The contenders are those that have votes here.
  open_to: Frozen<List<Text>> = Frozen.of([]),
}

// A contender is known by its position in the contest.
pub data Outcome {
  standings: List<Contender>,  // The contenders, with the seats that they now hold.
  winners: List<Size> = [],    // Who took each seat, in order.
  tied: List<Size> = [],       // Those with equal figures, if too few seats were left for them all.
}

// The figure with which it competes for its next seat.
pub fn Contender.next_figure(self, divisors: Divisors) -> Figure {
  claim result.votes == @votes and result.divisor == divisors.after(@seats)

  Figure { votes: @votes, divisor: divisors.after(@seats) }
}

// The figure that took its latest seat.
pub spec fn Contender.last_figure(self, divisors: Divisors) -> Figure {
  Figure { votes: @votes, divisor: divisors.after(max(@seats - 1, 0)) }
}

pub spec fn are_different_parties(contenders: [Contender]) -> Bool {
  every at, contender in contenders {
    every earlier in 0..at { contenders[earlier].party != contender.party }
  }
}

// Each contender holds the seats that it came with, and those that it won.
pub spec fn Contest.adds_up(self, outcome: Outcome) -> Bool {
  outcome.standings.size == @contenders.size
    and (every winner in outcome.winners { winner < @contenders.size })
    and every at, contender in @contenders {
      outcome.standings[at].party == contender.party
        and outcome.standings[at].votes == contender.votes
        and outcome.standings[at].seats
          == contender.seats + outcome.winners.count(winner => winner == at)
    }
}

// The contenders as they stand once these winners are seated. The seats of a real outcome always
// fit.
pub spec fn Contest.standings_after(self, winners: [Size]) -> [Contender] {
  claim result.size == @contenders.size

  range_list(0, @contenders.size).map(at => Contender {
    ..@contenders[at],
    seats: SeatsHeld.of(@contenders[at].seats + winners.count(winner => winner == at)) else 0,
  })
}

// Every figure that took a seat is higher than every figure that didn't.
pub spec fn Contest.is_won_outright(self, standings: [Contender]) -> Bool {
  standings.size == @contenders.size and every at, winner in standings {
    if winner.seats > @contenders[at].seats {
      every rival in standings {
        winner.last_figure(@divisors).beats(rival.next_figure(@divisors))
      }
    }
  }
}

// Each seat went to a figure that nobody beat at the time.
pub spec fn Contest.is_won_in_turn(self, winners: [Size]) -> Bool {
  every taken, winner in winners { @may_take_next_seat(winners[..taken], winner) }
}

pub spec fn Contest.may_take_next_seat(self, seated: [Size], at: Size) -> Bool {
  standings = @standings_after(seated)
  at < standings.size and leads(standings[at], standings, @divisors)
}

// Awards seats until they're all taken, or a tie would decide who gets the rest.
pub fn Contest.share_out(self) -> Outcome {
  claim @adds_up(result)
  claim @is_won_outright(result.standings)
  claim @is_won_in_turn(result.winners)
  claim result.winners.size <= @seats
  claim if result.tied.is_empty() {
    result.winners.size == @seats or @contenders.is_empty()
  } else {
    result.winners.size < @seats < result.winners.size + result.tied.size
      and are_leaders(result.tied, result.standings, @divisors)
  }

  var outcome = Outcome { standings: @contenders }
  while outcome.winners.size < @seats and not @contenders.is_empty() {
    // Each round seats all of its leaders, so every figure that's left is strictly lower.
    invariant @is_won_outright(outcome.standings)

    leaders = find_leaders(outcome.standings, @divisors)
    if leaders.size > @seats - outcome.winners.size { return Outcome { ..outcome, tied: leaders } }

    spec before = outcome
    outcome.award(leaders)
    proof round_is_won_outright(self, before.standings, leaders, outcome.standings)
    proof round_is_won_in_turn(self, before, leaders, outcome.standings)
  }

  outcome
}

// Lists, once each, just those whose next figure nobody beats.
pub spec fn are_leaders(leaders: [Size], standings: [Contender], divisors: Divisors) -> Bool {
  (every leader in leaders { leader < standings.size }) and every at, contender in standings {
    leaders.count(leader => leader == at) == Int(leads(contender, standings, divisors))
  }
}

pub spec fn leads(contender: Contender, standings: [Contender], divisors: Divisors) -> Bool {
  every rival in standings {
    not rival.next_figure(divisors).beats(contender.next_figure(divisors))
  }
}

fn find_leaders(standings: [Contender], divisors: Divisors) -> List<Size> {
  claim are_leaders(result, standings, divisors)
  claim result.is_empty() == standings.is_empty()

  figures.highest(standings.map(contender => contender.next_figure(divisors)))
}

pub spec fn have_gained(before: [Contender], winners: [Size], after: [Contender]) -> Bool {
  after.size == before.size and every at, contender in before {
    after[at].party == contender.party
      and after[at].votes == contender.votes
      and after[at].seats == contender.seats + winners.count(winner => winner == at)
  }
}

internal fn Outcome.award(edit self, winners: [Size]) {
  claim have_gained(old @standings, winners, @standings)
  claim @winners == old @winners + winners and @tied == old @tied

  for winner in winners { @standings[winner].seats += 1 }

  @winners.extend(winners)
}

// ## Proofs

internal proof fn standings_are_known(contest: Contest, winners: [Size], standings: [Contender]) {
  require have_gained(contest.contenders, winners, standings)
  claim contest.standings_after(winners) == standings
}

proof fn round_is_won_outright(
  contest: Contest,
  before: [Contender],
  leaders: [Size],
  after: [Contender],
) {
  require contest.is_won_outright(before)
  require are_leaders(leaders, before, contest.divisors)
  require have_gained(before, leaders, after)
  claim contest.is_won_outright(after)

  prove every at in 0..after.size {
    every other in 0..after.size {
      if after[at].seats > contest.contenders[at].seats {
        after[at].last_figure(contest.divisors).beats(after[other].next_figure(contest.divisors))
      }
    }
  } by {
    pair_stays_in_order(contest, before, leaders, after, at, other)
  }
}

proof fn pair_stays_in_order(
  contest: Contest,
  before: [Contender],
  leaders: [Size],
  after: [Contender],
  winner: Int,
  rival: Int,
) {
  require contest.is_won_outright(before)
  require are_leaders(leaders, before, contest.divisors)
  require have_gained(before, leaders, after)
  require 0 <= winner < after.size, 0 <= rival < after.size
  claim if after[winner].seats > contest.contenders[winner].seats {
    after[winner].last_figure(contest.divisors).beats(after[rival].next_figure(contest.divisors))
  }

  won = after[winner].last_figure(contest.divisors)
  was = before[rival].next_figure(contest.divisors)
  now = after[rival].next_figure(contest.divisors)
  if after[winner].seats > contest.contenders[winner].seats {
    if leads(before[rival], before, contest.divisors) {
      divisors.divisors_rise(contest.divisors, after[rival].seats)
      prove was.beats(now)
      figures.order_is_transitive(won, was, now)
    } else if leads(before[winner], before, contest.divisors) {
      prove every other in before {
        if other.next_figure(contest.divisors).beats(was) { won.beats(was) }
      } by {
        figures.order_is_transitive(won, other.next_figure(contest.divisors), was)
      }
    }
  }
}

internal spec fn are_among_leaders(
  winners: [Size],
  standings: [Contender],
  contest: Contest,
) -> Bool {
  every at, contender in standings {
    winners.count(winner => winner == at) <= Int(leads(contender, standings, contest.divisors))
  }
}

// Seating some of a round's leaders only lowers their own figures, so the others still lead.
internal proof fn round_is_won_in_turn(
  contest: Contest,
  before: Outcome,
  round: [Size],
  after: [Contender],
) {
  require contest.adds_up(before), contest.is_won_in_turn(before.winners)
  require are_among_leaders(round, before.standings, contest)
  require every winner in round { winner < after.size }
  require have_gained(before.standings, round, after)
  claim contest.is_won_in_turn(before.winners + round)

  prove every place, winner in round {
    contest.may_take_next_seat(before.winners + round[..place], winner)
  } by {
    during = contest.standings_after(before.winners + round[..place])
    prove every at in 0..after.size {
      round[..place].count(each => each == at) <= round.count(each => each == at)
    }

    prove have_gained(before.standings, round[..place], during)
    prove leads(during[winner], before.standings, contest.divisors)
    prove every at, rival in during {
      not rival.next_figure(contest.divisors).beats(during[winner].next_figure(contest.divisors))
    } by {
      if rival.seats > before.standings[at].seats {
        divisors.divisors_rise(contest.divisors, rival.seats)
      }
    }
  }
}
