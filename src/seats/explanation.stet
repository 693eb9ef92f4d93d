// Replays a decision seat by seat, to show the comparison behind each. It decides nothing itself.
import json { Json }
import ./contest { Contender, Contest, have_gained, standings_are_known }
import ./divisors { Divisors }
import ./figures { Figure }
import ./lots { Decision }

pub data Explanation is Json {
  seats: Int,
  awarded: List<Seat>,
  tie: Tie?,
  last_seat: LastSeat?,  // It's none until every seat is awarded.
}

pub data Seat { number: Int, party: Text, figure: Figure, reason: Reason, runner_up: Rival? }
pub type Reason = highest_figure | unopposed | tied_with_a_seat_for_each | drawing_of_lots

pub data Rival {
  party: Text,
  figure: Figure,
  winner_product: i128,  // The winner's votes times the rival's divisor.
  rival_product: i128,   // The rival's votes times the winner's divisor.
  votes_to_overtake: i128,
}

// The rivals are sorted by the votes that they lacked. So the closest needn't be the runner-up, or
// have any votes, since a party with a smaller divisor gains more from each.
pub data LastSeat { party: Text, figure: Figure, rivals: List<Rival> }

// A deciding tie, which waits for as long as it has no drawing.
pub data Tie { seats: Int, parties: List<Text>, drawing_id: Int? }

pub spec fn rivals_of(party: Str, standings: [Contender]) -> [Contender] {
  standings.filter(contender => contender.party != party)
}

pub spec fn parties_without_votes(contest: Contest) -> [Text] {
  contest.open_to.value.filter(party => not contest.contenders.any(each => each.party == party))
}

pub spec fn Rival.shows(self, rival: Contender, winning: Figure, divisors: Divisors) -> Bool {
  @party == rival.party and @figure == rival.next_figure(divisors) and @is_compared_with(winning)
}

pub spec fn Rival.shows_one_without_votes(self, winning: Figure, contest: Contest) -> Bool {
  parties_without_votes(contest).has(@party)
    and @figure.votes == 0
    and @figure.divisor == contest.divisors.first[0]
    and @is_compared_with(winning)
}

// It has both sides of the comparison, and the fewest votes that would reverse it.
pub spec fn Rival.is_compared_with(self, winning: Figure) -> Bool {
  enough = @figure.votes + @votes_to_overtake

  @winner_product == winning.votes * @figure.divisor
    and @rival_product == @figure.votes * winning.divisor
    and @rival_product <= @winner_product
    and (enough - 1) * winning.divisor <= @winner_product < enough * winning.divisor
}

// `standings` are from just before the seat was taken.
pub spec fn Seat.has_the_strongest_rival(self, standings: [Contender], divisors: Divisors) -> Bool {
  rivals = rivals_of(@party, standings)
  runner_up = @runner_up else return rivals.is_empty()

  (any rival in rivals { runner_up.shows(rival, @figure, divisors) })
    and every rival in rivals { not rival.next_figure(divisors).beats(runner_up.figure) }
}

pub spec fn Seat.has_the_true_reason(self, is_drawn: Bool) -> Bool {
  match @reason {
    :drawing_of_lots => is_drawn
    :unopposed => not is_drawn and @runner_up is none
    :highest_figure => not is_drawn and @runner_up is some(rival) and @figure.beats(rival.figure)
    :tied_with_a_seat_for_each =>
      not is_drawn and @runner_up is some(rival) and rival.rival_product == rival.winner_product
  }
}

// It's the seat that was awarded once this many were taken.
pub spec fn Seat.shows(self, decision: Decision, taken: Int) -> Bool {
  opaque

  standings = decision.standings_at(taken)
  at = decision.outcome.winners.get(taken) else return false
  winner = standings.get(at) else return false

  @number == taken + 1
    and @party == winner.party
    and @figure == winner.next_figure(decision.contest.divisors)
    and @has_the_strongest_rival(standings, decision.contest.divisors)
    and @has_the_true_reason(taken >= decision.seats_won_outright())
}

// It has every rival for that seat, once each, from the closest to the farthest.
pub spec fn LastSeat.shows(self, seat: Seat, standings: [Contender], contest: Contest) -> Bool {
  opaque

  rivals = rivals_of(seat.party, standings)
  parties = rivals.map(rival => rival.party) + parties_without_votes(contest)

  @party == seat.party
    and @figure == seat.figure
    and is_permutation(@rivals.map(shown => shown.party), parties)
    and (every shown in @rivals {
      shown.shows_one_without_votes(@figure, contest)
        or any rival in rivals { shown.shows(rival, @figure, contest.divisors) }
    })
    and every at in 1..@rivals.size { @rivals[at - 1].may_come_before(@rivals[at]) }
}

pub spec fn Rival.may_come_before(self, next: Rival) -> Bool {
  @votes_to_overtake <= next.votes_to_overtake
    and if @votes_to_overtake == next.votes_to_overtake { @party <= next.party }
}

pub fn explain(decision: Decision) -> Explanation {
  claim result.seats == decision.contest.seats
  claim result.awarded.size == decision.outcome.winners.size
  claim every taken, seat in result.awarded { seat.shows(decision, taken) }

  spec seats = decision.contest.seats
  claim (result.last_seat is not none) == (1 <= seats <= result.awarded.size)
  claim if result.last_seat is some(last) and result.awarded.get(seats - 1) is some(seat) {
    last.shows(seat, decision.standings_at(seats - 1), decision.contest)
  }

  claim (result.tie is none) == decision.outcome.tied.is_empty()
  claim if result.tie is some(tie) {
    tie.seats == decision.contest.seats - decision.seats_won_outright()
      and tie.drawing_id == decision.drawing?.id
      and tie.parties.size == decision.outcome.tied.size
      and every place, at in decision.outcome.tied {
        decision.contest.contenders.get(at)?.party == tie.parties[place]
      }
  }

  var standings = copy decision.contest.contenders
  var awarded = List<Seat>(), last_seat: LastSeat? = none

  for taken, winner in decision.outcome.winners {
    invariant have_gained(decision.contest.contenders, decision.outcome.winners[..taken], standings)
    invariant awarded.size == taken and every at, seat in awarded { seat.shows(decision, at) }
    invariant (last_seat is not none) == (1 <= seats <= taken)
    invariant if last_seat is some(last) and awarded.get(seats - 1) is some(seat) {
      last.shows(seat, decision.standings_at(seats - 1), decision.contest)
    }

    proof standings_are_known(decision.contest, decision.outcome.winners[..taken], standings)
    prove decision.standings_at(taken) == standings
    seat = explain_seat(decision, taken, standings)
    if seat.number == decision.contest.seats {
      last_seat = explain_last_seat(seat, standings, decision.contest)
    }

    awarded.push(seat)
    standings[winner].seats += 1
  }

  Explanation { seats: decision.contest.seats, tie: deciding_tie(decision), awarded, last_seat }
}

// Nothing calls this. It's here to prove that whatever `decide` returns can be explained.
pub fn explain_fair_decision(decision: Decision) -> Explanation {
  proved require decision.goes_by_the_figures() and decision.stops_at_a_deciding_tie()
  claim never panics

  explain(decision)
}

fn explain_seat(decision: Decision, taken: Size, standings: [Contender]) -> Seat {
  proved require standings == decision.standings_at(taken)
  claim result.shows(decision, taken)

  divisors = decision.contest.divisors
  winner = standings[decision.outcome.winners[taken]]
  figure = winner.next_figure(divisors)
  rivals = compare_all(winner.party, figure, standings, divisors)
  is_drawn = taken >= decision.seats_won_outright()
  seat = Seat {
    number: taken + 1,
    party: winner.party,
    figure,
    reason: reason_for(rivals, is_drawn),
    runner_up: strongest(rivals),
  }

  prove seat.has_the_strongest_rival(standings, divisors)
  prove seat.has_the_true_reason(is_drawn) by {
    if seat.runner_up is some(best) {
      prove every at, rival in rivals {
        rival.shows(rivals_of(winner.party, standings)[at], figure, divisors)
      }

      prove every rival in rivals {
        if figure.beats(best.figure) { figure.beats(rival.figure) }
      } by {
        figures.order_is_transitive(figure, best.figure, rival.figure)
      }
    }
  }

  seat
}

fn explain_last_seat(seat: Seat, standings: [Contender], contest: Contest) -> LastSeat {
  claim result.shows(seat, standings, contest)

  without_votes =
    contest.open_to.value.filter(party => contest.contenders.all(each => each.party != party))
  no_votes = Figure { votes: 0, divisor: contest.divisors.after(0) }
  rivals = compare_all(seat.party, seat.figure, standings, contest.divisors)
    + without_votes.map(party => compare(seat.figure, party, no_votes))
  prove rivals.map(shown => shown.party)
    == rivals_of(seat.party, standings).map(rival => rival.party) + parties_without_votes(contest)
  LastSeat { party: seat.party, figure: seat.figure, rivals: closest_first(rivals) }
}

fn compare_all(
  party: Str,
  winning: Figure,
  standings: [Contender],
  divisors: Divisors,
) -> List<Rival> {
  claim result.size == rivals_of(party, standings).size
    and every at, rival in rivals_of(party, standings) {
      result[at].shows(rival, winning, divisors)
    }

  standings
    .filter(contender => contender.party != party)
    .map(contender => compare(winning, contender.party, contender.next_figure(divisors)))
}

fn compare(winning: Figure, party: Str, figure: Figure) -> Rival {
  claim result.party == party and result.figure == figure and result.is_compared_with(winning)

  Rival {
    party,
    figure,
    winner_product: winning.cross_product(figure),
    rival_product: figure.cross_product(winning),
    votes_to_overtake: figure.votes_to_beat(winning),
  }
}

fn strongest(rivals: [Rival]) -> Rival? {
  claim if result is some(best) {
    rivals.has(best) and every rival in rivals { not rival.figure.beats(best.figure) }
  } else {
    rivals.is_empty()
  }

  rivals[try figures.highest(rivals.map(rival => rival.figure)).first()]
}

fn closest_first(take rivals: List<Rival>) -> List<Rival> {
  rivals.sort_by(rival => (rival.votes_to_overtake, rival.party[..]))
  rivals
}

fn reason_for(rivals: [Rival], is_drawn: Bool) -> Reason {
  if is_drawn { return :drawing_of_lots }
  if rivals.is_empty() { return :unopposed }

  is_tied = rivals.any(rival => rival.rival_product == rival.winner_product)
  if is_tied { :tied_with_a_seat_for_each } else { :highest_figure }
}

fn deciding_tie(decision: Decision) -> Tie? {
  if decision.outcome.tied.is_empty() { return none }

  Tie {
    seats: decision.seats_left() + decision.seats_drawn,
    parties: decision.outcome.tied.map(at => copy decision.contest.contenders[at].party),
    drawing_id: decision.drawing?.id,
  }
}
