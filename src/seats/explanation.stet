// Replays a decision seat by seat, to show the comparison behind each. It decides nothing itself.
import json { Json }
import ./contest { Contender }
import ./divisors { Divisors }
import ./figures { Figure }
import ./lots { Decision }

pub data Explanation is Json {
  seats: Int,
  awarded: List<Seat>,
  tie: Tie?,
  last_seat: LastSeat?,  // It's none until every seat is awarded.
}

pub data Seat { number: Int, party: Text, figure: Figure, reason: Reason, runner_up: Rival? }
pub type Reason = highest_figure | unopposed | tied_with_a_seat_for_each | drawing_of_lots

pub data Rival {
  party: Text,
  figure: Figure,
  winner_product: i128,  // The winner's votes times the rival's divisor.
  rival_product: i128,   // The rival's votes times the winner's divisor.
  votes_to_overtake: i128,
}

// The rivals are sorted by the votes that they lacked. So the closest needn't be the runner-up,
// since a party with a smaller divisor gains more from each vote.
pub data LastSeat { party: Text, figure: Figure, rivals: List<Rival> }

// A deciding tie, which waits for as long as it has no drawing.
pub data Tie { seats: Int, parties: List<Text>, drawing_id: Int? }

pub fn explain(decision: Decision) -> Explanation {
  divisors = decision.contest.divisors
  var standings = copy decision.contest.contenders
  var awarded = List<Seat>(), last_seat: LastSeat? = none

  for taken, winner in decision.outcome.winners {
    seats_left = decision.contest.seats - taken
    party = standings[winner].party
    figure = standings[winner].next_figure(divisors)
    rivals = standings
      .filter(contender => contender.party != party)
      .map(contender => compare(figure, contender, divisors))

    awarded.push(Seat {
      number: taken + 1,
      party,
      figure,
      reason: reason_for(rivals, seats_left),
      runner_up: strongest(rivals),
    })

    if seats_left == 1 {
      last_seat = LastSeat { party, figure, rivals: closest_first(rivals) }
    }

    standings[winner].seats += 1
  }

  Explanation {
    seats: decision.contest.seats,
    tie: deciding_tie(decision, awarded),
    awarded,
    last_seat,
  }
}

fn compare(winning: Figure, rival: Contender, divisors: Divisors) -> Rival {
  figure = rival.next_figure(divisors)
  Rival {
    party: rival.party,
    figure,
    winner_product: winning.cross_product(figure),
    rival_product: figure.cross_product(winning),
    votes_to_overtake: figure.votes_to_beat(winning),
  }
}

fn strongest(rivals: [Rival]) -> Rival? {
  rivals[try figures.highest(rivals.map(rival => rival.figure)).first()]
}

fn closest_first(take rivals: List<Rival>) -> List<Rival> {
  rivals.sort_with((a, b) => a.votes_to_overtake < b.votes_to_overtake)
  rivals
}

fn reason_for(rivals: [Rival], seats_left: Int) -> Reason {
  if rivals.is_empty() { return :unopposed }

  equals = rivals.count(rival => rival.rival_product == rival.winner_product)
  if equals == 0 { return :highest_figure }
  if equals < seats_left { :tied_with_a_seat_for_each } else { :drawing_of_lots }
}

fn deciding_tie(decision: Decision, awarded: [Seat]) -> Tie? {
  if decision.outcome.tied.is_empty() { return none }

  Tie {
    seats: decision.seats_left() + awarded.count(seat => seat.reason is :drawing_of_lots),
    parties: decision.outcome.tied.map(at => copy decision.contest.contenders[at].party),
    drawing_id: decision.drawing?.id,
  }
}
