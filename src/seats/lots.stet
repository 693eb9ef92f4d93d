// A deciding tie waits for people to draw lots. The service never draws them itself.
import ./contest { Contender, Contest, Outcome, are_leaders, have_gained, leads }
import ./divisors
import ./figures

// Everyone in a tie, in the order that they were drawn. It has the votes and seats that each had
// then, so it can't settle a different tie that a corrected sheet brings about.
pub data Drawing { id: Int, order: List<Contender> }

pub data Decision { contest: Contest, outcome: Outcome, drawing: Drawing? = none }

pub fn Decision.waits_for_lots(self) -> Bool { not @outcome.tied.is_empty() and @drawing is none }

pub fn Decision.seats_left(self) -> Int { @contest.seats - @outcome.winners.size }

pub fn Decision.seats_won_by(self, party: Str) -> Int {
  claim result == @outcome.winners.count(at => @contest.contenders.get(at)?.party == party)
  claim if every contender in @contest.contenders { contender.party != party } { result == 0 }

  @outcome.winners.count(at => @contest.contenders[at].party == party)
}

// A new drawing's order. It's none unless `parties` names each tied party once, and no other.
pub fn Decision.tied_in_order(self, parties: [Text]) -> List<Contender>? {
  var undrawn = @outcome.tied.map(at => copy @outcome.standings[at])
  var order = List<Contender>()
  for party in parties {
    at = try undrawn.find_where(contender => contender.party == party)
    order.push(undrawn.remove(at))
  }

  if undrawn.is_empty() { order } else { none }
}

// No figure that missed a seat is higher than one that took a seat.
pub spec fn Decision.passes_nobody_over(self) -> Bool {
  @outcome.standings.size == @contest.contenders.size and every at, winner in @outcome.standings {
    if winner.seats > @contest.contenders[at].seats {
      every rival in @outcome.standings {
        not rival.next_figure(@contest.divisors).beats(winner.last_figure(@contest.divisors))
      }
    }
  }
}

// `drawings` are those recorded for this contest, oldest first.
pub fn decide(contest: Contest, drawings: [Drawing]) -> Decision {
  claim result.contest == contest and contest.adds_up(result.outcome)
  claim result.passes_nobody_over()
  claim result.outcome.winners.size <= contest.seats
  claim result.outcome.winners.size == contest.seats
    or result.waits_for_lots()
    or contest.contenders.is_empty()

  // Seats only wait if the highest figure is shared by more parties than there are seats left.
  claim if result.waits_for_lots() {
    are_leaders(result.outcome.tied, result.outcome.standings, contest.divisors)
      and 0 < contest.seats - result.outcome.winners.size < result.outcome.tied.size
  }

  // Nobody loses to an equal figure, except by a recorded drawing.
  claim if result.drawing is some(drawing) {
    drawings.has(drawing)
  } else {
    contest.is_won_outright(result.outcome.standings)
  }

  outcome = contest.share_out()
  if outcome.tied.is_empty() { return Decision { contest, outcome } }

  for drawing in drawings {
    drawn = drawing.arrange_tie(outcome) else continue
    lucky = drawn[..contest.seats - outcome.winners.size]
    spec before = outcome
    var decision = Decision { contest, outcome, drawing }
    decision.outcome.award(lucky)
    proof lots_pass_nobody_over(before.standings, lucky, decision)
    return decision
  }

  Decision { contest, outcome }
}

// Those who are tied, in the order that they were drawn, or none if it was drawn for another tie.
fn Drawing.arrange_tie(self, outcome: Outcome) -> List<Size>? {
  claim if result is some(drawn) { is_permutation(drawn, outcome.tied) }

  var drawn = List<Size>()
  for contender in @order { drawn.push(try outcome.standings.find(contender)) }
  if drawn.sorted() == outcome.tied.sorted() { drawn } else { none }
}

// ## Proofs

spec fn are_among_leaders(winners: [Size], standings: [Contender], contest: Contest) -> Bool {
  every at, contender in standings {
    winners.count(winner => winner == at) <= Int(leads(contender, standings, contest.divisors))
  }
}

proof fn lots_pass_nobody_over(before: [Contender], lucky: [Size], decision: Decision) {
  require decision.contest.is_won_outright(before)
  require are_among_leaders(lucky, before, decision.contest)
  require have_gained(before, lucky, decision.outcome.standings)
  claim decision.passes_nobody_over()

  (after, series) = (decision.outcome.standings, decision.contest.divisors)
  prove every winner in 0..after.size {
    every rival in 0..after.size {
      if after[winner].seats > decision.contest.contenders[winner].seats {
        not after[rival].next_figure(series).beats(after[winner].last_figure(series))
      }
    }
  } by {
    if after[rival].seats > before[rival].seats {
      divisors.divisors_rise(series, after[rival].seats)
    }

    figures.order_is_transitive(
      after[winner].last_figure(series),
      before[rival].next_figure(series),
      after[rival].next_figure(series),
    )
  }
}
