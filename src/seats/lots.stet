// A deciding tie waits for people to draw lots. The service never draws them itself.
import ./contest {
  Contender, Contest, Outcome, are_among_leaders, round_is_won_in_turn, are_different_parties,
  are_leaders, have_gained, leads, standings_are_known,
}
import ./divisors { Divisors }
import ./figures

// Everyone in a tie, in the order that they were drawn. It has the votes and seats that each had
// then, so it can't settle a different tie that a corrected sheet brings about.
pub data Drawing { id: Int, order: List<Contender> }

pub data Decision {
  contest: Contest,
  outcome: Outcome,
  drawing: Drawing? = none,
  seats_drawn: Size = 0,  // How many of the last winners owe their seats to the drawing.
}

pub fn Decision.waits_for_lots(self) -> Bool { not @outcome.tied.is_empty() and @drawing is none }

pub fn Decision.seats_left(self) -> Int { @contest.seats - @outcome.winners.size }

pub fn Decision.seats_won_outright(self) -> Int { @outcome.winners.size - @seats_drawn }

pub spec fn Decision.seats_of(self, party: Str) -> Int {
  @outcome.winners.count(at => @contest.contenders.get(at)?.party == party)
}

pub fn Decision.seats_won_by(self, party: Str) -> Int {
  claim result == @seats_of(party)
  claim if every contender in @contest.contenders { contender.party != party } { result == 0 }

  @outcome.winners.count(at => @contest.contenders[at].party == party)
}

pub spec fn Decision.tied_contenders(self) -> [Contender] {
  @outcome.tied.filter_map(at => @outcome.standings.get(at))
}

// A new drawing's order. It's none unless `parties` names each tied party once, and no other.
pub fn Decision.tied_in_order(self, parties: [Text]) -> List<Contender>? {
  claim if result is some(order) {
    is_permutation(order, @tied_contenders()) and order.map(drawn => drawn.party) == parties
  }

  claim if is_permutation(parties, @tied_contenders().map(tied => tied.party)) {
    result is not none
  }

  var undrawn = @outcome.tied.map(at => copy @outcome.standings[at])
  spec tied = undrawn
  prove tied == @tied_contenders()
  var order = List<Contender>()
  for place, party in parties {
    invariant is_permutation(order + undrawn, tied)
    invariant order.map(drawn => drawn.party) == parties[..place]
    invariant if is_permutation(parties, tied.map(each => each.party)) {
      is_permutation(parties[place..], undrawn.map(each => each.party))
    }

    at = try undrawn.find_where(contender => contender.party == party)
    order.push(undrawn.remove(at))
  }

  if undrawn.is_empty() { order } else { none }
}

// No figure that missed a seat is higher than one that took a seat.
pub spec fn Decision.passes_nobody_over(self) -> Bool {
  @outcome.standings.size == @contest.contenders.size and every at, winner in @outcome.standings {
    if winner.seats > @contest.contenders[at].seats {
      every rival in @outcome.standings {
        not rival.next_figure(@contest.divisors).beats(winner.last_figure(@contest.divisors))
      }
    }
  }
}

// The contenders as they stood when this many seats had been taken.
pub spec fn Decision.standings_at(self, taken: Int) -> [Contender] {
  @contest.standings_after(@outcome.winners[..taken.clamp(0, @outcome.winners.size)])
}

pub spec fn Decision.standings_before_lots(self) -> [Contender] {
  @standings_at(@seats_won_outright())
}

// It names, once each, just those who share the highest figure, with these very votes and seats.
pub spec fn Drawing.is_for(self, standings: [Contender], series: Divisors) -> Bool {
  (every drawn in @order { standings.has(drawn) }) and every contender in standings {
    @order.count(drawn => drawn == contender) == Int(leads(contender, standings, series))
  }
}

// Seats are won outright until more parties share the highest figure than there are seats left.
pub spec fn Decision.stops_at_a_deciding_tie(self) -> Bool {
  @seats_won_outright() >= 0
    and @contest.is_won_outright(@standings_before_lots())
    and if not @outcome.tied.is_empty() {
      are_leaders(@outcome.tied, @standings_before_lots(), @contest.divisors)
        and 0 < @contest.seats - @seats_won_outright() < @outcome.tied.size
    }
}

// Every other seat goes by a drawing that was recorded for that tie, to the first who were drawn.
pub spec fn Decision.follows_the_order_drawn(self, drawings: [Drawing]) -> Bool {
  drawing = @drawing else return @seats_drawn == 0
  standings = @standings_before_lots()

  drawings.has(drawing)
    and drawing.is_for(standings, @contest.divisors)
    and 0 < @seats_drawn < drawing.order.size == @outcome.tied.size
    and @seats_drawn <= @outcome.winners.size
    and every place in 0..@seats_drawn {
      standings.get(@outcome.winners[@seats_won_outright() + place]) == drawing.order[place]
    }
}

// So a tie that has been drawn never waits, and drawing it again would change nothing.
pub spec fn Decision.takes_the_first_drawing(self, drawings: [Drawing]) -> Bool {
  if not @outcome.tied.is_empty() {
    @drawing == drawings.first_where(
      drawing => drawing.is_for(@standings_before_lots(), @contest.divisors)
    )
  }
}

pub spec fn Decision.goes_by_the_figures(self) -> Bool {
  @contest.adds_up(@outcome) and @passes_nobody_over() and @contest.is_won_in_turn(@outcome.winners)
}

// Seats only wait if the highest figure is shared by more parties than there are seats left.
pub spec fn Decision.fills_its_seats(self) -> Bool {
  @outcome.winners.size <= @contest.seats
    and if @waits_for_lots() {
      are_leaders(@outcome.tied, @outcome.standings, @contest.divisors)
        and 0 < @contest.seats - @outcome.winners.size < @outcome.tied.size
    } else {
      @outcome.winners.size == @contest.seats or @contest.contenders.is_empty()
    }
}

// Nobody loses to an equal figure, except by a recorded drawing.
pub spec fn Decision.leaves_ties_to_lots(self, drawings: [Drawing]) -> Bool {
  (@drawing is not none or @contest.is_won_outright(@outcome.standings))
    and @stops_at_a_deciding_tie()
    and @follows_the_order_drawn(drawings)
    and if are_different_parties(@contest.contenders) { @takes_the_first_drawing(drawings) }
}

// Rules 3 and 4 of NOTES.md.
pub spec fn Decision.keeps_the_rules(self, drawings: [Drawing]) -> Bool {
  opaque

  @goes_by_the_figures() and @fills_its_seats() and @leaves_ties_to_lots(drawings)
}

// `drawings` are those recorded for this contest, oldest first.
pub fn decide(contest: Contest, drawings: [Drawing]) -> Decision {
  claim result.contest == contest and result.keeps_the_rules(drawings)

  // No drawing changes a seat that's won outright, or who is tied.
  claim result.standings_before_lots() == contest.share_out().standings
    and result.outcome.tied == contest.share_out().tied

  outcome = contest.share_out()
  proof standings_are_known(contest, outcome.winners, outcome.standings)
  if outcome.tied.is_empty() { return Decision { contest, outcome } }

  for at, drawing in drawings {
    invariant if are_different_parties(outcome.standings) {
      every earlier in drawings[..at] { not earlier.is_for(outcome.standings, contest.divisors) }
    }

    drawn = drawing.arrange_tie(outcome) else continue
    lucky = drawn[..contest.seats - outcome.winners.size]
    spec before = outcome
    proof arranged_drawing_is_for_the_tie(drawing, drawn, outcome, contest.divisors)
    var decision = Decision { contest, outcome, drawing, seats_drawn: lucky.size }
    decision.outcome.award(lucky)
    prove decision.outcome.winners[..decision.seats_won_outright()] == before.winners
    prove decision.standings_before_lots() == before.standings
    proof lots_pass_nobody_over(before.standings, lucky, decision)
    proof round_is_won_in_turn(contest, before, lucky, decision.outcome.standings)
    return decision
  }

  Decision { contest, outcome }
}

// An order that `tied_in_order` accepts ends the wait, once it's recorded.
pub proof fn a_new_drawing_settles_its_tie(contest: Contest, drawings: [Drawing], parties: [Text]) {
  require are_different_parties(contest.contenders), not drawings.is_empty()

  spec earlier = drawings[..drawings.size - 1]
  spec new = drawings[drawings.size - 1]
  claim if decide(contest, earlier) returns waiting
      and waiting.waits_for_lots()
      and waiting.tied_in_order(parties) returns some(order)
      and order == new.order
      and decide(contest, drawings) returns settled {
    settled.drawing == new
  }

  if decide(contest, earlier) returns waiting
      and waiting.waits_for_lots()
      and waiting.tied_in_order(parties) returns some(order)
      and order == new.order {
    any_order_is_for_the_tie(new, waiting.tied_contenders(), waiting.outcome, contest.divisors)
    prove waiting.standings_before_lots() == waiting.outcome.standings
  }
}

// Those who are tied, in the order that they were drawn, or none if it was drawn for another tie.
fn Drawing.arrange_tie(self, outcome: Outcome) -> List<Size>? {
  claim if result is some(drawn) {
    is_permutation(drawn, outcome.tied) and are_positions_of(drawn, @order, outcome.standings)
  }

  claim every series: Divisors {
    if are_different_parties(outcome.standings)
        and are_leaders(outcome.tied, outcome.standings, series)
        and @is_for(outcome.standings, series) {
      result is not none
    }
  }

  var drawn = List<Size>()
  for contender in @order { drawn.push(try outcome.standings.find(contender)) }

  prove every series: Divisors {
    if are_different_parties(outcome.standings)
        and are_leaders(outcome.tied, outcome.standings, series)
        and @is_for(outcome.standings, series) {
      is_permutation(drawn, outcome.tied)
    }
  } by {
    drawing_for_the_tie_is_arranged(self, drawn, outcome, series)
  }

  if drawn.sorted() == outcome.tied.sorted() { drawn } else { none }
}

// ## Proofs

spec fn are_positions_of(positions: [Size], order: [Contender], standings: [Contender]) -> Bool {
  positions.size == order.size
    and every place, contender in order { standings.find(contender) == positions[place] }
}

proof fn positions_count_alike(
  positions: [Size],
  order: [Contender],
  standings: [Contender],
  contender: Contender,
  first: Int,
) {
  require are_positions_of(positions, order, standings)
  require standings.find(contender) is some(at) and at == first
  claim order.count(drawn => drawn == contender) == positions.count(at => at == first)

  if not order.is_empty() {
    last = order.size - 1
    positions_count_alike(positions[..last], order[..last], standings, contender, first)
  }
}

proof fn arranged_drawing_is_for_the_tie(
  drawing: Drawing,
  drawn: [Size],
  outcome: Outcome,
  series: Divisors,
) {
  require are_leaders(outcome.tied, outcome.standings, series)
  require is_permutation(drawn, outcome.tied)
  require are_positions_of(drawn, drawing.order, outcome.standings)
  claim drawing.is_for(outcome.standings, series)

  prove every contender in outcome.standings {
    drawing.order.count(each => each == contender)
      == Int(leads(contender, outcome.standings, series))
  } by {
    if outcome.standings.find(contender) is some(first) {
      positions_count_alike(drawn, drawing.order, outcome.standings, contender, first)
    }
  }
}

proof fn drawing_for_the_tie_is_arranged(
  drawing: Drawing,
  drawn: [Size],
  outcome: Outcome,
  series: Divisors,
) {
  require are_different_parties(outcome.standings)
  require are_leaders(outcome.tied, outcome.standings, series)
  require are_positions_of(drawn, drawing.order, outcome.standings)
  require drawing.is_for(outcome.standings, series)
  claim is_permutation(drawn, outcome.tied)

  prove every at, contender in outcome.standings {
    drawn.count_of(at) == outcome.tied.count_of(at)
  } by {
    positions_count_alike(drawn, drawing.order, outcome.standings, contender, at)
  }
}

proof fn any_order_is_for_the_tie(
  drawing: Drawing,
  tied: [Contender],
  outcome: Outcome,
  series: Divisors,
) {
  require are_different_parties(outcome.standings)
  require are_leaders(outcome.tied, outcome.standings, series)
  require tied.size == outcome.tied.size
    and every place, at in outcome.tied { tied[place] == outcome.standings[at] }
  require is_permutation(drawing.order, tied)
  claim drawing.is_for(outcome.standings, series)

  prove every at, contender in outcome.standings {
    drawing.order.count(each => each == contender) == outcome.tied.count(each => each == at)
  }
}

proof fn lots_pass_nobody_over(before: [Contender], lucky: [Size], decision: Decision) {
  require decision.contest.is_won_outright(before)
  require are_among_leaders(lucky, before, decision.contest)
  require have_gained(before, lucky, decision.outcome.standings)
  claim decision.passes_nobody_over()

  (after, series) = (decision.outcome.standings, decision.contest.divisors)
  prove every winner in 0..after.size {
    every rival in 0..after.size {
      if after[winner].seats > decision.contest.contenders[winner].seats {
        not after[rival].next_figure(series).beats(after[winner].last_figure(series))
      }
    }
  } by {
    if after[rival].seats > before[rival].seats {
      divisors.divisors_rise(series, after[rival].seats)
    }

    figures.order_is_transitive(
      after[winner].last_figure(series),
      before[rival].next_figure(series),
      after[rival].next_figure(series),
    )
  }
}
