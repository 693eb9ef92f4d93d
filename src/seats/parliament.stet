// From the districts' votes to a parliament: the threshold, the district seats, and then balancing.
import json { Json }
import ./contest { Contender, Contest, are_different_parties }
import ./divisors { Divisors }
import ./lots { Decision, Drawing }

// Hundredths of a percent, so 5% is 500.
pub type BasisPoints = Int where 0 <= it <= 10_000

pub type ThresholdScope = balancing_seats | all_seats
pub type BalancingSeats = Int where 0 <= it <= 1000

pub data Rules is Json {
  threshold_basis_points: BasisPoints,
  threshold_applies_to: ThresholdScope,
  divisors: Divisors,
  balancing_seats: BalancingSeats,
}

// A party that isn't in `votes` has none.
pub data District { seats: Size, votes: Map<Text, Size>, drawings: List<Drawing> = [] }

pub data Election {
  rules: Rules,
  parties: List<Text>,
  districts: List<District>,
  balancing_drawings: List<Drawing> = [],
}

pub data PartyResult is Json {
  party: Text,
  votes: Int,
  meets_threshold: Bool,
  district_seats: Int = 0,
  balancing_seats: Int = 0,
  seats: Int = 0,
}

pub data Parliament {
  parties: List<PartyResult>,
  districts: List<Decision>,  // In the election's order.
  balancing: Decision?,       // It depends on every district, so it's none while one is tied.
}

// The claims count the votes for themselves, so that they don't share a slip with the code.
pub spec fn District.polled_by(self, party: Str) -> Int { @votes.get(party) else 0 }

pub spec fn Election.polled_by(self, party: Str) -> Int {
  @districts.sum(district => district.polled_by(party))
}

pub spec fn Election.meets_threshold(self, party: Str) -> Bool {
  @polled_by(party) * 10_000
    >= @parties.sum(each => @polled_by(each)) * @rules.threshold_basis_points
}

// They're just the parties that may stand in a contest, given whether the threshold guards it.
pub spec fn Election.are_unbarred(self, parties: [Text], is_guarded: Bool) -> Bool {
  opaque

  parties == @parties.filter(party => not is_guarded or @meets_threshold(party))
}

pub spec fn has_no_repeats(parties: [Text]) -> Bool {
  every at, party in parties {
    every earlier in 0..at { parties[earlier] != party }
  }
}

// It's for the district's seats, among just those who may stand there, with the votes that they
// had.
pub spec fn Election.is_district_contest(self, district: District, contest: Contest) -> Bool {
  contest.seats == district.seats
    and contest.divisors == @rules.divisors
    and (if has_no_repeats(@parties) { are_different_parties(contest.contenders) })
    and contest.contenders.map(contender => contender.party) == @parties.filter(party => {
      district.polled_by(party) > 0
        and (@rules.threshold_applies_to is :balancing_seats or @meets_threshold(party))
    })
    and @are_unbarred(contest.open_to.value, is_guarded: @rules.threshold_applies_to is :all_seats)
    and every contender in contest.contenders {
      contender.votes == district.polled_by(contender.party) and contender.seats == 0
    }
}

// Each party comes to it with its national vote, and the seats that it won in these districts.
pub spec fn Election.is_balancing_contest(self, districts: [Decision], contest: Contest) -> Bool {
  contest.seats == @rules.balancing_seats
    and contest.divisors == @rules.divisors
    and (if has_no_repeats(@parties) { are_different_parties(contest.contenders) })
    and contest.contenders.map(contender => contender.party)
      == @parties.filter(party => @polled_by(party) > 0 and @meets_threshold(party))
    and @are_unbarred(contest.open_to.value, is_guarded: true)
    and every contender in contest.contenders {
      contender.votes == @polled_by(contender.party)
        and contender.seats == districts.sum(district => district.seats_of(contender.party))
    }
}

pub fn Election.parliament(self) -> Parliament {
  claim result.districts.size == @districts.size and every at, district in @districts {
    @is_district_contest(district, result.districts[at].contest)
      and result.districts[at].keeps_the_rules(district.drawings)
  }

  claim if result.balancing is some(balancing) {
    @is_balancing_contest(result.districts, balancing.contest)
      and balancing.keeps_the_rules(@balancing_drawings)
  }

  // Balancing never removes a district seat.
  claim every party in result.parties {
    party.district_seats == result.districts.sum(district => district.seats_of(party.party))
      and party.balancing_seats
        == (if result.balancing is some(balancing) { balancing.seats_of(party.party) } else { 0 })
      and party.balancing_seats >= 0
      and party.seats == party.district_seats + party.balancing_seats
  }

  claim every party in result.parties {
    party.votes == @polled_by(party.party)
      and party.meets_threshold == @meets_threshold(party.party)
  }

  claim every party in result.parties {
    if not party.meets_threshold {
      party.balancing_seats == 0
        and if @rules.threshold_applies_to is :all_seats { party.seats == 0 }
    }
  }

  // The house is never larger than it's meant to be.
  claim if has_no_repeats(@parties) {
    result.parties.sum(party => party.seats)
      <= @districts.sum(district => district.seats) + @rules.balancing_seats
  }

  claim result.parties.map(party => party.party) == @parties
  claim (result.balancing is none) == result.districts.any(district => district.waits_for_lots())

  polled = @polled()
  open_to = @unbarred(polled, is_guarded: @rules.threshold_applies_to is :all_seats)
  districts = @districts.map(
    district => lots.decide(@district_contest(district, polled, open_to), district.drawings)
  )
  prove every party in polled {
    if not party.meets_threshold and @rules.threshold_applies_to is :all_seats {
      districts.sum(district => district.seats_of(party.party)) == 0
    }
  } by {
    prove every other in polled {
      if other.party == party.party { other.meets_threshold == party.meets_threshold }
    }

    absent_party_wins_nothing(districts, party.party)
  }

  seated =
    polled.map(party => PartyResult { ..party, district_seats: seats_won(districts, party.party) })

  balancing = if districts.any(district => district.waits_for_lots()) {
    none
  } else {
    some(lots.decide(@balancing_contest(seated), @balancing_drawings))
  }

  parties = seated.map(party => party.after_balancing(balancing))
  prove if has_no_repeats(@parties) {
    parties.sum(party => party.district_seats) <= @districts.sum(district => district.seats)
  } by {
    district_seats_are_held_once(districts, @parties)
    prove parties.sum(party => party.district_seats)
      == @parties.sum(party => districts.sum(district => district.seats_of(party)))
    prove districts.sum(district => district.outcome.winners.size)
      <= @districts.sum(district => district.seats)
  }

  prove if has_no_repeats(@parties) {
    parties.sum(party => party.balancing_seats) <= @rules.balancing_seats
  } by {
    if balancing is some(decision) {
      seats_are_held_once(decision, decision.outcome.winners, @parties)
      prove parties.sum(party => party.balancing_seats)
        == @parties.sum(party => decision.seats_of(party))
    }
  }

  Parliament { parties, districts, balancing }
}

fn District.votes_for(self, party: Str) -> Size { @votes.get(party) else 0 }

fn Election.votes_for(self, party: Str) -> Int {
  claim result == @polled_by(party)

  @districts.sum(district => district.votes_for(party))
}

pub fn Election.valid_votes(self) -> Int {
  claim result == @parties.sum(party => @polled_by(party))

  @parties.sum(party => @votes_for(party))
}

// Each party's national result, before any seat is awarded.
fn Election.polled(self) -> List<PartyResult> {
  claim @are_polls(result)

  valid_votes = @valid_votes()
  @parties.map(party => {
    votes = @votes_for(party)
    PartyResult { party, votes, meets_threshold: @rules.is_threshold_met(votes, valid_votes) }
  })
}

fn Rules.is_threshold_met(self, votes: Int, valid_votes: Int) -> Bool {
  i128(votes) * 10_000 >= i128(valid_votes) * @threshold_basis_points
}

// It's frozen so that a thousand districts can share it.
fn Election.unbarred(self, parties: [PartyResult], is_guarded: Bool) -> Frozen<List<Text>> {
  proved require @are_polls(parties)
  claim @are_unbarred(result.value, is_guarded)

  if not is_guarded { return Frozen.of(@parties) }
  Frozen.of(parties.filter(party => party.meets_threshold).map(party => copy party.party))
}

fn Election.district_contest(
  self,
  district: District,
  parties: [PartyResult],
  open_to: Frozen<List<Text>>,
) -> Contest {
  proved require @are_polls(parties)
  proved require @are_unbarred(open_to.value, is_guarded: @rules.threshold_applies_to is :all_seats)
  claim @is_district_contest(district, result)
  claim if @rules.threshold_applies_to is :all_seats { all_meet_threshold(result, parties) }

  is_open_to_all = @rules.threshold_applies_to is :balancing_seats
  contenders = parties
    .filter(
      party => (party.meets_threshold or is_open_to_all) and district.votes_for(party.party) > 0
    )
    .map(party => Contender {
      party: party.party,
      votes: district.votes_for(party.party),
      seats: 0,
    })

  Contest { contenders, seats: district.seats, divisors: @rules.divisors, open_to }
}

// A party's divisors go on from the district seats that it holds. So the highest figure is that of
// the party which has the fewest seats for its national vote.
fn Election.balancing_contest(self, parties: [PartyResult]) -> Contest {
  proved require @are_polls(parties)
  claim every districts: List<Decision> {
    if are_seated(parties, districts) { @is_balancing_contest(districts, result) }
  }

  claim all_meet_threshold(result, parties)

  contenders = parties
    .filter(party => party.meets_threshold and party.votes > 0)
    .map(party => Contender { party: party.party, votes: party.votes, seats: party.district_seats })

  open_to = @unbarred(parties, is_guarded: true)
  Contest { contenders, seats: @rules.balancing_seats, divisors: @rules.divisors, open_to }
}

pub fn seats_won(decisions: [Decision], party: Str) -> Int {
  claim result == decisions.sum(decision => decision.seats_of(party))

  decisions.sum(decision => decision.seats_won_by(party))
}

fn PartyResult.after_balancing(self, balancing: Decision?) -> PartyResult {
  balancing_seats = if balancing is some(decision) { decision.seats_won_by(@party) } else { 0 }
  PartyResult { ..self, balancing_seats, seats: @district_seats + balancing_seats }
}

// ## Proofs

spec fn Election.are_polls(self, results: [PartyResult]) -> Bool {
  results.map(each => each.party) == @parties and every each in results {
    each.votes == @polled_by(each.party) and each.meets_threshold == @meets_threshold(each.party)
  }
}

spec fn are_seated(results: [PartyResult], districts: [Decision]) -> Bool {
  every each in results {
    each.district_seats == districts.sum(district => district.seats_of(each.party))
  }
}

spec fn all_meet_threshold(contest: Contest, parties: [PartyResult]) -> Bool {
  every contender in contest.contenders {
    any party in parties { party.party == contender.party and party.meets_threshold }
  }
}

proof fn absent_party_wins_nothing(decisions: [Decision], party: Str) {
  claim if every decision in decisions {
    every contender in decision.contest.contenders { contender.party != party }
  } {
    decisions.sum(decision => decision.seats_of(party)) == 0
  }
}

proof fn seats_are_held_once(decision: Decision, winners: [Size], parties: [Text]) {
  require has_no_repeats(parties)

  spec contenders = decision.contest.contenders
  claim parties.sum(party => winners.count(at => contenders.get(at)?.party == party))
    <= winners.size

  if winners.last() is some(last) {
    seats_are_held_once(decision, winners[..winners.size - 1], parties)
  }
}

proof fn district_seats_are_held_once(districts: [Decision], parties: [Text]) {
  require has_no_repeats(parties)
  claim parties.sum(party => districts.sum(district => district.seats_of(party)))
    <= districts.sum(district => district.outcome.winners.size)

  if districts.last() is some(last) {
    district_seats_are_held_once(districts[..districts.size - 1], parties)
    seats_are_held_once(last, last.outcome.winners, parties)
  }
}
