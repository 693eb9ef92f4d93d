// Votes-per-divisor figures. Nothing is ever divided to compare two of them: a/b is more than c/d
// exactly when a*d is more than c*b.
import json { Json }

// Both limits are far past any election's, and keep every product inside an i128.
pub type VotesOrZero = Int where 0 <= it <= 1 << 56
pub type Divisor = Int where 1 <= it <= 1 << 56

// A party needs a vote to take a seat or to join a tie.
pub type Votes = VotesOrZero where it >= 1

pub data Figure is Json { votes: VotesOrZero, divisor: Divisor }

// This figure's side of a comparison with the other.
pub fn Figure.cross_product(self, other: Figure) -> i128 {
  claim result == @votes * other.divisor
  claim never panics

  i128(@votes) * other.divisor
}

pub fn Figure.beats(self, other: Figure) -> Bool {
  claim result == (@votes * other.divisor > other.votes * @divisor)

  @cross_product(other) > other.cross_product(self)
}

pub proof fn order_is_transitive(high: Figure, middle: Figure, low: Figure) {
  require not middle.beats(high), not low.beats(middle)
  claim not low.beats(high)
  claim if high.beats(middle) or middle.beats(low) { high.beats(low) }
}

pub spec fn is_highest(figures: [Figure], figure: Figure) -> Bool {
  every other in figures { not other.beats(figure) }
}

// The positions of the highest figure and all that equal it, in order.
pub fn highest(figures: [Figure]) -> List<Size> {
  claim result.is_empty() == figures.is_empty()
  claim every at in result { at < figures.size }
  claim every at, figure in figures {
    result.count(each => each == at) == Int(is_highest(figures, figure))
  }

  var top = figures.first() else return []
  for at, figure in figures {
    invariant figures.has(top) and is_highest(figures[..at], top)

    if figure.beats(top) { top = figure }
  }

  var leaders = List<Size>()
  for at, figure in figures {
    invariant every leader in leaders { leader < at }
    invariant every seen in 0..at {
      leaders.count(each => each == seen) == Int(is_highest(figures, figures[seen]))
    }

    if not top.beats(figure) { leaders.push(at) }
  }

  leaders
}

// The fewest extra votes with which this figure would beat the other.
pub fn Figure.votes_to_beat(self, other: Figure) -> i128 {
  require not @beats(other)
  claim result >= 1
  claim (@votes + result) * other.divisor > other.votes * @divisor
  claim (@votes + result - 1) * other.divisor <= other.votes * @divisor

  (other.cross_product(self) - @cross_product(other)) / other.divisor + 1
}
