// An agent's weekly score: the mean review of each call type, weighted by how many calls of that
// type the agent took.
import ./calls { CallType }
import ./cases { Score }

// Means are rounded to what's published before they're weighted, so that an agent can check the
// score by hand.
pub type Hundredths = Int where 0 <= it <= 10_000

// One call type of one agent's week, with the scores of its sampled calls.
pub data Evidence { call_type: CallType, calls: Size, scores: List<Score> }

// Divides, and rounds a half up.
fn rounded(total: Int, count: Int) -> Int {
  require total >= 0, count > 0

  claim 2 * result * count - count <= 2 * total < 2 * result * count + count

  (2 * total + count) / (2 * count)
}

pub fn Evidence.mean(self) -> Hundredths? {
  claim (result is none) == @scores.is_empty()
  claim if result is some(mean) {
    2 * (mean * @scores.size - 100 * @scores.sum()).abs() <= @scores.size
  }

  if @scores.is_empty() { return none }
  rounded(100 * @scores.sum(), @scores.size)
}

pub fn reviewed_calls(mix: [Evidence]) -> Int {
  mix.sum(kind => if kind.scores.is_empty() { 0 } else { kind.calls })
}

// A type with no review is left out, and the others share its weight.
pub fn weighted_score(mix: [Evidence]) -> Hundredths? {
  spec weight = mix.sum(kind => if kind.scores.is_empty() { 0 } else { kind.calls })
  spec points = mix.sum(kind => kind.calls * (kind.mean() else 0))
  claim (result is none) == (weight == 0)
  claim if result is some(score) { 2 * (score * weight - points).abs() <= weight }

  // The weighting can't give an agent less than their worst type, or more than their best.
  claim every low: Int {
    if result is some(score)
        and mix.all(kind => kind.scores.is_empty() or (kind.mean() else 0) >= low) {
      score >= low
    }
  } by {
    points_are_bounded(mix, low)
  }

  claim every high: Int {
    if result is some(score)
        and mix.all(kind => kind.scores.is_empty() or (kind.mean() else 0) <= high) {
      score <= high
    }
  } by {
    points_are_bounded(mix, high)
  }

  total_weight = reviewed_calls(mix)
  if total_weight == 0 { return none }
  rounded(mix.sum(kind => kind.calls * (kind.mean() else 0)), total_weight)
}

proof fn points_are_bounded(mix: [Evidence], bound: Int) {
  spec weight = mix.sum(kind => if kind.scores.is_empty() { 0 } else { kind.calls })
  spec points = mix.sum(kind => kind.calls * (kind.mean() else 0))
  claim if mix.all(kind => kind.scores.is_empty() or (kind.mean() else 0) >= bound) {
    points >= bound * weight
  }

  claim if mix.all(kind => kind.scores.is_empty() or (kind.mean() else 0) <= bound) {
    points <= bound * weight
  }

  if not mix.is_empty() { points_are_bounded(mix[..mix.size - 1], bound) }
}

const min_reviews_of_type = 2
const min_percent_covered = 80

// Counting reviews isn't enough, since they may all be of the agent's rarest calls.
pub fn is_thin(mix: [Evidence], min_reviews: Int) -> Bool {
  claim if mix.sum(kind => kind.scores.size) < min_reviews { result }

  // A score that's mostly a guess, or one review's word for many calls, is never shown as firm.
  claim every kind in mix {
    if kind.scores.size <= 1 and kind.calls > 1 and 5 * kind.calls > mix.sum(each => each.calls) {
      result
    }
  }

  // Enough reviews, with at least two of every type, are never called thin.
  claim if mix.sum(kind => kind.scores.size) >= min_reviews
      and mix.all(kind => kind.scores.size >= 2) {
    not result
  }

  uncovered = mix.sum(kind => {
    if kind.scores.size >= min(min_reviews_of_type, kind.calls) { 0 } else { kind.calls }
  })

  mix.sum(kind => kind.scores.size) < min_reviews
    or 100 * uncovered > (100 - min_percent_covered) * mix.sum(kind => kind.calls)
}
