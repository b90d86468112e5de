// The four kinds of check. Each judges one value by other values alone, and never by their flags,
// so no outcome depends on the order in which points are judged.
import json { Json }
import time
import ./names { Name }
import ./samples { Number, Sample, Value }

// `flag` is what a point gets if it fails.
pub data Check { name: Name, flag: Severity = :suspect, rule: Rule }

// How far a failed check or a standing advisory marks a point down.
pub type Severity = suspect | bad

pub type Rule = range(Range) | spike(Spike) | stuck(Stuck) | neighbor(Neighbor)
pub Rule is Json { tag = :member("kind") }

pub type Outcome = passed | failed | not_enough_data
pub Outcome is Json

pub const longest_gap_seconds = 31 * 86_400

pub type Margin = Value where it >= 0
pub type GapSeconds = Int where 1 <= it <= longest_gap_seconds
pub type RunLength = Int where 2 <= it <= 500
pub type Months = List<time.Month> where 1 <= it.size <= 12
pub type Seasons = List<Season> where 1 <= it.size <= 12

pub data Season { months: Months, min: Value, max: Value }
pub data Range { seasons: Seasons }
pub data Spike { threshold: Margin, max_gap_seconds: GapSeconds }
pub data Stuck { count: RunLength, tolerance: Margin = 0, max_gap_seconds: GapSeconds }
pub data Neighbor { max_difference: Margin, max_gap_seconds: GapSeconds }

// The samples around the one that's being judged. A check doesn't trust them to be near enough,
// and tests each gap itself.
pub data Evidence {
  earlier: List<Sample> = [],  // the latest first
  next: Sample? = none,
  neighbor: Sample? = none,  // the neighbor's sample that's nearest in time, unless it's condemned
}

pub fn Rule.judge(self, at: Moment, value: Value, evidence: Evidence) -> Outcome {
  // With nothing to compare a value with, only a range check can have a verdict.
  claim if self is not :range(_) and evidence.earlier.is_empty() and evidence.neighbor is none {
    result is :not_enough_data
  }

  claim (result is not :not_enough_data) == @has_enough_data(at, evidence)
  claim if result is not :not_enough_data { (result is :failed) == @is_broken(at, value, evidence) }

  match self {
    :range(range) => range.judge(time.date(at).month, value)
    :spike(spike) => spike.judge(at, value, evidence.earlier.first(), evidence.next)
    :stuck(stuck) => stuck.judge(at, value, evidence.earlier)
    :neighbor(neighbor) => neighbor.judge(at, value, evidence.neighbor)
  }
}

// This and `is_broken` are README.md's table of checks.
pub spec fn Rule.has_enough_data(self, at: Moment, evidence: Evidence) -> Bool {
  match self {
    :range(range) => range.seasons.any(season => season.months.has(time.date(at).month))
    :spike(spike) => is_usable(evidence.earlier.first(), at, spike.max_gap_seconds)
      and is_usable(evidence.next, at, spike.max_gap_seconds)
    :stuck(stuck) => is_unbroken(evidence.earlier, stuck.count - 1, at, stuck.max_gap_seconds)
    :neighbor(neighbor) => is_usable(evidence.neighbor, at, neighbor.max_gap_seconds)
  }
}

pub spec fn Rule.is_broken(self, at: Moment, value: Value, evidence: Evidence) -> Bool {
  match self {
    :range(range) => range.excludes(time.date(at).month, value)
    :spike(spike) => spike.stands_out(value, evidence.earlier.first(), evidence.next)
    :stuck(stuck) => stuck.is_flat(value, evidence.earlier)
    :neighbor(neighbor) => neighbor.disagrees(value, evidence.neighbor)
  }
}

fn Range.judge(self, month: time.Month, value: Value) -> Outcome {
  claim (result is :not_enough_data) == not @seasons.any(season => season.months.has(month))
  claim if result is :passed {
    @seasons.any(season => season.months.has(month) and season.min <= value <= season.max)
  }

  claim (result is :failed) == @excludes(month, value)

  season = @seasons.first_where(season => season.months.has(month)) else return :not_enough_data
  passed_if(season.min <= value <= season.max)
}

// A saved recipe has at most one season for a month.
spec fn Range.excludes(self, month: time.Month, value: Value) -> Bool {
  @seasons.first_where(season => season.months.has(month)) is some(season)
    and (value < season.min or value > season.max)
}

// A spike stands above both of the samples beside it, or below both. So a step isn't one, and nor
// is a sample that's next to a spike.
fn Spike.judge(self, at: Moment, value: Value, previous: Sample?, next: Sample?) -> Outcome {
  claim (result is not :not_enough_data)
    == (is_usable(previous, at, @max_gap_seconds) and is_usable(next, at, @max_gap_seconds))
  claim if result is not :not_enough_data {
    (result is :failed) == @stands_out(value, previous, next)
  }

  before = value_near(previous, at, @max_gap_seconds) else return :not_enough_data
  after = value_near(next, at, @max_gap_seconds) else return :not_enough_data
  passed_if(min(before, after) - @threshold <= value <= max(before, after) + @threshold)
}

spec fn Spike.stands_out(self, value: Value, previous: Sample?, next: Sample?) -> Bool {
  before = previous?.value else return false
  after = next?.value else return false
  (value - before > @threshold and value - after > @threshold)
    or (before - value > @threshold and after - value > @threshold)
}

// A value is stuck if it ends a run of `count` samples that are all within the tolerance of each
// other.
fn Stuck.judge(self, at: Moment, value: Value, earlier: [Sample]) -> Outcome {
  claim (result is not :not_enough_data) == is_unbroken(earlier, @count - 1, at, @max_gap_seconds)
  claim if result is not :not_enough_data { (result is :failed) == @is_flat(value, earlier) }

  if earlier.size < @count - 1 { return :not_enough_data }
  var lowest = value, highest = value
  for back in 0..@count - 1 {
    invariant every i in 0..=back { lowest <= in_run(value, earlier, i) <= highest }
    invariant any i in 0..=back { in_run(value, earlier, i) == lowest }
    invariant any i in 0..=back { in_run(value, earlier, i) == highest }

    following = if back == 0 { at } else { earlier[back - 1].time }
    seen = value_near(earlier[back], following, @max_gap_seconds) else return :not_enough_data
    lowest = min(lowest, seen)
    highest = max(highest, seen)
  }

  passed_if(highest - lowest > @tolerance)
}

spec fn Stuck.is_flat(self, value: Value, earlier: [Sample]) -> Bool {
  every i in 0..@count {
    every j in 0..@count {
      in_run(value, earlier, i) - in_run(value, earlier, j) <= @tolerance
    }
  }
}

// The value that's `back` samples before `value`. An unbroken run has them all.
spec fn in_run(value: Value, earlier: [Sample], back: Int) -> Value {
  earlier.get(back - 1)?.value else value
}

fn Neighbor.judge(self, at: Moment, value: Value, nearest: Sample?) -> Outcome {
  claim (result is not :not_enough_data) == is_usable(nearest, at, @max_gap_seconds)
  claim if result is not :not_enough_data { (result is :failed) == @disagrees(value, nearest) }

  other = value_near(nearest, at, @max_gap_seconds) else return :not_enough_data
  passed_if(other - @max_difference <= value <= other + @max_difference)
}

spec fn Neighbor.disagrees(self, value: Value, nearest: Sample?) -> Bool {
  nearest?.value is some(other) and max(value - other, other - value) > @max_difference
}

fn passed_if(is_fine: Bool) -> Outcome {
  if is_fine { :passed } else { :failed }
}

fn value_near(sample: Sample?, at: Moment, seconds: GapSeconds) -> Value? {
  found = try sample
  gap = max(found.time, at) - min(found.time, at)
  if gap <= Duration.from_seconds(seconds) { found.value } else { none }
}

spec fn is_usable(sample: Sample?, at: Moment, seconds: Int) -> Bool {
  sample is some(found)
    and found.value is not none
    and -seconds * 1_000_000 <= found.time.micros() - at.micros() <= seconds * 1_000_000
}

// There are `count` samples before `at`, each with a value and near the one that follows it.
spec fn is_unbroken(earlier: [Sample], count: Int, at: Moment, seconds: Int) -> Bool {
  count <= earlier.size and every back in 0..count {
    is_usable(earlier[back], if back == 0 { at } else { earlier[back - 1].time }, seconds)
  }
}
