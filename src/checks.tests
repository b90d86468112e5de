const noon = Moment.from_seconds(43_200)

fn sample(minutes_from_noon: Int, value: Value?) -> Sample {
  Sample { time: noon + 1m * minutes_from_noon, value }
}

fn utc(text: Str) -> Moment { time.parse(text) else panic("that's a time") }

test "a range goes by the month in UTC, and includes its ends" {
  rule = Rule.range(Range {
    seasons: [
      Season { months: [12, 1, 2], min: -2, max: 8 },
      Season { months: [3], min: 0, max: 12 },
    ],
  })

  winter = utc("2027-02-28T23:59:59Z")
  expect rule.judge(winter, -2, Evidence {}) == :passed
  expect rule.judge(winter, 8, Evidence {}) == :passed
  expect rule.judge(winter, 8.000001, Evidence {}) == :failed
  expect rule.judge(winter, -2.000001, Evidence {}) == :failed
  expect rule.judge(utc("2027-02-28T19:00:00-05:00"), 10, Evidence {}) == :passed
  expect rule.judge(utc("9999-12-31T23:59:59Z"), 5, Evidence {}) == :passed
  expect rule.judge(utc("2027-04-01T00:00:00Z"), 5, Evidence {}) == :not_enough_data
}

fn spike(previous: Sample, value: Value, next: Sample?) -> Outcome {
  rule = Rule.spike(Spike { threshold: 0.3, max_gap_seconds: 600 })
  rule.judge(noon, value, Evidence { earlier: [previous], next })
}

test "a spike stands out from both sides" {
  expect spike(sample(-10, 10), 10.3, sample(10, 10)) == :passed
  expect spike(sample(-10, 10), 10.31, sample(10, 10)) == :failed
  expect spike(sample(-10, 10), 9.69, sample(10, 10)) == :failed
  expect spike(sample(-10, 10), 20, sample(10, 20)) == :passed
  expect spike(sample(-10, 99), 10, sample(10, 10)) == :passed
}

test "a spike check needs a value close by on both sides" {
  expect spike(sample(-10, 10), 10, none) == :not_enough_data
  expect spike(sample(-11, 10), 10, sample(10, 10)) == :not_enough_data
  expect spike(sample(-10, 10), 10, sample(10, none)) == :not_enough_data
}

fn stuck(value: Value, earlier: List<Sample>) -> Outcome {
  rule = Rule.stuck(Stuck { count: 3, tolerance: 0.1, max_gap_seconds: 600 })
  rule.judge(noon, value, Evidence { earlier })
}

test "a value is stuck if it ends a flat run" {
  expect stuck(5, [sample(-10, 5.1), sample(-20, 5), sample(-30, 9)]) == :failed
  expect stuck(5, [sample(-10, 5.1), sample(-20, 4.9)]) == :passed
  expect stuck(6, [sample(-10, 5), sample(-20, 5)]) == :passed
}

test "a stuck check needs its whole run, even if the values that it has differ" {
  expect stuck(5, [sample(-10, 9)]) == :not_enough_data
  expect stuck(5, [sample(-10, 9), sample(-21, 7)]) == :not_enough_data
  expect stuck(5, [sample(-10, 9), sample(-20, none)]) == :not_enough_data
}

test "a neighbor has to agree, at about the same time" {
  rule = Rule.neighbor(Neighbor { max_difference: 1, max_gap_seconds: 300 })
  expect rule.judge(noon, 10, Evidence { neighbor: sample(5, 11) }) == :passed
  expect rule.judge(noon, 10, Evidence { neighbor: sample(-5, 8.9) }) == :failed
  expect rule.judge(noon, 10, Evidence { neighbor: sample(0, 11.1) }) == :failed
  expect rule.judge(noon, 10, Evidence { neighbor: sample(6, 10) }) == :not_enough_data
  expect rule.judge(noon, 10, Evidence {}) == :not_enough_data
}
