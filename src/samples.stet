// The values and times that a series is made of.
import time

// Values are exact decimals, so a difference that equals a check's limit is never rounded past it.
pub type Number = Decimal(6)

// The range leaves room to subtract any two.
pub type Value = Number where -1_000_000_000_000 <= it <= 1_000_000_000_000

// A time that RFC 3339 can write in UTC.
pub type Instant = Moment
  where time.min_millis <= it.ms() <= time.max_millis, "must be in the years 0 to 9999"

// It includes `from`, but not `to`.
pub data Period { from: Moment, to: Moment }

pub const all_time = Period {
  from: Moment.from_ms(time.min_millis),
  to: Moment.from_ms(time.max_millis + 1),
}

// So a request that gives no period misses no reading.
claim every at: Instant { all_time.from <= at < all_time.to }

// The times from `start` through `end`, in that order. `end` may be the earlier.
pub data Span { start: Moment, end: Moment }

pub fn Span.is_backward(self) -> Bool { @end < @start }

pub fn Span.covers(self, at: Moment) -> Bool { min(@start, @end) <= at <= max(@start, @end) }

// The time within it that's nearest to `at`.
pub fn Span.clamp(self, at: Moment) -> Moment { min(max(at, min(@start, @end)), max(@start, @end)) }

pub spec fn Span.has_in_order(self, first: Moment, second: Moment) -> Bool {
  if @is_backward() { second <= first } else { first <= second }
}

// A series at one time. It has no value if its readings conflict or its formula has no answer.
pub data Sample { time: Moment, value: Value? }
