// What a sensor's samples are, given the stored records and a recipe. Nothing here runs. Timeline
// is proved to find exactly these.
import ./advisories { Notice }
import ./recipes { Recipe, Series }
import ./records { Records }
import ./samples { Sample, Span, Value }

pub spec data History { records: Records, recipe: Recipe, sensor: Text }

// A derived value has a point at each time that all of its inputs do.
pub spec fn History.has_point(self, series: Str, time: Moment) -> Bool {
  decreases @recipe.position_of(series) else 0

  if @recipe.formula_of(series) is none {
    return @records.is_measured(@sensor, series, @recipe.fill_of(series), time)
  }

  every input in @recipe.inputs_of(series) { @has_point(input, time) }
}

pub spec fn History.has_points(self, lineage: [Series], time: Moment) -> Bool {
  every series in lineage { @has_point(series.name, time) }
}

pub spec fn History.value(self, series: Str, time: Moment) -> Value? {
  decreases (@recipe.position_of(series) else 0, @recipe.inputs_of(series).size + 1)

  formula = @recipe.formula_of(series)
    else return @records.measured(@sensor, series, @recipe.fill_of(series), time)
  values = @input_values(series, time, formula.inputs.size)
  if values.has(none) { none } else { formula.evaluate_if_known(values) }
}

// The values of a derived value's first `count` inputs.
pub spec fn History.input_values(self, series: Str, time: Moment, count: Int) -> [Value?] {
  claim result.size <= max(count, 0)
  claim if 0 <= count <= @recipe.inputs_of(series).size {
    result.size == count
      and every i in 0..count { result[i] == @value(@recipe.inputs_of(series)[i], time) }
  }

  decreases (@recipe.position_of(series) else 0, max(count, 0))

  last = @recipe.inputs_of(series).get(count - 1) else return []
  @input_values(series, time, count - 1) + [@value(last, time)]
}

pub spec fn History.has_sample(self, series: Str, sample: Sample) -> Bool {
  @has_point(series, sample.time) and sample.value == @value(series, sample.time)
}

// `found` is the first of the series' samples that the span reaches, or none if it reaches none.
pub spec fn History.is_first(self, series: Str, span: Span, found: Sample?) -> Bool {
  (if found is some(sample) { span.covers(sample.time) and @has_sample(series, sample) })
    and every time: Moment {
      if span.covers(time) and @has_point(series, time) {
        found is some(sample) and span.has_in_order(sample.time, time)
      }
    }
}

// The series has no point between the span's ends, though it may have one at either.
pub spec fn History.has_none_inside(self, series: Str, span: Span) -> Bool {
  every time: Moment {
    if span.covers(time) and @has_point(series, time) { time == span.start or time == span.end }
  }
}

pub spec fn History.first(self, series: Str, span: Span) -> Sample? {
  opaque

  claim @is_first(series, span, result)
  decreases max(span.start, span.end).micros() - min(span.start, span.end).micros()

  Span { start, end } = span
  if @has_point(series, start) { return Sample { time: start, value: @value(series, start) } }
  if start == end { return none }
  @first(series, Span { start: if end < start { start - 1us } else { start + 1us }, end })
}

pub spec fn History.after(self, series: Str, time: Moment, max_gap: Duration) -> Sample? {
  @first(series, Span { start: time + 1us, end: time + max_gap })
}

// Up to `count` samples, the latest first, with no gap that's over `max_gap`.
pub spec fn History.before(
  self,
  series: Str,
  time: Moment,
  max_gap: Duration,
  count: Int,
) -> [Sample] {
  claim result.size <= max(count, 0)
  claim every sample in result { @has_sample(series, sample) }
  decreases count

  if count <= 0 { return [] }
  previous = @first(series, Span { start: time - 1us, end: time - max_gap }) else return []
  [previous] + @before(series, previous.time, max_gap, count - 1)
}

// Of two that are equally near, it's the earlier.
pub spec fn History.nearest(self, series: Str, time: Moment, max_gap: Duration) -> Sample? {
  match (@first(series, Span { start: time, end: time - max_gap }), @after(series, time, max_gap)) {
    (some(earlier), some(later)) => if time - earlier.time <= later.time - time {
      earlier
    } else {
      later
    }
    (earlier, later) => earlier else later
  }
}

// Those of the sensor's standing advisories that mark this series at this time.
pub spec fn History.advisories_on(self, notices: [Notice], series: Str, time: Moment) -> [Notice] {
  notices.filter(notice => notice.covers(time)).filter(notice => match notice.series {
    some(named) => named == series
    none => @recipe.formula_of(series) is none
  })
}

// The series, or one that it's derived from, has a standing bad ruling, whatever value that's on,
// or is under a standing bad advisory.
pub spec fn History.is_condemned(self, notices: [Notice], series: Str, time: Moment) -> Bool {
  any source: Text {
    @recipe.draws_on(series, source)
      and (@records.standing_ruling(@sensor, source, time)?.verdict is some(:bad)
        or @advisories_on(notices, source, time).any(notice => notice.severity is :bad))
  }
}

// What a neighbor check compares with.
pub spec fn History.reference(
  self,
  notices: [Notice],
  series: Str,
  time: Moment,
  max_gap: Duration,
) -> Sample? {
  sample = try @nearest(series, time, max_gap)
  if @is_condemned(notices, series, sample.time) { none } else { sample }
}
