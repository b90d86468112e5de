// A series with its flags, for scientists.
import error
import json { Json }
import server/http { Request }
import server/verbs { Verbs }
import ../access { Person }
import ../checks { Outcome }
import ../expected { Expected }
import ../flags { Flag, Mark }
import ../names { Name, SeriesName }
import ../rating { Point, Query }
import ../samples { Value, all_time }
import ../state { State, database }
import ./rulings { RulingView }
import ./sensor_types
import ./wire { PageSize }

pub fn add_routes(edit router: http.Router<Text>) {
  // A page has to rate at least one point, which takes most of a second with the largest recipe.
  router.with(
    http.Options { cpu: 10s },
    group => group.read("GET /sensors/:name/series/:series", show),
  )
}

data Wanted is http.Query {
  quality: Flag = :bad,
  version: Int?,
  from: Moment?,
  to: Moment?,
  cursor: Moment?,
  limit: PageSize = 1_000,
}

data SeriesView { unit: Text, version: Int, items: List<PointView>, next: Moment? }
SeriesView is Json { writes_null = true }

data PointView {
  time: Moment,
  value: Value?,
  flag: Flag,
  marked_by: List<Mark>,
  checks: Map<Text, Outcome>,
  ruling: RulingView?,
}

PointView is Json { writes_null = true }

fn view(point: Point) -> PointView {
  PointView {
    time: point.time,
    value: point.finding.value,
    flag: point.flag,
    marked_by: point.marks,
    checks: Map.of(point.finding.checks, check => (check.name, check.outcome)),
    ruling: point.finding.ruling.map(
      ruling => RulingView(point.finding.series, point.time, ruling)
    ),
  }
}

fn show(_: Person, request: Request, name: Name, series: SeriesName, wanted: Wanted) -> SeriesView {
  wire.refuse_unknown_names(request, wanted)
  database.read(request, state => {
    (version, query) = query_for(state, name, series, wanted)
    answer(state, version, query)
  })
}

fn query_for(state: State, name: Str, series: Str, wanted: Wanted) -> (Int, Query) {
  claim if succeeds { result.1.is_valid() and result.1.series() == series }
  claim if succeeds { is_for_sensor(result.1, state, name, result.0) }
  claim if succeeds { is_as_wanted(result.1, wanted, result.0) }
  claim if succeeds and wanted.version is none {
    state.sensors.get(name) is some(its) and state.current_recipe(its.sensor_type)?.0 == result.0
  }

  var period = wire.period(wanted.from, wanted.to)
  if wanted.cursor is some(cursor) { period.from = max(period.from, cursor) }

  sensor = error.found(state.sensors.get(name))
  (version, recipe) = sensor_types.find(state, sensor.sensor_type, wanted.version)
  lineage = error.found(recipe.lineage(series))
  query = Query {
    sensor: name,
    neighbor: sensor.neighbor,
    recipe,
    lineage,
    period,
    quality: wanted.quality,
    limit: wanted.limit,
  }

  (version, query)
}

spec fn is_for_sensor(query: Query, state: State, name: Str, version: Int) -> Bool {
  query.sensor == name
    and state.sensors.row(query.sensor) is some(sensor)
    and query.neighbor == sensor.neighbor
    and state.has_version(sensor.sensor_type, version, query.recipe)
}

// Whatever the cursor is, the query's period is within the one that was asked for.
spec fn is_as_wanted(query: Query, wanted: Wanted, version: Int) -> Bool {
  from = wanted.from else all_time.from
  query.quality == wanted.quality
    and query.limit == wanted.limit
    and version == (wanted.version else version)
    and query.period.from == max(from, wanted.cursor else from)
    and query.period.to == (wanted.to else all_time.to)
}

fn answer(state: State, version: Int, query: Query) -> SeriesView {
  proved require query.is_valid()

  // The reply has just the wanted points from the period's start up to `next`, as they should be.
  claim every item in result.items {
    is_expected(item, query.expected(state), query.series())
      and item.flag.doubt <= query.quality.doubt
      and query.period.from <= item.time < (result.next else query.period.to)
  }

  claim every time: Moment {
    if query.period.from <= time < (result.next else query.period.to) and query.wants(state, time) {
      result.items.any(item => item.time == time)
    }
  }

  claim if result.next is some(time) { query.period.from < time < query.period.to }
  claim if result.next is some(time) { state.records().has_reading_at(query.sensor, time) }

  // They're in order, each comes once, and there are no more than were asked for.
  claim every at in 1..result.items.size { result.items[at - 1].time < result.items[at].time }
  claim result.items.size <= max(query.limit, 1)

  page = rating.page(state, query)
  unit = query.lineage[query.lineage.size - 1].unit
  SeriesView { unit, version, items: page.points.map(view), next: page.next }
}

spec fn is_expected(item: PointView, rules: Expected, series: Str) -> Bool {
  rules.own.has_point(series, item.time)
    and item.value == rules.own.value(series, item.time)
    and rules.has_flag(series, item.time, item.flag)
    and every mark: Mark {
      item.marked_by.has(mark) == rules.has_mark(series, item.time, mark)
    }
}
