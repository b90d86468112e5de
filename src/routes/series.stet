// A series with its flags, for scientists.
import error
import json { Json }
import server/http { Request }
import server/verbs { Verbs }
import ../access { Person }
import ../checks { Outcome }
import ../flags { Flag, Mark }
import ../names { Name, SeriesName }
import ../rating { Point }
import ../samples { Value }
import ../state { database }
import ./rulings { RulingView }
import ./sensor_types
import ./wire { PageSize }

pub fn add_routes(edit router: http.Router<Text>) {
  // A page has to rate at least one point, which takes most of a second with the largest recipe.
  router.with(
    http.Options { cpu: 10s },
    group => group.read("GET /sensors/:name/series/:series", show),
  )
}

data Wanted is http.Query {
  quality: Flag = :bad,
  version: Int?,
  from: Moment?,
  to: Moment?,
  cursor: Moment?,
  limit: PageSize = 1_000,
}

data SeriesView { unit: Text, version: Int, items: List<PointView>, next: Moment? }
SeriesView is Json { writes_null = true }

data PointView {
  time: Moment,
  value: Value?,
  flag: Flag,
  marked_by: List<Mark>,
  checks: Map<Text, Outcome>,
  ruling: RulingView?,
}

PointView is Json { writes_null = true }

fn view(point: Point) -> PointView {
  PointView {
    time: point.time,
    value: point.finding.value,
    flag: point.flag,
    marked_by: point.marks,
    checks: Map.of(point.finding.checks, check => (check.name, check.outcome)),
    ruling: point.finding.ruling.map(
      ruling => RulingView(point.finding.series, point.time, ruling)
    ),
  }
}

fn show(_: Person, request: Request, name: Name, series: SeriesName, wanted: Wanted) -> SeriesView {
  period = wire.period(wanted.cursor else wanted.from, wanted.to)
  database.read(request, state => {
    sensor = error.found(state.sensors.get(name))
    (version, recipe) = sensor_types.find(state, sensor.sensor_type, wanted.version)
    lineage = error.found(recipe.lineage(series))
    unit = lineage[lineage.size - 1].unit
    query = rating.Query {
      sensor: name,
      neighbor: sensor.neighbor,
      recipe,
      lineage,
      period,
      quality: wanted.quality,
      limit: wanted.limit,
    }

    page = rating.page(state, query)
    SeriesView { unit, version, items: page.points.map(view), next: page.next }
  })
}
