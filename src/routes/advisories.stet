// Technicians' advisories. An advisory's revisions are only ever added to, and the latest stands.
import error
import json { Json }
import server/http { Request, Response }
import server/verbs { Verbs }
import ../access { Person, Technician }
import ../advisories { Advisory, Verdict }
import ../names { Name, SeriesName }
import ../samples { Instant }
import ../state { database }
import ./sensor_types
import ./wire { Listing, Paging, Reason }

pub fn add_routes(edit router: http.Router<Text>) {
  router.write("POST /sensors/:name/advisories", issue)
  router.read("GET /sensors/:name/advisories/:id", show)
  router.read("GET /sensors/:name/advisories", list)
}

data AdvisoryView {
  id: Int,
  revision: Int,
  series: Text?,
  from: Moment,
  to: Moment?,
  verdict: Verdict,
  reason: Text,
  technician: Text,
  made_at: Moment,
}

AdvisoryView is Json { writes_null = true }

fn view(id: Int, revision: Int, advisory: Advisory) -> AdvisoryView {
  Advisory { series, from, to, verdict, reason, technician, made_at } = advisory
  AdvisoryView { id, revision, series, from, to, verdict, reason, technician, made_at }
}

data NewAdvisory is Json {
  series: SeriesName?,
  from: Instant,
  to: Instant?,
  verdict: Verdict,
  reason: Reason,
}

fn issue(technician: Technician, request: Request, name: Name, new: NewAdvisory) -> Response {
  if new.verdict is :withdrawn { fail wire.invalid("verdict", "must be suspect or bad") }
  check_period(new.from, new.to)
  database.write(request, technician.caller, (state, tx) => {
    sensor = error.found(state.sensors.get(name))
    (_, recipe) = sensor_types.find(state, sensor.sensor_type, none)
    if new.series is some(series) and not recipe.has_series(series) { fail error.not_found() }

    advisory = Advisory {
      series: new.series,
      from: new.from,
      to: new.to,
      verdict: new.verdict,
      reason: new.reason,
      technician: technician.name(),
      made_at: tx.now,
    }

    id = state.next_advisory_id(name)
    state.advisories.insert((name, id, 1), advisory)
    http.json_of(201, view(id, 1, advisory))
  })
}

fn check_period(from: Moment, to: Moment?) {
  if to is some(end) and end <= from { fail wire.invalid("to", "must be after from") }
}

fn show(_: Person, request: Request, name: Name, id: Int) -> AdvisoryView {
  wire.refuse_unknown_names(request, ())
  (revision, advisory) = error.found(database.state().latest_revision(name, id))
  view(id, revision, advisory)
}

fn list(_: Person, request: Request, name: Name, paging: Paging) -> Listing<AdvisoryView> {
  wire.refuse_unknown_names(request, paging)
  database.read(request, state => {
    if not state.sensors.has(name) { fail error.not_found() }
    rows = state.advisories.all().under(name)
    wire.page(request, rows, paging, ((_, id, revision), advisory) => view(id, revision, advisory))
  })
}
