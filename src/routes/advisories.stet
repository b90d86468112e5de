// Technicians' advisories. An advisory's revisions are only ever added to, and the latest stands.
import error
import json { Json }
import server/http { Request, Response }
import server/verbs { Verbs }
import ../access { Person, Technician }
import ../advisories { Advisory, AdvisoryVerdict }
import ../checks { Severity }
import ../names { Name, SeriesName }
import ../records { standing_advisories }
import ../samples { Instant }
import ../schedule { Schedule, count_at }
import ../state { State, database }
import ./sensor_types
import ./wire { Listing, PageSize, Paging, Reason }

// How many of a sensor's standing advisories may cover one time, whatever their series.
const max_at_once = 16

pub fn add_routes(edit router: http.Router<Text>) {
  router.write("POST /sensors/:name/advisories", issue)
  router.write("POST /sensors/:name/advisories/:id", revise)
  router.read("GET /sensors/:name/advisories/:id", show)
  router.read("GET /sensors/:name/advisories", list)
}

data AdvisoryView {
  id: Int,
  revision: Int,
  series: Text?,
  from: Moment,
  to: Moment?,
  verdict: AdvisoryVerdict,
  reason: Text,
  technician: Text,
  made_at: Moment,
}

AdvisoryView is Json { writes_null = true }

fn view(id: Int, revision: Int, advisory: Advisory) -> AdvisoryView {
  Advisory { series, from, to, verdict, reason, technician, made_at } = advisory
  AdvisoryView { id, revision, series, from, to, verdict, reason, technician, made_at }
}

// An advisory can't begin as a withdrawal. So its first verdict is read as a Severity, and the 400
// for any other offers just `suspect` and `bad`.
data NewAdvisory is Json {
  series: SeriesName?,
  from: Instant,
  to: Instant?,
  verdict: Severity,
  reason: Reason,
}

fn issue(technician: Technician, request: Request, name: Name, new: NewAdvisory) -> Response {
  check_period(new.from, new.to)
  database.write(request, technician.caller, (state, tx) => {
    sensor = error.found(state.sensors.get(name))
    (_, recipe) = sensor_types.find(state, sensor.sensor_type, none)
    if new.series is some(series) and not recipe.has_series(series) { fail error.not_found() }

    advisory = Advisory {
      series: new.series,
      from: new.from,
      to: new.to,
      verdict: match new.verdict {
        :suspect => :suspect
        :bad => :bad
      },
      reason: new.reason,
      technician: technician.name(),
      made_at: tx.now,
    }

    id = state.next_advisory_id(name)
    check_room(state, name, id, advisory)
    state.advisories.insert((name, id, 1), advisory)
    http.json_of(201, view(id, 1, advisory))
  })
}

data NewRevision is Json { from: Instant?, to: Instant?, verdict: AdvisoryVerdict, reason: Reason }

fn revise(
  technician: Technician,
  request: Request,
  name: Name,
  id: Int,
  new: NewRevision,
) -> Response {
  new.check_times()
  database.write(request, technician.caller, (state, tx) => {
    (revision, previous) = error.found(state.latest_revision(name, id))
    if previous.verdict is :withdrawn { fail error.conflict("that advisory has been withdrawn") }

    (from, to) = if new.from is some(start) {
      (start, new.to)
    } else {
      (previous.from, previous.to)
    }

    advisory = Advisory {
      series: previous.series,
      from,
      to,
      verdict: new.verdict,
      reason: new.reason,
      technician: technician.name(),
      made_at: tx.now,
    }

    check_room(state, name, id, advisory)
    state.advisories.insert((name, id, revision + 1), advisory)
    http.json_of(201, view(id, revision + 1, advisory))
  })
}

// A withdrawal sends no times, and any other revision sends its whole period.
fn NewRevision.check_times(self) {
  if @verdict is not :withdrawn {
    return check_period(@from else fail wire.invalid("from", "is needed"), @to)
  }

  if @from is not none { fail wire.invalid("from", "can't be sent with a withdrawal") }
  if @to is not none { fail wire.invalid("to", "can't be sent with a withdrawal") }
}

fn check_period(from: Moment, to: Moment?) {
  if to is some(end) and end <= from { fail wire.invalid("to", "must be after from") }
}

// The revision that this one replaces doesn't count against it.
fn check_room(state: State, sensor: Str, id: Int, advisory: Advisory) {
  require advisory.to is not some(end) or advisory.from < end

  spec rivals = standing_advisories(state.advisories, sensor).filter(other => other.id != id)
  claim fails == any time: Moment {
    advisory.notice(id) is some(notice) and notice.covers(time) and count_at(rivals, time) >= 16
  }

  if advisory.verdict is :withdrawn { return }
  others = state.notices(sensor).filter(other => other.id != id)
  if Schedule(others).most_at_once(advisory.from, advisory.to) >= max_at_once {
    fail error.conflict("at most {max_at_once} standing advisories may cover one time")
  }
}

fn show(_: Person, request: Request, name: Name, id: Int) -> AdvisoryView {
  wire.refuse_unknown_names(request, ())
  (revision, advisory) = error.found(database.state().latest_revision(name, id))
  view(id, revision, advisory)
}

data Wanted is http.Query { standing: Bool = false, cursor: Text = "", limit: PageSize = 1_000 }

fn list(_: Person, request: Request, name: Name, wanted: Wanted) -> Listing<AdvisoryView> {
  wire.refuse_unknown_names(request, wanted)
  database.read(request, state => {
    if not state.sensors.has(name) { fail error.not_found() }
    rows = state.advisories.all().under(name)
    paging = Paging { cursor: wanted.cursor, limit: wanted.limit }
    wire.page(request, rows, paging, (key, advisory) => {
      if wanted.standing and (advisory.verdict is :withdrawn or state.is_replaced(key)) {
        return none
      }

      view(key.1, key.2, advisory)
    })
  })
}
