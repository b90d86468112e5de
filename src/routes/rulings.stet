// Technicians' rulings. A point's rulings are only ever added to, and the latest one stands.
import error
import json { Json }
import server/http { Request, Response }
import server/verbs { Verbs }
import ../access { Person, Technician }
import ../flags { Ruling, RulingVerdict }
import ../history { History }
import ../names { Name, SeriesName }
import ../records { is_about }
import ../samples { Instant, Value }
import ../state { State, database }
import ../timeline { Timeline }
import ./sensor_types
import ./wire { Listing, Paging, Reason }

pub fn add_routes(edit router: http.Router<Text>) {
  router.write("POST /sensors/:name/rulings", rule)
  router.read("GET /sensors/:name/rulings", list)
}

data NewRuling is Json {
  series: SeriesName,
  time: Instant,
  verdict: RulingVerdict,
  reason: Reason,
  value: Value?,
}

pub data RulingView {
  series: Text,
  time: Moment,
  verdict: RulingVerdict,
  value: Value?,
  reason: Text,
  technician: Text,
  made_at: Moment,
}

pub RulingView is Json { writes_null = true }

pub fn RulingView.new(series: Str, time: Moment, ruling: Ruling) -> RulingView {
  Ruling { verdict, value, reason, technician, made_at } = ruling
  RulingView { series, time, verdict, value, reason, technician, made_at }
}

fn rule(technician: Technician, request: Request, name: Name, new: NewRuling) -> Response {
  database.write(request, technician.caller, (state, tx) => {
    value = if new.verdict is :withdrawn {
      value_withdrawn(state, name, new)
    } else {
      value_ruled_on(state, name, new)
    }

    ruling = Ruling {
      verdict: new.verdict,
      value,
      reason: new.reason,
      technician: technician.name(),
      made_at: tx.now,
    }

    state.add_ruling(name, new.series, new.time, ruling)
    http.json_of(201, RulingView(new.series, new.time, ruling))
  })
}

// The value of the standing ruling that this withdraws. Fails if there's no such ruling.
fn value_withdrawn(state: State, name: Str, new: NewRuling) -> Value? {
  proved require new.verdict is :withdrawn

  // A technician is never on record about a value other than the one that they named.
  claim if succeeds and new.value is some(named) { result == named }
  claim if succeeds {
    state.records().standing_ruling(name, new.series, new.time) is some(undone)
      and result == undone.value
  }

  if not state.sensors.has(name) { fail error.not_found() }
  standing = state.standing_ruling(name, new.series, new.time)
    else fail error.conflict("that point has no ruling to withdraw")
  if new.value is not none and new.value != standing.value {
    fail error.conflict("that point's ruling is on another value")
  }

  standing.value
}

// The value that a new ruling is on. Fails if there's nothing that it could be about.
fn value_ruled_on(state: State, name: Str, new: NewRuling) -> Value? {
  proved require new.verdict is not :withdrawn
  claim if succeeds and new.value is some(named) { result == named }
  claim if succeeds {
    state.sensors.get(name) is some(ruled)
      and state.current_recipe(ruled.sensor_type) is some((_, latest))
      and is_ruled_on(
        History { records: state.records(), recipe: latest, sensor: name },
        new,
        result,
      )
  }

  sensor = error.found(state.sensors.get(name))
  (_, recipe) = sensor_types.find(state, sensor.sensor_type, none)
  lineage = error.found(recipe.lineage(new.series))
  var timeline = Timeline(state, name, recipe, lineage)
  current = error.found(timeline.at(lineage.size - 1, new.time)).value
  if new.value is some(named) {
    check_named_value(state, name, new, named, current, lineage[lineage.size - 1].fill)
    return named
  }

  if current is none and new.verdict is not :bad {
    fail error.conflict("that point has no value: if its readings conflict, send the right one")
  }

  current
}

// `current` is the value that the point has now, and `fill` is its channel's.
fn check_named_value(
  state: State,
  name: Str,
  new: NewRuling,
  named: Value,
  current: Value?,
  fill: Value?,
) {
  if named == fill { fail error.conflict("that value is the channel's fill") }
  if named != current and not state.readings.has((name, new.series, new.time, named)) {
    fail error.conflict("that point doesn't have that value")
  }

  if new.verdict is :bad and current is some(chosen) and named != chosen {
    fail already_settled(chosen)
  }
}

fn already_settled(chosen: Value) -> error.Error {
  shown = chosen.text().without_trailing_zeros()
  error.conflict(
    error.any_text(
      "that conflict is settled as {shown}, which a bad ruling on another value would undo"
    )
  )
}

// The point exists, and `value` is its value, or the one of its readings that the technician named.
// It's never the fill, and for a bad ruling it's the point's own value if it has one.
spec fn is_ruled_on(own: History, new: NewRuling, value: Value?) -> Bool {
  current = own.value(new.series, new.time)
  is_sent = own.records.readings.any(
    row => is_about(row.0, own.sensor, new.series, new.time) and row.0.3 == value
  )
  own.has_point(new.series, new.time)
    and value == (new.value else current)
    and (value == current or is_sent)
    and (value is none or value != own.recipe.fill_of(new.series))
    and (value is not none or new.verdict is :bad)
    and (new.verdict is not :bad or current is none or value == current)
}

fn list(_: Person, request: Request, name: Name, paging: Paging) -> Listing<RulingView> {
  wire.refuse_unknown_names(request, paging)
  database.read(request, state => {
    if not state.sensors.has(name) { fail error.not_found() }
    rows = state.rulings.all().under(name)
    wire.page(request, rows, paging, ((_, series, time, _), ruling) => {
      RulingView(series, time, ruling)
    })
  })
}
