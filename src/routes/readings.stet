// Raw readings, as buoys post them and with no judgment of them.
import error
import json { Json }
import server/http { Request, Response }
import server/verbs { Verbs }
import ../access { Buoy, Person, Role }
import ../names { Name, SeriesName }
import ../recipes { Recipe }
import ../samples { Instant, Value }
import ../state { Reading, database }
import ./sensor_types
import ./wire { Listing, PageSize, Paging }

// Other writers wait while a bunch is saved.
const max_values_per_bunch = 10_000

pub fn add_routes(edit router: http.Router<Text>) {
  router.with(http.Options { max_body: 2 << 20, cpu: 2s }, group => {
    group.write("POST /sensors/:name/readings", post)
  })

  router.read("GET /sensors/:name/readings/:channel", list)
}

data Scan { time: Instant, values: Map<SeriesName, Value> }
data Bunch is Json { readings: List<Scan> }
data Receipt is Json { accepted: Int }

fn post(buoy: Buoy, request: Request, name: Name, bunch: Bunch) -> Response {
  count = bunch.readings.sum(scan => scan.values.size)
  if count > max_values_per_bunch {
    fail error.new(413, "send at most {max_values_per_bunch} values at once")
  }

  database.write(request, buoy.caller, (state, tx) => {
    sensor = error.found(state.sensors.get(name))
    if tx.user_id != Role.buoy.caller_id(sensor.buoy) {
      fail error.forbidden("that sensor is on another buoy", code: "wrong_buoy")
    }

    (_, recipe) = sensor_types.find(state, sensor.sensor_type, none)
    state.record(readings_in(bunch, name, recipe))
    http.json_of(200, Receipt { accepted: count })
  })
}

fn readings_in(bunch: Bunch, sensor: Str, recipe: Recipe) -> List<Reading> {
  claim succeeds == every scan in bunch.readings {
    every channel, _ in scan.values { recipe.has_channel(channel) }
  }

  // They're just the readings that were sent, as they were sent.
  claim if succeeds {
    every reading: Reading {
      result.has(reading) == (reading.0 == sensor and bunch.readings.any(scan => scan.has(reading)))
    }
  }

  var readings = List<Reading>()
  for at, scan in bunch.readings {
    for channel, value in scan.values {
      if not recipe.has_channel(channel) {
        fail wire.invalid("readings[{at}].values.{channel}", "isn't one of the sensor's channels")
      }

      readings.push((sensor, channel, scan.time, value))
    }
  }

  readings
}

spec fn Scan.has(self, reading: Reading) -> Bool {
  reading.2 == @time
    and any channel, value in @values { reading.1 == channel and reading.3 == value }
}

data Wanted is http.Query { from: Moment?, to: Moment?, cursor: Text = "", limit: PageSize = 1_000 }
data ReadingView is Json { time: Moment, value: Value }

fn list(
  _: Person,
  request: Request,
  name: Name,
  channel: SeriesName,
  wanted: Wanted,
) -> Listing<ReadingView> {
  wire.refuse_unknown_names(request, wanted)
  period = wire.period(wanted.from, wanted.to)
  database.read(request, state => {
    sensor = error.found(state.sensors.get(name))
    (_, recipe) = sensor_types.find(state, sensor.sensor_type, none)
    if not recipe.has_channel(channel) { fail error.not_found() }

    rows =
      state.readings.all().from((name, channel, period.from)).before((name, channel, period.to))
    paging = Paging { cursor: wanted.cursor, limit: wanted.limit }
    wire.page(request, rows, paging, ((_, _, time, value), _) => ReadingView { time, value })
  })
}
