// The sensors in the water: each one's type, buoy and neighbor.
import error
import json { Json }
import server/http { Request, Response }
import server/verbs { Verbs }
import ../access { Manager, Person }
import ../names { Name }
import ../state { Sensor, database }
import ./wire { Listing, Paging }

pub fn add_routes(edit router: http.Router<Text>) {
  router.write("PUT /sensors/:name", register)
  router.read("GET /sensors/:name", show)
  router.read("GET /sensors", list)
}

data SentSensor { sensor_type: Name, buoy: Name, neighbor: Name? }
SentSensor is Json { sensor_type as "type" }

data SensorView { name: Text, sensor_type: Name, buoy: Name, neighbor: Name? }

SensorView is Json {
  sensor_type as "type"
  writes_null = true
}

fn view(name: Str, sensor: Sensor) -> SensorView {
  SensorView { name, sensor_type: sensor.sensor_type, buoy: sensor.buoy, neighbor: sensor.neighbor }
}

fn register(manager: Manager, request: Request, name: Name, sent: SentSensor) -> Response {
  sensor = Sensor { sensor_type: sent.sensor_type, buoy: sent.buoy, neighbor: sent.neighbor }
  database.write(request, manager.caller, (state, _) => {
    if state.current_recipe(sensor.sensor_type) is none {
      fail wire.invalid("type", "isn't a sensor type")
    }

    earlier = state.sensors.get(name)
    if earlier is some(was) and was.sensor_type != sensor.sensor_type {
      fail error.conflict("a sensor's type can't change")
    }

    if sensor.neighbor is some(neighbor) {
      is_alike = state.sensors.get(neighbor)?.sensor_type == sensor.sensor_type
      if neighbor == name or not is_alike {
        fail wire.invalid("neighbor", "must be another sensor of the same type")
      }
    }

    state.sensors.put(name, sensor)
    http.json_of(if earlier is none { 201 } else { 200 }, view(name, sensor))
  })
}

fn show(_: Person, request: Request, name: Name) -> SensorView {
  wire.refuse_unknown_names(request, ())
  view(name, error.found(database.state().sensors.get(name)))
}

fn list(_: Person, request: Request, paging: Paging) -> Listing<SensorView> {
  wire.refuse_unknown_names(request, paging)
  database.read(request, state => {
    wire.page(request, state.sensors.all(), paging, (name, sensor) => view(name, sensor))
  })
}
