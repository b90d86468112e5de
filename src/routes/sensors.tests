import server/scenarios
import ../scenes { client, temp_only, with_server }

test "a sensor has a fixed type, and its neighbor is another of that type" with scenarios {
  with_server(() => {
    mia = client("mia", :manager)
    expect mia.put("/sensors/a", `{"type":"ctd","buoy":"north"}`).text_at("field") == "type"
    for name in ["ctd", "air"] { _ = mia.put("/types/{name}", temp_only) }

    expect mia.put("/sensors/a", `{"type":"ctd","buoy":"north"}`).status() == 201
    expect mia.put("/sensors/a", `{"type":"air","buoy":"north"}`).status() == 409
    expect mia.put("/sensors/a", `{"type":"ctd","buoy":"north","neighbor":"a"}`).status() == 400
    expect mia.put("/sensors/a", `{"type":"ctd","buoy":"north","neighbor":"b"}`).status() == 400
    expect mia.put("/sensors/b", `{"type":"air","buoy":"south","neighbor":"a"}`).status() == 400
    expect mia.put("/sensors/b", `{"type":"ctd","buoy":"south","neighbor":"a"}`).status() == 201
    expect mia.put("/sensors/a", `{"type":"ctd","buoy":"north","neighbor":"b"}`).status() == 200

    expect mia.get("/sensors/a").text_at("neighbor") == "b"
    first = mia.get("/sensors?limit=1")
    expect mia.get("/sensors?cursor={first.text_at("next")}").text_at("items.0.name") == "b"
  })
}
