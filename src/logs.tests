const route = `"at":{"lat":1,"lon":2},"to":{"lat":3,"lon":4}`

fn request_line(ms: Int, rider: Str, more: Str = "") -> Text {
  "\{\"ms\":{ms},\"type\":\"request\",\"rider\":\"{rider}\",{route}{more}\}"
}

fn log_of(lines: [Text]) -> EventLog {
  var log = EventLog.new()
  for line in lines { log.add_line(line) }
  log
}

test "each kind of event is read with its time, and blank lines are skipped" {
  log = log_of([
    `{"ms":0,"type":"position","driver":"cab","at":{"lat":1,"lon":2}}`,
    " \t",
    request_line(0, "ann", `,"declined_by":["cab"],"ignored_by":["van","bus"]`),
    `{"type":"cancel","rider":"ann","ms":1800000000000}`,
    `{"ms":1800000000000,"type":"offline","driver":"cab"}`,
  ])
  at = Place { lat: 1.0, lon: 2.0 }
  ride = Ride {
    rider: RiderId("ann"),
    at,
    to: Place { lat: 3.0, lon: 4.0 },
    declined_by: [DriverId("cab")],
    ignored_by: [DriverId("van"), DriverId("bus")],
  }

  expect log.entries.map(entry => entry.ms) == [0, 0, 1_800_000_000_000, 1_800_000_000_000]
  expect log.entries.map(entry => entry.event.value) == [
    :position(Position { driver: DriverId("cab"), at }),
    :request(ride),
    :cancel(ByRider { rider: RiderId("ann") }),
    :offline(ByDriver { driver: DriverId("cab") }),
  ]
  expect log.rides.values() == [ride]
}

test "time never falls, and no rider asks twice, even after a cancel" {
  expect log_of([request_line(2, "ann"), request_line(1, "bo")]) fails BadEntry.earlier
  expect log_of([
    request_line(1, "ann"),
    `{"ms":2,"type":"cancel","rider":"ann"}`,
    request_line(3, "ann"),
  ]) fails BadEntry.repeated_rider
}

test "a line needs a whole time, one of the four types and that type's fields" {
  line: Text = each(
    `{"type":"cancel","rider":"ann"}`,
    `{"ms":-1,"type":"cancel","rider":"ann"}`,
    `{"ms":1.5,"type":"cancel","rider":"ann"}`,
    `{"ms":"1","type":"cancel","rider":"ann"}`,
    `{"ms":1,"type":"accept","offer":1}`,
    `{"ms":1,"type":"dropoff","driver":"cab"}`,
    `{"ms":1,"type":"request","rider":"ann","at":{"lat":1,"lon":2}}`,
    `{"ms":1,"type":"position","driver":"cab","at":{"lat":91,"lon":2}}`,
    `{"ms":1,"type":"cancel","rider":"ann"} {}`,
    request_line(1, "ann", `,"declined_by":"cab"`),
    request_line(1, "ann", `,"ignored_by":[""]`),
  )
  expect log_of([line]) fails json.Error { .. }
}
