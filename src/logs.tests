import ./log_entries { cancel, lines_of, request }

fn read_log(text: Str) -> EventLog {
  var log = EventLog.new()
  for line in text.lines() { log.add_line(line) }
  log
}

test "each kind of event is read with its time, and blank lines are skipped" {
  lines: List<Text> = [
    `{"ms":0,"type":"position","driver":"cab","at":{"lat":1,"lon":2}}`,
    " \t",
    `{"ms":0,"type":"request","rider":"ann","at":{"lat":1,"lon":2},"to":{"lat":3,"lon":4},`
      + `"declined_by":["cab"],"ignored_by":["van","bus"]}`,
    `{"type":"cancel","rider":"ann","ms":1800000000000}`,
    `{"ms":1800000000000,"type":"offline","driver":"cab"}`,
  ]
  log = read_log(lines.join("\n"))
  at = Place { lat: 1.0, lon: 2.0 }
  ride = Ride {
    rider: RiderId("ann"),
    at,
    to: Place { lat: 3.0, lon: 4.0 },
    declined_by: [DriverId("cab")],
    ignored_by: [DriverId("van"), DriverId("bus")],
  }

  expect log.entries.map(entry => entry.ms) == [0, 0, 1_800_000_000_000, 1_800_000_000_000]
  expect log.entries.map(entry => entry.event.value) == [
    :position(Position { driver: DriverId("cab"), at }),
    :request(ride),
    :cancel(ByRider { rider: RiderId("ann") }),
    :offline(ByDriver { driver: DriverId("cab") }),
  ]
  expect log.rides.values() == [ride]
}

test "time never falls, and no rider asks twice, even after a cancel" {
  falling = lines_of([request(2, "ann", 0, 1), request(1, "bo", 0, 1)])
  expect read_log(falling) fails BadEntry.earlier

  repeated = lines_of([request(1, "ann", 0, 1), cancel(2, "ann"), request(3, "ann", 0, 1)])
  expect read_log(repeated) fails BadEntry.repeated_rider
}

test "a line needs a whole time, one of the four types and that type's fields" {
  line = each(
    `{"type":"cancel","rider":"ann"}`,
    `{"ms":-1,"type":"cancel","rider":"ann"}`,
    `{"ms":1.5,"type":"cancel","rider":"ann"}`,
    `{"ms":"1","type":"cancel","rider":"ann"}`,
    `{"ms":1,"type":"accept","offer":1}`,
    `{"ms":1,"type":"dropoff","driver":"cab"}`,
    `{"ms":1,"type":"request","rider":"ann","at":{"lat":1,"lon":2}}`,
    `{"ms":1,"type":"position","driver":"cab","at":{"lat":91,"lon":2}}`,
    `{"ms":1,"type":"cancel","rider":"ann"} {}`,
    `{"ms":1,"type":"request","rider":"ann","at":{"lat":1,"lon":2},"to":{"lat":3,"lon":4},"declined_by":"cab"}`,
    `{"ms":1,"type":"request","rider":"ann","at":{"lat":1,"lon":2},"to":{"lat":3,"lon":4},"ignored_by":[""]}`,
  )
  expect read_log(line) fails json.Error { .. }
}
