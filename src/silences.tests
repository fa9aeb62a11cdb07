const cab = DriverId("cab")

// For example, "van 12s, cab 15s".
fn Silences.all_due(edit self, now: Duration) -> Text {
  var told = List<Text>()
  while @take_due(now) is some(alarm) { told.push("{alarm.driver} {alarm.due}") }
  told.join(", ")
}

test "a driver falls silent once, exactly the limit after their latest position" {
  var silences = Silences.new(10s)
  for now in [0s, 5s, 3s] { silences.hear(cab, now) }
  expect not silences.is_silent(cab, 15s - 1us) and silences.is_silent(cab, 15s)
  expect silences.all_due(15s - 1us) == "" and silences.next_due() == 15s
  expect not silences.has_run_out(cab)
  expect silences.all_due(15s) == "cab 15s" and silences.has_run_out(cab)
  expect silences.all_due(1h) == "" and silences.next_due() is none
}

test "drivers fall silent in the order of their latest positions" {
  var silences = Silences.new(10s)
  for (name, now) in [("bus", 0s), ("cab", 1s), ("van", 2s), ("cab", 2s), ("bus", 3s)] {
    silences.hear(DriverId(name), now)
  }

  expect silences.all_due(1h) == "van 12s, cab 12s, bus 13s"
}

test "a driver has one alarm, however often they report" {
  var silences = Silences.new(10s)
  for second in 0..100 {
    expect silences.all_due(1s * second) == ""
    silences.hear(cab, 1s * second)
    expect silences.alarms.size == 1
  }
}

test "with no limit, nobody is silent" {
  var silences = Silences.new(none)
  silences.hear(cab, 0s)
  expect not silences.is_silent(cab, 1000h) and not silences.has_run_out(cab)
  expect silences.next_due() is none and silences.latest.is_empty()
}
