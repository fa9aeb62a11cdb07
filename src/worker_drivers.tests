// The whole worker, with drivers who fall silent, leave and come back, or end their trips.
import server/scenarios { Peers, run_command, start_command, wait }
import ./fake_routing { RoutingService }
import ./notices
import ./stories { accept, dropoff, lines_of, notices_in, offline, position, request }
import ./worker_runs { reports_of, seconds_of, story_of, with_routing, without_times }

with scenarios
with Peers = RoutingService {}

// ## Silence

test "a driver lapses on time, though nobody is waiting and no event comes" {
  with_routing(() => {
    process = start_command("--silence 10s --window 1h")
    process.type_text(lines_of([position("cab", 1)]))
    wait(9900ms)
    expect story_of(process) == ""
    wait(1m)
    expect without_times(process.stdout()) == `{"type":"lapsed","ms":_,"driver":"cab"}` + "\n"
    expect seconds_of(process, "lapsed") == [10]
  })
}

test "a lapse ends a live offer, and the driver is unknown until their next position" {
  with_routing(() => {
    process = start_command("--silence 5s")
    process.type_text(lines_of([request("ann", 0), position("cab", 1)]))
    wait(7s)
    process.type_text(lines_of([offline("cab"), position("cab", 4)]))
    wait(3s)
    expect story_of(process)
      == "offer 1 ann cab, round 1, driver_lapsed 1, lapsed cab, round 2, refused unknown_driver, "
        + "offer 2 ann cab, round 3"
    expect process.stdout().contains(`"reason":"driver_lapsed"`)

    // Ann was carried forward by the lapse and by the second round.
    expect reports_of(process)[2].comparison.batch.weighted_cost == 40 - 2 * 15
  })
}

test "a driver who lapses while the routing service is being asked gets no offer" {
  with_routing(() => {
    Peers.delay_ms = 800
    process = start_command("--silence 3500ms")
    process.type_text(lines_of([request("ann", 0), position("cab", 1), position("van", 9)]))
    wait(2s)
    process.type_text(lines_of([position("van", 9)]))
    wait(2s)
    expect story_of(process) == "lapsed cab, offer 1 ann van, round 1"
  })
}

test "neither person gets an offer during a trip whose driver falls silent" {
  with_routing(() => {
    process = start_command("--silence 5s")
    process.type_text(lines_of([request("ann", 0), position("cab", 1)]))
    wait(4s)
    process.type_text(lines_of([accept(1)]))
    wait(6s)
    process.type_text(lines_of([position("cab", 2), request("bo", 2)]))
    wait(6s)
    expect story_of(process) == "offer 1 ann cab, round 1, pickup 1 ann cab, round 2, round 3"
    process.type_text(lines_of([dropoff("cab")]))
    wait(3s)
    expect story_of(process).ends_with("round 3, lapsed cab, round 4")
  })
}

// ## Drivers who leave and come back

test "a driver who signs off and on after each offer gets two, even if they accept first" {
  does_accept = each(false, true)
  with_routing(() => {
    process = start_command("")
    process.type_text(lines_of([request("ann", 0), position("cab", 1), position("van", 9)]))
    wait(4s)
    for offer in 1..=2 {
      if does_accept { process.type_text(lines_of([accept(offer)])) }
      process.type_text(lines_of([offline("cab"), position("cab", 1)]))
      wait(3s)
    }

    story = story_of(process)
    expect story.contains("offer 2 ann cab") and story.ends_with("offer 3 ann van, round 3")
  })
}

// ## Dropoffs that name their trips

fn named_dropoff(driver: Str, offer: Str) -> Text {
  "\{\"type\":\"dropoff\",\"driver\":\"{driver}\",\"offer\":{offer}\}\n"
}

test "a dropoff that's sent again is refused, and the next rider keeps the car" {
  with_routing(() => {
    process = start_command("")
    process.type_text(lines_of([request("ann", 0), position("cab", 1)]))
    wait(4s)
    process.type_text(
      lines_of([accept(1)]) + named_dropoff("cab", "1") + lines_of([request("bo", 0)])
    )
    wait(3s)
    process.type_text(
      lines_of([accept(2)]) + named_dropoff("cab", "1") + lines_of([request("cy", 0)])
    )
    wait(3s)
    process.type_text(named_dropoff("cab", "2"))
    wait(3s)
    expect story_of(process)
      == "offer 1 ann cab, round 1, pickup 1 ann cab, offer 2 bo cab, round 2, pickup 2 bo cab, "
        + "refused not_on_trip, round 3, offer 3 cy cab, round 4"
  })
}

test "a dropoff whose offer isn't a whole number is malformed" {
  offer = each("null", `"1"`, "1.5", "true", "[1]")
  with_routing(() => {
    run = run_command("", input: named_dropoff("cab", offer))
    expect run.exit_code == 1 and run.stderr.starts_with("ride-rounds: line 1: ")
    expect notices_in(run.stdout) == [:summary(notices.Summary {})]
  })
}
