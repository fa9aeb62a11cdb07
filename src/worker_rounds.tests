// The whole worker's rounds: when they run, and which cars they ask about and offer.
import server/scenarios { HostProcess, Peers, run_command, start_command, wait }
import ./events { Event }
import ./fake_routing { Call, RoutingService }
import ./stories {
  accept, cancel, decline, lines_of, notices_in, offline, position, position_at, request,
  request_at,
}
import ./worker_runs { reports_of, seconds_of, story_of, two_riders_and_two_cars, with_routing }

with scenarios
with Peers = RoutingService {}

test "a round's offers are accepted, declined and ignored" {
  with_routing(() => {
    process = start_command("--window 10s")
    process.type_text(two_riders_and_two_cars())
    wait(9s)
    expect story_of(process) == ""

    wait(2s)
    process.type_text(lines_of([accept(1), decline(2), position("bus", 30)]))
    wait(25s)
    expect story_of(process)
      == "offer 1 ann van, offer 2 bo cab, round 1, pickup 1 ann van, declined 2, "
        + "offer 3 bo bus, round 2, expired 3"

    process.close_input()
    expect process.wait_for_exit(1s) == 0
    expect notices_in(process.stdout()).last() is some(:summary(summary))
      and summary.rounds == 3  // Nobody was waiting at 30 s.
      and summary.comparison.batch.pickup_seconds == 30 + 20 + 160
      and summary.comparison.first_come.pickup_seconds == 20 + 70 + 160
  })
}

// ## Timing

// Each call fails after 2 s, or 7 s in the second round, so Ann is in every round.
test "rounds begin a window apart, or at once after one that overran, and none is made up for" {
  with_routing(() => {
    Peers.delay_ms = 2000
    Peers.status = 503
    process = start_command("--routing-time 1m")
    process.type_text(lines_of([request("ann", 0), position("cab", 1)]))
    wait(5500ms)
    Peers.delay_ms = 7000
    wait(1s)
    Peers.delay_ms = 2000
    wait(12s)
    expect seconds_of(process, "round") == [5, 13, 15, 18]
  })
}

test "the wait for routing counts as time held, and isn't taken out of the driver's time" {
  with_routing(() => {
    Peers.delay_ms = 5000
    process = start_command("--routing-time 1m")
    process.type_text(lines_of([request("ann", 0), position("cab", 1)]))
    wait(25s)
    expect seconds_of(process, "offer") == [8] and seconds_of(process, "offer_ended") == [23]

    // Her request is read just after the start, and the round closes just after 8 s.
    expect 7900 < reports_of(process)[0].comparison.both.ms_held < 8100
  })
}

// ## Choosing cars

test "of two cars at one spot, the one that signed on earlier gets the offer" {
  options = each("--candidates 1", "")
  does_van_return = each(false, true)
  var events: List<Event> = [
    position_at("far", 52.5),
    position_at("van", 51.501),
    position_at("cab", 51.501),
    offline("far"),
  ]
  if does_van_return { events += [offline("van"), position_at("van", 51.501)] }
  with_routing(() => {
    run = run_command(options, input: lines_of(events + [request_at("ann", 51.5)]))
    expect stories.told(notices_in(run.stdout))
      .starts_with(if does_van_return { "offer 1 ann cab" } else { "offer 1 ann van" })
  })
}

// ## Cars with no route

// The latitudes of each call's cars, to four places.
fn cars_in(calls: [Call]) -> List<List<Text>> {
  calls.map(call => call.question.from.map(car => car.lat.to_fixed(4)))
}

const lot: List<Text> = List.filled_by(8, n => "51.501{n}")

// Returns just after the first round.
fn start_beside_closed_lot() -> HostProcess {
  process = start_command("")
  process.type_text(
    lines_of(
      List.filled_by(8, n => position_at("d{n}", 51.501 + F64(n) / 10_000.0))
        + [position_at("cab", 51.497), request_at("ann", 51.5)]
    )
  )
  wait(4s)
  process
}

test "a rider whose nearest cars have no route is offered the next"
    with Peers = RoutingService { streets: :open_only_at(["51.4970"]) } {
  with_routing(() => {
    process = start_beside_closed_lot()
    wait(3s)
    expect cars_in(Peers.calls) == [lot, lot[..7] + ["51.4970"]]
    expect story_of(process) == "round 1, offer 1 ann cab, round 2"
    expect notices_in(process.stdout())[1] is :offer(offer) and offer.pickup_seconds == 42
  })
}

test "a new request knows nothing of the last one's missing routes"
    with Peers = RoutingService { streets: :open_only_at(["51.4970"]) } {
  with_routing(() => {
    process = start_beside_closed_lot()
    process.type_text(lines_of([cancel("ann"), request_at("ann", 51.5)]))
    wait(6s)
    expect cars_in(Peers.calls) == [lot, lot, lot[..7] + ["51.4970"]]
    expect story_of(process) == "round 1, round 2, offer 1 ann cab, round 3"
  })
}

test "cars with no route are asked about in turn, even if they move"
    with Peers = RoutingService { streets: :open_only_at([]) } {
  (a, b, c) = (Text("51.5010"), Text("51.5020"), Text("51.5030"))
  does_route_open = each(false, true)
  with_routing(() => {
    process = start_command("--candidates 1")
    process.type_text(lines_of([
      position_at("a", 51.501),
      position_at("b", 51.502),
      position_at("c", 51.503),
      request_at("ann", 51.5),
    ]))
    wait(1s)
    for round in 1..=5 {
      wait(3s)
      process.type_text(lines_of([position_at("a", 51.501 + F64(round) / 1_000_000.0)]))
      if does_route_open { Peers.streets = :open_only_at([a]) }
    }

    if does_route_open {
      expect cars_in(Peers.calls) == [[a], [b], [c], [a]]
      expect story_of(process) == "round 1, round 2, round 3, offer 1 ann a, round 4"
    } else {
      expect cars_in(Peers.calls) == [[a], [b], [c], [a], [b]]
    }
  })
}
