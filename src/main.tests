// These tests run the real main against a fake routing service, on a simulated network and clock.
import json
import ./events { Event }
import ./questions { Question }
import ./stories { accept, decline, position, request }
import server/scenarios {
  CommandResult, FakeResponse, HostProcess, PeerRequest, Peers, peer_address, run_command,
  start_command, wait,
}
import ./notices

with scenarios

// A car takes 10 s for each block.
shared type RoutingService { calls: List<Moment> = [], delay_ms: Int = 0 }

RoutingService is Peers {
  fn respond(edit self, call: PeerRequest) -> FakeResponse {
    expect call.route == ["POST", "pickup-times"]
    @calls.push(call.at)
    question = json.try_decode<Question>(call.body) else panic("the worker sends questions")
    seconds = question.from.map(car => ((car.lon - question.to.lon).abs() * 10_000.0).round())
    FakeResponse { body: "\{\"seconds\":{json.encode(seconds)}\}", delay_ms: @delay_ms }
  }
}

with Peers = RoutingService {}

fn with_routing(story: fn()) {
  variables: [Str] = ["ROUTING_URL={peer_address("routing")}"]
  scenarios.run(main, autostart: false, settings: variables, story)
}

fn lines_of(events: [Event]) -> Text { events.map(event => "{json.encode(event)}\n").join("") }

fn notices_in(output: Str) -> List<notices.Notice> {
  output.lines().map(line => json.try_decode<notices.Notice>(line) else panic("it's a notice"))
}

fn story_of(process: HostProcess) -> Text { stories.told(notices_in(process.stdout())) }

fn two_riders_and_two_cars() -> Text {
  lines_of([request("ann", 10), request("bo", 14), position("cab", 12), position("van", 7)])
}

test "a round's offers are accepted, declined and ignored" {
  with_routing(() => {
    process = start_command("--window 10s")
    process.type_text(two_riders_and_two_cars())
    wait(9s)
    expect story_of(process) == ""

    wait(2s)
    process.type_text(lines_of([accept(1), decline(2), position("bus", 30)]))
    wait(25s)
    expect story_of(process)
      == "offer 1 ann van, offer 2 bo cab, round 1, pickup 1 ann van, declined 2, "
        + "offer 3 bo bus, round 2, expired 3"

    process.close_input()
    expect process.wait_for_exit(1s) == 0
    expect notices_in(process.stdout()).last() is some(:summary(summary))
      and summary.rounds == 3  // Nobody was waiting at 30 s.
      and summary.comparison.batch.pickup_seconds == 30 + 20 + 160
      and summary.comparison.first_come.pickup_seconds == 20 + 70 + 160
  })
}

test "at the end of the input there's a last round, and live offers are withdrawn" {
  with_routing(() => {
    run = run_command("--window 1h", input: two_riders_and_two_cars())
    expect run.exit_code == 0 and run.stderr == ""
    expect stories.told(notices_in(run.stdout))
      == "offer 1 ann van, offer 2 bo cab, round 1, stopped 1, stopped 2, 0 picked up and 2 waiting"
  })
}

test "a bad line is reported and skipped" {
  with_routing(() => {
    run = run_command("", input: "\{\"type\":\"cancel\"\}\n\n" + lines_of([accept(9)]))
    expect run.exit_code == 1 and run.stderr.starts_with("ride-rounds: line 1: ")
    expect notices_in(run.stdout) == [
      :refused(notices.Refused { line: 3, reason: :offer_not_live }),
      :summary(notices.Summary {}),
    ]
  })
}

test "a bad option or setting ends it with 2" {
  with_routing(() => {
    expect run_command("--window 0s").exit_code == 2
    expect run_command("ROUTING_URL=nonsense").exit_code == 2
  })
}

test "without a routing service, it says so" {
  scenarios.run(main, autostart: false, () => {
    expect run_command("")
      == CommandResult { exit_code: 2, stderr: "ride-rounds: ROUTING_URL isn't set\n" }
  })
}

test "a signal withdraws the live offers and sums up, even in the middle of a round" {
  with_routing(() => {
    process = start_command("--routing-time 1m")
    process.type_text(two_riders_and_two_cars())
    wait(4s)
    Peers.delay_ms = 30_000
    process.type_text(lines_of([accept(1), request("cy", 0), position("bus", 1)]))
    wait(4s)
    process.signal(:term)
    expect process.wait_for_exit(1s) == 143
    expect story_of(process).ends_with("pickup 1 ann van, stopped 2, 1 picked up and 2 waiting")
  })
}

test "if nobody reads its output, it stops with 3" {
  with_routing(() => {
    process = start_command("")
    process.close_output()
    process.type_text(two_riders_and_two_cars())
    expect process.wait_for_exit(5s) == 3
  })
}
