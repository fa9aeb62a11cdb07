// The whole worker as a command: how it starts and stops, its formats and its options.
import unix
import server/scenarios { CommandResult, Peers, run_command, start_command, wait }
import ./fake_routing { RoutingService }
import ./notices
import ./stories { accept, lines_of, notices_in, position, request, request_at }
import ./worker_runs {
  reports_in, reports_of, story_of, two_riders_and_two_cars, with_routing, without_times,
}

with scenarios
with Peers = RoutingService {}

// ## Starting

test "a bad option or setting ends it with 2" {
  with_routing(() => {
    expect run_command("--window 0s").exit_code == 2
    expect run_command("ROUTING_URL=nonsense").exit_code == 2
  })
}

test "without a routing service, it says so" {
  scenarios.run(main, autostart: false, () => {
    expect run_command("")
      == CommandResult { exit_code: 2, stderr: "ride-rounds: ROUTING_URL isn't set\n" }
  })
}

test "a refusal to start names what's wrong, and writes no notice" {
  (options, named) = each(
    ("", "ROUTING_URL"),
    ("--candidates 0", "--candidates"),
    ("--routing-time 0s", "--routing-time"),
    ("--routing-rate 0", "--routing-rate"),
    ("--silence 999us", "--silence"),
    ("--silence 5", "--silence"),
  )
  scenarios.run(main, autostart: false, () => {
    run = run_command(options, input: lines_of([request_at("ann", 51.5)]))
    expect run.exit_code == 2 and run.stdout == "" and run.stderr.contains(named)
  })
}

// ## Stopping

test "at the end of the input there's a last round, and live offers are withdrawn" {
  with_routing(() => {
    run = run_command("--window 1h", input: two_riders_and_two_cars())
    expect run.exit_code == 0 and run.stderr == ""
    expect stories.told(notices_in(run.stdout))
      == "offer 1 ann van, offer 2 bo cab, round 1, stopped 1, stopped 2, 0 picked up and 2 waiting"
  })
}

test "a rider who arrives during a round still gets the last one, if the input ends meanwhile" {
  with_routing(() => {
    Peers.delay_ms = 800
    process = start_command("")
    process.type_text(lines_of([request("ann", 0), position("cab", 1), position("van", 9)]))
    wait(3400ms)
    process.type_text(lines_of([request("bo", 9)]))
    process.close_input()
    expect process.wait_for_exit(5s) == 0
    expect story_of(process)
      .starts_with("offer 1 ann cab, round 1, offer 2 bo van, round 2, stopped 1")
  })
}

test "a signal withdraws the live offers and sums up, even in the middle of a round" {
  (signal, exit_code) = each((unix.SignalKind.term, 143), (:int, 130))
  with_routing(() => {
    process = start_command("--routing-time 1m")
    process.type_text(two_riders_and_two_cars())
    wait(4s)
    Peers.delay_ms = 30_000
    process.type_text(lines_of([accept(1), request("cy", 0), position("bus", 1)]))
    wait(4s)
    process.signal(signal)
    expect process.wait_for_exit(1s) == exit_code
    expect story_of(process).ends_with("pickup 1 ann van, stopped 2, 1 picked up and 2 waiting")
  })
}

test "if nobody reads its output, it stops with 3" {
  with_routing(() => {
    process = start_command("")
    process.close_output()
    process.type_text(two_riders_and_two_cars())
    expect process.wait_for_exit(5s) == 3
  })
}

// ## The formats in README.md

// The other tests read and write through the worker's own types, so they'd miss a renamed field.
test "every kind of event is read, and every kind of notice written, as it's documented" {
  with_routing(() => {
    process = start_command("")
    process.type_text(
      [
        `{"type":"position","driver":"cab","at":{"lat":0,"lon":0.001}}`,
        `{"type":"request","rider":"ann","at":{"lat":0,"lon":0}}`,
        "",
      ].join("\n")
    )
    wait(4s)
    process.type_text(
      [
        `{"type":"accept","offer":1}`,
        `{"type":"decline","offer":1}`,
        `{"type":"offline","driver":"cab"}`,
        `{"type":"dropoff","driver":"cab"}`,
        `{"type":"position","driver":"van","at":{"lat":0,"lon":0.002}}`,
        "",
      ].join("\n")
    )
    wait(3s)
    process.type_text(`{"type":"cancel","rider":"ann"}`)
    process.close_input()
    expect process.wait_for_exit(1s) == 0
    lines = process.stdout().lines().map(line => without_times(line))
    expect lines == [
      `{"type":"offer","ms":_,"offer":1,"rider":"ann","driver":"cab","pickup_seconds":10}`,
      `{"type":"round","ms":_,"round":1,"riders":1,"drivers":1,"known_times":1,"clusters":1,`
        + `"calls":{"answered":1,"failed":0,"not_asked":0},`
        + agreed_comparison(1, 10, 10),
      `{"type":"pickup","ms":_,"offer":1,"rider":"ann","driver":"cab","pickup_seconds":10}`,
      `{"type":"refused","ms":_,"line":4,"reason":"offer_not_live"}`,
      `{"type":"pickup_canceled","ms":_,"offer":1,"rider":"ann","driver":"cab","reason":"driver_offline"}`,
      `{"type":"refused","ms":_,"line":6,"reason":"not_on_trip"}`,
      `{"type":"offer","ms":_,"offer":2,"rider":"ann","driver":"van","pickup_seconds":20}`,
      `{"type":"round","ms":_,"round":2,"riders":1,"drivers":1,"known_times":1,"clusters":1,`
        + `"calls":{"answered":1,"failed":0,"not_asked":0},`
        + agreed_comparison(1, 20, 5),
      `{"type":"offer_ended","ms":_,"offer":2,"rider":"ann","driver":"van","reason":"rider_canceled"}`,
      `{"type":"summary","ms":_,"rounds":2,"pickups":1,"waiting":0,` + agreed_comparison(2, 30, 15),
    ]
  })
}

// The end of a line in which the batch and first come made the same matches.
fn agreed_comparison(matches: Int, seconds: Int, cost: Int) -> Text {
  totals = "\{\"matches\":{matches},\"pickup_seconds\":{seconds},\"weighted_cost\":{cost}\}"
  both = "\{\"riders\":{matches},\"seconds_saved\":0,\"ms_held\":_\}"
  "\"comparison\":\{\"batch\":{totals},\"first_come\":{totals},\"both\":{both}\}\}"
}

test "a bad line is reported and skipped" {
  with_routing(() => {
    run = run_command("", input: "\{\"type\":\"cancel\"\}\n\n" + lines_of([accept(9)]))
    expect run.exit_code == 1 and run.stderr.starts_with("ride-rounds: line 1: ")
    expect notices_in(run.stdout) == [
      :refused(notices.Refused { line: 3, reason: :offer_not_live }),
      :summary(notices.Summary {}),
    ]
  })
}

// ## Options

fn only_report(options: Str, events: Str) -> notices.RoundReport {
  [report] = reports_in(run_command(options, input: events).stdout) else panic("there's one round")
  report
}

// The cars are 111 m, 222 m, 4,893 m, 5,004 m and 11 km away.
test "--radius and --candidates choose the cars that are asked about" {
  (options, asked) = each(
    ("", 3),
    ("--radius 111", 0),
    ("--radius 112", 1),
    ("--radius 4000", 2),
    ("--radius 6000", 4),
    ("--radius 20000", 5),
    ("--candidates 2", 2),
  )
  cars = [1, 2, 44, 45, 100].map(block => position("d{block}", block))
  with_routing(() => {
    expect only_report(options, lines_of(cars + [request("ann", 0)])).known_times == asked
  })
}

test "eight cars are asked about, unless --candidates says more" {
  (options, asked) = each(("", 8), ("--candidates 11", 11))
  cars = List.filled_by(12, block => position("d{block}", block))
  with_routing(() => {
    expect only_report(options, lines_of(cars + [request("ann", 0)])).known_times == asked
  })
}

// Ann is left out of two rounds, and then takes the van, which was passed over in one.
test "--rider-weight and --driver-weight are each one's credit for being carried forward" {
  (options, credit) = each(
    ("", 2 * 15 + 2),
    ("--rider-weight 100 --driver-weight 7", 2 * 100 + 7),
    ("--rider-weight 0 --driver-weight 3600", 3600),
    ("--rider-weight 3600 --driver-weight 0", 2 * 3600),
  )
  with_routing(() => {
    process = start_command(options)
    process.type_text(lines_of([
      request("ann", 200),
      request("bo", 0),
      position("cab", 1),
      position("van", 2),
    ]))
    wait(7s)
    process.type_text(lines_of([position("van", 205)]))
    wait(3s)
    expect story_of(process) == "offer 1 bo cab, round 1, round 2, offer 2 ann van, round 3"
    expect reports_of(process)[2].comparison.batch.weighted_cost == 50 - credit
  })
}

// The first round is at 3 s.
test "an offer lasts for --offer-time" {
  (options, lasts) = each(("", 15s), ("--offer-time 2s", 2s), ("--offer-time 40s", 40s))
  with_routing(() => {
    process = start_command(options)
    process.type_text(lines_of([request("ann", 0), position("cab", 1)]))
    wait(3s + lasts - 100ms)
    expect story_of(process) == "offer 1 ann cab, round 1"
    wait(500ms)
    expect story_of(process).starts_with("offer 1 ann cab, round 1, expired 1")
  })
}

test "every option reaches the worker as it was given" (options: Options) {
  config = options.config(web.site("http://routing.example"))
  expect config.window == options.window
    and config.policy.offer_time == options.offer_time
    and config.policy.silence == options.silence
    and config.policy.rider_weight == options.rider_weight
    and config.policy.driver_weight == options.driver_weight
    and config.policy.reach.candidates == options.candidates
    and config.policy.reach.radius_meters == options.radius
    and config.limits.calls_per_second == options.routing_rate
    and config.limits.calls_at_once == options.routing_calls
    and config.limits.time_limit == options.routing_time
}
