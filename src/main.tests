// These tests run the real main against a fake routing service, on a simulated network and clock.
import json
import tasks
import unix
import ./events { Event }
import ./fake_routing { Call, RoutingService }
import ./places { Place }
import ./stories {
  accept, cancel, decline, dropoff, lines_of, notices_in, offline, position, position_at, request,
  request_at,
}
import server/scenarios {
  CommandResult, FakeResponse, HostProcess, PeerRequest, Peers, peer_address, run_command, set_peer,
  start_command, wait,
}
import ./notices
import ./people

with scenarios

with Peers = RoutingService {}

fn with_routing(story: fn()) {
  variables: [Str] = ["ROUTING_URL={peer_address("routing")}"]
  scenarios.run(main, autostart: false, settings: variables, story)
}

fn story_of(process: HostProcess) -> Text { stories.told(notices_in(process.stdout())) }

fn reports_in(output: Str) -> List<notices.RoundReport> {
  notices_in(output).filter_map(notice => if notice is :round(report) { report } else { none })
}

fn reports_of(process: HostProcess) -> List<notices.RoundReport> { reports_in(process.stdout()) }

fn two_riders_and_two_cars() -> Text {
  lines_of([request("ann", 10), request("bo", 14), position("cab", 12), position("van", 7)])
}

test "a round's offers are accepted, declined and ignored" {
  with_routing(() => {
    process = start_command("--window 10s")
    process.type_text(two_riders_and_two_cars())
    wait(9s)
    expect story_of(process) == ""

    wait(2s)
    process.type_text(lines_of([accept(1), decline(2), position("bus", 30)]))
    wait(25s)
    expect story_of(process)
      == "offer 1 ann van, offer 2 bo cab, round 1, pickup 1 ann van, declined 2, "
        + "offer 3 bo bus, round 2, expired 3"

    process.close_input()
    expect process.wait_for_exit(1s) == 0
    expect notices_in(process.stdout()).last() is some(:summary(summary))
      and summary.rounds == 3  // Nobody was waiting at 30 s.
      and summary.comparison.batch.pickup_seconds == 30 + 20 + 160
      and summary.comparison.first_come.pickup_seconds == 20 + 70 + 160
  })
}

test "at the end of the input there's a last round, and live offers are withdrawn" {
  with_routing(() => {
    run = run_command("--window 1h", input: two_riders_and_two_cars())
    expect run.exit_code == 0 and run.stderr == ""
    expect stories.told(notices_in(run.stdout))
      == "offer 1 ann van, offer 2 bo cab, round 1, stopped 1, stopped 2, 0 picked up and 2 waiting"
  })
}

test "a rider who arrives during a round still gets the last one, if the input ends meanwhile" {
  with_routing(() => {
    Peers.delay_ms = 800
    process = start_command("")
    process.type_text(lines_of([request("ann", 0), position("cab", 1), position("van", 9)]))
    wait(3400ms)
    process.type_text(lines_of([request("bo", 9)]))
    process.close_input()
    expect process.wait_for_exit(5s) == 0
    expect story_of(process)
      .starts_with("offer 1 ann cab, round 1, offer 2 bo van, round 2, stopped 1")
  })
}

test "a bad line is reported and skipped" {
  with_routing(() => {
    run = run_command("", input: "\{\"type\":\"cancel\"\}\n\n" + lines_of([accept(9)]))
    expect run.exit_code == 1 and run.stderr.starts_with("ride-rounds: line 1: ")
    expect notices_in(run.stdout) == [
      :refused(notices.Refused { line: 3, reason: :offer_not_live }),
      :summary(notices.Summary {}),
    ]
  })
}

test "a bad option or setting ends it with 2" {
  with_routing(() => {
    expect run_command("--window 0s").exit_code == 2
    expect run_command("ROUTING_URL=nonsense").exit_code == 2
  })
}

test "without a routing service, it says so" {
  scenarios.run(main, autostart: false, () => {
    expect run_command("")
      == CommandResult { exit_code: 2, stderr: "ride-rounds: ROUTING_URL isn't set\n" }
  })
}

test "a refusal to start names what's wrong, and writes no notice" {
  (options, named) = each(
    ("", "ROUTING_URL"),
    ("--candidates 0", "--candidates"),
    ("--routing-time 0s", "--routing-time"),
    ("--routing-rate 0", "--routing-rate"),
    ("--silence 999us", "--silence"),
    ("--silence 5", "--silence"),
  )
  scenarios.run(main, autostart: false, () => {
    run = run_command(options, input: lines_of([request_at("ann", 51.5)]))
    expect run.exit_code == 2 and run.stdout == "" and run.stderr.contains(named)
  })
}

test "a signal withdraws the live offers and sums up, even in the middle of a round" {
  (signal, exit_code) = each((unix.SignalKind.term, 143), (:int, 130))
  with_routing(() => {
    process = start_command("--routing-time 1m")
    process.type_text(two_riders_and_two_cars())
    wait(4s)
    Peers.delay_ms = 30_000
    process.type_text(lines_of([accept(1), request("cy", 0), position("bus", 1)]))
    wait(4s)
    process.signal(signal)
    expect process.wait_for_exit(1s) == exit_code
    expect story_of(process).ends_with("pickup 1 ann van, stopped 2, 1 picked up and 2 waiting")
  })
}

test "if nobody reads its output, it stops with 3" {
  with_routing(() => {
    process = start_command("")
    process.close_output()
    process.type_text(two_riders_and_two_cars())
    expect process.wait_for_exit(5s) == 3
  })
}

// ## The formats in README.md

// The other tests read and write through the worker's own types, so they'd miss a renamed field.
test "every kind of event is read, and every kind of notice written, as it's documented" {
  with_routing(() => {
    process = start_command("")
    process.type_text(
      [
        `{"type":"position","driver":"cab","at":{"lat":0,"lon":0.001}}`,
        `{"type":"request","rider":"ann","at":{"lat":0,"lon":0}}`,
        "",
      ].join("\n")
    )
    wait(4s)
    process.type_text(
      [
        `{"type":"accept","offer":1}`,
        `{"type":"decline","offer":1}`,
        `{"type":"offline","driver":"cab"}`,
        `{"type":"dropoff","driver":"cab"}`,
        `{"type":"position","driver":"van","at":{"lat":0,"lon":0.002}}`,
        "",
      ].join("\n")
    )
    wait(3s)
    process.type_text(`{"type":"cancel","rider":"ann"}`)
    process.close_input()
    expect process.wait_for_exit(1s) == 0
    lines = process.stdout().lines().map(line => without_times(line))
    expect lines == [
      `{"type":"offer","ms":_,"offer":1,"rider":"ann","driver":"cab","pickup_seconds":10}`,
      `{"type":"round","ms":_,"round":1,"riders":1,"drivers":1,"known_times":1,"clusters":1,`
        + `"calls":{"answered":1,"failed":0,"not_asked":0},`
        + agreed_comparison(1, 10, 10),
      `{"type":"pickup","ms":_,"offer":1,"rider":"ann","driver":"cab","pickup_seconds":10}`,
      `{"type":"refused","ms":_,"line":4,"reason":"offer_not_live"}`,
      `{"type":"pickup_canceled","ms":_,"offer":1,"rider":"ann","driver":"cab","reason":"driver_offline"}`,
      `{"type":"refused","ms":_,"line":6,"reason":"not_on_trip"}`,
      `{"type":"offer","ms":_,"offer":2,"rider":"ann","driver":"van","pickup_seconds":20}`,
      `{"type":"round","ms":_,"round":2,"riders":1,"drivers":1,"known_times":1,"clusters":1,`
        + `"calls":{"answered":1,"failed":0,"not_asked":0},`
        + agreed_comparison(1, 20, 5),
      `{"type":"offer_ended","ms":_,"offer":2,"rider":"ann","driver":"van","reason":"rider_canceled"}`,
      `{"type":"summary","ms":_,"rounds":2,"pickups":1,"waiting":0,` + agreed_comparison(2, 30, 15),
    ]
  })
}

// The end of a line in which the batch and first come made the same matches.
fn agreed_comparison(matches: Int, seconds: Int, cost: Int) -> Text {
  totals = "\{\"matches\":{matches},\"pickup_seconds\":{seconds},\"weighted_cost\":{cost}\}"
  both = "\{\"riders\":{matches},\"seconds_saved\":0,\"ms_held\":_\}"
  "\"comparison\":\{\"batch\":{totals},\"first_come\":{totals},\"both\":{both}\}\}"
}

// Puts _ in place of the times, which vary a little and have tests of their own.
fn without_times(line: Str) -> Text {
  var text = copy line
  for key in [`"ms":`, `"ms_held":`] {
    (before, some(after)) = text.cut_text(key) else continue
    text = "{before}{key}_{after[after.skip(0, ascii_set("0123456789"))..]}"
  }

  text
}

// ## Timing

// When each notice of this type was written, in whole seconds.
fn seconds_of(process: HostProcess, notice_type: Str) -> List<Int> {
  process.stdout()
    .lines()
    .map(line => json.try_decode<Stamp>(line) else panic("it's a notice"))
    .filter(stamp => stamp.notice_type == notice_type)
    .map(stamp => stamp.ms / 1000)
}

data Stamp { ms: Int, notice_type: Text }
Stamp is json.Json { notice_type as "type" }

// Each call fails after 2 s, or 7 s in the second round, so Ann is in every round.
test "rounds begin a window apart, or at once after one that overran, and none is made up for" {
  with_routing(() => {
    Peers.delay_ms = 2000
    Peers.status = 503
    process = start_command("--routing-time 1m")
    process.type_text(lines_of([request("ann", 0), position("cab", 1)]))
    wait(5500ms)
    Peers.delay_ms = 7000
    wait(1s)
    Peers.delay_ms = 2000
    wait(12s)
    expect seconds_of(process, "round") == [5, 13, 15, 18]
  })
}

test "the wait for routing counts as time held, and isn't taken out of the driver's time" {
  with_routing(() => {
    Peers.delay_ms = 5000
    process = start_command("--routing-time 1m")
    process.type_text(lines_of([request("ann", 0), position("cab", 1)]))
    wait(25s)
    expect seconds_of(process, "offer") == [8] and seconds_of(process, "offer_ended") == [23]

    // Her request is read just after the start, and the round closes just after 8 s.
    expect 7900 < reports_of(process)[0].comparison.both.ms_held < 8100
  })
}

// ## Options

fn only_report(options: Str, events: Str) -> notices.RoundReport {
  [report] = reports_in(run_command(options, input: events).stdout) else panic("there's one round")
  report
}

// The cars are 111 m, 222 m, 4,893 m, 5,004 m and 11 km away.
test "--radius and --candidates choose the cars that are asked about" {
  (options, asked) = each(
    ("", 3),
    ("--radius 111", 0),
    ("--radius 112", 1),
    ("--radius 4000", 2),
    ("--radius 6000", 4),
    ("--radius 20000", 5),
    ("--candidates 2", 2),
  )
  cars = [1, 2, 44, 45, 100].map(block => position("d{block}", block))
  with_routing(() => {
    expect only_report(options, lines_of(cars + [request("ann", 0)])).known_times == asked
  })
}

test "eight cars are asked about, unless --candidates says more" {
  (options, asked) = each(("", 8), ("--candidates 11", 11))
  cars = List.filled_by(12, block => position("d{block}", block))
  with_routing(() => {
    expect only_report(options, lines_of(cars + [request("ann", 0)])).known_times == asked
  })
}

// Ann is left out of two rounds, and then takes the van, which was passed over in one.
test "--rider-weight and --driver-weight are each one's credit for being carried forward" {
  (options, credit) = each(
    ("", 2 * 15 + 2),
    ("--rider-weight 100 --driver-weight 7", 2 * 100 + 7),
    ("--rider-weight 0 --driver-weight 3600", 3600),
    ("--rider-weight 3600 --driver-weight 0", 2 * 3600),
  )
  with_routing(() => {
    process = start_command(options)
    process.type_text(lines_of([
      request("ann", 200),
      request("bo", 0),
      position("cab", 1),
      position("van", 2),
    ]))
    wait(7s)
    process.type_text(lines_of([position("van", 205)]))
    wait(3s)
    expect story_of(process) == "offer 1 bo cab, round 1, round 2, offer 2 ann van, round 3"
    expect reports_of(process)[2].comparison.batch.weighted_cost == 50 - credit
  })
}

// The first round is at 3 s.
test "an offer lasts for --offer-time" {
  (options, lasts) = each(("", 15s), ("--offer-time 2s", 2s), ("--offer-time 40s", 40s))
  with_routing(() => {
    process = start_command(options)
    process.type_text(lines_of([request("ann", 0), position("cab", 1)]))
    wait(3s + lasts - 100ms)
    expect story_of(process) == "offer 1 ann cab, round 1"
    wait(500ms)
    expect story_of(process).starts_with("offer 1 ann cab, round 1, expired 1")
  })
}

test "every option reaches the worker as it was given" (options: Options) {
  config = options.config(web.site("http://routing.example"))
  expect config.window == options.window
    and config.policy.offer_time == options.offer_time
    and config.policy.silence == options.silence
    and config.policy.rider_weight == options.rider_weight
    and config.policy.driver_weight == options.driver_weight
    and config.policy.reach.candidates == options.candidates
    and config.policy.reach.radius_meters == options.radius
    and config.limits.calls_per_second == options.routing_rate
    and config.limits.calls_at_once == options.routing_calls
    and config.limits.time_limit == options.routing_time
}

// ## Silence

test "a driver lapses on time, though nobody is waiting and no event comes" {
  with_routing(() => {
    process = start_command("--silence 10s --window 1h")
    process.type_text(lines_of([position("cab", 1)]))
    wait(9900ms)
    expect story_of(process) == ""
    wait(1m)
    expect without_times(process.stdout()) == `{"type":"lapsed","ms":_,"driver":"cab"}` + "\n"
    expect seconds_of(process, "lapsed") == [10]
  })
}

test "a lapse ends a live offer, and the driver is unknown until their next position" {
  with_routing(() => {
    process = start_command("--silence 5s")
    process.type_text(lines_of([request("ann", 0), position("cab", 1)]))
    wait(7s)
    process.type_text(lines_of([offline("cab"), position("cab", 4)]))
    wait(3s)
    expect story_of(process)
      == "offer 1 ann cab, round 1, driver_lapsed 1, lapsed cab, round 2, refused unknown_driver, "
        + "offer 2 ann cab, round 3"
    expect process.stdout().contains(`"reason":"driver_lapsed"`)

    // Ann was carried forward by the lapse and by the second round.
    expect reports_of(process)[2].comparison.batch.weighted_cost == 40 - 2 * 15
  })
}

test "a driver who lapses while the routing service is being asked gets no offer" {
  with_routing(() => {
    Peers.delay_ms = 800
    process = start_command("--silence 3500ms")
    process.type_text(lines_of([request("ann", 0), position("cab", 1), position("van", 9)]))
    wait(2s)
    process.type_text(lines_of([position("van", 9)]))
    wait(2s)
    expect story_of(process) == "lapsed cab, offer 1 ann van, round 1"
  })
}

test "neither person gets an offer during a trip whose driver falls silent" {
  with_routing(() => {
    process = start_command("--silence 5s")
    process.type_text(lines_of([request("ann", 0), position("cab", 1)]))
    wait(4s)
    process.type_text(lines_of([accept(1)]))
    wait(6s)
    process.type_text(lines_of([position("cab", 2), request("bo", 2)]))
    wait(6s)
    expect story_of(process) == "offer 1 ann cab, round 1, pickup 1 ann cab, round 2, round 3"
    process.type_text(lines_of([dropoff("cab")]))
    wait(3s)
    expect story_of(process).ends_with("round 3, lapsed cab, round 4")
  })
}

// ## Drivers who leave and come back

test "a driver who signs off and on after each offer gets two, even if they accept first" {
  does_accept = each(false, true)
  with_routing(() => {
    process = start_command("")
    process.type_text(lines_of([request("ann", 0), position("cab", 1), position("van", 9)]))
    wait(4s)
    for offer in 1..=2 {
      if does_accept { process.type_text(lines_of([accept(offer)])) }
      process.type_text(lines_of([offline("cab"), position("cab", 1)]))
      wait(3s)
    }

    story = story_of(process)
    expect story.contains("offer 2 ann cab") and story.ends_with("offer 3 ann van, round 3")
  })
}

// ## Dropoffs that name their trips

fn named_dropoff(driver: Str, offer: Str) -> Text {
  "\{\"type\":\"dropoff\",\"driver\":\"{driver}\",\"offer\":{offer}\}\n"
}

test "a dropoff that's sent again is refused, and the next rider keeps the car" {
  with_routing(() => {
    process = start_command("")
    process.type_text(lines_of([request("ann", 0), position("cab", 1)]))
    wait(4s)
    process.type_text(
      lines_of([accept(1)]) + named_dropoff("cab", "1") + lines_of([request("bo", 0)])
    )
    wait(3s)
    process.type_text(
      lines_of([accept(2)]) + named_dropoff("cab", "1") + lines_of([request("cy", 0)])
    )
    wait(3s)
    process.type_text(named_dropoff("cab", "2"))
    wait(3s)
    expect story_of(process)
      == "offer 1 ann cab, round 1, pickup 1 ann cab, offer 2 bo cab, round 2, pickup 2 bo cab, "
        + "refused not_on_trip, round 3, offer 3 cy cab, round 4"
  })
}

test "a dropoff whose offer isn't a whole number is malformed" {
  offer = each("null", `"1"`, "1.5", "true", "[1]")
  with_routing(() => {
    run = run_command("", input: named_dropoff("cab", offer))
    expect run.exit_code == 1 and run.stderr.starts_with("ride-rounds: line 1: ")
    expect notices_in(run.stdout) == [:summary(notices.Summary {})]
  })
}

// ## A limited, slow or failing routing service

// Each rider has a car at the same block.
fn crowd(size: Size) -> Text {
  lines_of(
    List.filled_by(size, n => request("r{n}", n)) + List.filled_by(size, n => position("d{n}", n))
  )
}

test "a crowd is served over several rounds, and the rate limit always holds" {
  with_routing(() => {
    process = start_command("--window 300ms --routing-rate 5")
    process.type_text(crowd(20))
    wait(6s)
    expect reports_of(process).sum(report => report.comparison.batch.matches) == 20
    calls = Peers.calls
    expect calls.size == 20
    for at in 5..calls.size { expect calls[at].at - calls[at - 5].at >= 1s }
  })
}

// The limit leaves a turn free only late in each round, less than a reply's time before its end.
test "short rounds and a low limit still serve a crowd" {
  with_routing(() => {
    Peers.delay_ms = 400
    process = start_command("--window 300ms --routing-rate 5")
    process.type_text(crowd(20))
    wait(10s)
    expect reports_of(process).sum(report => report.comparison.batch.matches) == 20
  })
}

// Bo's call can only begin once Ann's has ended, and someone new arrives during each round.
test "a rider whose call begins late isn't overtaken by everyone who comes after" {
  with_routing(() => {
    Peers.delay_ms = 600
    process = start_command("--routing-calls 1 --offer-time 1h")
    process.type_text(lines_of(List.filled_by(9, n => position("d{n}", n))))
    process.type_text(lines_of([request("ann", 0), request("bo", 1)]))
    wait(500ms)
    for n in 2..7 {
      wait(3s)
      process.type_text(lines_of([request("r{n}", n)]))
    }

    expect story_of(process).contains("offer 2 bo d1")
  })
}

// A service that replies within the default --routing-time, and limits that may be tight for it.
data Load { reply_tenths: Tenths, window_tenths: Tenths, rate: Few, at_once: Few }

type Tenths = Int where 1 <= it <= 9
type Few = Int where 1 <= it <= 6

test "under any limits, a service that's in time has every call used, oldest rider first" (
  load: Load,
) {
  with_routing(() => {
    Peers.delay_ms = 100 * load.reply_tenths
    process = start_command(
      "--window {100 * load.window_tenths}ms --routing-rate {load.rate} "
        + "--routing-calls {load.at_once} --offer-time 1h"
    )
    process.type_text(crowd(12))
    wait(25s)
    served = notices_in(process.stdout())
      .filter_map(notice => if notice is :offer(offer) { offer.rider } else { none })
    expect served == List.filled_by(12, n => people.RiderId("r{n}"))

    calls = Peers.calls
    expect calls.size == 12
    for at in load.rate..calls.size { expect calls[at].at - calls[at - load.rate].at >= 1s }
  })
}

test "a round begins no call after --routing-time, and waits for those that it has begun" {
  with_routing(() => {
    Peers.delay_ms = 400
    process = start_command("--routing-calls 2")
    process.type_text(crowd(10))
    wait(4500ms)
    expect reports_of(process) is [report]
      and report.calls == notices.Calls { answered: 6, failed: 0, not_asked: 4 }
      and report.comparison.batch.matches == 6
  })
}

// The round opens at 3 s. The second call begins at 3.9 s, and hangs.
test "a call fails once it has taken --routing-time, and the round goes ahead without it" {
  with_routing(() => {
    Peers.delay_ms = 900
    process = start_command("--routing-calls 1")
    process.type_text(crowd(3))
    wait(3500ms)
    Peers.delay_ms = 100_000
    wait(1300ms)
    expect story_of(process) == ""
    wait(200ms)
    expect reports_of(process) is [report]
      and report.calls == notices.Calls {
        answered: 1,
        failed: 1,
        not_asked: 1,
        first_failure: "no response in time",
      }
      and report.comparison.batch.matches == 1
  })
}

test "by default, it makes 8 calls at once and 50 in a second" {
  (delay_ms, calls) = each((0, 50), (5000, 8))
  with_routing(() => {
    Peers.delay_ms = delay_ms
    process = start_command("")
    process.type_text(crowd(60))
    wait(3900ms)
    expect Peers.calls.size == calls
  })
}

test "while the routing service hangs, offers are still confirmed and still expire" {
  with_routing(() => {
    process = start_command("--routing-time 1m")
    process.type_text(two_riders_and_two_cars())
    wait(4s)
    Peers.delay_ms = 100_000
    process.type_text(lines_of([request("cy", 0), position("bus", 1)]))
    wait(4s)
    process.type_text(lines_of([accept(1)]))
    wait(100ms)
    expect Peers.calls.size == 3 and story_of(process).ends_with("round 1, pickup 1 ann van")
    wait(11s)
    expect story_of(process).ends_with("pickup 1 ann van, expired 2")
  })
}

// Ann's call gets a time. Bo's three get a 500, a 503 and a time.
test "each round with a failed call gives the reason, and standard error gives only the first" {
  with_routing(() => {
    process = start_command("")
    process.type_text(lines_of([request("ann", 0), position("cab", 1), position("van", 2)]))
    wait(4s)
    process.type_text(lines_of([request("bo", 0)]))
    for status in [500, 503, 200] {
      Peers.status = status
      wait(3s)
    }

    calls =
      process.stdout().lines().filter_map(line => (try line.cut_text(`"calls":`).1).cut('}').0)
    expect calls == [
      `{"answered":1,"failed":0,"not_asked":0`,
      `{"answered":0,"failed":1,"not_asked":0,"first_failure":"status 500"`,
      `{"answered":0,"failed":1,"not_asked":0,"first_failure":"status 503"`,
      `{"answered":1,"failed":0,"not_asked":0`,
    ]
    expect process.stderr()
      == "ride-rounds: some routing calls failed, the first with: \"status 500\"\n"
  })
}

test "a failure in the last round is reported before the worker ends" {
  with_routing(() => {
    Peers.status = 500
    expect run_command("", input: crowd(2)).stderr.lines().size == 1
  })
}

// Fails the test if anyone has two offers, or a declined pairing is offered.
fn check_offers(output: [notices.Notice]) {
  var open = List<notices.Pairing>(), declined = List<(people.RiderId, people.DriverId)>()
  for notice in output {
    if notice is :offer(new) {
      expect open.all(other => other.rider != new.rider and other.driver != new.driver)
      expect not declined.has((new.rider, new.driver))
      open.push(new)
    } else if notice is :offer_ended(ending) | :pickup_canceled(ending) {
      open.retain(other => other.offer != ending.offer)
      if ending.reason is :declined { declined.push((ending.rider, ending.driver)) }
    }
  }
}

// The first driver declines everything, the second ignores everything, and the others accept.
fn drive(process: HostProcess, number: Int, seconds: Int) {
  var seen = 0
  for _ in 0..seconds {
    _ = tasks.sleep(1s)
    output = notices_in(process.stdout())
    for notice in output[seen..] {
      if notice is :offer(offer) and offer.driver == people.DriverId("d{number}") and number != 1 {
        process.type_text(lines_of([
          if number == 0 { decline(offer.offer) } else { accept(offer.offer) },
        ]))
      }
    }

    seen = output.size
  }
}

test "drivers reply at once while routing fails, and everyone is picked up when it recovers" {
  with_routing(() => {
    process = start_command("--window 1s --offer-time 3s")
    process.type_text(crowd(3) + lines_of([position("d3", 20), position("d4", 30)]))
    set_peer("routing", :flaky(30))
    simulate(only: [], () => tasks.each_index(5, number => drive(process, number, 6)))

    set_peer("routing", :ok)
    tasks.each_index(5, number => drive(process, number, 25))
    process.close_input()
    expect process.wait_for_exit(5s) == 0
    check_offers(notices_in(process.stdout()))
    expect story_of(process).ends_with("3 picked up and 0 waiting")
  })
}

// ## Cars with no route

// The latitudes of each call's cars, to four places.
fn cars_in(calls: [Call]) -> List<List<Text>> {
  calls.map(call => call.question.from.map(car => car.lat.to_fixed(4)))
}

const lot: List<Text> = List.filled_by(8, n => "51.501{n}")

// Returns just after the first round.
fn start_beside_closed_lot() -> HostProcess {
  process = start_command("")
  process.type_text(
    lines_of(
      List.filled_by(8, n => position_at("d{n}", 51.501 + F64(n) / 10_000.0))
        + [position_at("cab", 51.497), request_at("ann", 51.5)]
    )
  )
  wait(4s)
  process
}

test "a rider whose nearest cars have no route is offered the next"
    with Peers = RoutingService { streets: :open_only_at(["51.4970"]) } {
  with_routing(() => {
    process = start_beside_closed_lot()
    wait(3s)
    expect cars_in(Peers.calls) == [lot, lot[..7] + ["51.4970"]]
    expect story_of(process) == "round 1, offer 1 ann cab, round 2"
    expect notices_in(process.stdout())[1] is :offer(offer) and offer.pickup_seconds == 42
  })
}

test "a new request knows nothing of the last one's missing routes"
    with Peers = RoutingService { streets: :open_only_at(["51.4970"]) } {
  with_routing(() => {
    process = start_beside_closed_lot()
    process.type_text(lines_of([cancel("ann"), request_at("ann", 51.5)]))
    wait(6s)
    expect cars_in(Peers.calls) == [lot, lot, lot[..7] + ["51.4970"]]
    expect story_of(process) == "round 1, round 2, offer 1 ann cab, round 3"
  })
}

test "cars with no route are asked about in turn, even if they move"
    with Peers = RoutingService { streets: :open_only_at([]) } {
  (a, b, c) = (Text("51.5010"), Text("51.5020"), Text("51.5030"))
  does_route_open = each(false, true)
  with_routing(() => {
    process = start_command("--candidates 1")
    process.type_text(lines_of([
      position_at("a", 51.501),
      position_at("b", 51.502),
      position_at("c", 51.503),
      request_at("ann", 51.5),
    ]))
    wait(1s)
    for round in 1..=5 {
      wait(3s)
      process.type_text(lines_of([position_at("a", 51.501 + F64(round) / 1_000_000.0)]))
      if does_route_open { Peers.streets = :open_only_at([a]) }
    }

    if does_route_open {
      expect cars_in(Peers.calls) == [[a], [b], [c], [a]]
      expect story_of(process) == "round 1, round 2, round 3, offer 1 ann a, round 4"
    } else {
      expect cars_in(Peers.calls) == [[a], [b], [c], [a], [b]]
    }
  })
}

// ## Passing errors

// Rider n is n steps north of the first, r0.
const first_pickup = Place { lat: 51.5, lon: 0.0 }
const step = 0.0001

fn failing_first_rider(times: Size) -> RoutingService {
  RoutingService { streets: :all_42_seconds, errors_at: List.filled(times, first_pickup) }
}

// 300 riders ask at once, with 400 cars in reach. Every offer is accepted.
fn play_rush(rounds: Int) -> Text {
  process = start_command("")
  process.type_text(
    lines_of(
      List.filled_by(400, n => position_at("d{n}", 51.5 + F64(n) * step))
        + List.filled_by(300, n => request_at("r{n}", 51.5 + F64(n) * step))
    )
  )
  wait(2s)
  var accepted = 0
  for _ in 0..rounds {
    wait(3s)
    made = process.stdout().count(`"type":"offer",`)
    process.type_text(lines_of(List.filled_by(made - accepted, n => accept(accepted + n + 1))))
    accepted = made
  }

  story_of(process)
}

test "one failed call costs a rider one round" with Peers = failing_first_rider(1) {
  with_routing(() => {
    story = play_rush(2)
    expect story.cut_text("round 1") is (first, some(second))
      and not first.contains(" r0 ")
      and second.contains(" r0 ")
  })
}

test "a second failed call sends them to the back" with Peers = failing_first_rider(2) {
  with_routing(() => {
    _ = play_rush(7)
    pickups = Peers.calls.map(call => call.question.to)
    expect pickups.size == 302 and pickups.last() == first_pickup
    expect pickups[..100].count(pickup => pickup == first_pickup) == 2
  })
}

// ## Cars that are equally near

test "of two cars at one spot, the one that signed on earlier gets the offer" {
  options = each("--candidates 1", "")
  does_van_return = each(false, true)
  var events: List<Event> = [
    position_at("far", 52.5),
    position_at("van", 51.501),
    position_at("cab", 51.501),
    offline("far"),
  ]
  if does_van_return { events += [offline("van"), position_at("van", 51.501)] }
  with_routing(() => {
    run = run_command(options, input: lines_of(events + [request_at("ann", 51.5)]))
    expect stories.told(notices_in(run.stdout))
      .starts_with(if does_van_return { "offer 1 ann cab" } else { "offer 1 ann van" })
  })
}
