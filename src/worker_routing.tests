// The whole worker, with a routing service that's limited, slow or failing.
import tasks
import server/scenarios { HostProcess, Peers, run_command, set_peer, start_command, wait }
import ./fake_routing { RoutingService }
import ./notices
import ./people
import ./places { Place }
import ./stories {
  accept, decline, lines_of, notices_in, position, position_at, request, request_at,
}
import ./worker_runs { crowd, reports_of, story_of, two_riders_and_two_cars, with_routing }

with scenarios
with Peers = RoutingService {}

// ## Limits

test "a crowd is served over several rounds, and the rate limit always holds" {
  with_routing(() => {
    process = start_command("--window 300ms --routing-rate 5")
    process.type_text(crowd(20))
    wait(6s)
    expect reports_of(process).sum(report => report.comparison.batch.matches) == 20
    calls = Peers.calls
    expect calls.size == 20
    for at in 5..calls.size { expect calls[at].at - calls[at - 5].at >= 1s }
  })
}

// The limit leaves a turn free only late in each round, less than a reply's time before its end.
test "short rounds and a low limit still serve a crowd" {
  with_routing(() => {
    Peers.delay_ms = 400
    process = start_command("--window 300ms --routing-rate 5")
    process.type_text(crowd(20))
    wait(10s)
    expect reports_of(process).sum(report => report.comparison.batch.matches) == 20
  })
}

// Bo's call can only begin once Ann's has ended, and someone new arrives during each round.
test "a rider whose call begins late isn't overtaken by everyone who comes after" {
  with_routing(() => {
    Peers.delay_ms = 600
    process = start_command("--routing-calls 1 --offer-time 1h")
    process.type_text(lines_of(List.filled_by(9, n => position("d{n}", n))))
    process.type_text(lines_of([request("ann", 0), request("bo", 1)]))
    wait(500ms)
    for n in 2..7 {
      wait(3s)
      process.type_text(lines_of([request("r{n}", n)]))
    }

    expect story_of(process).contains("offer 2 bo d1")
  })
}

// A service that replies within the default --routing-time, and limits that may be tight for it.
data Load { reply_tenths: Tenths, window_tenths: Tenths, rate: Few, at_once: Few }

type Tenths = Int where 1 <= it <= 9
type Few = Int where 1 <= it <= 6

test "under any limits, a service that's in time has every call used, oldest rider first" (
  load: Load,
) {
  with_routing(() => {
    Peers.delay_ms = 100 * load.reply_tenths
    process = start_command(
      "--window {100 * load.window_tenths}ms --routing-rate {load.rate} "
        + "--routing-calls {load.at_once} --offer-time 1h"
    )
    process.type_text(crowd(12))
    wait(25s)
    served = notices_in(process.stdout())
      .filter_map(notice => if notice is :offer(offer) { offer.rider } else { none })
    expect served == List.filled_by(12, n => people.RiderId("r{n}"))

    calls = Peers.calls
    expect calls.size == 12
    for at in load.rate..calls.size { expect calls[at].at - calls[at - load.rate].at >= 1s }
  })
}

test "a round begins no call after --routing-time, and waits for those that it has begun" {
  with_routing(() => {
    Peers.delay_ms = 400
    process = start_command("--routing-calls 2")
    process.type_text(crowd(10))
    wait(4500ms)
    expect reports_of(process) is [report]
      and report.calls == notices.Calls { answered: 6, failed: 0, not_asked: 4 }
      and report.comparison.batch.matches == 6
  })
}

// The round opens at 3 s. The second call begins at 3.9 s, and hangs.
test "a call fails once it has taken --routing-time, and the round goes ahead without it" {
  with_routing(() => {
    Peers.delay_ms = 900
    process = start_command("--routing-calls 1")
    process.type_text(crowd(3))
    wait(3500ms)
    Peers.delay_ms = 100_000
    wait(1300ms)
    expect story_of(process) == ""
    wait(200ms)
    expect reports_of(process) is [report]
      and report.calls == notices.Calls {
        answered: 1,
        failed: 1,
        not_asked: 1,
        first_failure: "no response in time",
      }
      and report.comparison.batch.matches == 1
  })
}

test "by default, it makes 8 calls at once and 50 in a second" {
  (delay_ms, calls) = each((0, 50), (5000, 8))
  with_routing(() => {
    Peers.delay_ms = delay_ms
    process = start_command("")
    process.type_text(crowd(60))
    wait(3900ms)
    expect Peers.calls.size == calls
  })
}

// ## Outages

test "while the routing service hangs, offers are still confirmed and still expire" {
  with_routing(() => {
    process = start_command("--routing-time 1m")
    process.type_text(two_riders_and_two_cars())
    wait(4s)
    Peers.delay_ms = 100_000
    process.type_text(lines_of([request("cy", 0), position("bus", 1)]))
    wait(4s)
    process.type_text(lines_of([accept(1)]))
    wait(100ms)
    expect Peers.calls.size == 3 and story_of(process).ends_with("round 1, pickup 1 ann van")
    wait(11s)
    expect story_of(process).ends_with("pickup 1 ann van, expired 2")
  })
}

// Ann's call gets a time. Bo's three get a 500, a 503 and a time.
test "each round with a failed call gives the reason, and standard error gives only the first" {
  with_routing(() => {
    process = start_command("")
    process.type_text(lines_of([request("ann", 0), position("cab", 1), position("van", 2)]))
    wait(4s)
    process.type_text(lines_of([request("bo", 0)]))
    for status in [500, 503, 200] {
      Peers.status = status
      wait(3s)
    }

    calls =
      process.stdout().lines().filter_map(line => (try line.cut_text(`"calls":`).1).cut('}').0)
    expect calls == [
      `{"answered":1,"failed":0,"not_asked":0`,
      `{"answered":0,"failed":1,"not_asked":0,"first_failure":"status 500"`,
      `{"answered":0,"failed":1,"not_asked":0,"first_failure":"status 503"`,
      `{"answered":1,"failed":0,"not_asked":0`,
    ]
    expect process.stderr()
      == "ride-rounds: some routing calls failed, the first with: \"status 500\"\n"
  })
}

test "a failure in the last round is reported before the worker ends" {
  with_routing(() => {
    Peers.status = 500
    expect run_command("", input: crowd(2)).stderr.lines().size == 1
  })
}

// Fails the test if anyone has two offers, or a declined pairing is offered.
fn check_offers(output: [notices.Notice]) {
  var open = List<notices.Pairing>(), declined = List<(people.RiderId, people.DriverId)>()
  for notice in output {
    if notice is :offer(new) {
      expect open.all(other => other.rider != new.rider and other.driver != new.driver)
      expect not declined.has((new.rider, new.driver))
      open.push(new)
    } else if notice is :offer_ended(ending) | :pickup_canceled(ending) {
      open.retain(other => other.offer != ending.offer)
      if ending.reason is :declined { declined.push((ending.rider, ending.driver)) }
    }
  }
}

// The first driver declines everything, the second ignores everything, and the others accept.
fn drive(process: HostProcess, number: Int, seconds: Int) {
  var seen = 0
  for _ in 0..seconds {
    _ = tasks.sleep(1s)
    output = notices_in(process.stdout())
    for notice in output[seen..] {
      if notice is :offer(offer) and offer.driver == people.DriverId("d{number}") and number != 1 {
        process.type_text(lines_of([
          if number == 0 { decline(offer.offer) } else { accept(offer.offer) },
        ]))
      }
    }

    seen = output.size
  }
}

test "drivers reply at once while routing fails, and everyone is picked up when it recovers" {
  with_routing(() => {
    process = start_command("--window 1s --offer-time 3s")
    process.type_text(crowd(3) + lines_of([position("d3", 20), position("d4", 30)]))
    set_peer("routing", :flaky(30))
    simulate(only: [], () => tasks.each_index(5, number => drive(process, number, 6)))

    set_peer("routing", :ok)
    tasks.each_index(5, number => drive(process, number, 25))
    process.close_input()
    expect process.wait_for_exit(5s) == 0
    check_offers(notices_in(process.stdout()))
    expect story_of(process).ends_with("3 picked up and 0 waiting")
  })
}

// ## Passing errors

// Rider n is n steps north of the first, r0.
const first_pickup = Place { lat: 51.5, lon: 0.0 }
const step = 0.0001

fn failing_first_rider(times: Size) -> RoutingService {
  RoutingService { streets: :all_42_seconds, errors_at: List.filled(times, first_pickup) }
}

// 300 riders ask at once, with 400 cars in reach. Every offer is accepted.
fn play_rush(rounds: Int) -> Text {
  process = start_command("")
  process.type_text(
    lines_of(
      List.filled_by(400, n => position_at("d{n}", 51.5 + F64(n) * step))
        + List.filled_by(300, n => request_at("r{n}", 51.5 + F64(n) * step))
    )
  )
  wait(2s)
  var accepted = 0
  for _ in 0..rounds {
    wait(3s)
    made = process.stdout().count(`"type":"offer",`)
    process.type_text(lines_of(List.filled_by(made - accepted, n => accept(accepted + n + 1))))
    accepted = made
  }

  story_of(process)
}

test "one failed call costs a rider one round" with Peers = failing_first_rider(1) {
  with_routing(() => {
    story = play_rush(2)
    expect story.cut_text("round 1") is (first, some(second))
      and not first.contains(" r0 ")
      and second.contains(" r0 ")
  })
}

test "a second failed call sends them to the back" with Peers = failing_first_rider(2) {
  with_routing(() => {
    _ = play_rush(7)
    pickups = Peers.calls.map(call => call.question.to)
    expect pickups.size == 302 and pickups.last() == first_pickup
    expect pickups[..100].count(pickup => pickup == first_pickup) == 2
  })
}
