// Events that are read while the dispatcher is held up by whoever reads its output.
import random
import sim
import system { FakeStdin }
import ./stories {
  accept, cancel, decline, default_policy, lines_of, notices_in, offline, position, request, told,
}

// It takes 20 s to take in a refusal.
shared type SlowReader { heard: List<u8> = [] }

SlowReader is Stdout {
  fn write(edit self, data: [u8]) { @heard.extend(data) }
  fn flush(edit self) -> Stdout.flush { :done }

  fn write_unbuffered(edit self, data: [u8], _more_ms: Int) -> Stdout.write_unbuffered {
    if data.contains("unknown_rider") { Sim.delay(20_000) }
    @heard.extend(data)
    :done
  }
}

with Stdout = SlowReader {}

fn test_config() -> Config {
  Config {
    window: 3s,
    policy: default_policy,
    routing_site: web.site("http://routing.example"),
    limits: routing.Limits { calls_per_second: 50, calls_at_once: 8, time_limit: 1s },
  }
}

// Offer 1 is made at 3 s and expires at 18 s. The dispatcher is held up from 10 s to 30 s, and
// these events are read in between.
fn story_with(events: [Event], read_at: Duration, stop_at: Duration = 1h) -> Text {
  sim.set_max_delay(0ms)
  var input = FakeStdin.new(lines_of([request("ann", 0), position("cab", 1)]))
  input.after(10s, lines_of([cancel("nobody")]))
  input.after(read_at, lines_of(events))
  with Stdin = take input, Http = web.FakeHttp { replies: [web.reply(200, `{"seconds":[10]}`)] } {
    tasks.cancel_when(() => { _ = tasks.sleep(stop_at) }, () => { expect run(test_config()) })
  }

  story = told(notices_in(Stdout.heard.utf8_lossy()))
  story.strip_prefix("offer 1 ann cab, round 1, refused unknown_rider, ") else panic("{story}")
}

test "an accept that's read in time counts, however late it's handled" {
  expect story_with([accept(1)], 17_900ms) == "pickup 1 ann cab, 1 picked up and 0 waiting"
}

test "an accept that's read too late is refused, though no timer could fire" {
  expect story_with([accept(1)], 18_100ms)
    == "expired 1, refused offer_not_live, round 2, 0 picked up and 1 waiting"
}

test "an accept that's sent in time counts from behind a fleet's positions" {
  events = List.filled(each(4095, 5000), position("van", 2)) + [accept(1)]
  expect story_with(events, 17s) == "pickup 1 ann cab, 1 picked up and 0 waiting"
}

// These are the seconds for which the dispatcher is held up, apart from the offer's deadline.
type HeldSecond = Int where 11 <= it <= 29 and it != 18
type Backlog = Int where 0 <= it <= 10_000

test "only when an accept is sent decides whether it counts, whatever is ahead of it" (
  second: HeldSecond,
  ahead: Backlog,
) {
  events = List.filled_by(ahead, n => position("d{n}", 1000)) + [accept(1)]
  expect story_with(events, 1s * second)
    == if second < 18 {
      "pickup 1 ann cab, 1 picked up and 0 waiting"
    } else {
      "expired 1, refused offer_not_live, round 2, 0 picked up and 1 waiting"
    }
}

test "an accept that's read in time counts if the worker is stopped before it's handled" {
  expect story_with([accept(1)], 17s, stop_at: 20s) == "pickup 1 ann cab, 1 picked up and 0 waiting"
}

test "input that can't be read isn't clean" {
  with Stdin = FakeStdin.new(""), Http = web.FakeHttp {} {
    Stdin.read.answer_next(:failed(:denied))
    expect not run(test_config())
  }
}

// ## Declines that cross with a round

// Plays events at these times, with rounds 500 ms apart. Only one routing call is allowed in a
// second, so most rounds are open for a while. A cancel by "nobody" holds up the dispatcher.
fn output_of(
  script: [(Duration, List<Event>)],
  silence: Duration? = none,
  reply: Str = `{"seconds":[10]}`,
) -> Text {
  sim.set_max_delay(0ms)
  usual = test_config()
  limits = routing.Limits { ..usual.limits, calls_per_second: 1 }
  var input = FakeStdin.new(lines_of([request("ann", 0), position("cab", 1)]))
  for (time, events) in script { input.after(time, lines_of(events)) }
  by_url = Map.of_pairs([(Text("http://routing.example/pickup-times"), web.reply(200, reply))])
  with Stdin = take input, Http = web.FakeHttp { by_url } {
    expect run(Config {
      ..usual,
      window: 500ms,
      limits,
      policy: Policy { ..usual.policy, silence },
    })
  }

  Stdout.heard.utf8_lossy()
}

// The second round's answer comes at 1.6 s, but the round can't close until 41.2 s.
test "a pairing isn't offered again while its decline is waiting to be handled" {
  output = output_of([
    (700ms, [cancel("ann"), request("ann", 0)]),
    (1200ms, [cancel("nobody")]),
    (5s, [cancel("nobody")]),
    (30s, [decline(1)]),
  ])
  expect told(notices_in(output))
    == "offer 1 ann cab, round 1, rider_canceled 1, refused unknown_rider, refused unknown_rider, "
      + "round 2, round 3, 0 picked up and 1 waiting"
}

// Ann and the cab are the only people, so any offer after the decline is of its pairing.
test "no offer follows its pairing's decline, whatever the worker is doing when that's read" (
  seed: u32,
) {
  var rng = random.new(seed), script = List<(Duration, List<Event>)>(), now = 550ms
  for _ in 0..rng.between(1, 12) {
    now += [100ms, 200ms, 500ms, 12s][rng.below(4)]
    script.push(
      (
        now,
        match rng.below(4) {
          0 => [cancel("ann"), request("ann", 0)]
          1 => [offline("cab"), position("cab", 1)]
          else => [cancel("nobody")]
        },
      )
    )
  }

  declined_at = now + 100ms * rng.between(1, 400)
  script.push((declined_at, [decline(1)]))
  for line in output_of(script).lines() {
    written = json.try_decode<OutputLine>(line) else panic("it's a notice")
    if written.notice.value is :offer(_) { expect written.ms <= declined_at.ms() }
  }
}

// ## Silences that cross with a round

// The second round is about Ann, the cab and the van. Its answer comes at 1.6 s, and is taken up at
// 21.2 s, but the round can't close until 41.2 s. Drivers lapse after 30 s, so the cab does at 30 s
// unless it reports. The van reports in time. Every reply is about two cars, so Ann has to cancel
// before a round asks about one.
fn story_of_late_round(events: [(Duration, List<Event>)]) -> Text {
  usual: List<(Duration, List<Event>)> = [
    (100ms, [position("van", 2)]),
    (700ms, [cancel("ann"), request("ann", 0)]),
    (1200ms, [cancel("nobody")]),
    (5s, [cancel("nobody")]),
  ]
  reports = List.filled_by(8, n => (25s * (n + 1), List<Event>() + [position("van", 2)]))
  output =
    output_of((usual + events + reports).sorted_by(step => step.0), 30s, `{"seconds":[10,20]}`)
  story = told(notices_in(output)).replace("refused unknown_rider, ", "")
  story.strip_prefix("offer 1 ann cab, round 1, rider_canceled 1, ") else panic("{story}")
}

test "a round is solved again without a planned driver who has fallen silent" {
  expect story_of_late_round([(42s, [cancel("ann")])])
    .starts_with("lapsed cab, offer 2 ann van, round 2")
}

test "a position that's read in time keeps its driver in a round, however late it's handled" {
  expect story_of_late_round([(29_900ms, [position("cab", 1)]), (42s, [cancel("ann")])])
    .starts_with("offer 2 ann cab, round 2")
}

// Whenever the cab has come back, the dispatcher is held up past its next lapse.
test "a driver who keeps lapsing and coming back can't keep a round from closing" {
  flapping = List.filled_by(4, n => (31s * (n + 1), List<Event>() + [position("cab", 1)]))
  holdups = List.filled_by(8, n => (20s * (n + 2), List<Event>() + [cancel("nobody")]))
  expect story_of_late_round(flapping + holdups + [(70s, [cancel("ann")])])
    .starts_with("lapsed cab, offer 2 ann van, round 2")
}

// The dispatcher is held up for 20 s at a time, and a car lapses in each of those, quickest first.
// The round opens after the first hold-up, and its first plan is made after the third.
type Spacing = Int where 12 <= it <= 20
type Offset = Int where 0 <= it <= 11

test "however steadily a fleet lapses, that costs a round only one more plan" (
  spacing: Spacing,
  offset: Offset,
) {
  asked_at = 300_500ms + 1s * offset
  var script: List<(Duration, List<Event>)> = [(100ms, [cancel("ann"), offline("cab")])]
  for n in 1..=12 { script.push((1s * spacing * n, [position("d{n}", n)])) }
  script.push((asked_at, [request("ann", 0), cancel("nobody")]))
  for n in 0..4 { script.push((asked_at + 10s + 20s * n, [cancel("nobody")])) }
  script.push((asked_at + 85s, [cancel("ann")]))

  offered_ms = output_of(script, 300s, `{"seconds":[1,2,3,4,5,6,7,8]}`).lines().filter_map(line => {
    written = json.try_decode<OutputLine>(line) else panic("it's a notice")
    if written.notice.value is :offer(_) { written.ms } else { none }
  })

  expect offered_ms.first() is some(ms) and ms <= (asked_at + 4 * 20s).ms()
}

test "whatever holds up the worker, a driver lapses once for each silence, and gets no offer in it" (
  seed: u32,
) {
  var rng = random.new(seed), script = List<(Duration, List<Event>)>(), now = 550ms
  var reports: List<Duration> = [0s]
  silence = 1s * rng.between(1, 30) + 25ms
  for _ in 0..rng.between(1, 16) {
    now += [100ms, 200ms, 500ms, 12s][rng.below(4)]
    step = rng.below(4)
    if step == 0 { reports.push(now) }
    script.push(
      (
        now,
        match step {
          0 => [position("cab", 1)]
          1 => [cancel("ann"), request("ann", 0)]
          else => [cancel("nobody")]
        },
      )
    )
  }

  script.push((now + 31s, [cancel("ann")]))
  var lapses = 0
  for line in output_of(script, silence).lines() {
    written = json.try_decode<OutputLine>(line) else panic("it's a notice")
    time = Duration.from_ms(written.ms)
    if written.notice.value is :lapsed(_) { lapses += 1 }
    if written.notice.value is :offer(_) {
      expect reports.any(report => report <= time < report + silence)
    }
  }

  expect lapses
    == reports.count(report => not reports.any(next => report < next < report + silence))
}
