import random
import ./log_clock { end_of_time }
import ./log_entries { cancel, log_of, offline, position, request }
import ./logs { Entry }
import ./stories { default_policy }

// A block takes a second, and reach is 44 blocks.
const usual = Settings { policy: default_policy, speed: 111, reply_time: 2s }

// For example, "ann 5s, bo canceled", where Ann waited for 5 s.
fn played(events: [Entry], settings: Settings = usual, window: Duration? = none) -> Text {
  log = log_of(events)
  var told = List<Text>()
  for at, fate in play(log, settings, window) {
    what: Text = match fate {
      :served(pickup) => "{Duration.from_ms(pickup.wait_ms)}"
      :canceled => "canceled"
      :unserved => "unserved"
    }

    told.push("{log.rides.key_at(at)} {what}")
  }

  told.join(", ")
}

test "a car drives to the rider and on to their stop, whatever its later positions say" {
  expect played([
    position(0, "cab", 3),
    position(0, "cab", 0),
    request(0, "ann", 0, 10),
    request(0, "bo", 14, 0),
    request(0, "cy", 99, 0),
  ]) == "ann 5s, bo 21s, cy unserved"
}

test "all of a millisecond's lines come before its matching" {
  expect played([position(7, "cab", 9), request(7, "ann", 0, 1), position(7, "van", 1)]) == "ann 3s"
  expect played([position(7, "cab", 9), request(7, "ann", 0, 1), position(8, "van", 1)])
    == "ann 11s"
}

test "a decline takes the reply time, and an ignored offer the offer time" {
  cars = [position(0, "cab", 1), position(0, "van", 2)]
  expect played(cars + [request(0, "ann", 0, 1, declined_by: ["cab"], ignored_by: ["cab"])])
    == "ann 6s"
  expect played(cars + [request(0, "ann", 0, 1, ignored_by: ["cab"])]) == "ann 19s"
  expect played(cars + [request(0, "ann", 0, 1, declined_by: ["van"], ignored_by: ["cab"])])
    == "ann unserved"
}

test "an accept at the deadline is too late" {
  events = [position(0, "cab", 1), request(0, "ann", 0, 1)]
  expect played(events, Settings { ..usual, reply_time: 14_999ms }) == "ann 15.999s"
  expect played(events, Settings { ..usual, reply_time: 15s }) == "ann unserved"
}

test "a cancel counts from the request until boarding, and leaves the car where it started" {
  start = [cancel(0, "ann"), position(0, "cab", 3), request(0, "ann", 0, 10)]
  expect played(start + [cancel(4999, "ann"), request(20_000, "bo", 4, 0)]) == "ann canceled, bo 3s"
  expect played(start + [cancel(5000, "ann"), request(20_000, "bo", 4, 0)]) == "ann 5s, bo 8s"
}

test "a sign-off has the rider wait again only until boarding" {
  start = [position(0, "cab", 3), position(0, "van", 9), request(0, "ann", 0, 10)]
  expect played(start + [offline(4999, "cab")]) == "ann 15.999s"
  expect played(start + [offline(5000, "cab"), request(20_000, "bo", 10, 0)]) == "ann 5s, bo 3s"
}

// Ann would have boarded at 5 s, as Bo does. From then on she's out of the cab's reach.
test "a trip that a sign-off cut short doesn't end the driver's next" {
  expect played([
    position(0, "cab", 3),
    request(0, "ann", 0, 10),
    offline(3000, "cab"),
    position(3000, "cab", 60),
    request(3000, "bo", 60, 80),
    request(3000, "cy", 80, 60),
  ]) == "ann unserved, bo 2s, cy 24s"
}

// The dropoff is at 12 s, at Bo's block.
test "a sign-off after boarding waits for the dropoff, and only an earlier position calls it off" {
  start = [
    position(0, "cab", 0),
    request(0, "ann", 0, 10),
    request(0, "bo", 10, 0),
    offline(2000, "cab"),
  ]
  expect played(start) == "ann 2s, bo unserved"
  expect played(start + [position(11_999, "cab", 15)]) == "ann 2s, bo 14s"
  expect played(start + [position(12_000, "cab", 15)]) == "ann 2s, bo 19s"
  expect played(start + [position(3000, "cab", 15), offline(4000, "cab")]) == "ann 2s, bo unserved"
}

test "a driver who signs off with a rider aboard and then lapses isn't sent away after their next trip" {
  expect played(
    [
      position(0, "cab", 0),
      request(0, "ann", 0, 10),
      offline(2000, "cab"),
      position(20_000, "cab", 10),
      request(20_000, "bo", 10, 11),
      request(20_000, "cy", 11, 0),
    ],
    silent_after(9s),
  ) == "ann 2s, bo 2s, cy 5s"
}

test "a decline that comes after a sign-off ends the pairing's next offer" {
  expect played([
    position(0, "cab", 1),
    position(0, "van", 2),
    request(0, "ann", 0, 1, declined_by: ["cab"]),
    offline(1000, "cab"),
    position(1000, "cab", 1),
  ]) == "ann 6s"
}

// There's only the cab, so every offer is of it. An offer is accepted after the reply time, and a
// block takes a second.
test "whatever a log says, its one car is never offered between a boarding and its dropoff" (
  seed: u32,
) {
  var rng = random.new(seed), log = EventLog.new(), ms = 0, rides_ms = List<Int>()
  for _ in 0..60 {
    ms += 1000 * rng.below(6)
    (from, blocks) = (rng.below(10), rng.below(30))
    next = match rng.below(8) {
      0 | 1 => request(ms, "r{rides_ms.size}", from, from + blocks)
      2 => cancel(ms, "r{rides_ms.size - rng.below(4)}")
      3 | 4 => offline(ms, "cab")
      else => position(ms, "cab", from)
    }

    if next.event.value is :request(_) { rides_ms.push(1000 * blocks) }
    log.add(next)
  }

  settings = if rng.chance(0.5) { usual } else { silent_after(1s * rng.between(3, 20)) }
  window: Duration? = if rng.chance(0.5) { none } else { 3s }
  requests = log.entries.filter(entry => entry.event.value is :request(_))
  var trips = List<(Int, Int)>()
  for at, fate in play(log, settings, window) {
    :served(pickup) = fate else continue
    boarded = requests[at].ms + pickup.wait_ms
    offered = boarded - 1000 * pickup.seconds - settings.reply_time.ms()
    trips.push((offered, boarded + rides_ms[at]))
  }

  trips.sort()
  for at in 1..trips.size {
    ((_, dropped_off), (next_offered, _)) = (trips[at - 1], trips[at])
    expect dropped_off <= next_offered
  }
}

// ## Rounds

test "a round falls at each positive multiple of the window, after that millisecond's lines" {
  (ms, wait) = each(
    (0, "6s"),
    (1, "5.999s"),
    (3000, "3s"),
    (3001, "5.999s"),
    (1_800_000_000_000, "3s"),
    (1_800_000_000_001, "5.999s"),
    (Int.max_value(), "4.193s"),
  )
  expect played([position(ms, "cab", 1), request(ms, "ann", 0, 1)], window: 3s) == "ann {wait}"
}

test "a round serves two where the nearest car serves one" {
  events = [
    position(0, "cab", 1),
    position(0, "van", -40),
    request(0, "ann", 0, 999),
    request(0, "bo", 9, 0),
  ]
  expect played(events) == "ann 3s, bo unserved"
  expect played(events, window: 1s) == "ann 43s, bo 11s"
}

// Ann is 31 s farther from the cab than Bo, which takes three rounds' credit to make up.
test "a rider gains weight in each round, even one that has no car" {
  (ms, story) = each((9000, "ann unserved, bo 2s"), (12_000, "ann 45s, bo unserved"))
  events = [request(0, "ann", 31, 999), request(ms, "bo", 0, 999), position(ms, "cab", 0)]
  expect played(events, window: 3s) == story
}

test "a wait of decades in the shortest window takes no time to play" {
  events = [request(0, "ann", 0, 1), position(1_800_000_000_000, "cab", 1)]
  expect played(events, window: 1ms) == "ann 1800000003s"
}

test "the rounds end once nobody else can be served" {
  events = [
    position(0, "cab", 1),
    position(0, "van", 2),
    request(0, "ann", 0, 1, declined_by: ["cab"], ignored_by: ["van"]),
  ]
  expect played(events, window: 1ms) == "ann unserved"
  expect played(events, Settings { ..usual, reply_time: 15s }, 1ms) == "ann unserved"
}

// ## Silence

fn silent_after(silence: Duration) -> Settings {
  Settings { ..usual, policy: Policy { ..usual.policy, silence } }
}

test "a lapse comes after its millisecond's accept, and before its round" {
  events = [position(0, "cab", 1), request(0, "ann", 0, 1)]
  expect played(events, silent_after(2s)) == "ann 3s"
  expect played(events, silent_after(1999ms)) == "ann unserved"
  expect played(events + [position(3000, "cab", 1)], silent_after(3001ms), 3s) == "ann 6s"
  expect played(events + [position(3001, "cab", 9)], silent_after(3s), 3s) == "ann unserved"
}

test "a silent car finishes its trip, and the dropoff doesn't break its silence" {
  events = [
    position(0, "cab", 10),
    position(0, "van", 99),
    request(0, "ann", 0, 20),
    request(0, "bo", 20, 0),
  ]
  expect played(events, silent_after(5s)) == "ann 12s, bo unserved"
  expect played(events, silent_after(33s)) == "ann 12s, bo unserved"
  expect played(events, silent_after(34s)) == "ann 12s, bo 34s"
}

// The dropoff is at 32 s, at Bo's block.
test "a position frees a silent car only once its trip is over" {
  events = [position(0, "cab", 10), request(0, "ann", 0, 20), request(0, "bo", 20, 0)]
  expect played(events + [position(31_999, "cab", 25)], silent_after(5s)) == "ann 12s, bo 34s"
  expect played(events + [position(32_000, "cab", 25)], silent_after(5s)) == "ann 12s, bo 39s"
}

test "a silence that outlasts the clock changes nothing" {
  window: Duration? = each(none, 3s)
  events = [position(0, "cab", 1), request(9000, "ann", 0, 1)]
  expect played(events, silent_after(end_of_time), window) == "ann 3s"
}

// ## The largest numbers

test "a history that outlasts the clock fails, and doesn't stop the clock" {
  window: Duration? = each(none, 3s)
  expect played(
    [request(0, "ann", 0, 1), position(Int.max_value(), "cab", 1)],
    window: window,
  ) fails TooLong {}
}

// Thirty riders each wait 2^n ms for thirty cars, of which five decline.
test "however long a crowd waits, it's served or the history fails, and nothing overflows" {
  ms = 1 << each(40, 43, 50, 51)
  (window, rider_weight): (Duration?, Int) = each((none, 0), (1ms, 0), (1ms, 3600))
  declining: List<Str> = ["d0", "d1", "d2", "d3", "d4"]
  events = List.filled_by(30, n => request(0, "r{n}", n, 0, declined_by: declining))
    + List.filled_by(30, n => position(ms, "d{n}", n))
  settings = Settings { ..usual, policy: Policy { ..usual.policy, rider_weight } }
  if ms <= 1 << if rider_weight == 0 { 50 } else { 40 } {
    expect not played(events, settings, window).contains("unserved")
  } else {
    expect played(events, settings, window) fails TooLong {}
  }
}
