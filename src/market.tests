import random
import ./stories {
  accept, at_block, cancel, decline, default_policy, dropoff, offline, position, request, told,
}

const ann_and_cab = Pair { rider: RiderId("ann"), driver: DriverId("cab") }

fn Market.hear(edit self, events: [Event], now: Duration = 0s) -> Text {
  for event in events { @apply(event, 1, now) }
  told(@take_notices())
}

// Offer 1 is for Ann and the cab, and expires at 15 s. The cab last reported at 0 s.
fn with_one_offer(silence: Duration? = none) -> Market {
  var market = Market.new(silence)
  expect market.hear([request("ann", 0), position("cab", 1)]) == ""
  market.make_offer(ann_and_cab, 60, 15s)
  expect market.hear([]) == "offer 1 ann cab"
  market
}

test "an accepted offer is one pickup, and the driver is busy until the dropoff" {
  var market = with_one_offer()
  expect market.hear([accept(1), accept(1), decline(1)])
    == "pickup 1 ann cab, refused offer_not_live, refused offer_not_live"
  expect market.hear([position("cab", 5), request("ann", 0)], 1h) == "refused already_requested"
  expect not market.may_pair(ann_and_cab)
  expect market.hear([dropoff("cab"), request("ann", 0)], 1h) == "" and market.may_pair(ann_and_cab)
}

test "an accept at the deadline is too late, even if no timer has fired" {
  var market = with_one_offer()
  expect market.next_deadline() == 15s
  expect market.hear([accept(1)], 15s) == "expired 1, refused offer_not_live"
}

test "an ignored pairing is barred for this request, and a declined one for the next too" {
  var market = with_one_offer()
  expect market.hear([position("cab", 1)], 15s) == "expired 1" and not market.may_pair(ann_and_cab)
  expect market.hear([cancel("ann"), request("ann", 0)]) == "" and market.may_pair(ann_and_cab)
  expect market.hear([decline(1), cancel("ann"), request("ann", 0)]) == ""
  expect not market.may_pair(ann_and_cab)
}

test "a cancel and an accept that cross leave the driver free and told, in either order" {
  var early = with_one_offer(), late = with_one_offer()
  expect early.hear([cancel("ann"), accept(1)]) == "rider_canceled 1, refused offer_not_live"
  expect late.hear([accept(1), cancel("ann")]) == "pickup 1 ann cab, rider_canceled pickup 1"
  expect early.offers.open.is_empty() and late.offers.open.is_empty()
}

test "a rider whose driver lets them down waits again, with more weight" {
  var market = with_one_offer()
  expect match each(0..3) {
    0 => market.hear([decline(1)]) == "declined 1"
    1 => market.hear([offline("cab")]) == "driver_offline 1"
    else => market.hear([accept(1), offline("cab")]) == "pickup 1 ann cab, driver_offline pickup 1"
  }

  expect market.offers.open.is_empty() and market.riders[RiderId("ann")].times_carried == 1
}

test "a driver who has left a request twice is barred from it, and not from the rider's next" {
  var market = with_one_offer()
  _ = market.hear([offline("cab"), position("cab", 1), offline("cab"), position("cab", 1)])
  expect market.may_pair(ann_and_cab)
  market.make_offer(ann_and_cab, 60, 15s)
  _ = market.hear([offline("cab"), position("cab", 1)])
  expect not market.may_pair(ann_and_cab)
  expect market.hear([cancel("ann"), request("ann", 0)]) == "" and market.may_pair(ann_and_cab)
}

test "an event about nobody, or about a trip that hasn't begun, is refused" {
  var market = with_one_offer()
  expect market.hear([cancel("bo"), offline("van"), dropoff("cab"), decline(2)])
    == "refused unknown_rider, refused unknown_driver, refused not_on_trip, refused offer_not_live"
}

// Each dropoff names any driver and any offer, whether that's over, live, under way or yet to come.
test "a dropoff that names an offer ends that driver's trip of that number, or nothing" (
  seed: u32,
) {
  var rng = random.new(seed), market = Market.new(), made = 0, trips = List<(Text, Int)>()
  for _ in 0..60 {
    driver = "d{rng.below(3)}"
    rider = "r{made}"
    if market.offers.of_driver(DriverId(driver)) is none {
      _ = market.hear([request(rider, 0), position(driver, 1)])
      market.make_offer(Pair { rider: RiderId(rider), driver: DriverId(driver) }, 60, 15s)
      made += 1
    }

    if rng.chance(0.5) and market.offers.of_driver(DriverId(driver)) is some(offer) {
      trips.push_unique((driver, offer.id))
      market.apply(accept(offer.id), 1, 0s)
    }

    _ = market.take_notices()
    named = made + 1 - rng.below(6)
    before = copy market
    story = market.hear([dropoff(driver, named)])
    if trips.has((driver, named)) {
      trips.retain(trip => trip.1 != named)
      expect story == "" and market.riders.size == before.riders.size - 1
      expect market.offers.open.keys().sorted()
        == before.offers.open.keys().sorted().filter(id => id != named)
    } else {
      expect story == "refused not_on_trip"
      expect market.riders == before.riders and market.drivers == before.drivers
      expect market.offers.open == before.offers.open
    }
  }
}

// ## Silence

fn Market.hear_at(edit self, now: Duration, events: [Event] = []) -> Text {
  @lapse_drivers(now)
  @hear(events, now)
}

test "a lapse ends a live offer first, and a position at that moment signs the driver on afresh" {
  var market = with_one_offer(silence: 10s)
  expect market.hear_at(10s - 1us) == ""
  expect market.hear_at(10s, [accept(1), offline("cab"), position("cab", 7)])
    == "driver_lapsed 1, lapsed cab, refused offer_not_live, refused unknown_driver"
  expect market.riders[RiderId("ann")].times_carried == 1 and market.may_pair(ann_and_cab)
  expect market.drivers[DriverId("cab")].place == at_block(7)
  expect market.hear([decline(1)], 10s) == "" and not market.may_pair(ann_and_cab)
}

test "a lapse and an expiry come in the order that they fell due, however late they're seen" {
  (silence, story) = each((14s, "driver_lapsed 1"), (15s, "expired 1"), (16s, "expired 1"))
  var market = with_one_offer(silence)
  expect market.hear_at(1h) == "{story}, lapsed cab"
}

test "only a position breaks a silence, and a driver who has signed off doesn't lapse" {
  var market = with_one_offer(silence: 10s)
  _ = market.hear_at(1s, [position("van", 0), position("bus", 0), offline("bus")])
  expect market.hear_at(9s, [accept(1), dropoff("cab"), position("van", 0)]) == "pickup 1 ann cab"
  expect market.hear_at(10s) == "lapsed cab" and market.hear_at(18s) == ""
  expect market.hear_at(19s) == "lapsed van"
}

test "a driver who falls silent on a trip keeps it, and lapses as it ends" {
  (event, story) = each(
    (dropoff("cab"), "lapsed cab"),
    (cancel("ann"), "rider_canceled pickup 1, lapsed cab"),
    (offline("cab"), "driver_offline pickup 1"),
  )
  var market = with_one_offer(silence: 10s)
  expect market.hear_at(1s, [accept(1)]) == "pickup 1 ann cab" and market.hear_at(1m) == ""
  expect market.hear_at(1h, [event]) == story and market.drivers.is_empty()
}

test "a position on a silent trip doesn't free the car, and saves it from lapsing" {
  var market = with_one_offer(silence: 10s)
  _ = market.hear_at(1s, [accept(1)])
  expect market.hear_at(60s, [position("cab", 3), request("bo", 3)]) == ""
  expect not market.may_pair(Pair { rider: RiderId("bo"), driver: DriverId("cab") })
  expect market.hear_at(69s, [dropoff("cab")]) == "" and market.hear_at(70s) == "lapsed cab"
}

// ## Rounds

const policy = default_policy

// A car takes 10 s for each block.
fn answer(question: Question) -> Answer {
  :times(
    question.from.map(
      car => Seconds(
        ((car.lon - question.to.lon).abs() * 10_000.0).round().to_int() else panic("it's finite")
      )
    )
  )
}

fn Market.finish_round(edit self, round: OpenRound, answers: [Answer], now: Duration) {
  gathered = @gather(round, answers, policy, now)
  @close_round(gathered.solve(), policy, now)
}

// Runs a round, in which `meanwhile` happens while the routing service is being asked.
fn Market.play_round(edit self, meanwhile: [Event] = []) -> Text {
  round = @open_round(policy.reach)
  for event in meanwhile { @apply(event, 1, 0s) }
  @finish_round(round, round.questions.map(answer), 0s)
  told(@take_notices())
}

fn market_of(events: [Event]) -> Market {
  var market = Market.new()
  expect market.hear(events) == ""
  market
}

test "a round makes the best pairing, and reports what it saved and how long it held people" {
  var market =
    market_of([request("ann", 10), request("bo", 14), position("cab", 12), position("van", 7)])
  round = market.open_round(policy.reach)
  market.finish_round(round, round.questions.map(answer), 3s)
  notices = market.take_notices()
  expect told(notices) == "offer 1 ann van, offer 2 bo cab, round 1"
  expect notices[2] is :round(report)
    and report.comparison.both.seconds_saved == 40
    and report.comparison.both.ms_held == 6000
  expect market.next_deadline() == 18s
}

test "a declined rider gets the next best car, and never the same one" {
  var market = market_of([request("ann", 0), position("cab", 1), position("van", 9)])
  expect market.play_round() == "offer 1 ann cab, round 1"
  expect market.hear([decline(1)]) == "declined 1"
  expect market.play_round() == "offer 2 ann van, round 2"
  expect market.hear([decline(2)]) == "declined 2" and market.play_round() == "round 3"
}

test "whoever leaves during a round is left out of it, and the rest are matched without them" {
  people = [request("ann", 0), request("bo", 5), position("cab", 1), position("van", 9)]
  var first = market_of(people), second = market_of(people)
  expect first.play_round([cancel("ann"), offline("van")]) == "offer 1 bo cab, round 1"
  expect second.play_round([cancel("ann"), request("ann", 200), cancel("bo")]) == "round 1"
}

test "a late decline during a round keeps that pairing out of it" {
  var market = with_one_offer()
  expect market.hear([cancel("ann"), request("ann", 0)]) == "rider_canceled 1"
  expect market.play_round([decline(1)]) == "round 1"
}

// Offer 1 was for Ann and the cab. Wherever she asks from next, she and Bo each get the nearer car.
test "only a late decline of a planned pairing spoils a plan" {
  (ann, bo, is_planned) = each((0, 9, true), (9, 0, false))
  var market = with_one_offer()
  _ = market.hear([cancel("ann"), request("bo", bo), request("ann", ann), position("van", 8)])
  round = market.open_round(policy.reach)
  solved = market.gather(round, round.questions.map(answer), policy, 0s).solve()
  expect market.declines_planned_match(decline(1), solved) == is_planned
  expect not [decline(2), accept(1), cancel("ann")].any(
    event => market.declines_planned_match(event, solved)
  )
}

// Car n is n blocks from Ann. It's now `silence`, so the first has just lapsed. The next three will
// in 1 s, 3 s and 5 s, and the last has just reported.
fn spoiled_round(silence: Duration, solve_time: Duration) -> (Market, OpenRound) {
  var market = Market.new(silence)
  for n, reported in [0s, 1s, 3s, 5s, silence] {
    _ = market.hear_at(reported, [position("d{n}", n)])
  }

  _ = market.hear([request("ann", 0)], silence)
  var round = market.open_round(policy.reach)
  market.leave_out_lapsing(edit round, [DriverId("d0")], solve_time, silence)
  (market, round)
}

test "a spoiled round does without those who'd lapse in twice its solve time, within limits" {
  (silence, solve_time, driver) = each(
    (12s, 0s, "d1"),
    (12s, 499ms, "d1"),
    (12s, 500ms, "d2"),
    (12s, 2s, "d3"),
    (12s, 1h, "d4"),
    (6s, 1h, "d3"),
  )
  var (market, round) = spoiled_round(silence, solve_time)
  market.finish_round(round, round.questions.map(answer), silence)
  expect market.hear([], silence) == "offer 1 ann {driver}, round 1"
}

test "a driver who reports is back in the next plan, unless their lapse has spoiled one" {
  var (market, round) = spoiled_round(12s, 500ms)
  _ = market.hear_at(12_500ms, [position("d0", 0), position("d1", 1)])
  market.leave_out_lapsing(edit round, [], 500ms, 12_500ms)
  expect round.left_out.keys() == [DriverId("d0")]
}

test "a round that no lapse has spoiled leaves nobody out" {
  market = with_one_offer(silence: 10s)
  var round = market.open_round(policy.reach)
  market.leave_out_lapsing(edit round, [], 1h, 9s)
  expect round.left_out.is_empty()
}

test "a far rider gains weight until they beat a stream of nearer ones" {
  var market = market_of([request("far", 5), position("cab", 0)])
  for n in 1..=3 {
    expect market.hear([request("near", 1)]) == ""
    expect market.play_round() == "offer {n} near cab, round {n}"
    _ = market.hear([accept(n), dropoff("cab")])
  }

  expect market.hear([request("near", 1)]) == ""
  expect market.play_round() == "offer 4 far cab, round 4"
}

test "a driver who is passed over gains weight too" {
  var market = market_of([position("cab", 0), position("van", 1)])
  var winners = List<Bool>()
  for n in 1..=7 {
    _ = market.hear([request("ann", 0)])
    winners.push(market.play_round().contains("van"))
    _ = market.hear([accept(n), dropoff("cab"), dropoff("van")])
  }

  // In the sixth round, the van's 10 s of weight ties with its 10 s of extra driving.
  expect not winners[..5].has(true) and winners[5..].has(true)
}

test "a rider whose second call gave nothing is asked last next time, unless it was never made" {
  (outcome, next_first) = each((Answer.failed("down"), 20), (:times([none]), 20), (:not_asked, 0))
  var market = market_of([request("ann", 0), request("bo", 20), position("cab", 1)])
  for _ in 0..2 {
    expect market.open_round(policy.reach).questions[0].to == at_block(0)
    market.finish_round(market.open_round(policy.reach), [outcome, :not_asked], 0s)
  }

  expect market.hear([]) == "round 1, round 2"
  expect market.open_round(policy.reach).questions[0].to == at_block(next_first)
}

// Each rider has a car that nobody else can reach, so only the queue decides the order of calls.
// A late decline may have a round gathered more than once.
test "a rider is only overtaken after two calls that gave nothing, whatever the cause" (seed: u32) {
  var rng = random.new(seed), market = Market.new()
  riders = rng.between(2, 5)
  var arrivals = List<Int>(), wasted = List.filled(riders, 0)
  for _ in 0..12 {
    newcomer = rng.below(riders)
    _ = market.hear([cancel("r{newcomer}"), request("r{newcomer}", 100 * newcomer)])
    arrivals = arrivals.filter(n => n != newcomer) + [newcomer]
    wasted[newcomer] = 0
    for n in arrivals { _ = market.hear([position("d{n}", 100 * n)]) }

    round = market.open_round(policy.reach)
    asked = round.questions.map(
      question => arrivals.first_where(n => question.to == at_block(100 * n))
        else panic("it's a rider")
    )
    for at, n in arrivals {
      if wasted[n] < 2 {
        expect arrivals[at + 1..].all(
          later => asked.find(n) is some(turn) and not asked[..turn].has(later)
        )
      }
    }

    // A time is of no use, since its driver signs off.
    answers = asked.map(
      _ => [Answer.not_asked, :failed("down"), :times([none]), :times([10])][rng.below(4)]
    )
    for at, n in asked {
      _ = market.hear([offline("d{n}")])
      if answers[at] is not :not_asked { wasted[n] += 1 }
    }

    if rng.chance(0.5) { _ = market.gather(round, answers, policy, 0s) }
    market.finish_round(round, answers, 0s)
  }
}

// The cab is nearer, but its null ranks it behind the van.
test "of two cars that are equally quick, first come takes the nearer, even if it once had no route" {
  var market = market_of([request("ann", 0), position("cab", 1), position("van", 2)])
  market.finish_round(market.open_round(policy.reach), [:times([none, 50])], 0s)
  expect market.hear([offline("van"), position("van", 2), request("bo", 3)])
    == "offer 1 ann van, round 1, driver_offline 1"

  // If Ann took the van, Bo would have nothing.
  round = market.open_round(policy.reach)
  answers = round.questions.map(
    question => Answer.times(
      question.from.map(car => if question.to == at_block(3) and car == at_block(1) {
        none
      } else {
        Seconds(50)
      })
    )
  )
  market.finish_round(round, answers, 0s)
  expect market.take_notices().last() is some(:round(report))
    and report.comparison.first_come.matches == 2
}

test "first come serves riders in order of arrival, whatever their turns for routing" {
  var market = market_of([request("ann", 0), request("bo", 3), position("cab", 2)])
  for _ in 0..2 {
    market.finish_round(market.open_round(policy.reach), [:failed("down"), :not_asked], 0s)
  }

  round = market.open_round(policy.reach)
  expect round.questions[0].to == at_block(3)

  market.finish_round(round, round.questions.map(answer), 0s)
  expect market.take_notices().last() is some(:round(report))
    and report.comparison.first_come.pickup_seconds == 20
    and report.comparison.batch.pickup_seconds == 10
}

test "a rider is held from when they were last carried forward, so no wait is counted twice" {
  var market = market_of([request("ann", 0)])
  market.finish_round(market.open_round(policy.reach), [], 3s)
  _ = market.hear([position("cab", 1), position("van", 2)], 4s)
  var held = List<Int>()
  for now in [6s, 9s] {
    round = market.open_round(policy.reach)
    market.finish_round(round, round.questions.map(answer), now)
    if market.take_notices().last() is some(:round(report)) {
      held.push(report.comparison.both.ms_held)
    }

    _ = market.hear([decline(1)], now + 1s)
  }

  expect held == [3000, 2000]
}
