// Plays random stories, with events in the middle of rounds, and checks each notice against a slow
// model that's written from the rules in SPEC.md and NOTES.md.
import random
import ./batches { Comparison, Seconds, Shared, Totals }
import ./events { Event }
import ./market { Market, Policy }
import ./matching { Edge }
import ./notices {
  Calls, EndReason, Ending, Lapsed, Notice, Pairing, Refusal, Refused, RoundReport, Summary,
}
import ./people { DriverId, RiderId }
import ./places { Place }
import ./problems { Score, best_score }
import ./questions { Answer, Question }
import ./shortlists { Reach }
import ./stories { accept, cancel, decline, default_policy, dropoff, offline, position, request }

type State = live | on_trip | unanswered | over
data ModelOffer { pairing: Pairing, made: Duration, state: State }

// `heard` is the time of their latest position, and how many positions there had been by then.
data ModelDriver { place: Place, heard: (Duration, Int), weight: Int = 0 }

// `number` counts the requests, and `since` is when the rider began to wait for the next round.
data ModelRider {
  place: Place,
  number: Int,
  since: Duration,
  weight: Int = 0,
  ignored_by: List<DriverId> = [],
  // A driver is here once for each offer or pickup that their sign-off or lapse has ended.
  left_by: List<DriverId> = [],
  was_forgiven: Bool = false,
  // The cars that got null in each answer, oldest answer first. A car is only in its latest.
  nulls: List<List<DriverId>> = [],
}

type Model {
  policy: Policy,
  now: Duration = 0s,
  riders: Map<RiderId, ModelRider> = Map(),
  // These are in the order that they signed on.
  drivers: Map<DriverId, ModelDriver> = Map(),
  offers: List<ModelOffer> = [],
  declined: List<(RiderId, DriverId)> = [],
  requests: Int = 0,
  positions: Int = 0,
  // Request numbers, in the order that they get routing calls.
  queue: List<Int> = [],
  pickups: Int = 0,
  reports: List<RoundReport> = [],
  // The notices that the market owes.
  told: List<Notice> = [],
}

fn ModelOffer.is_open(self) -> Bool { @state is :live | :on_trip }

fn Model.is_rider_busy(self, rider: RiderId) -> Bool {
  @offers.any(offer => offer.is_open() and offer.pairing.rider == rider)
}

fn Model.is_driver_busy(self, driver: DriverId) -> Bool {
  @offers.any(offer => offer.is_open() and offer.pairing.driver == driver)
}

fn Model.waiting(self) -> List<RiderId> { @riders.keys().filter(id => not @is_rider_busy(id)) }

fn Model.may_pair(self, rider: RiderId, driver: DriverId) -> Bool {
  @riders.has(rider)
    and @drivers.has(driver)
    and not @is_rider_busy(rider)
    and not @is_driver_busy(driver)
    and not @declined.has((rider, driver))
    and not @riders[rider].ignored_by.has(driver)
    and @riders[rider].left_by.count(each => each == driver) < 2
}

fn Model.expire(edit self) {
  for at in 0..@offers.size {
    offer = copy @offers[at]
    if offer.state is :live and @now >= offer.made + @policy.offer_time {
      @riders[offer.pairing.rider].ignored_by.push(offer.pairing.driver)
      @turn_down(at, :expired)
    }
  }
}

// Those who aren't on a trip and have been silent for too long, longest first.
fn Model.overdue(self) -> List<DriverId> {
  silence = @policy.silence else return []
  @drivers.keys()
    .filter(id => @now - @drivers[id].heard.0 >= silence)
    .filter(id => not @offers.any(offer => offer.state is :on_trip and offer.pairing.driver == id))
    .sorted_by(id => @drivers[id].heard)
}

fn Model.lapse(edit self) {
  for driver in @overdue() {
    @remove(driver, :driver_lapsed)
    @told.push(:lapsed(Lapsed { driver }))
  }
}

fn Model.remove(edit self, driver: DriverId, reason: EndReason) {
  @drivers.retain((id, _) => id != driver)
  at = @offers.find_where(offer => offer.is_open() and offer.pairing.driver == driver) else return
  @end(at, reason)
  rider = copy @offers[at].pairing.rider
  @carry(rider)
  @riders[rider].left_by.push(driver)
}

fn Model.wait(edit self, seconds: Int) {
  for _ in 0..seconds {
    @now += 1s
    if @overdue().is_empty() { continue }
    @expire()
    @lapse()
  }
}

fn Model.apply(edit self, event: Event, line: Int) {
  @expire()
  @obey(event) catch reason { @told.push(:refused(Refused { line, reason })) }
  @lapse()
}

fn Model.obey(edit self, event: Event) {
  match event {
    :request(new) => {
      if @riders.has(new.rider) { fail Refusal.already_requested }
      @requests += 1
      @riders[new.rider] = ModelRider { place: new.at, number: @requests, since: @now }
      @queue.push(@requests)
    }
    :position(new) => {
      @positions += 1
      weight = @drivers.get(new.driver)?.weight else 0
      @drivers[new.driver] = ModelDriver { place: new.at, heard: (@now, @positions), weight }
    }
    :cancel(by) => {
      _ = @riders.swap_remove(by.rider) else fail Refusal.unknown_rider
      at = @offers.find_where(offer => offer.is_open() and offer.pairing.rider == by.rider)
        else return
      @end(at, :rider_canceled)
    }
    :offline(by) => {
      if not @drivers.has(by.driver) { fail Refusal.unknown_driver }
      @remove(by.driver, :driver_offline)
    }
    :dropoff(by) => {
      edit trip = @offers.first_where(
        offer => offer.state is :on_trip and offer.pairing.driver == by.driver
      ) else fail Refusal.not_on_trip
      if by.offer is not none and by.offer != trip.pairing.offer { fail Refusal.not_on_trip }
      trip.state = :over
      @riders.swap_remove(trip.pairing.rider)
      @drivers[by.driver].weight = 0
    }
    :accept(reply) => {
      edit offer = @offers.get(reply.offer - 1) else fail Refusal.offer_not_live
      if offer.state is not :live { fail Refusal.offer_not_live }
      offer.state = :on_trip
      @pickups += 1
      @told.push(:pickup(offer.pairing))
    }
    :decline(reply) => @decline(reply.offer)
  }
}

fn Model.decline(edit self, id: Int) {
  named = @offers.get(id - 1) else fail Refusal.offer_not_live
  if named.state is :on_trip | :over { fail Refusal.offer_not_live }
  pair = (named.pairing.rider, named.pairing.driver)
  @declined.push(pair)
  if @offers.find_where(
    offer => offer.state is :live and (offer.pairing.rider, offer.pairing.driver) == pair
  ) is some(at) {
    @turn_down(at, :declined)
  }

  @offers[id - 1].state = :over
}

fn Model.turn_down(edit self, at: Size, reason: EndReason) {
  pairing = copy @offers[at].pairing
  @end(at, reason)
  @carry(pairing.rider)
  @drivers[pairing.driver].weight = 0
}

fn Model.end(edit self, at: Size, reason: EndReason) {
  edit offer = @offers[at]
  ending = Ending {
    offer: at + 1,
    rider: offer.pairing.rider,
    driver: offer.pairing.driver,
    reason,
  }

  @told.push(if offer.state is :live { :offer_ended(ending) } else { :pickup_canceled(ending) })
  offer.state = if offer.state is :live and reason is not :declined { :unanswered } else { :over }
}

fn Model.carry(edit self, rider: RiderId) {
  @riders[rider].weight += @policy.rider_weight
  @riders[rider].since = @now
}

// ## Rounds

data Call { rider: RiderId, number: Int, drivers: List<DriverId> }
data Time { rider: RiderId, driver: DriverId, seconds: Int }

// Every place is on the equator, at a whole number of blocks.
fn Model.meters(self, rider: RiderId, driver: DriverId) -> F64 {
  blocks = ((@riders[rider].place.lon - @drivers[driver].place.lon).abs() * 1000.0).round()
  blocks * 111.195
}

fn Model.calls(self) -> List<Call> {
  reach = @policy.reach
  var reserved = List<DriverId>(), first = List<Call>(), rest = List<Call>()
  for number in @queue {
    rider = @waiting().first_where(id => @riders[id].number == number) else continue
    in_reach = @drivers.keys()
      .filter(
        driver => @may_pair(rider, driver) and @meters(rider, driver) <= F64(reach.radius_meters)
      )
      .sorted_by(driver => @meters(rider, driver))
    nulls = @riders[rider].nulls
    ranked = in_reach.filter(driver => nulls.all(cars => not cars.has(driver)))
      + nulls.flat_map(cars => in_reach.filter(driver => cars.has(driver)))
    own = ranked.first_where(driver => not reserved.has(driver))
    drivers =
      in_reach.filter(driver => ranked.first_items(reach.candidates).has(driver) or own == driver)
    call = Call { rider, number, drivers }
    if own is some(driver) {
      reserved.push(driver)
      first.push(call)
    } else if not in_reach.is_empty() {
      rest.push(call)
    }
  }

  first + rest
}

fn Model.question(self, call: Call) -> Question {
  Question { from: call.drivers.map(id => @drivers[id].place), to: @riders[call.rider].place }
}

// Returns the times that can still be used.
fn Model.hear(edit self, calls: [Call], answers: [Answer]) -> List<Time> {
  var times = List<Time>()
  for c, call in calls {
    if @riders.get(call.rider)?.number != call.number { continue }
    for d, driver in call.drivers {
      if answers[c] is :times(given)
          and given[d] is some(seconds)
          and @may_pair(call.rider, driver) {
        times.push(Time { rider: call.rider, driver, seconds })
      }
    }

    if answers[c] is :times(given) {
      edit nulls = @riders[call.rider].nulls
      for edit cars in nulls { cars.retain(driver => not call.drivers.has(driver)) }
      nulls.push(
        call.drivers.filter(driver => call.drivers.find(driver) is some(d) and given[d] is none)
      )
    }

    if answers[c] is not :not_asked and not times.any(time => time.rider == call.rider) {
      if not replace(edit @riders[call.rider].was_forgiven, true) { continue }
      @queue.retain(number => number != call.number)
      @queue.push(call.number)
    }
  }

  times
}

fn Model.cost(self, time: Time) -> Int {
  time.seconds - @riders[time.rider].weight - @drivers[time.driver].weight
}

fn first_come(riders: [RiderId], times: [Time]) -> List<Time> {
  var picks = List<Time>()
  for rider in riders {
    left =
      times.filter(time => time.rider == rider and picks.all(pick => pick.driver != time.driver))
    if left.min_by(time => time.seconds) is some(quickest) { picks.push(quickest) }
  }

  picks
}

fn Model.totals(self, picks: [Time]) -> Totals {
  Totals {
    matches: picks.size,
    pickup_seconds: picks.sum(pick => pick.seconds),
    weighted_cost: picks.sum(pick => @cost(pick)),
  }
}

fn Model.compare(self, offered: [Time], otherwise: [Time]) -> Comparison {
  var both = Shared {}
  for pick in offered {
    other = otherwise.first_where(time => time.rider == pick.rider) else continue
    both.riders += 1
    both.seconds_saved += other.seconds - pick.seconds
    both.ms_held += (@now - @riders[pick.rider].since).ms()
  }

  Comparison { batch: @totals(offered), first_come: @totals(otherwise), both }
}

// Gives each edge's whole cluster one label, and counts the labels that are left.
fn count_clusters(edges: [Edge]) -> Int {
  var labels = List.filled_by(edges.size, at => at)
  for i, a in edges {
    for j, b in edges[..i] {
      if a.rider == b.rider or a.driver == b.driver {
        labels = labels.map(label => if label == labels[j] { labels[i] } else { label })
      }
    }
  }

  Set.of(labels).size
}

// `began` has the numbers of the requests that were waiting when the round began.
fn Model.check_round(edit self, began: [Int], times: [Time], answers: [Answer], notices: [Notice]) {
  riders =
    @riders.keys().filter(id => began.has(@riders[id].number)).sorted_by(id => @riders[id].number)
  drivers = @drivers.keys().filter(id => times.any(time => time.driver == id))
  edges = times.map(time => Edge {
    rider: riders.find(time.rider) else panic("it's the round's rider"),
    driver: drivers.find(time.driver) else panic("it's the round's driver"),
    cost: @cost(time),
  })

  // Several matchings may be the best, so the model takes the round's, once it has checked it.
  var offered = List<Time>()
  for notice in notices[..notices.size - 1] {
    :offer(pairing) = notice else panic("a round tells of its offers, and then reports")
    time = Time { rider: pairing.rider, driver: pairing.driver, seconds: pairing.pickup_seconds }
    expect times.has(time)
      and @may_pair(time.rider, time.driver)
      and pairing.offer == @offers.size + 1
    offered.push(time)
    @offers.push(ModelOffer { pairing, made: @now, state: :live })
  }

  expect Score { matches: offered.size, cost: offered.sum(time => @cost(time)) }
    == best_score(edges)
  report = RoundReport {
    round: @reports.size + 1,
    riders: riders.size,
    drivers: drivers.size,
    known_times: times.size,
    clusters: count_clusters(edges),
    calls: Calls {
      answered: answers.count(answer => answer is :times(_)),
      failed: answers.count(answer => answer is :failed(_)),
      not_asked: answers.count(answer => answer is :not_asked),
      first_failure: answers
        .filter_map(answer => if answer is :failed(reason) { reason } else { none })
        .first(),
    },
    comparison: @compare(offered, first_come(riders, times)),
  }

  expect notices.last() == Notice.round(report)
  expect report.comparison.first_come.matches <= offered.size
  @reports.push(report)

  for rider in riders {
    if not @is_rider_busy(rider) { @carry(rider) }
  }

  for driver in drivers {
    if not @is_driver_busy(driver) { @drivers[driver].weight += @policy.driver_weight }
  }
}

fn sum_of(all: [Totals]) -> Totals {
  Totals {
    matches: all.sum(totals => totals.matches),
    pickup_seconds: all.sum(totals => totals.pickup_seconds),
    weighted_cost: all.sum(totals => totals.weighted_cost),
  }
}

fn Model.stop(edit self) {
  for at in 0..@offers.size {
    if @offers[at].state is :live { @end(at, :stopped) }
  }

  rounds = @reports.map(report => report.comparison)
  comparison = Comparison {
    batch: sum_of(rounds.map(round => round.batch)),
    first_come: sum_of(rounds.map(round => round.first_come)),
    both: Shared {
      riders: rounds.sum(round => round.both.riders),
      seconds_saved: rounds.sum(round => round.both.seconds_saved),
      ms_held: rounds.sum(round => round.both.ms_held),
    },
  }

  @told.push(:summary(Summary {
    rounds: rounds.size,
    pickups: @pickups,
    waiting: @waiting().size,
    comparison,
  }))
}

// ## Stories

// `trouble` is the chance that a routing call gives no times. It makes nulls likelier too.
type Story { rng: random.Rng, market: Market, model: Model, trouble: F64 }

// Cars stand near the riders' stops, so two are often equally near, on one side or on both.
fn Story.random_event(edit self) -> Event {
  rider = "r{@rng.below(4)}"
  driver = "d{@rng.below(4)}"
  stop = 10 * @rng.below(5)
  recent_offer = @model.offers.size + 1 - @rng.below(5)
  match @rng.below(12) {
    0..=2 => request(rider, stop)
    3..=5 => position(driver, stop + [-1, 1, 2, 5][@rng.below(4)])
    6 => cancel(rider)
    7 => offline(driver)
    8 => if @rng.chance(0.5) { dropoff(driver) } else { dropoff(driver, recent_offer) }
    9 | 10 => accept(recent_offer)
    else => decline(recent_offer)
  }
}

// The times have nothing to do with the distances, and often tie.
fn Story.random_answer(edit self, question: Question) -> Answer {
  if @rng.chance(@trouble) {
    return if @rng.chance(0.5) { :failed("status {@rng.between(500, 504)}") } else { :not_asked }
  }

  :times(question.from.map(_ => if @rng.chance(0.1 + @trouble) {
    none
  } else {
    Seconds(10 * @rng.below(8))
  }))
}

fn Story.play_events(edit self, count: Int) {
  for _ in 0..count {
    @model.wait(@rng.below(3))
    @market.lapse_drivers(@model.now)
    if @rng.chance(0.1) {
      @market.expire_offers(@model.now)
      @model.expire()
    } else {
      event = @random_event()
      line = @rng.below(1000)
      @market.apply(event, line, @model.now)
      @model.apply(event, line)
    }

    expect @market.take_notices() == replace(edit @model.told, [])
    expect @market.has_waiting_rider() == (@model.waiting().size > 0)
  }
}

fn Story.play_round(edit self) {
  policy = @model.policy
  began = @model.waiting().map(id => @model.riders[id].number)
  calls = @model.calls()
  round = @market.open_round(policy.reach)
  expect round.questions == calls.map(call => @model.question(call))
  @play_events(@rng.below(3))

  answers = round.questions.map(question => @random_answer(question))
  gathered = @market.gather(round, answers, policy, @model.now)
  @market.close_round(gathered.solve(), policy, @model.now)
  times = @model.hear(calls, answers)
  @model.check_round(began, times, answers, @market.take_notices())
}

fn play_story(seed: u32, policy: Policy, trouble: F64) {
  var story = Story {
    rng: random.new(seed),
    market: Market.new(policy.silence),
    model: Model { policy },
    trouble,
  }

  for _ in 0..25 {
    story.play_events(story.rng.below(9))
    story.play_round()
  }

  story.market.stop()
  story.model.stop()
  expect story.market.take_notices() == story.model.told
}

test "every notice of a random story keeps the rules, with every car asked about" (seed: u32) {
  reach = Reach { candidates: 4, radius_meters: 50_000 }
  play_story(seed, Policy { ..default_policy, reach }, 0.0)
}

test "every notice keeps them when cars are out of reach and routing calls fail" (seed: u32) {
  var rng = random.new(~seed)
  policy = Policy {
    reach: Reach { candidates: rng.between(1, 3), radius_meters: 1000 * rng.between(1, 5) },
    offer_time: 1s * rng.between(1, 20),
    rider_weight: rng.below(30),
    driver_weight: rng.below(30),
  }

  play_story(seed, policy, 0.3)
}

test "every notice keeps them when drivers fall silent" (seed: u32) {
  var rng = random.new(~seed)
  policy = Policy {
    ..default_policy,
    reach: Reach { candidates: 4, radius_meters: 50_000 },
    offer_time: 1s * rng.between(1, 10),
    silence: 1s * rng.between(1, 25),
  }

  play_story(seed, policy, 0.1)
}
