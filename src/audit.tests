// Plays random stories, with events in the middle of rounds, and checks each notice against a slow
// model that's written from the rules in SPEC.md and NOTES.md.
import random
import ./batches { Seconds }
import ./events { Event }
import ./market { Market, Policy }
import ./matching { Edge }
import ./notices { EndReason, Ending, Notice, Pairing, Refusal, Refused }
import ./people { DriverId, RiderId }
import ./places { Place }
import ./problems { best_score }
import ./questions { Answer }
import ./shortlists { Reach }
import ./stories { accept, cancel, decline, dropoff, offline, position, request }

// Every driver is in reach, so the model needn't choose among them.
const policy = Policy {
  reach: Reach { candidates: 4, radius_meters: 50_000 },
  offer_time: 15s,
  rider_weight: 15,
  driver_weight: 2,
}

type State = live | on_trip | unanswered | over
data ModelOffer { pairing: Pairing, made: Duration, state: State }
data ModelRider { place: Place, number: Int, weight: Int = 0, ignored_by: List<DriverId> = [] }
data ModelDriver { place: Place, weight: Int = 0 }

type Model {
  riders: Map<RiderId, ModelRider> = Map(),
  drivers: Map<DriverId, ModelDriver> = Map(),
  offers: List<ModelOffer> = [],
  declined: List<(RiderId, DriverId)> = [],
  requests: Int = 0,
  pickups: Int = 0,
  // The notices that the market owes.
  told: List<Notice> = [],
}

// Places that are more than 20 blocks apart have no route.
fn driving_time(from: Place, to: Place) -> Seconds? {
  seconds = ((from.lon - to.lon).abs() * 10_000.0).round().to_int() else panic("it's finite")
  if seconds > 200 { none } else { Seconds(seconds) }
}

fn ModelOffer.is_open(self) -> Bool { @state is :live | :on_trip }

fn Model.is_rider_busy(self, rider: RiderId) -> Bool {
  @offers.any(offer => offer.is_open() and offer.pairing.rider == rider)
}

fn Model.is_driver_busy(self, driver: DriverId) -> Bool {
  @offers.any(offer => offer.is_open() and offer.pairing.driver == driver)
}

fn Model.waiting(self) -> List<RiderId> { @riders.keys().filter(id => not @is_rider_busy(id)) }

fn Model.may_pair(self, rider: RiderId, driver: DriverId) -> Bool {
  @riders.has(rider)
    and @drivers.has(driver)
    and not @is_rider_busy(rider)
    and not @is_driver_busy(driver)
    and not @declined.has((rider, driver))
    and not @riders[rider].ignored_by.has(driver)
}

fn Model.expire(edit self, now: Duration) {
  for at in 0..@offers.size {
    offer = copy @offers[at]
    if offer.state is :live and now >= offer.made + 15s {
      @riders[offer.pairing.rider].ignored_by.push(offer.pairing.driver)
      @turn_down(at, :expired)
    }
  }
}

fn Model.apply(edit self, event: Event, line: Int, now: Duration) {
  @expire(now)
  @obey(event) catch reason { @told.push(:refused(Refused { line, reason })) }
}

fn Model.obey(edit self, event: Event) {
  match event {
    :request(new) => {
      if @riders.has(new.rider) { fail Refusal.already_requested }
      @requests += 1
      @riders[new.rider] = ModelRider { place: new.at, number: @requests }
    }
    :position(new) =>
      @drivers.get_or_insert(new.driver, ModelDriver { place: new.at }).place = new.at
    :cancel(by) => {
      _ = @riders.swap_remove(by.rider) else fail Refusal.unknown_rider
      at = @offers.find_where(offer => offer.is_open() and offer.pairing.rider == by.rider)
        else return
      @end(at, :rider_canceled)
    }
    :offline(by) => {
      _ = @drivers.swap_remove(by.driver) else fail Refusal.unknown_driver
      at = @offers.find_where(offer => offer.is_open() and offer.pairing.driver == by.driver)
        else return
      @end(at, :driver_offline)
      @carry(copy @offers[at].pairing.rider)
    }
    :dropoff(by) => {
      edit trip = @offers.first_where(
        offer => offer.state is :on_trip and offer.pairing.driver == by.driver
      ) else fail Refusal.not_on_trip
      trip.state = :over
      @riders.swap_remove(trip.pairing.rider)
      @drivers[by.driver].weight = 0
    }
    :accept(reply) => {
      edit offer = @offers.get(reply.offer - 1) else fail Refusal.offer_not_live
      if offer.state is not :live { fail Refusal.offer_not_live }
      offer.state = :on_trip
      @pickups += 1
      @told.push(:pickup(offer.pairing))
    }
    :decline(reply) => @decline(reply.offer)
  }
}

fn Model.decline(edit self, id: Int) {
  named = @offers.get(id - 1) else fail Refusal.offer_not_live
  if named.state is :on_trip | :over { fail Refusal.offer_not_live }
  pair = (named.pairing.rider, named.pairing.driver)
  @declined.push(pair)
  if @offers.find_where(
    offer => offer.state is :live and (offer.pairing.rider, offer.pairing.driver) == pair
  ) is some(at) {
    @turn_down(at, :declined)
  }

  @offers[id - 1].state = :over
}

fn Model.turn_down(edit self, at: Size, reason: EndReason) {
  pairing = copy @offers[at].pairing
  @end(at, reason)
  @carry(pairing.rider)
  @drivers[pairing.driver].weight = 0
}

fn Model.end(edit self, at: Size, reason: EndReason) {
  edit offer = @offers[at]
  ending = Ending {
    offer: at + 1,
    rider: offer.pairing.rider,
    driver: offer.pairing.driver,
    reason,
  }

  @told.push(if offer.state is :live { :offer_ended(ending) } else { :pickup_canceled(ending) })
  offer.state = if offer.state is :live and reason is not :declined { :unanswered } else { :over }
}

fn Model.carry(edit self, rider: RiderId) { @riders[rider].weight += 15 }

// `opening` is the model as it was when the round began.
fn Model.check_round(edit self, opening: Model, notices: [Notice], now: Duration) {
  riders = @riders.keys().filter(id => {
    opening.riders.get(id)?.number == @riders[id].number and not opening.is_rider_busy(id)
  })

  drivers = opening.drivers.keys()
  var edges = List<Edge>()
  for r, rider in riders {
    for d, driver in drivers {
      if not opening.may_pair(rider, driver) or not @may_pair(rider, driver) { continue }
      seconds = driving_time(opening.drivers[driver].place, @riders[rider].place) else continue
      cost = seconds - @riders[rider].weight - @drivers[driver].weight
      edges.push(Edge { rider: r, driver: d, cost })
    }
  }

  var made = problems.Score { matches: 0, cost: 0 }
  for notice in notices {
    :offer(pairing) = notice else continue
    expect @may_pair(pairing.rider, pairing.driver) and pairing.offer == @offers.size + 1
    expect driving_time(opening.drivers[pairing.driver].place, @riders[pairing.rider].place)
      == pairing.pickup_seconds
    made.matches += 1
    made.cost += pairing.pickup_seconds
      - @riders[pairing.rider].weight
      - @drivers[pairing.driver].weight
    @offers.push(ModelOffer { pairing, made: now, state: :live })
  }

  expect made == best_score(edges)
  expect notices.last() is some(:round(report))
    and report.comparison.batch.weighted_cost == made.cost
    and report.comparison.first_come.matches <= made.matches

  for rider in riders {
    if not @is_rider_busy(rider) { @carry(rider) }
  }

  for d, driver in drivers {
    if edges.any(edge => edge.driver == d) and not @is_driver_busy(driver) {
      @drivers[driver].weight += 2
    }
  }
}

type Story { rng: random.Rng, market: Market, model: Model = Model {}, now: Duration = 0s }

fn Story.random_event(edit self) -> Event {
  rider = "r{@rng.below(4)}"
  driver = "d{@rng.below(4)}"
  recent_offer = @model.offers.size + 1 - @rng.below(5)
  match @rng.below(12) {
    0..=2 => request(rider, @rng.below(30))
    3..=5 => position(driver, @rng.below(30))
    6 => cancel(rider)
    7 => offline(driver)
    8 => dropoff(driver)
    9 | 10 => accept(recent_offer)
    else => decline(recent_offer)
  }
}

fn Story.play_events(edit self, count: Int) {
  for _ in 0..count {
    @now += 1s * @rng.below(3)
    if @rng.chance(0.1) {
      @market.expire_offers(@now)
      @model.expire(@now)
    } else {
      event = @random_event()
      line = @rng.below(1000)
      @market.apply(event, line, @now)
      @model.apply(event, line, @now)
    }

    expect @market.take_notices() == replace(edit @model.told, [])
    expect @market.has_waiting_rider() == (@model.waiting().size > 0)
  }
}

fn Story.stop(edit self) {
  @market.stop()
  for at in 0..@model.offers.size {
    if @model.offers[at].state is :live { @model.end(at, :stopped) }
  }

  told = @market.take_notices()
  expect told[..told.size - 1] == @model.told
  expect told.last() is some(:summary(summary))
    and summary.pickups == @model.pickups
    and summary.waiting == @model.waiting().size
}

fn Story.play_round(edit self) {
  opening = copy @model
  round = @market.open_round(policy.reach)
  @play_events(@rng.below(3))

  answers = round.questions.map(question => {
    Answer.times(question.from.map(car => driving_time(car, question.to)))
  })

  gathered = @market.gather(round, answers, policy, @now)
  @market.close_round(gathered.solve(), policy, @now)
  @model.check_round(opening, @market.take_notices(), @now)
}

test "every notice of a random story keeps the rules" (seed: u32) {
  var story = Story { rng: random.new(seed), market: Market.new() }
  for _ in 0..25 {
    story.play_events(story.rng.below(9))
    story.play_round()
  }

  story.stop()
}
