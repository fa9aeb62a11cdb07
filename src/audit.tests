// Plays random stories, with events in the middle of rounds, and checks each notice against a slow
// model that's written from the rules in SPEC.md and NOTES.md.
import random
import ./batches { Seconds }
import ./events { Event }
import ./market { Market, Policy }
import ./matching { Edge }
import ./notices { Notice, Pairing }
import ./people { DriverId, RiderId }
import ./places { Place }
import ./problems { best_score }
import ./questions { Answer }
import ./shortlists { Reach }
import ./stories { accept, cancel, decline, dropoff, offline, position, request }

// Every driver is in reach, so the model needn't choose among them.
const policy = Policy {
  reach: Reach { candidates: 4, radius_meters: 50_000 },
  offer_time: 15s,
  rider_weight: 15,
  driver_weight: 2,
}

type State = live | on_trip | unanswered | over
data ModelOffer { pairing: Pairing, made: Duration, state: State }
data ModelRider { place: Place, number: Int, weight: Int = 0, ignored_by: List<DriverId> = [] }
data ModelDriver { place: Place, weight: Int = 0 }

type Model {
  riders: Map<RiderId, ModelRider> = Map(),
  drivers: Map<DriverId, ModelDriver> = Map(),
  offers: List<ModelOffer> = [],
  declined: List<(RiderId, DriverId)> = [],
  requests: Int = 0,
}

// Places that are more than 20 blocks apart have no route.
fn driving_time(from: Place, to: Place) -> Seconds? {
  seconds = ((from.lon - to.lon).abs() * 10_000.0).round().to_int() else panic("it's finite")
  if seconds > 200 { none } else { Seconds(seconds) }
}

fn ModelOffer.is_open(self) -> Bool { @state is :live | :on_trip }

fn Model.is_rider_busy(self, rider: RiderId) -> Bool {
  @offers.any(offer => offer.is_open() and offer.pairing.rider == rider)
}

fn Model.is_driver_busy(self, driver: DriverId) -> Bool {
  @offers.any(offer => offer.is_open() and offer.pairing.driver == driver)
}

fn Model.may_pair(self, rider: RiderId, driver: DriverId) -> Bool {
  @riders.has(rider)
    and @drivers.has(driver)
    and not @is_rider_busy(rider)
    and not @is_driver_busy(driver)
    and not @declined.has((rider, driver))
    and not @riders[rider].ignored_by.has(driver)
}

// Returns the pickups that the event should confirm.
fn Model.apply(edit self, event: Event, now: Duration) -> List<Notice> {
  for edit offer in @offers {
    if offer.state is :live and now >= offer.made + 15s {
      offer.state = :unanswered
      @riders[offer.pairing.rider].ignored_by.push(offer.pairing.driver)
      @riders[offer.pairing.rider].weight += 15
      @drivers[offer.pairing.driver].weight = 0
    }
  }

  match event {
    :request(new) => {
      @requests += 1
      _ = @riders.get_or_insert(new.rider, ModelRider { place: new.at, number: @requests })
    }
    :position(new) =>
      @drivers.get_or_insert(new.driver, ModelDriver { place: new.at }).place = new.at
    :cancel(by) => {
      @riders.swap_remove(by.rider)
      for edit offer in @offers {
        if offer.is_open() and offer.pairing.rider == by.rider { offer.withdraw() }
      }
    }
    :offline(by) => {
      @drivers.swap_remove(by.driver)
      for edit offer in @offers {
        if offer.is_open() and offer.pairing.driver == by.driver {
          offer.withdraw()
          @riders[offer.pairing.rider].weight += 15
        }
      }
    }
    :dropoff(by) => for edit offer in @offers {
      if offer.state is :on_trip and offer.pairing.driver == by.driver {
        offer.state = :over
        @riders.swap_remove(offer.pairing.rider)
        @drivers[by.driver].weight = 0
      }
    }
    :accept(reply) => if edit @offers.get(reply.offer - 1) is some(offer) and offer.state is :live {
      offer.state = :on_trip
      return [:pickup(offer.pairing)]
    }
    :decline(reply) => @decline(reply.offer)
  }

  []
}

fn ModelOffer.withdraw(edit self) {
  @state = if @state is :live { :unanswered } else { :over }
}

fn Model.decline(edit self, id: Int) {
  named = @offers.get(id - 1) else return
  if named.state is :on_trip | :over { return }
  pair = (named.pairing.rider, named.pairing.driver)
  @declined.push(pair)
  for edit offer in @offers {
    if offer.state is :live and (offer.pairing.rider, offer.pairing.driver) == pair {
      offer.state = :over
      @riders[pair.0].weight += 15
      @drivers[pair.1].weight = 0
    }
  }

  @offers[id - 1].state = :over
}

// `opening` is the model as it was when the round began.
fn Model.check_round(edit self, opening: Model, notices: [Notice], now: Duration) {
  riders = @riders.keys().filter(id => {
    opening.riders.get(id)?.number == @riders[id].number and not opening.is_rider_busy(id)
  })

  drivers = opening.drivers.keys()
  var edges = List<Edge>()
  for r, rider in riders {
    for d, driver in drivers {
      if not opening.may_pair(rider, driver) or not @may_pair(rider, driver) { continue }
      seconds = driving_time(opening.drivers[driver].place, @riders[rider].place) else continue
      cost = seconds - @riders[rider].weight - @drivers[driver].weight
      edges.push(Edge { rider: r, driver: d, cost })
    }
  }

  var made = problems.Score { matches: 0, cost: 0 }
  for notice in notices {
    :offer(pairing) = notice else continue
    expect @may_pair(pairing.rider, pairing.driver) and pairing.offer == @offers.size + 1
    expect driving_time(opening.drivers[pairing.driver].place, @riders[pairing.rider].place)
      == pairing.pickup_seconds
    made.matches += 1
    made.cost += pairing.pickup_seconds
      - @riders[pairing.rider].weight
      - @drivers[pairing.driver].weight
    @offers.push(ModelOffer { pairing, made: now, state: :live })
  }

  expect made == best_score(edges)
  expect notices.last() is some(:round(report))
    and report.comparison.batch.weighted_cost == made.cost
    and report.comparison.first_come.matches <= made.matches

  for rider in riders {
    if not @is_rider_busy(rider) { @riders[rider].weight += 15 }
  }

  for d, driver in drivers {
    if edges.any(edge => edge.driver == d) and not @is_driver_busy(driver) {
      @drivers[driver].weight += 2
    }
  }
}

type Story { rng: random.Rng, market: Market, model: Model = Model {}, now: Duration = 0s }

fn Story.random_event(edit self) -> Event {
  rider = "r{@rng.below(4)}"
  driver = "d{@rng.below(4)}"
  recent_offer = @model.offers.size + 1 - @rng.below(5)
  match @rng.below(12) {
    0..=2 => request(rider, @rng.below(30))
    3..=5 => position(driver, @rng.below(30))
    6 => cancel(rider)
    7 => offline(driver)
    8 => dropoff(driver)
    9 | 10 => accept(recent_offer)
    else => decline(recent_offer)
  }
}

fn Story.play_events(edit self, count: Int) {
  for _ in 0..count {
    @now += 1s * @rng.below(3)
    event = @random_event()
    @market.apply(event, 1, @now)
    pickups = @market.take_notices().filter(notice => notice is :pickup(_))
    expect pickups == @model.apply(event, @now)
  }
}

fn Story.play_round(edit self) {
  opening = copy @model
  round = @market.open_round(policy.reach)
  @play_events(@rng.below(3))

  answers = round.questions.map(question => {
    Answer.times(question.from.map(car => driving_time(car, question.to)))
  })

  gathered = @market.gather(round, answers, policy, @now)
  @market.close_round(gathered.solve(), policy, @now)
  @model.check_round(opening, @market.take_notices(), @now)
}

test "every offer and pickup of a random story keeps the rules" (seed: u32) {
  var story = Story { rng: random.new(seed), market: Market.new() }
  for _ in 0..25 {
    story.play_events(story.rng.below(9))
    story.play_round()
  }
}
