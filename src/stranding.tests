// Nobody waits for good beside an idle car that could come. These stories know nothing of how cars
// are chosen or how riders queue for calls: they only look at who is left at the end.
import random
import ./batches { Seconds }
import ./events { Event }
import ./market { Market, Policy }
import ./people { DriverId, Pair, RiderId }
import ./questions { Answer, Question }
import ./shortlists { Reach }
import ./stories { accept, decline, default_policy, offline, position, request }

const most_riders = 5
const most_cars = 10

// Everyone is in reach of everyone. Rider n is at block n. Car n is at any block that ends in n.
type Town {
  rng: random.Rng,
  policy: Policy,
  calls_in_a_round: Int,
  cars: Int,
  market: Market = Market.new(),
  // The pairings that have a route, and haven't been declined.
  routes: List<Pair> = [],
  picked_up: List<Pair> = [],
}

fn pair_of(rider: Int, car: Int) -> Pair {
  Pair { rider: RiderId("r{rider}"), driver: DriverId("d{car}") }
}

fn block_of(lon: F64) -> Int { (lon * 1000.0).round().to_int() else panic("it's finite") }

// Some riders can't be reached at all.
fn Town.draw_routes(edit self, riders: Int) {
  for rider in 0..riders {
    chance = [0.0, 0.1, 0.4][@rng.below(3)]
    for car in 0..@cars {
      if @rng.chance(chance) { @routes.push(pair_of(rider, car)) }
    }
  }
}

fn Town.move_cars(edit self) {
  for car in 0..@cars {
    is_idle = @picked_up.all(pair => pair.driver != DriverId("d{car}"))
    if is_idle and @rng.chance(0.1) { @market.apply(offline("d{car}"), 1, 0s) }
    @market.apply(position("d{car}", most_cars * @rng.below(4) + car), 1, 0s)
  }
}

fn Town.answer(self, question: Question) -> Answer {
  :times(question.from.map(car => {
    pair = pair_of(block_of(question.to.lon), block_of(car.lon) % most_cars)
    if @routes.has(pair) { Seconds(block_of(car.lon)) } else { none }
  }))
}

// `trouble` is the chance that a call fails. Nobody is ever dropped off.
fn Town.play_round(edit self, trouble: F64) {
  round = @market.open_round(@policy.reach)
  var answers = List<Answer>()
  for at, question in round.questions {
    answers.push(
      if at >= @calls_in_a_round {
        :not_asked
      } else if @rng.chance(trouble) {
        :failed("down")
      } else {
        @answer(question)
      }
    )
  }

  gathered = @market.gather(round, answers, @policy, 0s)
  @market.close_round(gathered.solve(), @policy, 0s)
  for notice in @market.take_notices() {
    :offer(offer) = notice else continue
    pair = Pair { rider: offer.rider, driver: offer.driver }
    if @rng.chance(0.3) {
      @market.apply(decline(offer.offer), 1, 0s)
      @routes.retain(route => route != pair)
    } else {
      @market.apply(accept(offer.offer), 1, 0s)
      @picked_up.push(pair)
    }
  }
}

test "nobody is left beside an idle car with a route, however few cars and calls a round has" (
  seed: u32,
) {
  var rng = random.new(seed)
  reach = Reach { candidates: rng.between(1, 3), radius_meters: 5000 }
  riders = rng.between(1, most_riders)
  var town = Town {
    rng: random.new(~seed),
    policy: Policy { ..default_policy, reach },
    calls_in_a_round: rng.between(1, 3),
    cars: rng.between(1, most_cars),
  }

  for rider in 0..riders { town.market.apply(request("r{rider}", rider), 1, 0s) }

  // At first no car has a route, and calls fail. Routes then open, and the service recovers.
  for _ in 0..rng.below(12) {
    town.move_cars()
    town.play_round(0.3)
  }

  town.draw_routes(riders)
  do_cars_move = rng.chance(0.5)
  town.move_cars()

  // That's enough for every rider to ask about every car twice, one call at a time.
  for _ in 0..2 * riders * town.cars {
    if do_cars_move { town.move_cars() }
    town.play_round(0.0)
  }

  for route in town.routes {
    expect town.picked_up.any(trip => trip.rider == route.rider or trip.driver == route.driver)
  }
}

// ## Drivers who let riders down

// The flaky cars are nearest, never carry anyone, and are always back for the next round. Each
// rider could have one of the steady cars, which stand farther off.
test "however drivers let offers fall, a request gets each car at most twice, and then a ride" (
  seed: u32,
) {
  var rng = random.new(seed), now = 0s
  policy = Policy {
    reach: Reach { candidates: rng.between(1, 3), radius_meters: 5000 },
    offer_time: 15s,
    rider_weight: rng.below(20),
    driver_weight: rng.below(2),
    silence: 10s,
  }

  (riders, flaky) = (rng.between(1, 3), rng.between(1, 4))
  var market = Market.new(policy.silence), offered = List<Pair>(), picked_up = 0
  for rider in 0..riders { market.apply(request("r{rider}", rider), 1, now) }
  for _ in 0..riders * (2 * flaky + 1) {
    for car in 0..flaky { market.apply(position("flaky{car}", rng.below(5)), 1, now) }
    for car in 0..riders { market.apply(position("steady{car}", 40), 1, now) }
    round = market.open_round(policy.reach)
    answers = round.questions.map(
      question => Answer.times(question.from.map(car => Seconds(10 * block_of(car.lon))))
    )
    market.close_round(market.gather(round, answers, policy, now).solve(), policy, now)

    for notice in market.take_notices() {
      :offer(offer) = notice else continue
      pair = Pair { rider: offer.rider, driver: offer.driver }
      offered.push(pair)
      expect offered.count(earlier => earlier == pair) <= 2

      driver = "{offer.driver}"
      if driver.starts_with("steady") {
        market.apply(accept(offer.offer), 1, now)
        picked_up += 1
        continue
      }

      // A position at 9 s keeps the driver until the offer has expired. With none, they lapse.
      ways: List<List<Event>> = [
        [offline(driver)],
        [accept(offer.offer), offline(driver)],
        [decline(offer.offer)],
        [position(driver, 0)],
        [],
      ]
      for event in ways[rng.below(ways.size)] { market.apply(event, 1, now + 9s) }
    }

    now += 20s
    market.lapse_drivers(now)
  }

  expect picked_up == riders
}
