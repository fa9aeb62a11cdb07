// One play of a log, on the log's own clock. The worker's market makes and ends the offers, and
// this stands in for the drivers who would answer them and drive.
import ./batches { Seconds }
import ./events { ByDriver, Dropoff, Event, Reply, Request }
import ./fates { Fate, Pickup }
import ./late_weights { LateWeights }
import ./log_clock { LogClock, TooLong }
import ./logs { EventLog, Logged, Ride }
import ./market { Market, OpenRound, Policy }
import ./nearby { Car, Nearby, Waiting }
import ./notices { Pairing }
import ./offers { Offer, OfferId }
import ./people { DriverId, Pair, RiderId }
import ./places { Point, meters_of_gap }
import ./questions { Answer }
import ./shortlists { Positive }

// `speed` is in meters a second. The times are whole milliseconds.
pub data Settings { policy: Policy, speed: Positive, reply_time: Duration }

// What happens next to an offer or its trip, unless that has ended by then.
type Step = accept | decline(Pair) | expiry | boarding | dropoff

data Timer { due: Duration, offer: OfferId, step: Step }

data Requested { at: Duration, point: Point }

type History {
  log: read EventLog,
  settings: Settings,
  clock: LogClock,
  next_entry: Size = 0,
  timers: Heap<Timer> = Heap(),
  market: Market,
  offer_count: Int = 0,
  nearby: Nearby,
  weights: LateWeights,
  // The drivers who have signed off with a rider aboard, and will go at the dropoff.
  leaving: Set<DriverId> = Set(),
  // These two are by rider number.
  requests: List<Requested> = [],
  fates: List<Fate>,
}
  claim every method { @fates.size == old @fates.size }
  // A car with a rider aboard keeps its trip, so the market can't offer it. Only a step can end
  // such a trip, and `take_step` says which. The other two take steps, or pass on any event.
  claim every method except [take_step, play_millisecond, tell_market] {
    every _, trip in (old @market).offers.open { @still_carries(old self, trip) }
  }

// If this trip's rider was aboard before, it's still under way.
spec fn History.still_carries(self, before: History, trip: Offer) -> Bool {
  if trip.is_accepted
      and before.log.rides.position(trip.pair.rider) is some(number)
      and before.fates.get(number) is some(:served(_)) {
    @market.offers.open.get(trip.id) == trip and @fates.get(number) is some(:served(_))
  }
}

// Returns what became of each request, in order. With no window, the nearest car is sent.
pub fn play(log: EventLog, settings: Settings, window: Duration?) -> List<Fate> uses nothing {
  claim if succeeds { result.size == log.rides.size }

  var history = History {
    log,
    settings,
    clock: LogClock.new(log.entries.first()?.ms else 0, window),
    market: Market.new(settings.policy.silence),
    nearby: Nearby.new(settings.policy.reach),
    weights: LateWeights.new(log.rides.size),
    fates: List.filled(log.rides.size, :unserved),
  }

  while history.next_time() is some(time) { history.play_millisecond(time) }
  history.fates
}

// Once only lapses are left, nobody else can be served, so a long silence doesn't prolong a
// history.
fn History.next_time(self) -> Duration? {
  next = try [@timers.peek()?.due, @next_entry_time(), @next_round()].filter_map(time => time).min()
  min(next, @market.next_lapse() else next)
}

fn History.next_round(self) -> Duration? {
  if @can_match() { @clock.next_round() } else { none }
}

// If every accept would be late, there's no need to offer each rider every car to see that.
fn History.can_match(self) -> Bool {
  @settings.reply_time < @settings.policy.offer_time and @nearby.may_have_pair()
}

fn History.next_entry_time(self) -> Duration? {
  @clock.time_of((try @log.entries.get(@next_entry)).ms)
}

fn History.play_millisecond(edit self, time: Duration) {
  @clock.advance_to(time)
  while @timers.peek() is some(timer) and timer.due <= @clock.now {
    (offer, step) = (timer.offer, timer.step)
    @timers.pop(is_sooner)
    @take_step(offer, step)
  }

  @market.lapse_drivers(@clock.now)
  @hear_notices()
  while @next_entry_time() == @clock.now {
    @obey(@log.entries[@next_entry].event.value)
    @next_entry += 1
  }

  if not @can_match() { return }
  if @clock.window is none { @send_nearest_cars() } else if @clock.is_round_due() { @play_round() }
}

fn is_sooner(a: Timer, b: Timer) -> Bool { (a.due, a.offer) < (b.due, b.offer) }

fn History.schedule(edit self, offer: OfferId, take step: Step, after: Duration) {
  @timers.push(Timer { due: @clock.now + after, offer, step }, is_sooner)
}

// Waits and weights are added up over riders and over offers, and the solver's prices reach several
// times such a sum.
fn History.check_size(self, amount: Int) {
  if amount > Int.max_value() / 16 / (@log.rides.size + @offer_count) { fail TooLong {} }
}

// ## Riders and drivers

fn History.obey(edit self, event: Logged) {
  match event {
    :request(ride) => {
      @requests.push(Requested { at: @clock.now, point: ride.at.point() })
      @tell_market(:request(Request { rider: ride.rider, at: ride.at }))
      @update_rider(ride.rider)
    }
    :cancel(by) => if @market.riders.has(by.rider) and not @has_boarded(by.rider) {
      @fates[@number_of(by.rider)] = :canceled
      @tell_market(:cancel(by))
      @update_rider(by.rider)
    }
    :position(position) => if @market.drivers.has(position.driver) {
      @market.hear_from(position.driver, @clock.now)
      @leaving.swap_remove(position.driver)
    } else {
      @tell_market(:position(position))
      @update_car(position.driver)
    }
    :offline(by) => if @has_rider_aboard(by.driver) {
      @leaving.add(by.driver)
    } else {
      @tell_market(:offline(by))
      @update_car(by.driver)
    }
  }
}

fn History.take_step(edit self, offer: OfferId, step: Step) {
  claim every id, trip in (old @market).offers.open {
    (id == offer and step is :dropoff) or @still_carries(old self, trip)
  }

  match step {
    :accept => @tell_market(:accept(Reply { offer }))
    :decline(pair) => {
      // If the offer has ended, this brings no notice, though it still bars the pairing.
      @tell_market(:decline(Reply { offer }))
      @update_pairing(pair)
    }
    :expiry => {
      @market.expire_offers(@clock.now)
      @hear_notices()
    }
    :boarding => {
      trip = @market.offers.open.get(offer) else return
      number = @number_of(trip.pair.rider)
      wait_ms = (@clock.now - @requests[number].at).ms()
      @check_size(wait_ms)
      @fates[number] = :served(Pickup { wait_ms, seconds: trip.pickup_seconds })
      ride = @log.rides.value_at(number)
      @schedule(offer, :dropoff, 1s * @settings.drive(ride.at.point(), ride.to.point()))
    }
    :dropoff => {
      Pair { rider, driver } = copy (@market.offers.open.get(offer) else return).pair
      @market.move_car(driver, @log.rides[rider].to)
      @tell_market(:dropoff(Dropoff { driver, offer }))
      if @leaving.swap_remove(driver) { @tell_market(:offline(ByDriver { driver })) }
      @update_car(driver)
    }
  }
}

fn Settings.drive(self, from: Point, to: Point) -> Seconds {
  seconds = (meters_of_gap(from.gap(to)) / F64(@speed)).round()
  Seconds(seconds.to_int() else panic("a distance is finite"))
}

fn History.number_of(self, rider: RiderId) -> Size {
  @log.rides.position(rider) else panic("the market's riders are from the log")
}

fn History.has_boarded(self, rider: RiderId) -> Bool { @fates[@number_of(rider)] is :served(_) }

fn History.has_rider_aboard(self, driver: DriverId) -> Bool {
  @market.offers.of_driver(driver) is some(trip) and @has_boarded(trip.pair.rider)
}

// ## The market

// A refusal is ignored, so it needs no line number.
fn History.tell_market(edit self, event: Event) {
  @market.apply(event, 0, @clock.now)
  @hear_notices()
}

fn History.hear_notices(edit self) {
  for notice in @market.take_notices() {
    match notice {
      :offer(pairing) => {
        @offer_count += 1
        @schedule_reply(pairing)
        @update_rider(pairing.rider)
        @update_car(pairing.driver)
      }
      :offer_ended(ending) | :pickup_canceled(ending) => {
        @update_rider(ending.rider)
        @update_car(ending.driver)
        @update_pairing(Pair { rider: ending.rider, driver: ending.driver })
      }
      :lapsed(lapsed) => @update_car(lapsed.driver)
      :pickup(pairing) => @schedule(pairing.offer, :boarding, 1s * pairing.pickup_seconds)
      :refused(_) | :round(_) | :summary(_) => {}
    }
  }
}

fn History.schedule_reply(edit self, pairing: Pairing) {
  ride = @log.rides[pairing.rider]
  if ride.declined_by.has(pairing.driver) {
    pair = Pair { rider: pairing.rider, driver: pairing.driver }
    @schedule(pairing.offer, :decline(pair), @settings.reply_time)
  } else if ride.ignored_by.has(pairing.driver) {
    @schedule(pairing.offer, :expiry, @settings.policy.offer_time)
  } else {
    @schedule(pairing.offer, :accept, @settings.reply_time)
  }
}

// These three make `nearby` agree with the market, about someone who has just come, gone, been
// taken or been freed, or a pairing that has just fallen through.
fn History.update_rider(edit self, rider: RiderId) {
  number = @number_of(rider)
  @nearby.remove_rider(number)
  if @market.riders.get(rider) is some(known) and @market.offers.of_rider(rider) is none {
    @weights.begin_waiting(number, known.times_carried, @clock.rounds_before_now())
    @nearby.add_rider(Waiting { number, point: @requests[number].point })
  }
}

fn History.update_car(edit self, driver: DriverId) {
  @nearby.remove_car(driver)
  if @market.drivers.get(driver) is some(known) and @market.offers.of_driver(driver) is none {
    @nearby.add_car(Car { driver, ticket: Size(known.ticket), point: known.place.point() })
  }
}

fn History.update_pairing(edit self, pair: Pair) {
  if @market.is_barred(pair) { @nearby.bar(@number_of(pair.rider), pair.driver) }
}

// ## Matching

fn History.send_nearest_cars(edit self) {
  matches = @nearby.match_nearest_cars()
  for (number, driver) in matches {
    invariant @fates == old @fates
    invariant every id, trip in (old @market).offers.open { @market.offers.open.get(id) == trip }

    ride = @log.rides.value_at(number)
    seconds = @settings.drive(@market.drivers[driver].place.point(), ride.at.point())
    @market.offer_at_once(Pair { rider: ride.rider, driver }, seconds, @settings.policy, @clock.now)
    @hear_notices()
  }
}

fn History.play_round(edit self) {
  rounds = @clock.rounds_before_now()
  contenders = @nearby.contenders(
    (rider, car) => @settings.drive(car, @requests[rider].point)
      - @weights.times_carried(rider, rounds) * @settings.policy.rider_weight
  )
  riders = contenders.riders.map(number => copy @log.rides.key_at(number))
  for at, number in contenders.riders {
    times_carried = @weights.times_carried(number, rounds)
    @check_size(times_carried * @settings.policy.rider_weight)
    @check_size((@clock.now - @requests[number].at).ms())
    @market.carry_until(riders[at], times_carried)
  }

  round = @market.open_round_among(riders, contenders.drivers, @settings.policy.reach)
  answers = round.questions.map(question => {
    to = question.to.point()
    Answer.times(question.from.map(from => @settings.drive(from.point(), to)))
  })

  close_round(edit @market, round, answers, @settings.policy, @clock.now)
  @hear_notices()
  @nearby.settle()
}

fn close_round(
  edit market: Market,
  round: OpenRound,
  answers: [Answer],
  policy: Policy,
  now: Duration,
) {
  // A round is only closed with the best plan for these answers, as the worker's is.
  claim before Market.close_round(_, solved, used, _) {
    used == policy and (old market).is_best_plan(round, answers, policy, solved.plan())
  }

  solved = market.gather(round, answers, policy, now).solve()
  if not market.silent_drivers(solved, now).is_empty() { panic("lapses come before a round") }
  market.close_round(solved, policy, now)
}
