// One play of a log. The worker's market makes and ends the offers, and three parts stand in for
// the world around it: the log's lines, the drivers who answer and drive, and the matching. This
// file gives each its turn, and passes the market's notices on to them.
part history_log, history_drivers, history_matching

import ./batches { Seconds }
import ./events { ByDriver, Dropoff, Event, Reply, Request }
import ./fates { Fate, Pickup }
import ./late_weights { LateWeights }
import ./log_clock { LogClock, TooLong }
import ./logs { EventLog, Logged, Ride }
import ./market { Market, OpenRound, Policy }
import ./nearby { Car, Nearby, Waiting }
import ./notices { Pairing }
import ./offers { Offer, OfferId }
import ./people { DriverId, Pair, RiderId }
import ./places { Point, meters_of_gap }
import ./questions { Answer }
import ./shortlists { Positive }

// `speed` is in meters a second. The times are whole milliseconds.
pub data Settings { policy: Policy, speed: Positive, reply_time: Duration }

// When and where a rider asked.
data Requested { at: Duration, point: Point }

type History {
  log: read EventLog,
  settings: Settings,
  clock: LogClock,
  next_entry: Size = 0,
  timers: Heap<Timer> = Heap(),
  market: Market,
  offer_count: Int = 0,
  nearby: Nearby,
  weights: LateWeights,
  // The drivers who have signed off with a rider aboard, and will go at the dropoff.
  leaving: Set<DriverId> = Set(),
  // These two are by rider number.
  requests: List<Requested> = [],
  fates: List<Fate>,
}
  claim every method { @fates.size == old @fates.size }
  // A car with a rider aboard keeps its trip, so the market can't offer it. Only a step can end
  // such a trip, and `take_step` says which. The other two take steps, or pass on any event.
  claim every method except [take_step, play_millisecond, tell_market] {
    every _, trip in (old @market).offers.open { @still_carries(old self, trip) }
  }

// If this trip's rider was aboard before, it's still under way.
spec fn History.still_carries(self, before: History, trip: Offer) -> Bool {
  if trip.is_accepted
      and before.log.rides.position(trip.pair.rider) is some(number)
      and before.fates.get(number) is some(:served(_)) {
    @market.offers.open.get(trip.id) == trip and @fates.get(number) is some(:served(_))
  }
}

// Returns what became of each request, in order. With no window, the nearest car is sent.
pub fn play(log: EventLog, settings: Settings, window: Duration?) -> List<Fate> uses nothing {
  claim if succeeds { result.size == log.rides.size }

  var history = History {
    log,
    settings,
    clock: LogClock.new(log.entries.first()?.ms else 0, window),
    market: Market.new(settings.policy.silence),
    nearby: Nearby.new(settings.policy.reach),
    weights: LateWeights.new(log.rides.size),
    fates: List.filled(log.rides.size, :unserved),
  }

  while history.next_time() is some(time) { history.play_millisecond(time) }
  history.fates
}

// Once only lapses are left, nobody else can be served, so a long silence doesn't prolong a
// history.
fn History.next_time(self) -> Duration? {
  next = try [@timers.peek()?.due, @next_entry_time(), @next_round()].filter_map(time => time).min()
  min(next, @market.next_lapse() else next)
}

fn History.play_millisecond(edit self, time: Duration) {
  @clock.advance_to(time)
  while @timers.peek() is some(timer) and timer.due <= @clock.now {
    (offer, step) = (timer.offer, timer.step)
    @timers.pop(is_sooner)
    @take_step(offer, step)
  }

  @market.lapse_drivers(@clock.now)
  @hear_notices()
  @obey_due_lines()
  @match_riders()
}

// Waits and weights are added up over riders and over offers, and the solver's prices reach several
// times such a sum.
fn History.check_size(self, amount: Int) {
  if amount > Int.max_value() / 16 / (@log.rides.size + @offer_count) { fail TooLong {} }
}

fn History.number_of(self, rider: RiderId) -> Size {
  @log.rides.position(rider) else panic("the market's riders are from the log")
}

// ## The market

// A refusal is ignored, so it needs no line number.
fn History.tell_market(edit self, event: Event) {
  @market.apply(event, 0, @clock.now)
  @hear_notices()
}

fn History.hear_notices(edit self) {
  for notice in @market.take_notices() {
    match notice {
      :offer(pairing) => {
        @offer_count += 1
        @schedule_reply(pairing)
        @update_rider(pairing.rider)
        @update_car(pairing.driver)
      }
      :offer_ended(ending) | :pickup_canceled(ending) => {
        @update_rider(ending.rider)
        @update_car(ending.driver)
        @update_pairing(Pair { rider: ending.rider, driver: ending.driver })
      }
      :lapsed(lapsed) => @update_car(lapsed.driver)
      :pickup(pairing) => @schedule(pairing.offer, :boarding, 1s * pairing.pickup_seconds)
      :refused(_) | :round(_) | :summary(_) => {}
    }
  }
}
