// The riders, the drivers and their offers, and what each event does to them. Nothing here uses a
// port: the time is passed in, measured from the start of the run, and notices are queued.
part drivers, rounds, round_rules, spoiled_plans, replay_only

import ./assignment { Assignment }
import ./batches { Batch, BatchRider, PickupTime, Seconds }
import ./events { Dropoff, Event, Position }
import ./notices { Calls, EndReason, Lapsed, Notice, Refusal, Refused, RoundReport, Summary }
import ./offers { Offer, OfferId, Offers }
import ./people { DriverId, Pair, RiderId }
import ./places { Place }
import ./questions { Answer, Question, first_failure }
import ./shortlists { Reach, shortlists }
import ./silences { Silences }

// A place in a queue. Later tickets are higher.
pub type Ticket = Int

// One request, from when it's made until its dropoff or cancellation. Whether the rider is waiting
// isn't stored here, since the book of offers says so.
pub type Rider {
  place: Place,
  ticket: Ticket,
  // The rider's place in the queue for the routing service.
  routing_turn: Ticket,
  // The calls that were made for this request, and gave nothing usable.
  wasted_calls: Int = 0,
  // When the rider last began to wait for a round.
  held_since: Duration,
  pub readonly times_carried: Int = 0,
  // The drivers whose sign-off or lapse has ended an offer or a pickup of this request.
  left_by: Set<DriverId> = Set(),
  // Those who have done that twice, or have ignored an offer.
  barred: Set<DriverId> = Set(),
  // The cars whose latest answer was that they have no route here, and the round that heard it.
  null_rounds: Map<DriverId, Int> = Map(),
}
  // One passing error costs nobody their place.
  claim @routing_turn == @ticket or @wasted_calls >= 2

// `ticket` is from when they last signed on. The map of drivers doesn't keep that order.
pub type Driver { pub readonly place: Place, pub readonly ticket: Ticket, times_carried: Int = 0 }

pub type Market {
  pub readonly riders: Map<RiderId, Rider> = Map(),
  pub readonly drivers: Map<DriverId, Driver> = Map(),
  pub readonly offers: Offers = Offers.new(),
  pub readonly silences: Silences,
  outbox: List<Notice> = [],
  last_ticket: Ticket = 0,
  summary: Summary = Summary {},
}
  // Every offer and trip is between a rider who still wants it and a driver who is signed on.
  claim every _, offer in @offers.open {
    @riders.has(offer.pair.rider) and @drivers.has(offer.pair.driver)
  }
  // Only these methods can end a request, and `apply` says when. No other loses a rider or lowers
  // their weight.
  claim every method except [apply, cancel, drop_off] {
    every rider, _ in old @riders { @keeps(old self, rider) }
  }
  // A request is offered a car at most twice, since each offer uses up one of two that are never
  // given back. `stop` ends the run, and the other two are halfway through ending an offer.
  claim every method except [stop, withdraw, turned_down] { @gives_back_no_offer(old self) }
  // The book is never replaced, so what it remembers lasts for the whole run.
  claim every method { @offers.follows(old @offers) }
  // Only a decline bars a pairing for good.
  claim every method except [apply, decline] { identical(@offers.declined, old @offers.declined) }
  // Only an accept confirms a pickup.
  claim every method except [apply, accept, take_notices] {
    pickups_in(@outbox) == pickups_in(old @outbox)
  }
  // Only these methods can break a silence or end one, and each says when.
  claim every method except [apply, hear_from, lapse_drivers] {
    identical(@silences, old @silences)
  }
  claim every method { @silences.limit == old @silences.limit }

// The rider has the same request as before, and at least the same weight.
spec fn Market.keeps(self, before: Market, id: RiderId) -> Bool {
  before.riders.get(id) is some(was)
    and @riders.get(id) is some(rider)
    and rider.ticket == was.ticket
    and rider.times_carried >= was.times_carried
}

// How many more times the rider's present request may be offered this car.
spec fn Market.offers_left(self, pair: Pair) -> Int {
  claim 0 <= result <= 2

  rider = @riders.get(pair.rider) else return 0
  if @offers.declined.has(pair) or rider.barred.has(pair.driver) { return 0 }
  2 - Int(rider.left_by.has(pair.driver)) - Int(@offers.of_rider(pair.rider)?.pair == pair)
}

spec fn Market.gives_back_no_offer(self, before: Market) -> Bool {
  every pair: Pair {
    if before.riders.has(pair.rider) { @offers_left(pair) <= before.offers_left(pair) }
  }
}

// It's the rider's own cancel, or the dropoff of their trip.
spec fn Market.ends_request(self, event: Event, rider: RiderId) -> Bool {
  match event {
    :cancel(by) => by.rider == rider
    :dropoff(by) => any _, trip in @offers.open {
      trip.is_accepted and trip.pair.rider == rider and is_dropoff_of(by, trip)
    }
    else => false
  }
}

// It's a cancel by this trip's rider, a sign-off by its driver, or its dropoff.
spec fn ends_trip(event: Event, trip: Offer) -> Bool {
  match event {
    :cancel(by) => by.rider == trip.pair.rider
    :offline(by) => by.driver == trip.pair.driver
    :dropoff(by) => is_dropoff_of(by, trip)
    else => false
  }
}

spec fn is_dropoff_of(dropoff: Dropoff, trip: Offer) -> Bool {
  dropoff.driver == trip.pair.driver and (dropoff.offer is none or dropoff.offer == trip.id)
}

spec fn Market.is_on_trip(self, driver: DriverId) -> Bool {
  any _, offer in @offers.open { offer.is_accepted and offer.pair.driver == driver }
}

// Nobody but this driver has come or gone.
spec fn Market.has_other_drivers_of(self, before: Market, driver: DriverId) -> Bool {
  every other: DriverId {
    other == driver or @drivers.has(other) == before.drivers.has(other)
  }
}

// Live offers may have ended, but no trip has, and nothing else in the book is new.
spec fn Market.has_only_ended_offers(self, before: Market) -> Bool {
  (every id, offer in @offers.open { before.offers.open.get(id) == offer })
    and every id, trip in before.offers.open {
      if trip.is_accepted { @offers.open.get(id) == trip }
    }
}

// The live offer that this event accepts in time.
spec fn Market.accepted_by(self, event: Event, now: Duration) -> Offer? {
  :accept(reply) = event else return none
  offer = try @offers.open.get(reply.offer)
  if not offer.is_accepted and now < offer.deadline { offer } else { none }
}

spec fn pickups_in(outbox: [Notice]) -> [Notice] { outbox.filter(notice => notice is :pickup(_)) }

pub fn Market.new(silence: Duration? = none) -> Market {
  Market { silences: Silences.new(silence) }
}

pub fn Market.take_notices(edit self) -> List<Notice> { replace(edit @outbox, []) }

// `line` is the event's line number, by which a refusal names it. The caller first has drivers
// lapse, since a replay's replies come before the lapses of their millisecond.
pub fn Market.apply(edit self, event: Event, line: Int, now: Duration) {
  // Nobody is forgotten.
  claim every rider, _ in old @riders {
    (old self).ends_request(event, rider) or @keeps(old self, rider)
  }

  // Nobody is freed for another offer in the middle of a trip.
  claim every id, trip in (old @offers).open {
    if trip.is_accepted and not ends_trip(event, trip) { @offers.open.get(id) == trip }
  }

  // A pickup is confirmed exactly when a live offer is accepted in time.
  claim if (old self).accepted_by(event, now) is some(offer) {
    pickups_in(@outbox) == pickups_in(old @outbox) + [:pickup(notices.pairing(offer))]
      and @offers.open.get(offer.id)?.is_accepted == true
  } else {
    pickups_in(@outbox) == pickups_in(old @outbox)
  }

  // A driver's decline of a live offer bars the pairing, even if it comes too late.
  claim if event is :decline(reply)
      and (old @offers).open.get(reply.offer) is some(offer)
      and not offer.is_accepted {
    @offers.declined.has(offer.pair)
  }

  // So does their decline of one that has expired or been withdrawn.
  claim if event is :decline(reply) and (old @offers).unanswered.get(reply.offer) is some(pair) {
    @offers.declined.has(pair)
  }

  // No other event bars one.
  claim event is :decline(_) or identical(@offers.declined, old @offers.declined)

  // A position breaks its driver's silence, and no other event breaks any.
  claim if event is :position(position) {
    @silences.has_heard(old @silences, position.driver, now)
  } else {
    identical(@silences, old @silences)
  }

  // A driver who reports in time stays until they sign off.
  claim every driver, _ in old @drivers {
    @drivers.has(driver)
      or (old @silences).is_silent(driver, now)
      or (event is :offline(by) and by.driver == driver)
  }

  @expire_offers(now)
  match event {
    :request(request) => @request(request.rider, request.at, now)
    :cancel(by) => @cancel(by.rider, now)
    :position(Position { driver, at }) => {
      @hear_from(driver, now)
      if @drivers.has(driver) { @move_car(driver, at) } else { @sign_on(driver, at) }
    }
    :dropoff(by) => @drop_off(by.driver, by.offer, now)
    :offline(by) => @sign_off(by.driver, now)
    :accept(reply) => @accept(reply.offer, now)
    :decline(reply) => @decline(reply.offer, now)
  } catch reason {
    @outbox.push(:refused(Refused { line, reason }))
  }
}

// No offer expires before this.
pub fn Market.next_deadline(self) -> Duration? { @offers.next_deadline() }

pub fn Market.expire_offers(edit self, now: Duration) {
  claim every id, offer in (old @offers).open {
    @offers.open.get(id) == if offer.is_due(now) { none } else { offer }
  }

  claim every id, offer in @offers.open { (old @offers).open.get(id) == offer }
  claim every id, offer in (old @offers).open {
    if offer.is_due(now) { @offers.unanswered.get(id) == offer.pair }
  }

  claim every driver: DriverId { @drivers.has(driver) == (old @drivers).has(driver) }

  expired = @offers.expire(now)
  spec book = @offers
  for done, offer in expired {
    invariant identical(@offers, book)
    invariant every id, was in old @riders {
      @riders.get(id) is some(rider)
        and identical(rider.left_by, was.left_by)
        and every driver in was.barred { rider.barred.has(driver) }
    }

    invariant every each in expired[..done] {
      @riders.get(each.pair.rider)?.barred.has(each.pair.driver) == true
    }

    @riders[offer.pair.rider].barred.add(offer.pair.driver)
    @turned_down(offer, :expired, now)
  }
}

// Withdraws the live offers, since nobody will hear their replies, and sums up the run.
pub fn Market.stop(edit self) {
  for offer in @offers.open.values().sorted_by(offer => offer.id) {
    if not offer.is_accepted { @withdraw(offer, :stopped) }
  }

  @summary.waiting = @riders.count((id, _) => @is_waiting(id))
  @outbox.push(:summary(@summary))
}

fn Market.request(edit self, rider: RiderId, place: Place, now: Duration) {
  if @riders.has(rider) { fail Refusal.already_requested }
  ticket = @next_ticket()
  @riders[rider] = Rider { place, ticket, routing_turn: ticket, held_since: now }
}

fn Market.next_ticket(edit self) -> Ticket {
  @last_ticket += 1
  @last_ticket
}

fn Market.cancel(edit self, rider: RiderId, now: Duration) {
  claim every driver, _ in old @drivers { @drivers.has(driver) or @silences.has_run_out(driver) }

  if not @riders.has(rider) { fail Refusal.unknown_rider }
  if @offers.of_rider(rider) is some(offer) {
    @withdraw(offer, :rider_canceled)
    if @must_lapse(offer.pair.driver) { @lapse(offer.pair.driver, now) }
  }

  @riders.swap_remove(rider)
}

fn Market.drop_off(edit self, driver: DriverId, offer: OfferId?, now: Duration) {
  claim every id, _ in old @drivers { @drivers.has(id) or @silences.has_run_out(id) }

  some(trip) = @offers.of_driver(driver) else fail Refusal.not_on_trip
  if not trip.is_accepted or (offer is some(id) and id != trip.id) { fail Refusal.not_on_trip }
  @offers.close(trip.id)
  @riders.swap_remove(trip.pair.rider)
  @drivers[driver].times_carried = 0
  if @must_lapse(driver) { @lapse(driver, now) }
}

fn Market.accept(edit self, id: OfferId, now: Duration) {
  trip = @offers.accept(id, now) else fail Refusal.offer_not_live
  @summary.pickups += 1
  @outbox.push(:pickup(notices.pairing(trip)))
}

// A late decline isn't refused, since it still bars the pairing.
fn Market.decline(edit self, id: OfferId, now: Duration) {
  claim every key, trip in (old @offers).open {
    if trip.is_accepted { @offers.open.get(key) == trip }
  }

  if not @offers.can_decline(id) { fail Refusal.offer_not_live }
  if @offers.decline(id) is some(offer) { @turned_down(offer, :declined, now) }
}

fn Market.withdraw(edit self, offer: Offer, reason: EndReason) {
  @offers.close(offer.id)
  @outbox.push(notices.ended(offer, reason))
}

// The driver has had their turn, and the rider hasn't.
fn Market.turned_down(edit self, offer: Offer, reason: EndReason, now: Duration) {
  @drivers[offer.pair.driver].times_carried = 0
  @riders[offer.pair.rider].carry_forward(now)
  @outbox.push(notices.ended(offer, reason))
}

fn Rider.carry_forward(edit self, now: Duration) {
  @times_carried += 1
  @held_since = now
}

pub fn Market.may_pair(self, pair: Pair) -> Bool {
  claim if @drivers.has(pair.driver) { result == @can_pair(pair) }

  @offers.allows(pair) and not @riders[pair.rider].barred.has(pair.driver)
}

fn Market.make_offer(edit self, pair: Pair, pickup_seconds: Int, deadline: Duration) {
  proved require @can_pair(pair)
  claim @offers_left(pair) == (old self).offers_left(pair) - 1

  offer = @offers.make(pair, pickup_seconds, deadline)
  @outbox.push(:offer(notices.pairing(offer)))
}
