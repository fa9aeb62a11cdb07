// The riders, the drivers and their offers, and what each event does to them. Nothing here uses a
// port: the time is passed in, measured from the start of the run, and notices are queued.
part rounds

import ./assignment { Assignment }
import ./batches { Batch, BatchRider, PickupTime, Seconds }
import ./events { Event }
import ./notices { Calls, EndReason, Notice, Refusal, Refused, RoundReport, Summary }
import ./offers { Offer, OfferId, Offers }
import ./people { DriverId, Pair, RiderId }
import ./places { Place }
import ./questions { Answer, Question }
import ./shortlists { Reach, shortlists }

// A place in a queue. Later tickets are higher.
type Ticket = Int

// One request, from when it's made until its dropoff or cancellation. Whether the rider is waiting
// isn't stored here, since the book of offers says so.
type Rider {
  place: Place,
  ticket: Ticket,
  // The rider's place in the queue for the routing service.
  routing_turn: Ticket,
  // When the rider last began to wait for a round.
  held_since: Duration,
  times_carried: Int = 0,
  ignored_by: Set<DriverId> = Set(),
}

type Driver { place: Place, times_carried: Int = 0 }

pub type Market {
  riders: Map<RiderId, Rider> = Map(),
  drivers: Map<DriverId, Driver> = Map(),
  offers: Offers = Offers.new(),
  outbox: List<Notice> = [],
  last_ticket: Ticket = 0,
  summary: Summary = Summary {},
}

pub fn Market.new() -> Market { Market {} }

pub fn Market.take_notices(edit self) -> List<Notice> { replace(edit @outbox, []) }

// `line` is the event's line number, by which a refusal names it.
pub fn Market.apply(edit self, event: Event, line: Int, now: Duration) {
  @expire_offers(now)
  match event {
    :request(request) => @request(request.rider, request.at, now)
    :cancel(by) => @cancel(by.rider)
    :position(position) => @move_driver(position.driver, position.at)
    :dropoff(by) => @drop_off(by.driver)
    :offline(by) => @sign_off(by.driver, now)
    :accept(reply) => @accept(reply.offer, now)
    :decline(reply) => @decline(reply.offer, now)
  } catch reason {
    @outbox.push(:refused(Refused { line, reason }))
  }
}

// No offer expires before this.
pub fn Market.next_deadline(self) -> Duration? { @offers.next_deadline() }

pub fn Market.expire_offers(edit self, now: Duration) {
  for offer in @offers.expire(now) {
    @riders[offer.pair.rider].ignored_by.add(offer.pair.driver)
    @turned_down(offer, :expired, now)
  }
}

// Withdraws the live offers, since nobody will hear their replies, and sums up the run.
pub fn Market.stop(edit self) {
  for offer in @offers.open.values().sorted_by(offer => offer.id) {
    if not offer.is_accepted { @withdraw(offer, :stopped) }
  }

  @summary.waiting = @riders.count((id, _) => @is_waiting(id))
  @outbox.push(:summary(@summary))
}

fn Market.request(edit self, rider: RiderId, place: Place, now: Duration) {
  if @riders.has(rider) { fail Refusal.already_requested }
  ticket = @next_ticket()
  @riders[rider] = Rider { place, ticket, routing_turn: ticket, held_since: now }
}

fn Market.next_ticket(edit self) -> Ticket {
  @last_ticket += 1
  @last_ticket
}

fn Market.cancel(edit self, rider: RiderId) {
  if @riders.swap_remove(rider) is none { fail Refusal.unknown_rider }
  if @offers.of_rider(rider) is some(offer) { @withdraw(offer, :rider_canceled) }
}

// A position doesn't end a trip, since a car keeps reporting while it carries someone.
fn Market.move_driver(edit self, driver: DriverId, place: Place) {
  @drivers.get_or_insert(driver, Driver { place }).place = place
}

fn Market.drop_off(edit self, driver: DriverId) {
  some(trip) = @offers.of_driver(driver) else fail Refusal.not_on_trip
  if not trip.is_accepted { fail Refusal.not_on_trip }
  @offers.close(trip.id)
  @riders.swap_remove(trip.pair.rider)
  @drivers[driver].times_carried = 0
}

fn Market.sign_off(edit self, driver: DriverId, now: Duration) {
  if @drivers.swap_remove(driver) is none { fail Refusal.unknown_driver }
  if @offers.of_driver(driver) is some(offer) {
    @withdraw(offer, :driver_offline)
    @riders[offer.pair.rider].carry_forward(now)
  }
}

fn Market.accept(edit self, id: OfferId, now: Duration) {
  trip = @offers.accept(id, now) else fail Refusal.offer_not_live
  @summary.pickups += 1
  @outbox.push(:pickup(notices.pairing(trip)))
}

// A late decline isn't refused, since it still bars the pairing.
fn Market.decline(edit self, id: OfferId, now: Duration) {
  if not @offers.can_decline(id) { fail Refusal.offer_not_live }
  if @offers.decline(id) is some(offer) { @turned_down(offer, :declined, now) }
}

fn Market.withdraw(edit self, offer: Offer, reason: EndReason) {
  @offers.close(offer.id)
  @outbox.push(notices.ended(offer, reason))
}

// The driver has had their turn, and the rider hasn't.
fn Market.turned_down(edit self, offer: Offer, reason: EndReason, now: Duration) {
  @drivers[offer.pair.driver].times_carried = 0
  @riders[offer.pair.rider].carry_forward(now)
  @outbox.push(notices.ended(offer, reason))
}

fn Rider.carry_forward(edit self, now: Duration) {
  @times_carried += 1
  @held_since = now
}

fn Market.may_pair(self, pair: Pair) -> Bool {
  @offers.allows(pair) and not @riders[pair.rider].ignored_by.has(pair.driver)
}

fn Market.make_offer(edit self, pair: Pair, pickup_seconds: Int, deadline: Duration) {
  offer = @offers.make(pair, pickup_seconds, deadline)
  @outbox.push(:offer(notices.pairing(offer)))
}
