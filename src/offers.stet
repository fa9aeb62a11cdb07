// The book of offers. An offer is live until it's answered, expires or is withdrawn. If it's
// accepted, it stays in the book as a trip, so that neither person can be offered another.
//
// Times are measured from the start of the run.
import ./people { DriverId, Pair, RiderId }

pub type OfferId = Int

pub data Offer {
  id: OfferId,
  pair: Pair,
  pickup_seconds: Int,
  deadline: Duration,
  is_accepted: Bool = false,
}

pub spec fn Offer.is_due(self, now: Duration) -> Bool { not @is_accepted and @deadline <= now }

pub type Offers {
  pub readonly open: Map<OfferId, Offer> = Map(),
  pub readonly declined: Set<Pair> = Set(),
  by_rider: Map<RiderId, OfferId> = Map(),
  by_driver: Map<DriverId, OfferId> = Map(),
  // Offers that ended with no answer, kept because a decline may still be on its way.
  pub readonly unanswered: Map<OfferId, Pair> = Map(),
  // This also has offers that have been answered, until their deadlines pass.
  deadlines: Heap<(Duration, OfferId)> = Heap(),
  last_id: OfferId = 0,
}
  // Nobody has two offers or trips.
  claim every id, offer in @open {
    every other_id, other in @open {
      id == other_id
        or (offer.pair.rider != other.pair.rider and offer.pair.driver != other.pair.driver)
    }
  }
  // No live offer is for a declined pairing, and a decline is never forgotten.
  claim every _, offer in @open { offer.is_accepted or not @declined.has(offer.pair) }
  claim every method {
    every pair in (old self).declined { @declined.has(pair) }
  }
  claim every method { @follows(old self) }
  // The indexes agree with the offers, and no id is used twice.
  claim every id, offer in @open {
    offer.id == id
      and id <= @last_id
      and @by_rider.get(offer.pair.rider) == id
      and @by_driver.get(offer.pair.driver) == id
  }
  // They have nothing else, so nobody is held by an offer that has ended.
  claim every rider, id in @by_rider { @open.get(id)?.pair.rider == rider }
  claim every driver, id in @by_driver { @open.get(id)?.pair.driver == driver }
  claim every id, _ in @unanswered { id <= @last_id and not @open.has(id) }
  // Every live offer has a timer, and no timer has another offer's deadline.
  claim is_heap(@deadlines.items(), is_sooner)
  claim every id, offer in @open {
    offer.is_accepted or @deadlines.items().has((offer.deadline, id))
  }
  claim every timer in @deadlines.items() {
    timer.1 <= @last_id and if @open.get(timer.1) is some(offer) { offer.deadline == timer.0 }
  }

// An offer that has ended never comes back, and a trip never becomes a live offer again, so no
// offer is accepted twice. An offer that ended unanswered is remembered until its pairing is
// barred.
pub spec fn Offers.follows(self, before: Offers) -> Bool {
  @last_id >= before.last_id
    and (every id, offer in @open {
      id > before.last_id
        or (before.open.get(id) is some(was)
          and (offer == was or offer == Offer { ..was, is_accepted: true }))
    })
    and (every pair in before.declined { @declined.has(pair) })
    and every id, pair in before.unanswered { @unanswered.get(id) == pair or @declined.has(pair) }
}

pub fn Offers.new() -> Offers {
  claim result.open.is_empty() and result.declined.is_empty()

  Offers {}
}

// Every offer but this one is as it was.
pub spec fn Offers.same_but_for(self, before: Offers, id: OfferId) -> Bool {
  every other: OfferId { other == id or @open.get(other) == before.open.get(other) }
}

// Whether they have a live offer or a trip. These don't look at the indexes.
pub spec fn Offers.holds_rider(self, rider: RiderId) -> Bool {
  any _, offer in @open { offer.pair.rider == rider }
}

pub spec fn Offers.holds_driver(self, driver: DriverId) -> Bool {
  any _, offer in @open { offer.pair.driver == driver }
}

pub fn Offers.of_rider(self, rider: RiderId) -> Offer? {
  claim (result is not none) == @holds_rider(rider)
  claim if result is some(offer) { offer.pair.rider == rider and @open.get(offer.id) == offer }

  @open.get(try @by_rider.get(rider))
}

pub fn Offers.of_driver(self, driver: DriverId) -> Offer? {
  claim (result is not none) == @holds_driver(driver)
  claim if result is some(offer) { offer.pair.driver == driver and @open.get(offer.id) == offer }

  @open.get(try @by_driver.get(driver))
}

pub fn Offers.allows(self, pair: Pair) -> Bool {
  // Two free people can always be paired, unless that pairing was declined.
  claim result
    == not (@holds_rider(pair.rider) or @holds_driver(pair.driver) or @declined.has(pair))

  not @by_rider.has(pair.rider) and not @by_driver.has(pair.driver) and not @declined.has(pair)
}

pub fn Offers.make(edit self, pair: Pair, pickup_seconds: Int, deadline: Duration) -> Offer {
  require @allows(pair)
  claim result.pair == pair and not result.is_accepted and @open.get(result.id) == result
  claim result.pickup_seconds == pickup_seconds and result.deadline == deadline
  claim not (old @open).has(result.id) and @same_but_for(old self, result.id)
  claim identical(@declined, old @declined)

  @last_id += 1
  offer = Offer { id: @last_id, pair, pickup_seconds, deadline }
  @open[offer.id] = offer
  @by_rider[pair.rider] = offer.id
  @by_driver[pair.driver] = offer.id
  @deadlines.push((deadline, offer.id), is_sooner)
  offer
}

// Turns a live offer into a trip. Returns none if it's too late, or the offer isn't live.
pub fn Offers.accept(edit self, id: OfferId, now: Duration) -> Offer? {
  claim (result is not none)
    == ((old @open).get(id) is some(offer) and not offer.is_accepted and now < offer.deadline)
  claim if result is some(trip) {
    trip == Offer { ..(old @open)[id], is_accepted: true } and @open.get(id) == trip
  } else {
    @open.get(id) == (old @open).get(id)
  }

  claim @same_but_for(old self, id) and identical(@declined, old @declined)

  edit offer = try @open.get(id)
  if offer.is_accepted or now >= offer.deadline { return none }
  offer.is_accepted = true
  offer
}

// Whether this offer was made, and hasn't been answered.
pub fn Offers.can_decline(self, id: OfferId) -> Bool {
  @live(id) is not none or @unanswered.has(id)
}

// Bars the offer's pairing, even if the offer has expired or been withdrawn. Returns the live offer
// that this ends, which is a later one if the same two people have been paired again.
pub fn Offers.decline(edit self, id: OfferId) -> Offer? {
  claim if (old @open).get(id) is some(offer) and not offer.is_accepted {
    result == offer and @declined.has(offer.pair) and not @open.has(id)
  }

  claim if (old self).live(id) is none and (old @unanswered).get(id) is some(pair) {
    @declined.has(pair)
  }

  // It ends no trip and no offer but the one that it returns, and bars no other pairing.
  claim if result is some(offer) {
    (old @open).get(offer.id) == offer
      and not offer.is_accepted
      and @declined.has(offer.pair)
      and not @open.has(offer.id)
      and @same_but_for(old self, offer.id)
  } else {
    identical(@open, old @open)
  }

  claim every pair in @declined {
    (old @declined).has(pair)
      or (old self).live(id)?.pair == pair
      or (old @unanswered).get(id) == pair
  }

  pair = if @live(id) is some(offer) { copy offer.pair } else { try @unanswered.swap_remove(id) }
  var ended: Offer? = none
  if @of_rider(pair.rider) is some(offer) and offer.pair == pair and not offer.is_accepted {
    ended = @remove(offer.id)
  }

  @declined.add(pair)
  ended
}

// Ends a trip, or a live offer that hasn't been answered.
pub fn Offers.close(edit self, id: OfferId) {
  claim not @open.has(id) and @same_but_for(old self, id) and identical(@declined, old @declined)
  claim if (old self).live(id) is some(offer) { @unanswered.get(id) == offer.pair }

  if @remove(id) is some(offer) and not offer.is_accepted { @unanswered[id] = offer.pair }
}

// Closes and returns the live offers whose deadlines have come, oldest first.
pub fn Offers.expire(edit self, now: Duration) -> List<Offer> {
  // It ends and returns every live offer that is due, once each, and leaves the others alone.
  claim every id, offer in old @open {
    if offer.is_due(now) { not @open.has(id) and result.has(offer) } else { @open.get(id) == offer }
  }

  claim every offer in result { (old @open).get(offer.id) == offer and offer.is_due(now) }
  claim result.all_distinct(offer => offer.id)
  claim every id, offer in @open { (old @open).get(id) == offer }
  claim identical(@declined, old @declined)

  // A decline that crosses with the expiry will still bar the pairing.
  claim every offer in result { @unanswered.get(offer.id) == offer.pair }

  var expired = List<Offer>()
  while @deadlines.peek() is some((deadline, id)) and deadline <= now {
    invariant every key, offer in old @open { @open.get(key) == offer or expired.has(offer) }
    invariant every key, offer in @open { (old @open).get(key) == offer }
    invariant every offer in expired {
      (old @open).get(offer.id) == offer
        and offer.is_due(now)
        and not @open.has(offer.id)
        and @unanswered.get(offer.id) == offer.pair
    }

    invariant expired.all_distinct(offer => offer.id)
    invariant identical(@declined, old @declined)
    invariant @follows(old self)

    if @live(id) is some(offer) {
      expired.push(offer)
      @close(id)
    }

    @deadlines.pop(is_sooner)
  }

  proof heap_root_is_minimum(@deadlines.items(), is_sooner)
  expired
}

pub fn Offers.next_deadline(self) -> Duration? {
  // No offer expires before this, so a caller who sleeps until then misses none.
  claim every _, offer in @open {
    offer.is_accepted or (result is some(next) and next <= offer.deadline)
  }

  (try @deadlines.peek()).0
}

fn is_sooner(a: (Duration, OfferId), b: (Duration, OfferId)) -> Bool { a < b }

fn Offers.live(self, id: OfferId) -> Offer? {
  offer = try @open.get(id)
  if offer.is_accepted { none } else { offer }
}

fn Offers.remove(edit self, id: OfferId) -> Offer? {
  offer = try @open.swap_remove(id)
  @by_rider.swap_remove(offer.pair.rider)
  @by_driver.swap_remove(offer.pair.driver)
  offer
}
