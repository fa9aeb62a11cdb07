// What only a replay asks of the market. The worker calls none of these.
part of market

// Makes an offer outside any round, as a replay does when it sends the nearest car.
pub fn Market.offer_at_once(
  edit self,
  pair: Pair,
  pickup_seconds: Int,
  policy: Policy,
  now: Duration,
) {
  require @drivers.has(pair.driver) and @may_pair(pair)
  require not @silences.is_silent(pair.driver, now)

  @make_offer(pair, pickup_seconds, now + policy.offer_time)
}

// Makes up for the rounds that a replay left this rider out of.
pub fn Market.carry_until(edit self, rider: RiderId, times_carried: Int) {
  require @riders.get(rider) is some(known) and known.times_carried <= times_carried

  @riders[rider].times_carried = times_carried
}

// Whether the two may not be paired for the rider's present request, even once both are free.
pub fn Market.is_barred(self, pair: Pair) -> Bool {
  claim if @riders.has(pair.rider) and @drivers.has(pair.driver) {
    @can_pair(pair)
      == not (result or @offers.holds_rider(pair.rider) or @offers.holds_driver(pair.driver))
  }

  @offers.declined.has(pair) or @riders.get(pair.rider)?.barred.has(pair.driver) == true
}
