// Drivers coming and going. A position signs a driver on, and they stay until they sign off or
// lapse.
part of market

fn Market.sign_on(edit self, driver: DriverId, place: Place) {
  ticket = @next_ticket()
  @drivers[driver] = Driver { place, ticket }
}

// This neither breaks the driver's silence nor ends their trip.
pub fn Market.move_car(edit self, driver: DriverId, place: Place) {
  require @drivers.has(driver)

  @drivers[driver].place = place
}

// Breaks the driver's silence, and doesn't move them.
pub fn Market.hear_from(edit self, driver: DriverId, now: Duration) {
  claim @silences.has_heard(old @silences, driver, now)
  claim identical(self, Market { ..old self, silences: @silences })

  @silences.hear(driver, now)
}

fn Market.sign_off(edit self, driver: DriverId, now: Duration) {
  if not @drivers.has(driver) { fail Refusal.unknown_driver }
  @remove_driver(driver, :driver_offline, now)
}

fn Market.remove_driver(edit self, driver: DriverId, reason: EndReason, now: Duration) {
  claim not @drivers.has(driver) and @has_other_drivers_of(old self, driver)
  claim every id: OfferId {
    @offers.open.get(id)
      == if (old @offers).open.get(id)?.pair.driver == driver {
        none
      } else {
        (old @offers).open.get(id)
      }
  }

  if @offers.of_driver(driver) is some(offer) {
    @withdraw(offer, reason)
    edit rider = @riders[offer.pair.rider]
    rider.carry_forward(now)
    if not rider.left_by.add(driver) { rider.barred.add(driver) }
  }

  @drivers.swap_remove(driver)
}

// ## Lapses

// No driver lapses before this, unless their trip ends.
pub fn Market.next_lapse(self) -> Duration? { @silences.next_due() }

// Drops the drivers who have fallen silent by now, each after the offers that expired first.
pub fn Market.lapse_drivers(edit self, now: Duration) {
  // A driver who reports in time never lapses, and keeps the rest of their time.
  claim every driver: DriverId {
    (old @silences).is_silent(driver, now)
      or (@drivers.has(driver) == (old @drivers).has(driver)
        and @silences.latest.get(driver) == (old @silences).latest.get(driver))
  }

  // Whoever has fallen silent stays silent, and is dropped unless they're on a trip.
  claim every driver: DriverId {
    if (old @silences).is_silent(driver, now) { @silences.has_run_out(driver) }
  }

  claim every driver, _ in (old @silences).latest {
    if (old @silences).is_silent(driver, now) and @drivers.has(driver) { @is_on_trip(driver) }
  }

  // Nobody is freed for another offer in the middle of a trip.
  claim @has_only_ended_offers(old self)

  while @silences.take_due(now) is some(alarm) {
    invariant @silences.limit == old @silences.limit
    invariant every driver: DriverId {
      (@drivers.has(driver) == (old @drivers).has(driver)
          and @silences.latest.get(driver) == (old @silences).latest.get(driver))
        or ((old @silences).is_silent(driver, now)
          and @silences.has_run_out(driver)
          and (not @drivers.has(driver) or (old self).is_on_trip(driver)))
    }

    invariant @has_only_ended_offers(old self) and @gives_back_no_offer(old self)
    invariant every rider, _ in old @riders { @keeps(old self, rider) }
    invariant @offers.follows(old @offers) and identical(@offers.declined, old @offers.declined)
    invariant pickups_in(@outbox) == pickups_in(old @outbox)

    if @must_lapse(alarm.driver) {
      @expire_offers(alarm.due)
      @lapse(alarm.driver, alarm.due)
    }
  }
}

// A driver who falls silent on a trip only lapses when it ends, or they could come back as a free
// car with a rider aboard. So whatever ends a trip asks this too.
fn Market.must_lapse(self, driver: DriverId) -> Bool {
  claim result
    == (@silences.has_run_out(driver) and @drivers.has(driver) and not @is_on_trip(driver))

  @silences.has_run_out(driver)
    and @drivers.has(driver)
    and @offers.of_driver(driver)?.is_accepted != true
}

fn Market.lapse(edit self, driver: DriverId, now: Duration) {
  proved require not @is_on_trip(driver)
  claim not @drivers.has(driver)
  claim @has_other_drivers_of(old self, driver) and @has_only_ended_offers(old self)
  claim if not (old @offers).holds_driver(driver) {
    identical(@offers, old @offers) and identical(@riders, old @riders)
  }

  @remove_driver(driver, :driver_lapsed, now)
  @outbox.push(:lapsed(Lapsed { driver }))
}
