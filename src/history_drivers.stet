// A history's drivers, who answer their offers, fetch their riders and drop them off.
part of history

// What happens next to an offer or its trip, unless that has ended by then.
type Step = accept | decline(Pair) | expiry | boarding | dropoff

data Timer { due: Duration, offer: OfferId, step: Step }

fn is_sooner(a: Timer, b: Timer) -> Bool { (a.due, a.offer) < (b.due, b.offer) }

fn History.schedule(edit self, offer: OfferId, take step: Step, after: Duration) {
  @timers.push(Timer { due: @clock.now + after, offer, step }, is_sooner)
}

fn History.schedule_reply(edit self, pairing: Pairing) {
  ride = @log.rides[pairing.rider]
  if ride.declined_by.has(pairing.driver) {
    pair = Pair { rider: pairing.rider, driver: pairing.driver }
    @schedule(pairing.offer, :decline(pair), @settings.reply_time)
  } else if ride.ignored_by.has(pairing.driver) {
    @schedule(pairing.offer, :expiry, @settings.policy.offer_time)
  } else {
    @schedule(pairing.offer, :accept, @settings.reply_time)
  }
}

fn History.take_step(edit self, offer: OfferId, step: Step) {
  claim every id, trip in (old @market).offers.open {
    (id == offer and step is :dropoff) or @still_carries(old self, trip)
  }

  match step {
    :accept => @tell_market(:accept(Reply { offer }))
    :decline(pair) => {
      // If the offer has ended, this brings no notice, though it still bars the pairing.
      @tell_market(:decline(Reply { offer }))
      @update_pairing(pair)
    }
    :expiry => {
      @market.expire_offers(@clock.now)
      @hear_notices()
    }
    :boarding => {
      trip = @market.offers.open.get(offer) else return
      number = @number_of(trip.pair.rider)
      wait_ms = (@clock.now - @requests[number].at).ms()
      @check_size(wait_ms)
      @fates[number] = :served(Pickup { wait_ms, seconds: trip.pickup_seconds })
      ride = @log.rides.value_at(number)
      @schedule(offer, :dropoff, 1s * @settings.drive(ride.at.point(), ride.to.point()))
    }
    :dropoff => {
      Pair { rider, driver } = copy (@market.offers.open.get(offer) else return).pair
      @market.move_car(driver, @log.rides[rider].to)
      @tell_market(:dropoff(Dropoff { driver, offer }))
      if @leaving.swap_remove(driver) { @tell_market(:offline(ByDriver { driver })) }
      @update_car(driver)
    }
  }
}

fn Settings.drive(self, from: Point, to: Point) -> Seconds {
  seconds = (meters_of_gap(from.gap(to)) / F64(@speed)).round()
  Seconds(seconds.to_int() else panic("a distance is finite"))
}
