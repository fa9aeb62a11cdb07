// What each of the log's lines does in a history.
part of history

fn History.next_entry_time(self) -> Duration? {
  @clock.time_of((try @log.entries.get(@next_entry)).ms)
}

fn History.obey_due_lines(edit self) {
  while @next_entry_time() == @clock.now {
    @obey(@log.entries[@next_entry].event.value)
    @next_entry += 1
  }
}

fn History.obey(edit self, event: Logged) {
  match event {
    :request(ride) => {
      @requests.push(Requested { at: @clock.now, point: ride.at.point() })
      @tell_market(:request(Request { rider: ride.rider, at: ride.at }))
      @update_rider(ride.rider)
    }
    :cancel(by) => if @market.riders.has(by.rider) and not @has_boarded(by.rider) {
      @fates[@number_of(by.rider)] = :canceled
      @tell_market(:cancel(by))
      @update_rider(by.rider)
    }
    :position(position) => if @market.drivers.has(position.driver) {
      @market.hear_from(position.driver, @clock.now)
      @leaving.swap_remove(position.driver)
    } else {
      @tell_market(:position(position))
      @update_car(position.driver)
    }
    :offline(by) => if @has_rider_aboard(by.driver) {
      @leaving.add(by.driver)
    } else {
      @tell_market(:offline(by))
      @update_car(by.driver)
    }
  }
}

fn History.has_boarded(self, rider: RiderId) -> Bool { @fates[@number_of(rider)] is :served(_) }

fn History.has_rider_aboard(self, driver: DriverId) -> Bool {
  @market.offers.of_driver(driver) is some(trip) and @has_boarded(trip.pair.rider)
}
