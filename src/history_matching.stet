// How a history makes its offers: at once to the nearest car, or else in rounds.
part of history

fn History.next_round(self) -> Duration? {
  if @can_match() { @clock.next_round() } else { none }
}

// If every accept would be late, there's no need to offer each rider every car to see that.
fn History.can_match(self) -> Bool {
  @settings.reply_time < @settings.policy.offer_time and @nearby.may_have_pair()
}

fn History.match_riders(edit self) {
  if not @can_match() { return }
  if @clock.window is none { @send_nearest_cars() } else if @clock.is_round_due() { @play_round() }
}

fn History.send_nearest_cars(edit self) {
  matches = @nearby.match_nearest_cars()
  for (number, driver) in matches {
    invariant @fates == old @fates
    invariant every id, trip in (old @market).offers.open { @market.offers.open.get(id) == trip }

    ride = @log.rides.value_at(number)
    seconds = @settings.drive(@market.drivers[driver].place.point(), ride.at.point())
    @market.offer_at_once(Pair { rider: ride.rider, driver }, seconds, @settings.policy, @clock.now)
    @hear_notices()
  }
}

fn History.play_round(edit self) {
  rounds = @clock.rounds_before_now()
  contenders = @nearby.contenders(
    (rider, car) => @settings.drive(car, @requests[rider].point)
      - @weights.times_carried(rider, rounds) * @settings.policy.rider_weight
  )
  riders = contenders.riders.map(number => copy @log.rides.key_at(number))
  for at, number in contenders.riders {
    times_carried = @weights.times_carried(number, rounds)
    @check_size(times_carried * @settings.policy.rider_weight)
    @check_size((@clock.now - @requests[number].at).ms())
    @market.carry_until(riders[at], times_carried)
  }

  round = @market.open_round_among(riders, contenders.drivers, @settings.policy.reach)
  answers = round.questions.map(question => {
    to = question.to.point()
    Answer.times(question.from.map(from => @settings.drive(from.point(), to)))
  })

  close_round(edit @market, round, answers, @settings.policy, @clock.now)
  @hear_notices()
  @nearby.settle()
}

fn close_round(
  edit market: Market,
  round: OpenRound,
  answers: [Answer],
  policy: Policy,
  now: Duration,
) {
  // A round is only closed with the best plan for these answers, as the worker's is.
  claim before Market.close_round(_, solved, used, _) {
    used == policy and (old market).is_best_plan(round, answers, policy, solved.plan())
  }

  solved = market.gather(round, answers, policy, now).solve()
  if not market.silent_drivers(solved, now).is_empty() { panic("lapses come before a round") }
  market.close_round(solved, policy, now)
}

// ## Who can be matched

// These three make `nearby` agree with the market, about someone who has just come, gone, been
// taken or been freed, or a pairing that has just fallen through.
fn History.update_rider(edit self, rider: RiderId) {
  number = @number_of(rider)
  @nearby.remove_rider(number)
  if @market.riders.get(rider) is some(known) and @market.offers.of_rider(rider) is none {
    @weights.begin_waiting(number, known.times_carried, @clock.rounds_before_now())
    @nearby.add_rider(Waiting { number, point: @requests[number].point })
  }
}

fn History.update_car(edit self, driver: DriverId) {
  @nearby.remove_car(driver)
  if @market.drivers.get(driver) is some(known) and @market.offers.of_driver(driver) is none {
    @nearby.add_car(Car { driver, ticket: Size(known.ticket), point: known.place.point() })
  }
}

fn History.update_pairing(edit self, pair: Pair) {
  if @market.is_barred(pair) { @nearby.bar(@number_of(pair.rider), pair.driver) }
}
