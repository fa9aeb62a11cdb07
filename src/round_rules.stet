// What a round owes its riders and drivers, in terms of the people and of what the routing service
// said. Only claims use these, and they share no code with the round that they judge.
part of market

// The request hasn't ended since the round began.
spec fn Market.is_current(self, request: RequestKey) -> Bool {
  @riders.get(request.rider)?.ticket == request.ticket
}

// Both are here and free, and the driver has neither declined this rider nor ignored this request.
spec fn Market.can_pair(self, pair: Pair) -> Bool {
  @riders.get(pair.rider) is some(rider)
    and @drivers.has(pair.driver)
    and not @offers.holds_rider(pair.rider)
    and not @offers.holds_driver(pair.driver)
    and not @offers.declined.has(pair)
    and not rider.ignored_by.has(pair.driver)
}

// The routing service gave this time, in its answer about this subject.
spec fn Subject.was_told(self, answer: Answer, known: Match) -> Bool {
  known.pair.rider == @request.rider and answer is :times(times) and any at, driver in @drivers {
    driver == known.pair.driver
      and times.get(at) is some(some(seconds))
      and seconds == known.seconds
  }
}

// One of the round's answers gave this time, and its two people can still be paired.
spec fn Market.is_usable(self, round: OpenRound, answers: [Answer], known: Match) -> Bool {
  @can_pair(known.pair) and any at, subject in round.subjects {
    @is_current(subject.request) and at < answers.size and subject.was_told(answers[at], known)
  }
}

spec fn Market.rider_credit(self, policy: Policy, rider: RiderId) -> Int {
  (@riders.get(rider)?.times_carried else 0) * policy.rider_weight
}

spec fn Market.driver_credit(self, policy: Policy, driver: DriverId) -> Int {
  (@drivers.get(driver)?.times_carried else 0) * policy.driver_weight
}

// Each person in the batch has their own credit as their weight.
spec fn Market.has_weighed(self, round: Gathered, policy: Policy) -> Bool {
  (every rider in round.riders {
    round.riders.position(rider) is some(at)
      and round.batch.riders.get(at)?.weight == @rider_credit(policy, rider)
  })
    and every driver in round.drivers {
      round.drivers.position(driver) is some(at)
        and round.batch.driver_weights.get(at) == @driver_credit(policy, driver)
    }
}
