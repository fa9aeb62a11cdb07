// What a round owes its riders and drivers, in terms of the people and of what the routing service
// said. Only claims use these, and they share no code with the round that they judge.
part of market

// The request hasn't ended since the round began.
spec fn Market.is_current(self, request: RequestKey) -> Bool {
  @riders.get(request.rider)?.ticket == request.ticket
}

// Both are here and free, and the driver has neither declined this rider nor been barred from this
// request.
spec fn Market.can_pair(self, pair: Pair) -> Bool {
  @riders.get(pair.rider) is some(rider)
    and @drivers.has(pair.driver)
    and not @offers.holds_rider(pair.rider)
    and not @offers.holds_driver(pair.driver)
    and not @offers.declined.has(pair)
    and not rider.barred.has(pair.driver)
}

// The question is about where this subject's rider and drivers are.
spec fn Market.is_asked_by(self, subject: Subject, question: Question) -> Bool {
  @riders.get(subject.request.rider) is some(rider)
    and identical(question.to, rider.place)
    and question.from.size == subject.drivers.size
    and every at, id in subject.drivers {
      @drivers.get(id) is some(driver) and identical(question.from[at], driver.place)
    }
}

// The routing service gave this time, in its answer about this subject.
spec fn Subject.was_told(self, answer: Answer, known: Match) -> Bool {
  known.pair.rider == @request.rider and answer is :times(times) and any at, driver in @drivers {
    driver == known.pair.driver
      and times.get(at) is some(some(seconds))
      and seconds == known.seconds
  }
}

// One of the round's answers gave this time, and its two people can still be paired.
spec fn Market.is_usable(self, round: OpenRound, answers: [Answer], known: Match) -> Bool {
  @can_pair(known.pair)
    and not round.left_out.has(known.pair.driver)
    and any at, subject in round.subjects {
      @is_current(subject.request) and at < answers.size and subject.was_told(answers[at], known)
    }
}

spec fn Market.rider_credit(self, policy: Policy, rider: RiderId) -> Int {
  (@riders.get(rider)?.times_carried else 0) * policy.rider_weight
}

spec fn Market.driver_credit(self, policy: Policy, driver: DriverId) -> Int {
  (@drivers.get(driver)?.times_carried else 0) * policy.driver_weight
}

// Each person in the batch has their own credit as their weight.
spec fn Market.has_weighed(self, round: Gathered, policy: Policy) -> Bool {
  (every rider in round.riders {
    round.riders.position(rider) is some(at)
      and round.batch.riders.get(at)?.weight == @rider_credit(policy, rider)
  })
    and every driver in round.drivers {
      round.drivers.position(driver) is some(at)
        and round.batch.driver_weights.get(at) == @driver_credit(policy, driver)
    }
}

// Nothing has changed but what the next rounds will ask, and in what order.
spec fn Market.has_only_learned(self, before: Market) -> Bool {
  identical(@offers, before.offers)
    and identical(@drivers, before.drivers)
    and @outbox == before.outbox
    and every id, was in before.riders {
      @riders.get(id) is some(rider) and identical(rider, Rider {
        ..was,
        routing_turn: rider.routing_turn,
        wasted_calls: rider.wasted_calls,
        null_rounds: rider.null_rounds,
      })
    }
}

// ## The best plan

// Each match is usable, and nobody is in two.
spec fn Market.is_plan(self, round: OpenRound, answers: [Answer], plan: [Match]) -> Bool {
  (every each in plan { @is_usable(round, answers, each) }) and shares_nobody(plan)
}

spec fn shares_nobody(plan: [Match]) -> Bool {
  every j in 0..plan.size {
    every i in 0..j {
      plan[i].pair.rider != plan[j].pair.rider and plan[i].pair.driver != plan[j].pair.driver
    }
  }
}

spec fn Market.cost_of(self, policy: Policy, each: Match) -> Int {
  each.seconds - @rider_credit(policy, each.pair.rider) - @driver_credit(policy, each.pair.driver)
}

// As many matches as the usable times allow, at the lowest weighted cost for that many.
pub spec fn Market.is_best_plan(
  self,
  round: OpenRound,
  answers: [Answer],
  policy: Policy,
  plan: [Match],
) -> Bool {
  @is_plan(round, answers, plan) and every other: List<Match> {
    if @is_plan(round, answers, other) {
      other.size < plan.size
        or (other.size == plan.size
          and plan.sum(each => @cost_of(policy, each)) <= other.sum(each => @cost_of(policy, each)))
    }
  }
}

// The matches at these positions in the batch.
pub spec fn Gathered.plan(self, picks: [Size]) -> [Match] {
  require every at in picks { at < @known.size }

  picks.map(at => @known[at])
}

// The batch has every usable time and no other, and each person's own weight.
spec fn Market.has_gathered(
  self,
  round: OpenRound,
  answers: [Answer],
  policy: Policy,
  gathered: Gathered,
) -> Bool {
  (every known: Match {
    gathered.known.has(known) == @is_usable(round, answers, known)
  }) and @has_weighed(gathered, policy)
}

// So the batch's best matching is the best plan, since every plan is one of its matchings.
proof fn best_matching_is_best_plan(
  market: Market,
  round: OpenRound,
  answers: [Answer],
  policy: Policy,
  gathered: Gathered,
  picks: [Size],
) {
  require market.has_gathered(round, answers, policy, gathered), gathered.batch.is_solved_by(picks)
  claim market.is_best_plan(round, answers, policy, gathered.plan(picks))

  plan_mirrors_matching(market, policy, gathered, picks)
  prove every other: List<Match> {
    if market.is_plan(round, answers, other) {
      other.size < picks.size
        or (other.size == picks.size
          and picks.sum(at => gathered.batch.cost_at(at))
            <= other.sum(each => market.cost_of(policy, each)))
    }
  } by {
    if market.is_plan(round, answers, other) {
      spec positions = other.map(each => Size(gathered.known.find(each) else 0))
      prove gathered.plan(positions) == other
      plan_mirrors_matching(market, policy, gathered, positions)
    }
  }
}

proof fn plan_mirrors_matching(market: Market, policy: Policy, gathered: Gathered, picks: [Size]) {
  require market.has_weighed(gathered, policy), every at in picks { at < gathered.known.size }
  claim gathered.batch.allows(picks) == shares_nobody(gathered.plan(picks))
  claim picks.sum(at => gathered.batch.cost_at(at))
    == gathered.plan(picks).sum(each => market.cost_of(policy, each))
}

// ## Closing a round

// Every match that the batch knows of can still be made.
pub spec fn Market.is_ready_for(self, round: Gathered) -> Bool {
  every known in round.known { @can_pair(known.pair) }
}

// The notice announces a live offer of this match.
spec fn Market.announces(self, notice: Notice, planned: Match, deadline: Duration) -> Bool {
  notice is :offer(told)
    and told.rider == planned.pair.rider
    and told.driver == planned.pair.driver
    and told.pickup_seconds == planned.seconds
    and @offers.open.get(told.offer)
      == Offer { id: told.offer, pair: planned.pair, pickup_seconds: planned.seconds, deadline }
}

// Each match of the plan has been offered and announced. No other offer has been made or changed.
spec fn Market.has_offered(self, before: Market, plan: [Match], deadline: Duration) -> Bool {
  @outbox.size >= before.outbox.size + plan.size
    and (every at, planned in plan {
      @announces(@outbox[before.outbox.size + at], planned, deadline)
    })
    and (every id, offer in before.offers.open { @offers.open.get(id) == offer })
    and every id, offer in @offers.open {
      before.offers.open.has(id) or any planned in plan { planned.pair == offer.pair }
    }
}

// Each of the round's people who has no offer has been carried forward once, and nobody else has.
spec fn Market.has_carried(self, before: Market, round: Gathered) -> Bool {
  (every id, rider in before.riders {
    @riders.get(id)?.times_carried
      == rider.times_carried + Int(round.riders.has(id) and not @offers.holds_rider(id))
  })
    and every id, driver in before.drivers {
      @drivers.get(id)?.times_carried
        == driver.times_carried + Int(round.drivers.has(id) and not @offers.holds_driver(id))
    }
}
