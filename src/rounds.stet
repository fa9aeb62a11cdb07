// A round has three steps. `open_round` chooses its riders and its questions. Events keep coming
// while those are asked, so `gather` then keeps only the times that can still be used. Once that
// batch is solved, `close_round` makes the offers and carries everyone else forward.
part of market

pub data Policy {
  reach: Reach,
  offer_time: Duration,
  // The seconds of credit that a person gains each time that they're carried forward.
  rider_weight: Int,
  driver_weight: Int,
}

// A rider may cancel and ask again from elsewhere during a round, so the name isn't enough.
data RequestKey { rider: RiderId, ticket: Ticket }

// Whom a question is about.
data Subject { request: RequestKey, drivers: List<DriverId> }

pub type OpenRound {
  requests: List<RequestKey>,
  subjects: List<Subject>,
  pub readonly questions: List<Question>,
}

// `riders` and `drivers` name the people that the batch numbers.
pub type Gathered { batch: Batch, riders: List<RiderId>, drivers: Set<DriverId>, calls: Calls }

// A round can only be closed with the best matching of its own batch.
pub type Solved { round: Gathered, best: Assignment }
  claim @round.batch.is_solved_by(@best.matching)

pub fn Gathered.solve(self) -> Solved { Solved { round: self, best: @batch.best() } }

pub fn Market.has_waiting_rider(self) -> Bool { @riders.any((id, _) => @is_waiting(id)) }

fn Market.is_waiting(self, rider: RiderId) -> Bool { @offers.of_rider(rider) is none }

pub fn Market.open_round(self, reach: Reach) -> OpenRound {
  waiting = @riders.keys().filter(id => @is_waiting(id)).sorted_by(id => @riders[id].routing_turn)
  free = @drivers.keys().filter(id => @offers.of_driver(id) is none)
  pickups = waiting.map(id => @riders[id].place)
  cars = free.map(id => @drivers[id].place)
  lists = shortlists(pickups, cars, reach, (rider, driver) => @may_pair(Pair {
    rider: waiting[rider],
    driver: free[driver],
  }))

  requests = waiting.map(rider => RequestKey { rider, ticket: @riders[rider].ticket })
  OpenRound {
    requests: requests.sorted_by(request => request.ticket),
    subjects: lists.map(list => Subject {
      request: requests[list.rider],
      drivers: list.drivers.map(at => free[at]),
    }),
    questions: lists.map(list => Question {
      from: list.drivers.map(at => cars[at]),
      to: pickups[list.rider],
    }),
  }
}

pub fn Market.gather(
  edit self,
  round: OpenRound,
  answers: [Answer],
  policy: Policy,
  now: Duration,
) -> Gathered {
  require answers.size == round.questions.size

  requests = Set.of(round.requests.filter(key => @riders.get(key.rider)?.ticket == key.ticket))
  var drivers = Set<DriverId>(), times = List<PickupTime>()
  for at, subject in round.subjects {
    rider = requests.position(subject.request) else continue
    usable = @usable_times(subject, answers[at])
    for (id, seconds) in usable {
      drivers.add(id)
      driver = drivers.position(id) else panic("the driver was just added")
      times.push(PickupTime { rider, driver, seconds })
    }

    // Otherwise riders whom the service can't route would use up its limit in every round.
    if usable.is_empty() and answers[at] is not :not_asked {
      turn = @next_ticket()
      @riders[subject.request.rider].routing_turn = turn
    }
  }

  riders = requests.map(key => key.rider)
  batch = Batch {
    riders: riders.map(id => BatchRider {
      weight: @riders[id].times_carried * policy.rider_weight,
      held: now - @riders[id].held_since,
    }),
    driver_weights: drivers.map(id => @drivers[id].times_carried * policy.driver_weight),
    times,
  }

  Gathered { batch, riders, drivers, calls: count_calls(answers) }
}

fn Market.usable_times(self, subject: Subject, answer: Answer) -> List<(DriverId, Seconds)> {
  :times(times) = answer else return []
  var usable = List<(DriverId, Seconds)>()
  for at, driver in subject.drivers {
    seconds = times[at] else continue
    if @drivers.has(driver) and @may_pair(Pair { rider: subject.request.rider, driver }) {
      usable.push((driver, seconds))
    }
  }

  usable
}

fn count_calls(answers: [Answer]) -> Calls {
  Calls {
    answered: answers.count(answer => answer is :times(_)),
    failed: answers.count(answer => answer is :failed(_)),
    not_asked: answers.count(answer => answer is :not_asked),
  }
}

// No event may be applied between `gather` and this.
pub fn Market.close_round(edit self, solved: Solved, policy: Policy, now: Duration) {
  Solved { round, best } = solved
  for at in best.matching {
    time = round.batch.times[at]
    pair = Pair { rider: round.riders[time.rider], driver: round.drivers.key_at(time.driver) }
    @make_offer(pair, time.seconds, now + policy.offer_time)
  }

  for rider in round.riders {
    if @is_waiting(rider) { @riders[rider].carry_forward(now) }
  }

  for driver in round.drivers {
    if @offers.of_driver(driver) is none { @drivers[driver].times_carried += 1 }
  }

  comparison = round.batch.compare_with_first_come(best.matching)
  @summary.rounds += 1
  @summary.comparison.add(comparison)
  @outbox.push(:round(RoundReport {
    round: @summary.rounds,
    riders: round.riders.size,
    drivers: round.drivers.size,
    known_times: round.batch.times.size,
    clusters: best.clusters,
    calls: round.calls,
    comparison,
  }))
}
