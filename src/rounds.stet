// A round has three steps. `open_round` chooses its riders and its questions. Events keep coming
// while those are asked, so `gather` then keeps only the times that can still be used. Once that
// batch is solved, `close_round` makes the offers and carries everyone else forward. Only that step
// changes the market, since a round may be gathered and solved more than once.
part of market

pub data Policy {
  reach: Reach,
  offer_time: Duration,
  // The seconds of credit that a person gains each time that they're carried forward.
  rider_weight: Int,
  driver_weight: Int,
  // How long a driver may go without a position. With none, nobody lapses.
  silence: Duration? = none,
}

// A rider may cancel and ask again from elsewhere during a round, so the name isn't enough.
data RequestKey { rider: RiderId, ticket: Ticket }

// A rider, a driver and the pickup time between them.
pub data Match { pair: Pair, seconds: Seconds }

// Whom a question is about.
data Subject { request: RequestKey, drivers: List<DriverId> }

// What came of a call. It was usable if it gave a time that the round could use.
data Outcome { subject: Subject, answer: Answer, was_usable: Bool }

pub type OpenRound {
  requests: List<RequestKey>,
  subjects: List<Subject>,
  pub readonly questions: List<Question>,
  // The drivers whom the next plan does without. Only `leave_out_lapsing` changes this.
  pub readonly left_out: Map<DriverId, WhyLeftOut> = Map(),
}
  claim every subject in @subjects { @requests.has(subject.request) }
  // The requests are in order of arrival, which is the order that first come serves them in.
  claim every j in 0..@requests.size {
    every i in 0..j { @requests[i].ticket <= @requests[j].ticket }
  }

// `riders` and `drivers` name the people that the batch numbers.
pub type Gathered {
  batch: Batch,
  riders: Set<RiderId>,
  drivers: Set<DriverId>,
  calls: Calls,
  // One for each call that was made, unless its request has ended.
  outcomes: List<Outcome>,
  // The batch's times, with names in place of numbers.
  known: ProofOnly<List<Match>>,
}
  claim @batch.riders.size == @riders.size and @batch.driver_weights.size == @drivers.size
  claim @known.size == @batch.times.size
  claim every driver in @drivers {
    any known in @known { known.pair.driver == driver }
  }
  claim every at, time in @batch.times {
    @riders.position(@known[at].pair.rider) == time.rider
      and @drivers.position(@known[at].pair.driver) == time.driver
      and time.seconds == @known[at].seconds
  }

// A round can only be closed with the best matching of its own batch.
pub type Solved { round: Gathered, best: Assignment }
  claim @round.batch.is_solved_by(@best.matching)

pub spec fn Solved.plan(self) -> [Match] { @round.plan(@best.matching) }

pub fn Gathered.solve(self) -> Solved {
  claim identical(result.round, self)

  Solved { round: self, best: @batch.best() }
}

pub fn Market.has_waiting_rider(self) -> Bool {
  claim result == any id, _ in @riders { not @offers.holds_rider(id) }

  @riders.any((id, _) => @is_waiting(id))
}

fn Market.is_waiting(self, rider: RiderId) -> Bool { @offers.of_rider(rider) is none }

pub fn Market.open_round(self, reach: Reach) -> OpenRound {
  // Every waiting rider is in the round, and nobody else is.
  claim every key: RequestKey {
    result.requests.has(key) == (@is_current(key) and not @offers.holds_rider(key.rider))
  }

  claim result.left_out.is_empty()

  // Each question has the places of the very people that its answer will be used for.
  claim result.questions.size == result.subjects.size
  claim every at, subject in result.subjects { @is_asked_by(subject, result.questions[at]) }

  waiting = @riders.keys().filter(id => @is_waiting(id)).sorted_by(id => @riders[id].routing_turn)
  free =
    @drivers.keys().filter(id => @offers.of_driver(id) is none).sorted_by(id => @drivers[id].ticket)
  @open_round_among(waiting, free, reach)
}

// `waiting` is in order of routing turn, and `free` in order of signing on. A replay leaves out
// those who can make no difference to the round.
pub fn Market.open_round_among(
  self,
  waiting: [RiderId],
  free: [DriverId],
  reach: Reach,
) -> OpenRound {
  claim every key: RequestKey {
    result.requests.has(key) == (@is_current(key) and waiting.has(key.rider))
  }

  claim result.left_out.is_empty()
  claim result.questions.size == result.subjects.size
  claim every at, subject in result.subjects { @is_asked_by(subject, result.questions[at]) }

  pickups = waiting.map(id => @riders[id].place)
  cars = free.map(id => @drivers[id].place)
  lists = shortlists(
    pickups,
    cars,
    reach,
    (rider, driver) => @may_pair(Pair { rider: waiting[rider], driver: free[driver] }),
    (rider, driver) => @riders[waiting[rider]].null_rounds.get(free[driver]),
  )

  requests = waiting.map(rider => RequestKey { rider, ticket: @riders[rider].ticket })
  OpenRound {
    requests: requests.sorted_by(request => request.ticket),
    subjects: lists.map(list => Subject {
      request: requests[list.rider],
      drivers: list.drivers.map(at => free[at]),
    }),
    questions: lists.map(list => Question {
      from: list.drivers.map(at => cars[at]),
      to: pickups[list.rider],
    }),
  }
}

pub fn Market.gather(
  self,
  round: OpenRound,
  answers: [Answer],
  policy: Policy,
  now: Duration,
) -> Gathered {
  require answers.size == round.questions.size

  // The batch has every usable time and no other, and each person's own weight.
  claim @has_gathered(round, answers, policy, result)

  // So whatever solves it is the best plan for the people themselves.
  claim every picks: List<Size> {
    if result.batch.is_solved_by(picks) {
      @is_best_plan(round, answers, policy, result.plan(picks))
    }
  } by {
    best_matching_is_best_plan(self, round, answers, policy, result, picks)
  }

  claim @is_ready_for(result)

  // It has everyone who began the round and hasn't left, even if it has no time for them.
  claim every rider: RiderId {
    result.riders.has(rider)
      == any key in round.requests { key.rider == rider and @is_current(key) }
  }

  requests = round.requests.filter(key => @has_request(key))
  riders = Set.of(requests.map(key => key.rider))
  var known = List<Match>(), outcomes = List<Outcome>()
  for at, subject in round.subjects {
    invariant every each in known { @is_usable(round, answers, each) }
    invariant every each: Match {
      every i in 0..at {
        if @can_pair(each.pair)
            and not round.left_out.has(each.pair.driver)
            and @is_current(round.subjects[i].request)
            and i < answers.size
            and round.subjects[i].was_told(answers[i], each) {
          known.has(each)
        }
      }
    }

    if not @has_request(subject.request) { continue }
    usable = @usable_times(subject, answers[at], round.left_out)
    if answers[at] is not :not_asked {
      outcomes.push(Outcome { subject, answer: answers[at], was_usable: not usable.is_empty() })
    }

    known.append(usable)
  }

  @batch_of(riders, known, count_calls(answers), outcomes, policy, now)
}

fn Market.has_request(self, key: RequestKey) -> Bool {
  @riders.get(key.rider)?.ticket == key.ticket
}

fn Market.batch_of(
  self,
  take riders: Set<RiderId>,
  known: [Match],
  calls: Calls,
  take outcomes: List<Outcome>,
  policy: Policy,
  now: Duration,
) -> Gathered {
  claim result.known == known and identical(result.riders, riders)
  claim @has_weighed(result, policy)

  drivers = Set.of(known.map(each => each.pair.driver))
  batch = Batch {
    riders: riders.map(id => BatchRider {
      weight: @riders[id].times_carried * policy.rider_weight,
      held: now - @riders[id].held_since,
    }),
    driver_weights: drivers.map(id => @drivers[id].times_carried * policy.driver_weight),
    times: known.map(each => PickupTime {
      rider: riders.position(each.pair.rider) else panic("a time is for one of the round's riders"),
      driver: drivers.position(each.pair.driver) else panic("every driver with a time was added"),
      seconds: each.seconds,
    }),
  }

  Gathered { batch, riders, drivers, calls, outcomes, known: proof_only(known) }
}

fn Market.usable_times(
  self,
  subject: Subject,
  answer: Answer,
  left_out: Map<DriverId, WhyLeftOut>,
) -> List<Match> {
  claim every known: Match {
    result.has(known)
      == (subject.was_told(answer, known)
        and @can_pair(known.pair)
        and not left_out.has(known.pair.driver))
  }

  :times(times) = answer else return []
  var usable = List<Match>()
  for at, driver in subject.drivers {
    seconds = times[at] else continue
    pair = Pair { rider: subject.request.rider, driver }
    if @drivers.has(driver) and @may_pair(pair) and not left_out.has(driver) {
      usable.push(Match { pair, seconds })
    }
  }

  usable
}

fn count_calls(answers: [Answer]) -> Calls {
  Calls {
    answered: answers.count(answer => answer is :times(_)),
    failed: answers.count(answer => answer is :failed(_)),
    not_asked: answers.count(answer => answer is :not_asked),
    first_failure: first_failure(answers),
  }
}

pub fn Market.close_round(edit self, solved: Solved, policy: Policy, now: Duration) {
  // An event between `gather` and this could make that false.
  proved require @is_ready_for(solved.round)

  // No offer is made to a driver who has fallen silent.
  proved require every planned in solved.plan() {
    not @silences.is_silent(planned.pair.driver, now)
  }

  // The offers are the plan, and the only other notice is the report.
  claim @has_offered(old self, solved.plan(), now + policy.offer_time)
  claim @outbox.size == old @outbox.size + solved.plan().size + 1
    and @outbox.last() is some(:round(_))
  claim @has_carried(old self, solved.round)

  Solved { round, best } = solved
  @make_offers(solved, now + policy.offer_time)
  @carry_forward(round, now)
  @summary.rounds += 1
  @learn_from(round.outcomes, @summary.rounds)

  comparison = round.batch.compare_with_first_come(best.matching)
  @summary.comparison.add(comparison)
  @outbox.push(:round(RoundReport {
    round: @summary.rounds,
    riders: round.riders.size,
    drivers: round.drivers.size,
    known_times: round.batch.times.size,
    clusters: best.clusters,
    calls: round.calls,
    comparison,
  }))
}

fn Market.make_offers(edit self, solved: Solved, deadline: Duration) {
  proved require @is_ready_for(solved.round)
  claim @has_offered(old self, solved.plan(), deadline)
  claim @outbox.size == old @outbox.size + solved.plan().size
  claim identical(@riders, old @riders) and identical(@drivers, old @drivers)

  Solved { round, best } = solved
  spec plan = solved.plan()
  prove shares_nobody(plan)
  for done, at in best.matching {
    invariant identical(@riders, old @riders) and identical(@drivers, old @drivers)
    invariant @outbox.size == old @outbox.size + done
    invariant @has_offered(old self, plan[..done], deadline)
    invariant every i in done..plan.size { @can_pair(plan[i].pair) }
    invariant pickups_in(@outbox) == pickups_in(old @outbox)

    time = round.batch.times[at]
    pair = Pair {
      rider: round.riders.key_at(time.rider),
      driver: round.drivers.key_at(time.driver),
    }

    prove pair == plan[done].pair and time.seconds == plan[done].seconds
    @make_offer(pair, time.seconds, deadline)
  }
}

fn Market.carry_forward(edit self, round: Gathered, now: Duration) {
  claim @has_carried(old self, round)
  claim identical(@offers, old @offers) and @outbox == old @outbox

  for rider in round.riders {
    invariant identical(@offers, old @offers) and identical(@drivers, old @drivers)
    invariant every id, was in old @riders {
      @riders.get(id)?.times_carried
        == was.times_carried
          + Int(round.riders.has(id) and not _rest.has(id) and not @offers.holds_rider(id))
    }

    if @is_waiting(rider) { @riders[rider].carry_forward(now) }
  }

  spec carried = @riders
  for driver in round.drivers {
    invariant identical(@offers, old @offers) and identical(@riders, carried)
    invariant every id, was in old @drivers {
      @drivers.get(id)?.times_carried
        == was.times_carried
          + Int(round.drivers.has(id) and not _rest.has(id) and not @offers.holds_driver(id))
    }

    if @offers.of_driver(driver) is none { @drivers[driver].times_carried += 1 }
  }
}

fn Market.learn_from(edit self, outcomes: [Outcome], round: Int) {
  claim @has_only_learned(old self)

  for outcome in outcomes {
    id = outcome.subject.request.rider
    if outcome.answer is :times(times) {
      @riders[id].note_routes(outcome.subject.drivers, times, round)
    }

    if outcome.was_usable { continue }

    // The first is forgiven. Forgiving more would let riders whom the service can't route use up
    // its limit in every round.
    @riders[id].wasted_calls += 1
    if @riders[id].wasted_calls > 1 {
      turn = @next_ticket()
      @riders[id].routing_turn = turn
    }
  }
}

fn Rider.note_routes(edit self, drivers: [DriverId], times: [Seconds?], round: Int) {
  for at, driver in drivers {
    if times[at] is none { @null_rounds[driver] = round } else { @null_rounds.swap_remove(driver) }
  }
}
