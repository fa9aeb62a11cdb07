// Solving a round takes time, and events are read meanwhile. Most wait until the round has closed,
// or a busy market could keep it open for good. But two things spoil a plan, since its offers would
// break a rule, and then the worker solves the round again:
// - A planned match has been declined. That bars the pairing, so it can't spoil another plan.
// - A planned driver has fallen silent. They're left out of the rest of the round, even if they
//   come back, so they can't spoil another either.
part of market

pub type WhyLeftOut = spoiled_a_plan | about_to_lapse

// Whether this event declines a pairing that the round is about to offer. Those people are free, so
// only the decline of an offer that has ended can do that.
pub fn Market.declines_planned_match(self, event: Event, solved: Solved) -> Bool {
  :decline(reply) = event else return false
  pair = @offers.unanswered.get(reply.offer) else return false
  Solved { round, best } = solved
  best.matching.map(at => round.batch.times[at]).any(time => {
    round.riders.key_at(time.rider) == pair.rider
      and round.drivers.key_at(time.driver) == pair.driver
  })
}

// The drivers whom the round is about to offer a ride, though they've fallen silent.
pub fn Market.silent_drivers(self, solved: Solved, now: Duration) -> List<DriverId> {
  claim every driver: DriverId {
    result.has(driver)
      == (@silences.is_silent(driver, now)
        and any planned in solved.plan() { planned.pair.driver == driver })
  }

  Solved { round, best } = solved
  best.matching
    .map(at => copy round.drivers.key_at(round.batch.times[at].driver))
    .filter(driver => @silences.is_silent(driver, now))
}

// Chooses whom the next plan does without, after one that took `solve_time` and was spoiled.
//
// In a large fleet, somebody lapses during every solve. So once a lapse has spoiled a plan, the
// next also does without the drivers who would lapse within twice that time. They're chosen anew
// for each plan, so one who has reported meanwhile is back.
pub fn Market.leave_out_lapsing(
  self,
  edit round: OpenRound,
  silent_drivers: [DriverId],
  solve_time: Duration,
  now: Duration,
) {
  // Whoever spoils a plan is out for the rest of the round.
  claim every driver: DriverId {
    (round.left_out.get(driver) == :spoiled_a_plan)
      == (silent_drivers.has(driver) or (old round).left_out.get(driver) == :spoiled_a_plan)
  }

  // Nobody else is left out unless a plan was spoiled and they're within a few seconds of lapsing.
  // Nor are they in the first half of the silence time, or a short one could leave out everybody.
  claim every driver, why in round.left_out {
    why is :spoiled_a_plan
      or ((any _, other in round.left_out { other is :spoiled_a_plan })
        and @silences.is_silent(driver, now + 5s)
        and @silences.limit is some(silence)
        and @silences.is_silent(driver, now + silence / 2))
  }

  round.left_out.retain((_, why) => why is :spoiled_a_plan)
  for driver in silent_drivers { round.left_out[driver] = :spoiled_a_plan }
  if round.left_out.is_empty() { return }

  margin = min(2 * solve_time, min(5s, (@silences.limit else return) / 2))
  for driver, _ in @drivers {
    if @silences.is_silent(driver, now + margin) and not round.left_out.has(driver) {
      round.left_out[driver] = :about_to_lapse
    }
  }
}
