// A round's people and known pickup times, matched as a batch and also first come, first served.
import json { Json }
import ./assignment { Assignment, assign }
import ./matching { Edge, Matching, Problem, is_matching, total_cost }

pub type Seconds = Int where 0 <= it <= 1_000_000_000

// `held` is how long this round has kept the rider waiting for an offer.
pub data BatchRider { weight: Int, held: Duration }

pub data PickupTime { rider: Size, driver: Size, seconds: Seconds }

// The riders are in order of arrival. A matching of a batch is a list of positions in `times`.
pub data Batch { riders: List<BatchRider>, driver_weights: List<Int>, times: List<PickupTime> }

pub data Totals is Json { matches: Int = 0, pickup_seconds: Int = 0, weighted_cost: Int = 0 }

// The two ways often serve different riders, so this compares them on the riders that both serve.
pub data Shared is Json { riders: Int = 0, seconds_saved: Int = 0, ms_held: Int = 0 }

pub data Comparison is Json {
  batch: Totals = Totals {},
  first_come: Totals = Totals {},
  both: Shared = Shared {},
}

// Weights are credits, so that whoever has been passed over is cheaper to match.
fn Batch.cost(self, time: PickupTime) -> Int {
  time.seconds - @riders[time.rider].weight - @driver_weights[time.driver]
}

fn Batch.edges(self) -> List<Edge> {
  claim result.size == @times.size
  claim every at, time in @times {
    result[at].rider == time.rider
      and result[at].driver == time.driver
      and result[at].cost + @riders[time.rider].weight + @driver_weights[time.driver]
        == time.seconds
  }

  @times.map(time => Edge { rider: time.rider, driver: time.driver, cost: @cost(time) })
}

// These times exist, and no two of them share a rider or a driver.
pub spec fn Batch.allows(self, picks: [Size]) -> Bool {
  (every at in picks { at < @times.size }) and every j in 0..picks.size {
    every i in 0..j {
      @times[picks[i]].rider != @times[picks[j]].rider
        and @times[picks[i]].driver != @times[picks[j]].driver
    }
  }
}

pub spec fn Batch.cost_at(self, at: Size) -> Int {
  time = @times.get(at) else return 0
  time.seconds
    - (@riders.get(time.rider)?.weight else 0)
    - (@driver_weights.get(time.driver) else 0)
}

// The most matches that the known times allow, at the lowest weighted cost for that many.
pub spec fn Batch.is_solved_by(self, picks: [Size]) -> Bool {
  @allows(picks) and every other: List<Size> {
    if @allows(other) {
      other.size < picks.size
        or (other.size == picks.size
          and picks.sum(at => @cost_at(at)) <= other.sum(at => @cost_at(at)))
    }
  }
}

pub fn Batch.best(self) -> Assignment {
  claim @is_solved_by(result.matching)

  // allow(slow-guard): one pass over the edges is little beside solving them.
  problem = Problem { riders: @riders.size, drivers: @driver_weights.size, edges: @edges() }

  // The problem has the same matchings as the batch, at the same costs.
  prove every picks: List<Size> {
    @allows(picks) == is_matching(problem.edges, picks)
      and picks.sum(at => @cost_at(at)) == total_cost(problem.edges, picks)
  }

  assign(problem)
}

// Each rider in turn takes the quickest car that's left, whatever anyone's weight.
fn Batch.first_come(self) -> Matching {
  var order = List.filled_by(@times.size, at => Size(at))
  order.sort_by(at => (@times[at].rider, @times[at].seconds))

  var served = Set<Size>(), taken = Set<Size>(), picks = Matching()
  for at in order {
    time = @times[at]
    if not served.has(time.rider) and taken.add(time.driver) {
      served.add(time.rider)
      picks.push(at)
    }
  }

  picks
}

pub fn Batch.compare_with_first_come(self, matching: Matching) -> Comparison {
  batch = matching.map(at => @times[at])
  first_come = @first_come().map(at => @times[at])
  first_come_seconds = Map.of(first_come, time => (time.rider, time.seconds))

  var both = Shared {}
  for time in batch {
    otherwise = first_come_seconds.get(time.rider) else continue
    both.riders += 1
    both.seconds_saved += otherwise - time.seconds
    both.ms_held += @riders[time.rider].held.ms()
  }

  Comparison { batch: @totals(batch), first_come: @totals(first_come), both }
}

fn Batch.totals(self, times: [PickupTime]) -> Totals {
  Totals {
    matches: times.size,
    pickup_seconds: times.sum(time => time.seconds),
    weighted_cost: times.sum(time => @cost(time)),
  }
}

fn Totals.add(edit self, other: Totals) {
  @matches += other.matches
  @pickup_seconds += other.pickup_seconds
  @weighted_cost += other.weighted_cost
}

pub fn Comparison.add(edit self, other: Comparison) {
  @batch.add(other.batch)
  @first_come.add(other.first_come)
  @both.riders += other.both.riders
  @both.seconds_saved += other.both.seconds_saved
  @both.ms_held += other.both.ms_held
}
