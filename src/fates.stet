// What became of each request in a history, and the line that sums them up.
import json { Json }

pub data Pickup { wait_ms: Int, seconds: Int }

pub type Fate = served(Pickup) | canceled | unserved

pub data Waits is Json { mean: Int, p90: Int, max: Int }

// The riders who were served both in this history and by the nearest car.
pub data Both is Json { riders: Int = 0, ms_saved: Int = 0, better: Int = 0, worse: Int = 0 }

pub data Report {
  window_ms: Int,
  served: Int,
  canceled: Int,
  unserved: Int,
  wait_ms: Waits?,
  pickup_seconds: Int,
  both: Both,
}

pub Report is Json { writes_null = true }

// Both lists have a fate for each request, in the same order.
pub fn report(window_ms: Int, fates: [Fate], by_nearest_car: [Fate]) -> Report {
  require fates.size == by_nearest_car.size
  claim result.served + result.canceled + result.unserved == fates.size

  pickups = fates.filter_map(fate => if fate is :served(pickup) { pickup } else { none })
  Report {
    window_ms,
    served: fates.count(fate => fate is :served(_)),
    canceled: fates.count(fate => fate is :canceled),
    unserved: fates.count(fate => fate is :unserved),
    wait_ms: sum_up(pickups.map(pickup => pickup.wait_ms)),
    pickup_seconds: pickups.sum(pickup => pickup.seconds),
    both: compare(fates, by_nearest_car),
  }
}

fn sum_up(take waits: List<Int>) -> Waits? {
  waits.sort()
  longest = try waits.last()
  Waits {
    mean: waits.sum() / waits.size,
    p90: waits[(9 * waits.size).ceil_div(10) - 1],
    max: longest,
  }
}

fn compare(fates: [Fate], by_nearest_car: [Fate]) -> Both {
  var both = Both {}
  for rider, fate in fates {
    if fate is :served(here) and by_nearest_car[rider] is :served(there) {
      both.riders += 1
      both.ms_saved += there.wait_ms - here.wait_ms
      if here.wait_ms < there.wait_ms { both.better += 1 }
      if here.wait_ms > there.wait_ms { both.worse += 1 }
    }
  }

  both
}
