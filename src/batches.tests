// Every rider has been held for 2 s. Each time is a rider, a driver and seconds.
fn batch_of(rider_weights: [Int], driver_weights: [Int], times: [(Size, Size, Seconds)]) -> Batch {
  Batch {
    riders: rider_weights.map(weight => BatchRider { weight, held: 2s }),
    driver_weights: copy driver_weights,
    times: times.map(((rider, driver, seconds)) => PickupTime { rider, driver, seconds }),
  }
}

fn compared(batch: Batch) -> Comparison { batch.compare_with_first_come(batch.best().matching) }

test "a batch saves what first come loses by giving the first rider the nearest car" {
  batch = batch_of([10, 0], [0, 1], [(1, 0, 65), (1, 1, 400), (0, 1, 70), (0, 0, 60)])
  expect compared(batch) == Comparison {
    batch: Totals { matches: 2, pickup_seconds: 135, weighted_cost: 124 },
    first_come: Totals { matches: 2, pickup_seconds: 460, weighted_cost: 449 },
    both: Shared { riders: 2, seconds_saved: 325, ms_held: 4000 },
  }
}

test "an extra match may cost another rider time, and the comparison shows both" {
  var comparison = compared(batch_of([0, 0], [0, 0], [(0, 0, 60), (0, 1, 90), (1, 0, 50)]))
  expect comparison.batch.matches == 2 and comparison.first_come.matches == 1
  expect comparison.both == Shared { riders: 1, seconds_saved: -30, ms_held: 2000 }

  comparison.add(copy comparison)
  expect comparison == Comparison {
    batch: Totals { matches: 4, pickup_seconds: 280, weighted_cost: 280 },
    first_come: Totals { matches: 2, pickup_seconds: 120, weighted_cost: 120 },
    both: Shared { riders: 2, seconds_saved: -60, ms_held: 4000 },
  }
}

test "enough weight wins a scarce car, or a scarce rider, from someone nearer" {
  expect batch_of([39, 0], [0], [(0, 0, 100), (1, 0, 60)]).best().matching == [1]
  expect batch_of([41, 0], [0], [(0, 0, 100), (1, 0, 60)]).best().matching == [0]
  expect batch_of([0], [41, 0], [(0, 0, 100), (0, 1, 60)]).best().matching == [0]
}

type Person = Int where 0 <= it < 4

fn is_matched(batch: Batch, rider: Size) -> Bool {
  batch.best().matching.any(at => batch.times[at].rider == rider)
}

test "more weight never costs a rider their match" (
  weights: [u8; 4],
  times: List<(Person, Person, u8)>,
  rider: Person,
) {
  var batch = batch_of(
    weights.map(weight => Int(weight)),
    [0, 0, 0, 0],
    times.map(((from, to, seconds)) => (Size(from), Size(to), Seconds(seconds))),
  )
  was_matched = is_matched(batch, rider)
  batch.riders[rider].weight += 1
  expect is_matched(batch, rider) or not was_matched
}
