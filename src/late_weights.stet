// A waiting rider is carried forward by every round, but most of a replay's rounds can do nothing
// for them, and there may be billions. So this works out how often they've been carried from how
// many rounds have fallen, and the market is only told when they take part in one.
//
// Riders are numbered in order of request, and `rounds` is how many have fallen so far.

// How many more times each rider has been carried than there have been rounds. That stays the same
// for as long as they wait.
pub type LateWeights { head_starts: List<Int> }

pub fn LateWeights.new(riders: Size) -> LateWeights {
  LateWeights { head_starts: List.filled(riders, 0) }
}

pub fn LateWeights.begin_waiting(edit self, rider: Size, times_carried: Int, rounds: Int) {
  @head_starts[rider] = times_carried - rounds
}

pub fn LateWeights.times_carried(self, rider: Size, rounds: Int) -> Int {
  @head_starts[rider] + rounds
}

test "a rider is carried once by each round since they began to wait" {
  var weights = LateWeights.new(1)
  weights.begin_waiting(0, 2, rounds: 100)
  expect weights.times_carried(0, 100) == 2 and weights.times_carried(0, 107) == 9
}
