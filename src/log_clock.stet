// A history's clock, which jumps from one event to the next, and says when its rounds fall.

// A time, a wait or a weight has outgrown the numbers that hold it, which takes many years.
pub data TooLong {}

// A Duration stops here, after about 36,000 years.
pub const end_of_time = Duration.from_ms(Int.max_value())

pub type LogClock {
  // With none, there are no rounds.
  pub readonly window: Duration?,
  // The log's `ms` at which this reads 0.
  origin_ms: Int,
  pub readonly now: Duration = 0s,
}

// It starts at a multiple of the window, and before any round that has work to do.
pub fn LogClock.new(first_ms: Int, window: Duration?) -> LogClock {
  step = (window else 1ms).ms()
  LogClock { window, origin_ms: max(first_ms / step - 1, 0) * step }
}

// What this reads at one of the log's times.
pub fn LogClock.time_of(self, ms: Int) -> Duration { Duration.from_ms(ms - @origin_ms) }

pub fn LogClock.advance_to(edit self, time: Duration) {
  if time == end_of_time { fail TooLong {} }
  @now = time
}

pub fn LogClock.is_round_due(self) -> Bool {
  @window is some(window) and @now > 0s and @now % window == 0s
}

pub fn LogClock.next_round(self) -> Duration? {
  window = try @window
  @now.round_down(window) + window
}

// This counts the rounds that were skipped too.
pub fn LogClock.rounds_before_now(self) -> Int {
  window = @window else return 0
  max(@now - 1ms, 0s) / window
}

test "rounds fall at the log's own multiples of the window, wherever it starts" {
  var clock = LogClock.new(1_800_000_001_000, 3s)
  clock.advance_to(clock.time_of(1_800_000_001_000))
  expect not clock.is_round_due() and clock.next_round() == clock.time_of(1_800_000_003_000)

  earlier = clock.rounds_before_now()
  clock.advance_to(clock.time_of(1_800_000_006_000))
  expect clock.is_round_due() and clock.rounds_before_now() == earlier + 1
}
