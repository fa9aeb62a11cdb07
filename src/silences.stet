// When each driver falls silent, unless they report a position first. It knows nothing of who is
// signed on, and forgets a driver once they've fallen silent.
import ./people { DriverId }

// Of two that are due at once, the lower `turn` is from the earlier position.
pub data Alarm { due: Duration, turn: Int, driver: DriverId }

pub type Silences {
  // With no limit, nobody is ever silent and nothing is kept.
  pub readonly limit: Duration?,
  pub readonly latest: Map<DriverId, Alarm> = Map(),
  // One for each driver in `latest`. It may be from an earlier position, since a fleet sends too
  // many to move an alarm for each. It's put back when it rings.
  alarms: Heap<Alarm> = Heap(),
  last_turn: Int = 0,
}

pub fn Silences.new(limit: Duration?) -> Silences { Silences { limit } }

pub fn Silences.is_silent(self, driver: DriverId, now: Duration) -> Bool {
  @limit is not none and not (@latest.get(driver) is some(alarm) and now < alarm.due)
}

// Whether `take_due` has returned them since their latest position.
pub fn Silences.has_run_out(self, driver: DriverId) -> Bool {
  @limit is not none and not @latest.has(driver)
}

// A position that's older than the latest changes nothing.
pub fn Silences.hear(edit self, driver: DriverId, now: Duration) {
  due = now + (@limit else return)
  @last_turn += 1
  if edit @latest.get(driver) is some(known) {
    if due >= known.due {
      known.due = due
      known.turn = @last_turn
    }
  } else {
    alarm = Alarm { due, turn: @last_turn, driver }
    @latest[driver] = alarm
    @alarms.push(alarm, is_sooner)
  }
}

// Nobody falls silent before this.
pub fn Silences.next_due(self) -> Duration? { @alarms.peek()?.due }

// Forgets and returns the first driver to have fallen silent by now.
pub fn Silences.take_due(edit self, now: Duration) -> Alarm? {
  while @alarms.peek() is some(first) and first.due <= now {
    latest = copy @latest[first.driver]
    is_latest = latest == first
    @alarms.pop(is_sooner)
    if is_latest {
      @latest.swap_remove(latest.driver)
      return latest
    }

    @alarms.push(latest, is_sooner)
  }

  none
}

fn is_sooner(a: Alarm, b: Alarm) -> Bool { (a.due, a.turn) < (b.due, b.turn) }
