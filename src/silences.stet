// When each driver falls silent, unless they report a position first. It knows nothing of who is
// signed on, and forgets a driver once they've fallen silent.
import ./people { DriverId }

// Of two that are due at once, the lower `turn` is from the earlier position.
pub data Alarm { due: Duration, turn: Int, driver: DriverId }

pub type Silences {
  // With no limit, nobody is ever silent and nothing is kept.
  pub readonly limit: Duration?,
  pub readonly latest: Map<DriverId, Alarm> = Map(),
  // One for each driver in `latest`. It may be from an earlier position, since a fleet sends too
  // many to move an alarm for each. It's put back when it rings.
  alarms: Heap<Alarm> = Heap(),
  last_turn: Int = 0,
}
  claim every method { @limit == old @limit }
  claim @limit is not none or @latest.is_empty()
  // Every driver has an alarm that rings in time.
  claim is_heap(@alarms.items(), is_sooner)
  claim every driver, known in @latest {
    known.driver == driver
      and any alarm in @alarms.items() { alarm.driver == driver and alarm.due <= known.due }
  }

// Every driver but this one is as they were.
pub spec fn Silences.same_but_for(self, before: Silences, driver: DriverId) -> Bool {
  every other: DriverId {
    other == driver or @latest.get(other) == before.latest.get(other)
  }
}

// The only change is that this driver is now in time until the limit has passed.
pub spec fn Silences.has_heard(self, before: Silences, driver: DriverId, now: Duration) -> Bool {
  @same_but_for(before, driver) and every time: Duration {
    @is_silent(driver, time)
      == (before.is_silent(driver, time) and before.limit is some(limit) and time >= now + limit)
  }
}

pub fn Silences.new(limit: Duration?) -> Silences {
  claim result.limit == limit and result.latest.is_empty()

  Silences { limit }
}

pub fn Silences.is_silent(self, driver: DriverId, now: Duration) -> Bool {
  @limit is not none and not (@latest.get(driver) is some(alarm) and now < alarm.due)
}

// Whether `take_due` has returned them since their latest position.
pub fn Silences.has_run_out(self, driver: DriverId) -> Bool {
  @limit is not none and not @latest.has(driver)
}

// A position that's older than the latest changes nothing.
pub fn Silences.hear(edit self, driver: DriverId, now: Duration) {
  claim @has_heard(old self, driver, now)

  due = now + (@limit else return)
  @last_turn += 1
  if edit @latest.get(driver) is some(known) {
    if due >= known.due {
      known.due = due
      known.turn = @last_turn
    }
  } else {
    alarm = Alarm { due, turn: @last_turn, driver }
    @latest[driver] = alarm
    @alarms.push(alarm, is_sooner)
  }
}

// Nobody falls silent before this.
pub fn Silences.next_due(self) -> Duration? {
  claim every _, known in @latest { result is some(next) and next <= known.due }

  @alarms.peek()?.due
}

// Forgets and returns the first driver to have fallen silent by now.
pub fn Silences.take_due(edit self, now: Duration) -> Alarm? {
  claim if result is some(alarm) {
    (old @latest).get(alarm.driver) == alarm
      and alarm.due <= now
      and not @latest.has(alarm.driver)
      and @same_but_for(old self, alarm.driver)
  } else {
    identical(@latest, old @latest) and every _, known in @latest { now < known.due }
  }

  while @alarms.peek() is some(first) and first.due <= now {
    invariant identical(@latest, old @latest)

    latest = copy @latest[first.driver]
    is_latest = latest == first
    @alarms.pop(is_sooner)
    if is_latest {
      @latest.swap_remove(latest.driver)
      return latest
    }

    @alarms.push(latest, is_sooner)
  }

  proof heap_root_is_minimum(@alarms.items(), is_sooner)
  none
}

fn is_sooner(a: Alarm, b: Alarm) -> Bool { (a.due, a.turn) < (b.due, b.turn) }
