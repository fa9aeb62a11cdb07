// The log that a replay plays: the worker's events, each with its time, as one JSON object on each
// line.
import format
import json { Json }
import ./events { ByDriver, ByRider, Position }
import ./people { DriverId, RiderId }
import ./places { Place }

pub type Milliseconds = Int where it >= 0, "can't be negative"

pub data Ride {
  rider: RiderId,
  at: Place,
  to: Place,
  declined_by: List<DriverId> = [],
  ignored_by: List<DriverId> = [],
}

pub type Logged = request(Ride) | cancel(ByRider) | position(Position) | offline(ByDriver)

pub Logged is Json { tag = :member("type") }

pub data Entry is Json { ms: Milliseconds, event: format.Flat<Logged> }

// A rider's number is their position in `rides`, which are in order of request.
pub type EventLog {
  pub readonly entries: List<Entry> = [],
  pub readonly rides: Map<RiderId, Ride> = Map(),
}
  claim every at in 1..@entries.size { @entries[at - 1].ms <= @entries[at].ms }
  // No request has replaced another.
  claim @rides.size == @entries.count(entry => entry.event.value is :request(_))

pub table BadEntry | message: LogLine {
  earlier          | "its ms is below that of the line before"
  repeated_rider   | "an earlier request names the same rider"
}

pub fn EventLog.new() -> EventLog { EventLog {} }

pub fn EventLog.add_line(edit self, line: [u8]) {
  if not line.trim().is_empty() { @add(json.decode<Entry>(line)) }
}

pub fn EventLog.add(edit self, take entry: Entry) {
  if @entries.last() is some(last) and entry.ms < last.ms { fail BadEntry.earlier }
  if entry.event.value is :request(ride) {
    if @rides.has(ride.rider) { fail BadEntry.repeated_rider }
    @rides[ride.rider] = ride
  }

  @entries.push(entry)
}
