// Short ways for tests to write a replay's log.
import format
import json
import ./events { ByDriver, ByRider, Position }
import ./logs { Entry, EventLog, Logged, Ride }
import ./people { DriverId, RiderId }
import ./places { Place }

// A log's places are north of latitude 51.5 on the prime meridian, where a block is about 111 m.
fn blocks_north(blocks: Int) -> Place { Place { lat: F64(51_500 + blocks) / 1000.0, lon: 0.0 } }

pub fn entry(ms: Int, take event: Logged) -> Entry { Entry { ms, event: format.Flat(event) } }

pub fn position(ms: Int, driver: Str, block: Int) -> Entry {
  entry(ms, :position(Position { driver: DriverId(driver), at: blocks_north(block) }))
}

pub fn offline(ms: Int, driver: Str) -> Entry {
  entry(ms, :offline(ByDriver { driver: DriverId(driver) }))
}

pub fn request(
  ms: Int,
  rider: Str,
  from: Int,
  to: Int,
  declined_by: [Str] = [],
  ignored_by: [Str] = [],
) -> Entry {
  entry(ms, :request(Ride {
    rider: RiderId(rider),
    at: blocks_north(from),
    to: blocks_north(to),
    declined_by: declined_by.map(name => DriverId(name)),
    ignored_by: ignored_by.map(name => DriverId(name)),
  }))
}

pub fn cancel(ms: Int, rider: Str) -> Entry {
  entry(ms, :cancel(ByRider { rider: RiderId(rider) }))
}

pub fn lines_of(entries: [Entry]) -> Text { entries.map(each => "{json.encode(each)}\n").join("") }

pub fn log_of(entries: [Entry]) -> EventLog {
  var log = EventLog.new()
  for each in entries { log.add(each) }
  log
}
