// Short ways for tests to write events and to read notices.
import json
import ./events { ByDriver, ByRider, Dropoff, Event, Position, Reply, Request }
import ./market { Policy }
import ./notices { Notice }
import ./people { DriverId, RiderId }
import ./places { Place }
import ./shortlists { Reach }

// What the program uses when it's given no options.
pub const default_policy = Policy {
  reach: Reach { candidates: 8, radius_meters: 5000 },
  offer_time: 15s,
  rider_weight: 15,
  driver_weight: 2,
}

// Places are along the equator, where a block is about 111 m.
pub fn at_block(block: Int) -> Place { Place { lat: 0.0, lon: F64(block) / 1000.0 } }

pub fn request(rider: Str, block: Int) -> Event {
  :request(Request { rider: RiderId(rider), at: at_block(block) })
}

pub fn position(driver: Str, block: Int) -> Event {
  :position(Position { driver: DriverId(driver), at: at_block(block) })
}

// These are on the prime meridian.
pub fn request_at(rider: Str, lat: F64) -> Event {
  :request(Request { rider: RiderId(rider), at: Place { lat, lon: 0.0 } })
}

pub fn position_at(driver: Str, lat: F64) -> Event {
  :position(Position { driver: DriverId(driver), at: Place { lat, lon: 0.0 } })
}

pub fn dropoff(driver: Str, offer: Int? = none) -> Event {
  :dropoff(Dropoff { driver: DriverId(driver), offer })
}

pub fn cancel(rider: Str) -> Event { :cancel(ByRider { rider: RiderId(rider) }) }
pub fn offline(driver: Str) -> Event { :offline(ByDriver { driver: DriverId(driver) }) }
pub fn accept(offer: Int) -> Event { :accept(Reply { offer }) }
pub fn decline(offer: Int) -> Event { :decline(Reply { offer }) }

pub fn lines_of(events: [Event]) -> Text { events.map(event => "{json.encode(event)}\n").join("") }

pub fn notices_in(output: Str) -> List<Notice> {
  output.lines().map(line => json.try_decode<Notice>(line) else panic("it's a notice"))
}

// For example, "offer 1 ann cab, declined 1".
pub fn told(notices: [Notice]) -> Text {
  notices
    .map(notice => match notice {
      :offer(pairing) => "offer {pairing.offer} {pairing.rider} {pairing.driver}"
      :pickup(pairing) => "pickup {pairing.offer} {pairing.rider} {pairing.driver}"
      :offer_ended(ending) => "{ending.reason.name} {ending.offer}"
      :pickup_canceled(ending) => "{ending.reason.name} pickup {ending.offer}"
      :lapsed(lapsed) => "lapsed {lapsed.driver}"
      :refused(refused) => "refused {refused.reason.name}"
      :round(report) => "round {report.round}"
      :summary(summary) => "{summary.pickups} picked up and {summary.waiting} waiting"
    })
    .join(", ")
}
