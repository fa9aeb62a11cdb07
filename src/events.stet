// What comes in: one JSON object on each line, whose "type" names the case.
import json { Json }
import ./offers { OfferId }
import ./people { DriverId, RiderId }
import ./places { Place }

pub type Event =
  | request(Request)
  | cancel(ByRider)
  | position(Position)
  | dropoff(Dropoff)
  | offline(ByDriver)
  | accept(Reply)
  | decline(Reply)

pub Event is Json { tag = :member("type") }

pub data Request { rider: RiderId, at: Place }
pub data Position { driver: DriverId, at: Place }
pub data ByRider { rider: RiderId }
pub data ByDriver { driver: DriverId }
pub data Reply { offer: OfferId }

// With no `offer`, it ends whichever trip the driver is on. A null mustn't be taken for that.
pub data Dropoff { driver: DriverId, offer: OfferId? = none }

pub Dropoff is Json { null_is_none = false }

test "an event is read from its line" {
  expect json.decode<Event>(`{"type":"request","rider":"ann","at":{"lat":51.5,"lon":0}}`)
    == :request(Request { rider: RiderId("ann"), at: Place { lat: 51.5, lon: 0.0 } })
  expect json.decode<Event>(`{"offer":7,"type":"accept"}`) == :accept(Reply { offer: 7 })
}

test "a blank name, a place off the map and an unknown type are refused" {
  line = each(
    `{"type":"cancel","rider":""}`,
    `{"type":"position","driver":"cab","at":{"lat":91,"lon":0}}`,
    `{"type":"position","driver":"cab","at":{"lat":0,"lon":-1e999}}`,
    `{"type":"wave"}`,
  )
  expect json.try_decode<Event>(line) is none
}
