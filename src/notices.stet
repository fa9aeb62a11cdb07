// What goes out: one JSON object on each line, whose "type" names the case.
import json { Json }
import ./batches { Comparison }
import ./offers { Offer, OfferId }
import ./people { DriverId, RiderId }

pub type Notice =
  | offer(Pairing)
  | offer_ended(Ending)
  | pickup(Pairing)
  | pickup_canceled(Ending)
  | lapsed(Lapsed)
  | refused(Refused)
  | round(RoundReport)
  | summary(Summary)

pub Notice is Json { tag = :member("type") }

pub data Pairing { offer: OfferId, rider: RiderId, driver: DriverId, pickup_seconds: Int }

pub type EndReason = declined | expired | rider_canceled | driver_offline | driver_lapsed | stopped
pub data Ending { offer: OfferId, rider: RiderId, driver: DriverId, reason: EndReason }

pub data Lapsed { driver: DriverId }

// Why a well-formed event had no effect. Most are races, such as an accept that comes too late.
pub type Refusal = already_requested | unknown_rider | unknown_driver | not_on_trip | offer_not_live
pub data Refused { line: Int, reason: Refusal }

// `first_failure` says why the first failed call did, and is left out if none did.
pub data Calls { answered: Int, failed: Int, not_asked: Int, first_failure: Text? = none }

pub data RoundReport {
  round: Int,
  riders: Int,
  drivers: Int,
  known_times: Int,
  clusters: Int,
  calls: Calls,
  comparison: Comparison,
}

// `comparison` adds up those of the rounds, and `waiting` counts the riders left with no pickup.
pub data Summary {
  rounds: Int = 0,
  pickups: Int = 0,
  waiting: Int = 0,
  comparison: Comparison = Comparison {},
}

pub fn pairing(offer: Offer) -> Pairing {
  Pairing {
    offer: offer.id,
    rider: offer.pair.rider,
    driver: offer.pair.driver,
    pickup_seconds: offer.pickup_seconds,
  }
}

pub fn ended(offer: Offer, reason: EndReason) -> Notice {
  ending = Ending { offer: offer.id, rider: offer.pair.rider, driver: offer.pair.driver, reason }
  if offer.is_accepted { :pickup_canceled(ending) } else { :offer_ended(ending) }
}
