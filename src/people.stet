// Who and what an offer is about.

pub type RiderId = distinct Text where it.size > 0
pub type DriverId = distinct Text where it.size > 0

pub data Pair { rider: RiderId, driver: DriverId }
