// Where buildings and depots are.
import json { Json }

pub type Latitude = F64 where -90.0 <= it <= 90.0
pub type Longitude = F64 where -180.0 <= it <= 180.0

pub data Location { latitude: Latitude, longitude: Longitude }
pub Location is Json
