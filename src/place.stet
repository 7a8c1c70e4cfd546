// Where buildings and depots are, and how long it takes to get from one to another.
part proofs/place

import json { Json }

pub type Latitude = F64 where -90.0 <= it <= 90.0
pub type Longitude = F64 where -180.0 <= it <= 180.0

pub data Location { latitude: Latitude, longitude: Longitude }
pub Location is Json

// A crew's average speed as the crow flies, in kilometers an hour.
pub type Speed = Int where 1 <= it <= 200

const earth_radius = 6_371_000

type Meters = Int where -earth_radius <= it <= earth_radius

// A location in meters from the Earth's center. The planner measures millions of distances, and
// these need no trigonometry and have no trouble at the poles or the date line.
pub data Point { x: Meters, y: Meters, z: Meters }

pub fn Location.point(self) -> Point {
  (north, east) = (@latitude.to_radians(), @longitude.to_radians())
  Point {
    x: part_of_radius(north.cos() * east.cos()),
    y: part_of_radius(north.cos() * east.sin()),
    z: part_of_radius(north.sin()),
  }
}

fn part_of_radius(fraction: F64) -> Meters {
  (fraction * F64(earth_radius)).round().to_int(-earth_radius, earth_radius)
    else panic("a sine or a cosine is between -1 and 1")
}

// Whether a crew that goes straight for this long ends up less than a meter short of `to`.
spec fn gets_there(from: Point, to: Point, speed: Speed, minutes: Int) -> Bool {
  (x, y, z) = (to.x - from.x, to.y - from.y, to.z - from.z)
  reach = minutes * speed * 1000 / 60 + 1
  x * x + y * y + z * z < reach * reach
}

// The time to cover the straight line between two points, rounded up to a whole minute.
pub fn travel_minutes(from: Point, to: Point, speed: Speed) -> Int {
  claim 0 <= result <= 2_000_000
  claim gets_there(from, to, speed, result)
  claim result == 0 or not gets_there(from, to, speed, result - 1)

  (x, y, z) = (to.x - from.x, to.y - from.y, to.z - from.z)
  meters = (x * x + y * y + z * z).isqrt()
  minutes = (meters * 60).ceil_div(speed * 1000)
  spec reach = (minutes - 1) * speed * 1000 / 60 + 1
  prove minutes == 0 or 0 <= reach <= meters
  minutes
}
