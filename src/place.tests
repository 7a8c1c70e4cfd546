fn minutes_between(from: (Latitude, Longitude), to: (Latitude, Longitude), speed: Speed) -> Int {
  travel_minutes(
    Location { latitude: from.0, longitude: from.1 }.point(),
    Location { latitude: to.0, longitude: to.1 }.point(),
    speed,
  )
}

test "travel takes the distance over the speed, rounded up" {
  expect minutes_between((51.5, -0.1), (51.5, -0.1), 30) == 0
  expect minutes_between((0.0, 0.0), (0.0001, 0.0), 30) == 1                // 11 m
  expect minutes_between((0.0, 0.0), (0.1, 0.0), 30) == 23                  // 11.1 km
  expect minutes_between((51.5074, -0.1278), (48.8566, 2.3522), 60) == 344  // London to Paris
}

test "the date line and the poles are no obstacle" {
  expect minutes_between((0.0, 179.95), (0.0, -179.95), 30) == 23
  expect minutes_between((90.0, 0.0), (90.0, 180.0), 1) == 0
}

test "travel takes as long in both directions" (a: Location, b: Location, speed: Speed) {
  expect travel_minutes(a.point(), b.point(), speed) == travel_minutes(b.point(), a.point(), speed)
}

// A job takes at least a minute, so stopping for one never gets a crew anywhere sooner.
test "rounding saves a detour a minute at most" (a: Point, b: Point, c: Point, speed: Speed) {
  detour = travel_minutes(a, b, speed) + travel_minutes(b, c, speed)
  expect travel_minutes(a, c, speed) <= detour + 1
}
