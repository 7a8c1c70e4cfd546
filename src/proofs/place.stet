part of place

// Leaving out a stop never makes a crew late. Rounding can cost the straight way a minute, but
// the stop took at least that long.
pub proof fn straight_is_no_slower(a: Point, b: Point, c: Point, speed: Speed) {
  claim travel_minutes(a, c, speed) <= travel_minutes(a, b, speed) + 1 + travel_minutes(b, c, speed)

  (first, second) = (travel_minutes(a, b, speed), travel_minutes(b, c, speed))
  straight = travel_minutes(a, c, speed)
  (near, far) = (first * speed * 1000 / 60 + 1, second * speed * 1000 / 60 + 1)
  triangle(b.x - a.x, b.y - a.y, b.z - a.z, c.x - b.x, c.y - b.y, c.z - b.z, near, far)
  if straight > first + 1 + second {
    reach = (straight - 1) * speed * 1000 / 60 + 1
    prove (straight - 1) * speed >= first * speed + speed + second * speed
    prove reach * reach >= (near + far) * (near + far)
  }
}

// If (x, y, z) is shorter than `p` and (u, v, w) than `q`, their sum is shorter than `p + q`.
proof fn triangle(x: Int, y: Int, z: Int, u: Int, v: Int, w: Int, p: Int, q: Int) {
  require p > 0, q > 0, x * x + y * y + z * z < p * p, u * u + v * v + w * w < q * q
  claim (x + u) * (x + u) + (y + v) * (y + v) + (z + w) * (z + w) < (p + q) * (p + q)

  (first, second, dot) = (x * x + y * y + z * z, u * u + v * v + w * w, x * u + y * v + z * w)
  (i, j, k) = (q * x - p * u, q * y - p * v, q * z - p * w)
  prove i * i + j * j + k * k >= 0

  // Multiplying those squares out is what bounds the dot product.
  prove i * i + j * j + k * k == q * q * first + p * p * second - 2 * (p * q) * dot
  prove q * q * first <= q * q * (p * p) and p * p * second <= p * p * (q * q)
  prove (p * q) * dot <= (p * q) * (p * q)
}
