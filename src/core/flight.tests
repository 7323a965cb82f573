fn at(latitude: Latitude, longitude: Longitude) -> Place { Place { latitude, longitude } }

test "known distances" {
  expect metres_between(at(50.0, 0.0), at(51.0, 0.0)) == 111_195     // One degree of latitude.
  expect metres_between(at(0.0, 179.5), at(0.0, -179.5)) == 111_195  // Across the date line.
  expect metres_between(at(0.0, 0.0), at(0.0, 180.0)) == 20_015_114
  expect metres_between(at(90.0, 10.0), at(90.0, -120.0)) == 0

  // London to Paris.
  expect metres_between(at(51.5074, -0.1278), at(48.8566, 2.3522)) / 100 == 3435
}

fn unit_vector(place: Place) -> (F64, F64, F64) {
  (north, east) = (place.latitude.to_radians(), place.longitude.to_radians())
  (north.cos() * east.cos(), north.cos() * east.sin(), north.sin())
}

test "a distance is the same both ways, and agrees with the angle between two vectors" (
  a: Place,
  b: Place,
) {
  ((ax, ay, az), (bx, by, bz)) = (unit_vector(a), unit_vector(b))
  cross = (ay * bz - az * by).hypot(az * bx - ax * bz).hypot(ax * by - ay * bx)
  expected = 6_371_008.8 * cross.atan2(ax * bx + ay * by + az * bz)
  expect F64(metres_between(a, b)).is_near(expected, 1.0)
  expect metres_between(a, b) == metres_between(b, a)
}

test "a flight at exactly the speed is allowed, and one metre more isn't" {
  (noon, flight) = (Moment.from_seconds(43_200), Flight { max_speed_kmh: 40.5, slack_m: 0 })
  expect flight.allows(81_000, noon, noon + 2h) and not flight.allows(81_001, noon, noon + 2h)

  loose = Flight { ..flight, slack_m: 500 }
  expect loose.allows(81_500, noon, noon + 2h) and not loose.allows(81_501, noon, noon + 2h)
  expect loose.allows(500, noon, noon) and not loose.allows(0, noon, noon - 1us)
}

test "the top speed over thousands of years doesn't overflow" {
  (first, last) = (Moment.from_seconds(-62_000_000_000), Moment.from_seconds(253_000_000_000))
  expect Flight { max_speed_kmh: 1000, slack_m: 0 }.allows(20_000_000, first, last)
}
