import ./textbook { Coordinates }

fn sighting(ra: F64, dec: F64, year: F64 = 2027.0) -> Sighting {
  Sighting { place: sky.place(ra, dec), year }
}

test "a target matches across 0h" {
  target = Target("wrap", 359.9999, 0.0, 1.0)
  expect target.matches(sighting(0.0001, 0.0))
  expect target.separation(sighting(0.0001, 0.0)) == 0.72
  expect not target.matches(sighting(0.0002, 0.0))
}

test "a target matches across a pole" {
  sign = each(1.0, -1.0)
  target = Target("polar", 10.0, sign * 89.9999, 1.0)
  expect target.matches(sighting(190.0, sign * 89.9999))
  expect target.separation(sighting(190.0, sign * 89.9999)) == 0.72
  expect not target.matches(sighting(190.0, sign * 89.9998))
}

// The places are from Gaia DR3, for 2016, and from SIMBAD, for 2000.
test "Barnard's Star is found where it was in 2000, and only then" {
  motion = Motion { east: -801.551, north: 10_362.394, epoch: 2016.0 }
  star = Target("barnard", 269.44850252544, 4.73942005111, 0.2, motion)
  expect star.matches(sighting(269.45207695862, 4.69336496658, 2000.0))
  expect not star.matches(sighting(269.45207695862, 4.69336496658, 2000.1))
  expect not star.matches(sighting(269.44850252544, 4.73942005111, 2000.0))
}

test "a star that drifts over a pole comes down the other side" {
  star = Target("polar", 30.0, 89.999, 0.01, Motion { east: 0.0, north: 720.0, epoch: 2000.0 })
  expect star.matches(sighting(123.0, 90.0, 2005.0))
  expect star.matches(sighting(210.0, 89.999, 2010.0))
}

test "separations and matches agree with the textbook" (
  ra: RightAscension,
  dec: Declination,
  radius: Radius,
  motion: Motion,
  year: Year,
  bearing: u8,
  offset: Radius,
) {
  target = Target("star", ra, dec, radius, motion)
  then = textbook.drifted(Coordinates { ra, dec }, motion.east, motion.north, year - motion.epoch)
  for arcseconds in [offset, 2.0 * offset, radius, radius + 2e-6] {
    at = textbook.travel(then, F64(bearing) * 360.0 / 256.0, arcseconds)
    seen = sighting(at.ra, at.dec, year)
    expect (F64(target.separation(seen).units) / 1e6).is_near(arcseconds, 2e-6)
    if arcseconds <= radius { expect target.matches(seen) }
    if arcseconds >= radius + 2e-6 { expect not target.matches(seen) }
  }
}
