// A model for the tests, in the textbook's spherical trigonometry. It shares no code with the
// broker, which uses vectors.

pub data Coordinates { ra: F64, dec: F64 }  // in degrees

// Goes along a great circle, on a bearing in degrees from north through east.
pub fn travel(from: Coordinates, bearing: F64, arcseconds: F64) -> Coordinates {
  dec = from.dec.to_radians()
  angle = (arcseconds / 3600.0).to_radians()
  north = angle.sin() * bearing.to_radians().cos()
  east = angle.sin() * bearing.to_radians().sin()
  outward = dec.cos() * angle.cos() - dec.sin() * north
  up = dec.sin() * angle.cos() + dec.cos() * north
  Coordinates {
    ra: (from.ra + east.atan2(outward).to_degrees()).floor_mod(360.0),
    dec: up.atan2(outward.hypot(east)).to_degrees(),
  }
}

// Where a star appears after some years. Its drift is in milliarcseconds a year.
pub fn drifted(from: Coordinates, east: F64, north: F64, years: F64) -> Coordinates {
  tangent = (east.hypot(north) * years / 3_600_000.0).to_radians()
  travel(from, east.atan2(north).to_degrees(), tangent.atan().to_degrees() * 3600.0)
}
