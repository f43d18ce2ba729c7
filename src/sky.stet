// Places on the sky, and dates. A place is a unit vector, so the poles and the line where right
// ascension wraps around are no different from anywhere else.

pub type RightAscension = F64 where 0.0 <= it <= 360.0  // in degrees
pub type Declination = F64 where -90.0 <= it <= 90.0    // in degrees
pub type Arcseconds = Decimal(6)

// A Julian year, such as 2016.0. The index allows for a star's drift over all of this range.
pub type Year = F64 where first_year <= it <= last_year

pub const first_year = 1900.0
pub const last_year = 2200.0

pub fn year_of_mjd(mjd: F64) -> Year? { Year.of(2000.0 + (mjd - 51_544.5) / 365.25) }

// One part of a unit vector, with room for rounding.
pub type Component = F64 where -1.001 <= it <= 1.001

// z points to the north pole, and x to the equator at 0h.
pub data Direction { x: Component, y: Component, z: Component }

// Something that was seen at a place on a date.
pub data Sighting { place: Direction, year: Year }

// A point that's on the unit sphere, though its type doesn't say so.
pub data Point { x: F64, y: F64, z: F64 }

pub fn place(ra: RightAscension, dec: Declination) -> Direction {
  longitude = ra.to_radians()
  latitude = dec.to_radians()
  Direction {
    x: latitude.cos() * longitude.cos(),
    y: latitude.cos() * longitude.sin(),
    z: latitude.sin(),
  }
}

// The direction along the sky at a place, for a bearing in radians from north through east. At a
// pole, north and east are those of the meridian that `ra` names.
pub fn heading(ra: RightAscension, dec: Declination, bearing: F64) -> Direction {
  longitude = ra.to_radians()
  latitude = dec.to_radians()
  east = bearing.sin()
  north = bearing.cos()
  Direction {
    x: -east * longitude.sin() - north * latitude.sin() * longitude.cos(),
    y: east * longitude.cos() - north * latitude.sin() * longitude.sin(),
    z: north * latitude.cos(),
  }
}

pub fn radians_of_arcseconds(arcseconds: F64) -> F64 { (arcseconds / 3600.0).to_radians() }

fn length(x: F64, y: F64, z: F64) -> F64 {
  claim if x.abs() <= 4.0 and y.abs() <= 4.0 and z.abs() <= 4.0 {
    x.abs() <= result + 1e-12 and z.abs() <= result + 1e-12
  }

  (x * x + y * y + z * z).sqrt()
}

// The distance in a straight line through the sphere.
pub fn chord(a: Point, b: Direction) -> F64 { length(a.x - b.x, a.y - b.y, a.z - b.z) }

// The angle between two places. This formula stays accurate from 0 to 180 degrees.
pub fn separation(a: Point, b: Direction) -> Arcseconds {
  radians = 2.0 * chord(a, b).atan2(length(a.x + b.x, a.y + b.y, a.z + b.z))
  microarcseconds =
    (radians.to_degrees() * 3600e6).round().to_int() else panic("an angle is at most 180 degrees")
  Arcseconds.units(microarcseconds)
}

expect year_of_mjd(51_544.5) == 2000.0
expect year_of_mjd(57_388.5) == 2016.0
expect year_of_mjd(2_461_412.5) is none  // A Julian date isn't taken for a modified one.
