// Places on the sky, and dates.

pub type RightAscension = F64 where 0.0 <= it <= 360.0  // in degrees
pub type Declination = F64 where -90.0 <= it <= 90.0    // in degrees

// A Julian year, such as 2016.0. The index allows for a star's drift over all of this range.
pub type Year = F64 where first_year <= it <= last_year

pub const first_year = 1900.0
pub const last_year = 2200.0

pub fn year_of_mjd(mjd: F64) -> Year? { Year.of(2000.0 + (mjd - 51_544.5) / 365.25) }

expect year_of_mjd(51_544.5) == 2000.0
expect year_of_mjd(57_388.5) == 2016.0
expect year_of_mjd(2_461_412.5) is none  // A Julian date isn't taken for a modified one.
