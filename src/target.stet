// One entry of a watchlist, and the rule for when a sighting matches it.
import bytes { Bytes }
import ./sky { Component, Declination, Direction, Point, RightAscension, Sighting, Year }

// In arcseconds, up to a hemisphere. Much beyond that, a chord can't tell angles apart.
pub type Radius = F64 where 0.0 < it <= 324_000.0

// Separations are reported to a millionth of an arcsecond. One that rounds to the radius matches.
const radius_allowance = 0.5e-6

// In milliarcseconds a year. The fastest known star moves about 10,400.
pub type Drift = F64 where -100_000.0 <= it <= 100_000.0

// Proper motion as catalogs give it: `east` already includes the cosine of the declination.
pub data Motion { east: Drift, north: Drift, epoch: Year }

pub const at_rest = Motion { east: 0.0, north: 0.0, epoch: 2000.0 }

type Speed = F64 where 0.0 <= it <= 0.0007  // in radians a year
type Chord = F64 where 0.0 <= it <= 2.0

pub type Target {
  pub readonly name: Text,
  pub readonly place: Direction,  // where it is at `epoch`
  epoch: Year,
  heading: Direction,
  speed: Speed,
  max_chord: Chord,  // its radius, as a straight line
}

pub Target is Bytes  // for a standing list

pub fn Target.new(
  name: Str,
  ra: RightAscension,
  dec: Declination,
  radius: Radius,
  motion: Motion = at_rest,
) -> Target {
  Target {
    name,
    place: sky.place(ra, dec),
    epoch: motion.epoch,
    heading: sky.heading(ra, dec, motion.east.atan2(motion.north)),
    speed: sky.radians_of_arcseconds(motion.east.hypot(motion.north) / 1000.0),
    max_chord: 2.0 * (sky.radians_of_arcseconds(radius + radius_allowance) / 2.0).sin(),
  }
}

// A star travels in a straight line through space, at right angles to our line of sight at its
// epoch. This is where that line appears on the sky.
pub fn Target.place_in(self, year: Year) -> Point {
  travel = @speed * (year - @epoch)
  Point {
    x: moved(@place.x, @heading.x, travel),
    y: moved(@place.y, @heading.y, travel),
    z: moved(@place.z, @heading.z, travel),
  }
}

fn moved(start: Component, heading: Component, travel: F64) -> F64 {
  claim if travel.abs() <= 0.22 { (result - start).abs() <= 1.2 * travel.abs() + 1e-12 }

  distance = (1.0 + travel * travel).sqrt()
  prove if travel.abs() <= 0.22 { 1.0 <= distance <= 1.0 + 0.15 * travel.abs() + 1e-14 }
  prove if travel.abs() <= 0.22 { (heading * travel).abs() <= 1.002 * travel.abs() + 1e-14 }
  (start + heading * travel) / distance
}

pub fn Target.matches(self, sighting: Sighting) -> Bool {
  sky.chord(@place_in(sighting.year), sighting.place) <= @max_chord
}

pub fn Target.separation(self, sighting: Sighting) -> sky.Arcseconds {
  sky.separation(@place_in(sighting.year), sighting.place)
}

// How far a sighting that matches can be from `place` along any axis, whatever its date.
pub fn Target.reach(self) -> F64 {
  longest_travel = @speed * max(@epoch - sky.first_year, sky.last_year - @epoch)

  // The extra quarter covers the sphere's curve, and the last term covers rounding.
  @max_chord + 1.25 * longest_travel + 1e-9
}

// The index relies on this.
pub proof fn matches_are_in_reach(target: Target, sighting: Sighting) {
  require target.matches(sighting)
  claim (sighting.place.x - target.place.x).abs() <= target.reach()
  claim (sighting.place.z - target.place.z).abs() <= target.reach()

  travel = target.speed * (sighting.year - target.epoch)
  longest = target.speed * max(target.epoch - sky.first_year, sky.last_year - target.epoch)
  prove travel.abs() <= 0.22
  prove travel.abs() <= longest + 1e-12
  then = target.place_in(sighting.year)
  prove then.x.abs() <= 2.0 and then.y.abs() <= 2.0 and then.z.abs() <= 2.0
  prove (then.x - sighting.place.x).abs() <= target.max_chord + 1e-11
  prove (then.z - sighting.place.z).abs() <= target.max_chord + 1e-11
  prove (then.x - target.place.x).abs() <= 1.2 * longest + 1e-11
  prove (then.z - target.place.z).abs() <= 1.2 * longest + 1e-11
}
