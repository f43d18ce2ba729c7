import random
import ./target { Motion }
import ./textbook { Coordinates }

fn sighting(at: Coordinates, year: F64) -> Sighting {
  Sighting { place: sky.place(at.ra, at.dec), year }
}

fn names_found(index: Index, seen: Sighting) -> List<Text> {
  index.search(seen).map(at => index.targets[at].name).sorted()
}

// From `low` to `high`, with as many in each power of ten.
fn any_size(edit rng: random.Rng, low: F64, high: F64) -> F64 {
  low * (high / low).pow(rng.float())
}

// Each target gets a sighting just inside or just outside its radius, on a date when it has moved
// as far as it can, or on any other.
test "the index finds the same targets as checking every one" (seed: u32, ra: u8, dec: u8) {
  var rng = random.new(Int(seed))
  centers = [
    Coordinates { ra: 0.0, dec: 90.0 },
    Coordinates { ra: 0.0, dec: -90.0 },
    Coordinates { ra: 0.0, dec: 0.0 },
    Coordinates { ra: 360.0, dec: -60.0 },
    Coordinates { ra: 180.0, dec: 30.0 },
    Coordinates { ra: F64(ra) * 360.0 / 255.0, dec: F64(dec) * 180.0 / 255.0 - 90.0 },
  ]

  var targets = List<Target>(), sightings = List<Sighting>()
  for i in 0..60 {
    distance = any_size(edit rng, 0.01, 10_000.0)
    at = textbook.travel(centers[i % centers.size], 360.0 * rng.float(), distance)
    radius = any_size(edit rng, 0.01, 324_000.0)
    drift = if rng.below(3) == 0 { 0.0 } else { any_size(edit rng, 1.0, 100_000.0) }
    east = drift * (2.0 * rng.float() - 1.0)
    north = drift * (2.0 * rng.float() - 1.0)
    years = [1900.0, 2200.0, 1900.0 + 300.0 * rng.float()]
    epoch = years[rng.below(3)]
    year = years[rng.below(3)]
    targets.push(Target("star-{i}", at.ra, at.dec, radius, Motion { east, north, epoch }))

    then = textbook.drifted(at, east, north, year - epoch)
    offset = radius * if i % 5 == 0 { 1.001 } else { 0.999 }
    sightings.push(sighting(textbook.travel(then, 360.0 * rng.float(), offset), year))
  }

  index = Index(targets)
  for i, seen in sightings {
    found = names_found(index, seen)
    expect found == targets.filter(each_one => each_one.matches(seen)).map(it => it.name).sorted()
    expect found.has("star-{i}") == (i % 5 != 0)
  }
}

test "a sighting at a pole finds the targets on every side" {
  sign = each(1.0, -1.0)
  index = Index(List.filled_by(361, ra => Target("{ra}", F64(ra), sign * 89.9999, 0.4)))
  expect index.search(sighting(Coordinates { ra: 77.0, dec: sign * 90.0 }, 2027.0)).size == 361
}

test "an empty index finds nothing" (seen: Sighting) { expect Index([]).search(seen).is_empty() }

test "a wide target doesn't put narrow ones in a wide tier" {
  expect tier_of(Target("narrow", 0.0, 0.0, 3.0)) == 0
  expect tier_of(Target("hemisphere", 0.0, 0.0, 324_000.0)) == tier_count - 1
}

test "a search gives up if it has too many targets to check, in one tier or in all together" {
  near = List.filled_by(10, i => Target("near", 10.0, 0.0, if i < 6 { 1.0 } else { 60.0 }))
  index = Index(near + List.filled(100, Target("far", 50.0, 0.0, 1.0)))
  seen = sighting(Coordinates { ra: 10.0, dec: 0.0 }, 2027.0)
  expect index.search_up_to(seen, each(0..10)) is none
  expect index.search_up_to(seen, 10)?.size == 10
}
