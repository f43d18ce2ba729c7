// Finds the targets that a sighting matches, without checking every one.
//
// The sphere is cut into bands of declination, which are slices along the z axis, and each band's
// targets are sorted by x. Whatever is near a place on the sphere is near it in both z and x, so a
// search needs no special case for a pole or for 0h.
//
// A search has to look as far as any target can reach, by its radius and its drift. So that one
// wide or fast target doesn't widen the search for all, targets are put in tiers by their reach,
// and each tier has bands of its own height.
part proofs/index

import ./sky { Component, Sighting }
import ./target { Target }

// Positions along an axis are counted in steps of about 12 milliarcseconds.
const steps_per_unit = 16_777_216.0
const axis_size = 1 << 26

type Step = Int where 0 <= it < axis_size
type Tier = Int where 0 <= it < tier_count

const tier_count = 10

// The reach of a tier's widest targets, in steps. It runs from 3 arcseconds to the whole sphere.
table reach_of(tier: Tier) -> Int {
  0 => 1 << 8
  1 => 1 << 10
  2 => 1 << 12
  3 => 1 << 14
  4 => 1 << 16
  5 => 1 << 18
  6 => 1 << 20
  7 => 1 << 22
  8 => 1 << 24
  9 => 1 << 26
}

fn step_of(component: Component) -> Step {
  claim never panics
  claim (F64(result) + 0.5 - (component + 2.0) * steps_per_unit).abs() <= 0.51

  ((component + 2.0) * steps_per_unit).floor().to_int() else panic("a component is about 1 at most")
}

fn tier_of(target: Target) -> Tier {
  claim result == tier_count - 1 or target.reach() * steps_per_unit + 2.0 <= F64(reach_of(result))

  steps = target.reach() * steps_per_unit + 2.0  // Rounding down to steps can add to a distance.
  for tier in 0..tier_count - 1 {
    if steps <= F64(reach_of(tier)) { return tier }
  }

  tier_count - 1
}

// A band is two reaches high, so a search looks in two of them at most.
fn band_of(tier: Tier, z: Step) -> Step { z / (2 * reach_of(tier)) }

// Keys sort by tier, then by band, and then by x.
fn key_of(tier: Tier, band: Step, x: Step) -> Int { (tier * axis_size + band) * axis_size + x }

fn target_key(target: Target) -> Int {
  tier = tier_of(target)
  key_of(tier, band_of(tier, step_of(target.place.z)), step_of(target.place.x))
}

// The first and last steps of the axis that are within a tier's reach of a component.
fn window(tier: Tier, component: Component) -> (Step, Step) {
  center = step_of(component)
  (max(center - reach_of(tier), 0), min(center + reach_of(tier), axis_size - 1))
}

pub type Index {
  pub readonly targets: List<Target>,  // in the order of their keys
  keys: List<Int>,                     // apart from the targets, so a search reads less memory
  has_tier: [Bool; tier_count],
}
  claim @keys.size == @targets.size
  claim every i in 0..@targets.size { @keys[i] == target_key(@targets[i]) }
  claim every i in 0..@keys.size {
    every j in i..@keys.size { @keys[i] <= @keys[j] }
  }
  claim every target in @targets { @has_tier[tier_of(target)] }

pub fn Index.new(take targets: List<Target>) -> Index {
  // No target is lost or repeated.
  claim is_permutation(result.targets, old targets)

  targets.sort_by_int(target => target_key(target))
  keys = targets.map(target => target_key(target))
  var has_tier = [false; tier_count]
  for target in targets { has_tier[tier_of(target)] = true }

  Index { targets, keys, has_tier }
}

pub spec fn is_rising(positions: [Int]) -> Bool {
  every i in 0..positions.size {
    every j in i + 1..positions.size { positions[i] < positions[j] }
  }
}

// Returns the positions in `targets` of those that match.
pub fn Index.search(self, sighting: Sighting) -> List<Int> {
  // It finds just what checking every target would, and each one once.
  claim every at in 0..@targets.size { result.has(at) == @targets[at].matches(sighting) }
  claim every at in result { 0 <= at < @targets.size }
  claim is_rising(result)

  @search_up_to(sighting, @targets.size) else panic("no target is checked twice")
}

// Like `search`, but gives up if it would have to check more than `max_checks` targets.
pub fn Index.search_up_to(self, sighting: Sighting, max_checks: Size) -> List<Int>? {
  claim if result is some(found) {
    is_rising(found)
      and every at in found { 0 <= at < @targets.size }
      and every at in 0..@targets.size { found.has(at) == @targets[at].matches(sighting) }
  }

  var found = List<Int>(), checks_left = max_checks
  for tier in 0..tier_count {
    invariant @has_found_below(found, sighting, band_start(tier, 0))

    proof matches_are_in_windows(self, sighting, tier)
    if not @has_tier[tier] { continue }
    (left, right) = window(tier, sighting.place.x)
    (bottom, top) = window(tier, sighting.place.z)
    for band in band_of(tier, bottom)..band_of(tier, top) + 1 {
      invariant @has_found_below(found, sighting, band_start(tier, band))

      (first, last) = (key_of(tier, band, left), key_of(tier, band, right))
      checks_left = try @scan(first, last, sighting, checks_left, edit found)
      proof extend_search(
        self,
        found,
        sighting,
        band_start(tier, band) + right + 1,
        band_start(tier, band + 1),
      )
    }
  }

  found
}

// Checks the targets whose keys are from `first` to `last`. Returns how many of `max_checks` are
// left, or none, without checking any, if that's too few.
fn Index.scan(
  self,
  first: Int,
  last: Int,
  sighting: Sighting,
  max_checks: Size,
  edit found: List<Int>,
) -> Size? {
  proved require first <= last and @has_found_below(found, sighting, first)
  claim if result is not none { @has_found_below(found, sighting, last + 1) }

  start = @keys.partition_point(key => key < first)

  // Most scans have nothing to check, and looking ahead would cost them a read of distant memory.
  if start == @keys.size or @keys[start] > last { return max_checks }
  if @keys.get(start + max_checks) is some(key) and key <= last { return none }

  var at = start
  while at < @keys.size and @keys[at] <= last {
    invariant is_rising(found)
    invariant every i in found {
      0 <= i < at and @keys[i] <= last and @targets[i].matches(sighting)
    }

    invariant every i in 0..at {
      if @targets[i].matches(sighting) { found.has(i) }
    }

    if @targets[at].matches(sighting) { found.push(at) }
    at += 1
  }

  max_checks - (at - start)
}
