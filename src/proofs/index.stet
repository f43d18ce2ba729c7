// Why a search misses nothing. It moves up through the keys, and no match is in a gap that it
// skips.
part of index

spec fn band_start(tier: Int, band: Int) -> Int { (tier * axis_size + band) * axis_size }

// `found` has just the matches whose keys are below `bound`.
spec fn Index.has_found_below(self, found: [Int], sighting: Sighting, bound: Int) -> Bool {
  is_rising(found)
    and every at in found {
      0 <= at < @keys.size and @keys[at] < bound and @targets[at].matches(sighting)
    }
    and every at in 0..@keys.size {
      if @keys[at] < bound and @targets[at].matches(sighting) { found.has(at) }
    }
}

proof fn extend_search(index: Index, found: [Int], sighting: Sighting, from: Int, to: Int) {
  require from <= to and index.has_found_below(found, sighting, from)
  require every at in 0..index.keys.size {
    if index.targets[at].matches(sighting) { not (from <= index.keys[at] < to) }
  }

  claim index.has_found_below(found, sighting, to)
}

// Whether a key is one that the search of this tier looks at.
spec fn is_searched(key: Int, sighting: Sighting, tier: Tier) -> Bool {
  (left, right) = window(tier, sighting.place.x)
  (bottom, top) = window(tier, sighting.place.z)
  band_start(tier, band_of(tier, bottom)) <= key < band_start(tier, band_of(tier, top) + 1)
    and left <= key % axis_size <= right
}

proof fn near_is_in_window(tier: Tier, a: Component, b: Component, reach: F64) {
  require (a - b).abs() <= reach and reach <= 3.0
  require tier == tier_count - 1 or reach * steps_per_unit + 2.0 <= F64(reach_of(tier))
  claim window(tier, a).0 <= step_of(b) <= window(tier, a).1

  prove (F64(step_of(a)) - F64(step_of(b))).abs() <= reach * steps_per_unit + 1.5
  prove (step_of(a) - step_of(b)).abs() <= reach_of(tier) by { cases tier }
}

proof fn bands_rise(tier: Tier, low: Step, high: Step) {
  require low <= high
  claim band_of(tier, low) <= band_of(tier, high)
}

proof fn match_is_searched(star: Target, sighting: Sighting) {
  require star.matches(sighting)
  claim is_searched(target_key(star), sighting, tier_of(star))

  tier = tier_of(star)
  target.matches_are_in_reach(star, sighting)

  // The target is in the window along both axes, so it's in one of the bands that are searched.
  near_is_in_window(tier, sighting.place.x, star.place.x, star.reach())
  near_is_in_window(tier, sighting.place.z, star.place.z, star.reach())
  (bottom, top) = window(tier, sighting.place.z)
  bands_rise(tier, bottom, step_of(star.place.z))
  bands_rise(tier, step_of(star.place.z), top)
}

proof fn matches_are_in_windows(index: Index, sighting: Sighting, tier: Tier) {
  claim every at in 0..index.keys.size {
    if index.targets[at].matches(sighting)
        and band_start(tier, 0) <= index.keys[at] < band_start(tier + 1, 0) {
      index.has_tier[tier] and is_searched(index.keys[at], sighting, tier)
    }
  } by {
    if index.targets[at].matches(sighting) { match_is_searched(index.targets[at], sighting) }
  }
}
