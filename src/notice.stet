// What a subscriber is told about a detection.
part proofs/notice

import ./index { Index }
import ./protocol { Detection }
import ./sky { Arcseconds, Sighting }
import ./target { Target }

pub data Match { name: Text, separation: Arcseconds }

fn match_of(target: Target, sighting: Sighting) -> Match {
  claim result.name == target.name and result.separation == target.separation(sighting)

  Match { name: target.name, separation: target.separation(sighting) }
}

// Returns the targets that match, nearest first. Ties go by name, so that the order of an upload
// doesn't matter.
pub fn ranked_matches(index: Index, sighting: Sighting) -> List<Match> {
  // Every target that matches is listed, and nothing else is.
  claim every target in index.targets {
    if target.matches(sighting) { result.has(match_of(target, sighting)) }
  }

  claim every found in result {
    any target in index.targets {
      target.matches(sighting) and found == match_of(target, sighting)
    }
  }

  // Each is listed once, even if it has the same name and place as another.
  claim is_permutation(
    result,
    index.targets
      .filter(target => target.matches(sighting))
      .map(target => match_of(target, sighting)),
  )

  // They're in order, so no target that matches is nearer than the first.
  claim every i in 1..result.size { result[i - 1].separation <= result[i].separation }
  claim every i in 1..result.size {
    if result[i - 1].separation == result[i].separation { result[i - 1].name <= result[i].name }
  }

  claim every target in index.targets {
    if target.matches(sighting) {
      result.size > 0 and result[0].separation <= target.separation(sighting)
    }
  }

  positions = index.search(sighting)
  proof positions_are_filter(index.targets, positions, target => target.matches(sighting))
  var matches = positions.map(at => match_of(index.targets[at], sighting))
  matches.sort_by(found => (found.separation.units, found.name[..]))
  matches
}

spec fn line_for(word: Str, found: Match) -> [u8] {
  "{word} {found.name} {found.separation}\n".bytes
}

// The first match is called nearest, and each of the others has one line, in order.
spec fn match_lines(matches: [Match]) -> [u8] {
  if matches.is_empty() { return [] }
  line_for("NEAREST", matches[0]) + matches[1..].flat_map(found => line_for("ALSO", found))
}

// Returns the lines to send, which are none if nothing matches.
pub fn compose(index: Index, detection: Detection) -> Text {
  claim result.is_empty()
    == every target in index.targets { not target.matches(detection.sighting) }
  claim if ranked_matches(index, detection.sighting) returns ranked and not ranked.is_empty() {
    result.bytes == "MATCH {ranked.size} {detection.text}\n".bytes + match_lines(ranked)
  }

  matches = ranked_matches(index, detection.sighting)
  if matches.is_empty() { return "" }

  var text = "MATCH {matches.size} {detection.text}\n"
  for rank, found in matches {
    invariant text.bytes
      == "MATCH {matches.size} {detection.text}\n".bytes + match_lines(matches[..rank])

    text.add("{if rank == 0 { "NEAREST" } else { "ALSO" }} {found.name} {found.separation}\n")
  }

  text
}

// The most memory that `compose` takes, which is none if nothing matches.
pub fn memory_to_compose(index: Index, sighting: Sighting) -> Size {
  claim (result == 0) == every target in index.targets { not target.matches(sighting) }

  index.search(sighting).sum(at => memory_for(index.targets[at]))
}

// Each match has a record while they're sorted, and a line in a text that's copied as it grows.
pub fn memory_for(target: Target) -> Int { 200 + 4 * target.name.size }
