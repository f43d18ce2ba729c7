// What a subscriber is told about a detection.
import ./index { Index }
import ./protocol { Detection }
import ./sky { Arcseconds, Sighting }
import ./target { Target }

pub data Match { name: Text, separation: Arcseconds }

fn match_of(target: Target, sighting: Sighting) -> Match {
  claim result.name == target.name and result.separation == target.separation(sighting)

  Match { name: target.name, separation: target.separation(sighting) }
}

// Returns the targets that match, nearest first. Ties go by name, so that the order of an upload
// doesn't matter.
pub fn ranked_matches(index: Index, sighting: Sighting) -> List<Match> {
  // Every target that matches is listed, and nothing else is.
  claim every target in index.targets {
    if target.matches(sighting) { result.has(match_of(target, sighting)) }
  }

  claim every found in result {
    any target in index.targets {
      target.matches(sighting) and found == match_of(target, sighting)
    }
  }

  // They're in order, so no target that matches is nearer than the first.
  claim every i in 1..result.size { result[i - 1].separation <= result[i].separation }
  claim every target in index.targets {
    if target.matches(sighting) {
      result.size > 0 and result[0].separation <= target.separation(sighting)
    }
  }

  var matches = index.search(sighting).map(at => match_of(index.targets[at], sighting))
  matches.sort_by(found => (found.separation.units, found.name[..]))
  matches
}

// Returns the lines to send, which are none if nothing matches.
pub fn compose(index: Index, detection: Detection) -> Text {
  matches = ranked_matches(index, detection.sighting)
  if matches.is_empty() { return "" }

  var text = "MATCH {matches.size} {detection.text}\n"
  for rank, found in matches {
    text.add("{if rank == 0 { "NEAREST" } else { "ALSO" }} {found.name} {found.separation}\n")
  }

  text
}
