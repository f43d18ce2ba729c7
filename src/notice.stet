// What a subscriber is told about a detection.
import ./index { Index }
import ./protocol { Detection }
import ./sky { Arcseconds, Sighting }

pub data Match { name: Text, separation: Arcseconds }

// Returns the targets that match, nearest first. Ties go by name, so that the order of an upload
// doesn't matter.
pub fn ranked_matches(index: Index, sighting: Sighting) -> List<Match> {
  var matches = index.search(sighting).map(at => {
    target = index.targets[at]
    Match { name: target.name, separation: target.separation(sighting) }
  })

  matches.sort_by(found => (found.separation.units, found.name[..]))
  matches
}

// Returns the lines to send, which are none if nothing matches.
pub fn compose(index: Index, detection: Detection) -> Text {
  matches = ranked_matches(index, detection.sighting)
  if matches.is_empty() { return "" }

  var text = "MATCH {matches.size} {detection.text}\n"
  for rank, found in matches {
    text.add("{if rank == 0 { "NEAREST" } else { "ALSO" }} {found.name} {found.separation}\n")
  }

  text
}
