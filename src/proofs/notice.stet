// Why a search's positions give each target that matches exactly once.
part of notice

proof fn positions_are_filter(targets: [Target], positions: [Int], passes: fn(Target) -> Bool) {
  require index.is_rising(positions)
  require every at in positions { 0 <= at < targets.size }
  require every at in 0..targets.size { positions.has(at) == passes(targets[at]) }
  claim identical(positions.map(at => targets[at]), targets.filter(passes))

  if targets.size == 0 { return }
  end = targets.size - 1
  if passes(targets[end]) {
    prove positions[positions.size - 1] == end
    positions_are_filter(targets[..end], positions[..positions.size - 1], passes)
  } else {
    positions_are_filter(targets[..end], positions, passes)
  }
}
