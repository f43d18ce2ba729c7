type Positions = List<u8> where it.size <= 4
data Save { positions: Positions, has_missed_entry: Bool, happens: Bool }

test "a detection counts as told just if a save of it happened" (saves: List<Save>) {
  var ledger = Ledger(), newest = 0, saved = Set<Int>()
  for save in saves {
    positions = save.positions.map(position => Int(position))
    to = newest + positions.size + Int(save.has_missed_entry)
    ledger.note_save(newest, to, positions)
    if save.happens {
      newest = to
      saved.extend(positions)
    }

    told = ledger.told_through(newest)
    for position in 0..256 { expect told.has(position) == saved.has(position) }
  }
}
