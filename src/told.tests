type Step = add(u8) | forget_before(u8)

test "it has just what was added, from where it last forgot" (steps: List<Step>) {
  var told = Told(), added = Set<Int>(), floor = 0
  for step in steps {
    match step {
      :add(position) => {
        told.add(position)
        added.add(position)
      }
      :forget_before(position) => {
        told.forget_before(position)
        floor = max(floor, position)
      }
    }
  }

  for position in floor..300 { expect told.has(position) == added.has(position) }
  expect added.all(position => told.has(position))
}

test "its memory doesn't grow with the feed's past" {
  var told = Told()
  for position in 1000..100_000 by 7 {
    told.forget_before(position - 640)
    told.add(position)
    expect told.words.size <= 11
  }
}
