type SmallId = Int where 0 <= it < 12

test "an id is fresh just once, and stale only behind enough higher ones" (ids: List<SmallId>) {
  capacity = 3
  var seen = Seen {}, admitted = List<Int>()
  for id in ids {
    higher = admitted.count(other => other > id)
    match seen.admit(id, capacity) {
      :fresh => {
        expect not admitted.has(id)
        admitted.push(id)
      }
      :duplicate => expect admitted.has(id)
      :stale => expect higher >= capacity
    }

    expect seen.ids.size() <= capacity and seen.accepted == admitted.size
  }
}

test "a stray high id doesn't shut out the ordinary ones" {
  var seen = Seen {}
  expect seen.admit(Int.max_value(), 3) == :fresh
  for id in 0..10 { expect seen.admit(id, 3) == :fresh }

  expect seen.admit(7, 3) == :stale
  expect seen.admit(8, 3) == :duplicate
}
