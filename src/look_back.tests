import ./protocol

fn publish(count: Int) {
  for _ in 0..count {
    feed.publish([protocol.parse_detection("{feed.end()} 61000 10 0")])
  }
}

fn ids(batch: feed.Batch) -> List<Int> { batch.detections.map(detection => detection.id) }

test "it goes over the latest that are held, and none that came after it began"
    with feed.Shared = feed.new(5, 10_000, 0) {
  (count, before, after) = (each(1..8), each(0..8), each(0..7))
  publish(before)
  var look = LookBack(count, before)
  publish(after)

  held = List.filled_by(before, id => id).last_items(count).filter(id => id >= before + after - 5)
  batch = look.read_on(Told())
  expect batch.missed == 0 and ids(batch) == held
  for _ in held { look.step() }
  expect look.is_done() and look.reply() == "LOOKED {held.size}\n"
}

test "those that are dropped once it's partway are missed, unless she has been told of them"
    with feed.Shared = feed.new(5, 10_000, 0) {
  publish(5)
  var look = LookBack(5, 5), told = Told()
  told.add(2)
  _ = look.read_on(told)
  look.step()

  (more, missed, left) = each((1, 0, 4), (3, 1, 2), (4, 2, 1), (9, 3, 0))
  publish(more)
  batch = look.read_on(told)
  expect batch.missed == missed and ids(batch) == List.filled_by(left, i => 5 - left + i)
  for _ in 0..left { look.step() }
  expect look.is_done() and look.reply() == "LOOKED 5\n"
}
