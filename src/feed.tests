type Step = publish | take_one | take_two

test "a reader gets each detection once and in order, or counts it as missed" (steps: List<Step>) {
  capacity = 3
  var feed = Feed { capacity, max_bytes: 10_000 }, published = 0, position = 0, accounted_for = 0
  for step in steps {
    if step is :publish {
      feed.push(Frozen.of(protocol.parse_detection("{published} 61000 10 0")))
      published += 1
      continue
    }

    max_size = if step is :take_one { 1 } else { 2 }
    batch = feed.batch_from(position, max_size)
    expect batch.missed == max(published - accounted_for - capacity, 0)
    accounted_for += batch.missed
    expect batch.detections.size == min(max_size, published - accounted_for)
    for detection in batch.detections {
      expect detection.id == accounted_for
      accounted_for += 1
    }

    position = batch.next
  }
}

test "a feed keeps as many of the latest detections as fit" (note_sizes: List<u8>) {
  var feed = Feed { capacity: 5, max_bytes: 1000 }, sizes = List<Int>()
  for id, note_size in note_sizes {
    detection = protocol.parse_detection("{id} 61000 10 0 {"n".repeat(3 * Int(note_size))}")
    sizes.push(bytes_of(detection))
    feed.push(Frozen.of(detection))

    var kept = min(sizes.size, 5)
    while sizes.last_items(kept).sum() > 1000 { kept -= 1 }
    batch = feed.batch_from(0, 10)
    expect batch.missed == sizes.size - kept and batch.detections.size == kept
  }
}

test "a detection only counts as lost once no batch is on its way" with Shared = new(5, 1000, 100) {
  pending = Pending()
  count_lost(103)
  expect progress() == Progress { earlier: 100 }

  publish([protocol.parse_detection("1 61000 10 0")])
  _ = take pending
  count_lost(103)
  expect progress() == Progress { earlier: 100, position: 1, lost: 2 }
}

test "a batch is lost once its task has gone, even with no cleanup"
    with Shared = new(5, 1000, 100) {
  // Near the memory limit, the runtime stops a cleanup as it stopped the task.
  tasks.isolated(() => Pending().cancel_cleanup())
  count_lost(103)
  expect progress() == Progress { earlier: 100, lost: 3 }
  expect tasks.within(1s, wait_for_pending) is :whole(_)
}
