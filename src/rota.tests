type Few = Int where 0 <= it < 3
type Step = call(Few) | grow | begin | end(Few, NextTurn)

test "each list that needs a turn gets one, and none has two at once" (steps: List<Step>) {
  var rota = Rota(), feed_end = 0, owed = Set<Key>(), resting = Set<Key>(), busy = List<Key>()
  for step in steps + List.filled(3, Step.begin) {
    match step {
      :call(n) => {
        key = Key { owner: "ann", name: "{n}" }
        rota.call(key)
        if not busy.has(key) { owed.add(key) }
      }
      :grow => feed_end += 1
      :begin => {
        if feed_end > rota.feed_end { owed.add_all(resting) }
        key = rota.begin_turn(feed_end)?.key else continue
        expect owed.has(key) and not busy.has(key)
        owed.swap_remove(key)
        resting.swap_remove(key)
        busy.push(key)
      }
      :end(at, next) => {
        if at >= busy.size { continue }
        key = busy.remove(at)
        rota.end_turn(Turn { key, watcher: none }, next)
        if next is :now { owed.add(key) }
        if next is :when_feed_grows { resting.add(key) }
      }
    }
  }

  expect owed.is_empty()
}

test "a wait for the lists that are due lasts until they have begun, or the time is up"
    with Shared = Rota(), feed.Shared = feed.new(5, 1000, 0) {
  Shared.call(Key { owner: "ann", name: "novae" })
  (began, delay) = (Clock.monotonic(), each(3ms, 1s))
  (ended, _) = tasks.all(
    () => {
      wait_for_due_lists(10ms)
      Clock.monotonic()
    },
    () => {
      _ = tasks.sleep(delay)
      _ = Shared.begin_turn(0)
    },
  )
  expect ended - began == min(delay, 10ms)
}
