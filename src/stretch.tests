import ./protocol

test "what's lost in a restart or a save is counted once, and the rest is checked"
    with feed.Shared = feed.new(5, 1000, 100) {
  watchlist = Frozen.of(Index([protocol.parse_target("star 10 0 1")]))
  deadline = Clock.monotonic() + 1m
  feed.publish([protocol.parse_detection("1 61000 10 0")])
  first = check(watchlist, Progress { earlier: 90, position: 5, lost: 1 }, 1000, deadline)
  expect first.texts.map(text => copy text.value)
    == ["MISSED 4\n", "MATCH 1 1 61000 10 0\nNEAREST star 0.000000\n"]

  expect first.matched == [0]

  // The store has two more ids than have reached the feed.
  feed.count_lost(103)
  second = check(watchlist, first.progress, 1000, deadline)
  expect second.texts.map(text => copy text.value) == ["MISSED 2\n"]
  expect second.progress.total() == 103
    and check(watchlist, second.progress, 1000, deadline).texts == []
}
