# Notes

## Open questions
This was decided without the owner.
- **Is a file of entries that has gone altogether damage, or an error in reading?** We assume an error, as it was before, since the file might be put back. She gets `BYE down` if she asks for its entries, and can pass them with a higher LAST. The list goes on saving and sending new ones.

## Rules that must always hold
1. I'm told of just the targets that checking every one would find, at the poles and across 0h too.
2. A star that moves is looked for where it was on the date of the observation.
3. The target that's called nearest is the nearest one that matches, and all the others are listed.
4. I never get the same detection twice, even if the observatory sends it again, the broker restarts or I look back, unless I ask for its entry again.
5. Each check of a detection is against one whole watchlist of mine, the old or the new, and a bad upload leaves the old one in place.
6. While I'm connected with a plain `SUBSCRIBE`, I never miss a detection that the observatory was told `OK` for without being told, and a slow subscriber doesn't hold me up.
7. Only the observatory can report a detection, and nobody else sees my targets.
8. If I always come back with the last number that I received, each accepted detection that matches my standing list reaches me exactly once, or is covered by a `MISSED` or `EXPIRED`, whatever drops or crashes. A number always stands for the same entry.
9. After a crash, my standing list is the old one or the new one, whole, and the new one if I was told `OK`.
10. Nobody else can see or change my standing lists or their entries.
11. By `LOOKED n`, I've been told of each of those n detections that matches my watchlist, or it's covered by a `MISSED` or `EXPIRED`.
12. My looking back doesn't hold up the observatory, or change what anyone else is sent.
13. However many standing lists match a burst, it doesn't cut anyone off or lose a detection.
14. The night's detections don't use up the room for my upload.
15. I'm never sent a damaged entry, and one doesn't stop my list.

## Other rules
- Ids are whole numbers that roughly rise. The broker remembers the highest million, and refuses any id below those.
- Losing a detection is better than repeating one. An id is saved before its detection is sent, so a crash or a disk error between the two loses it. Each standing list counts it in a `MISSED` within seconds.
- The nearest target is the nearest of those whose radius holds the detection.
- Apart from look backs, memory is first come, first served, so one astronomer can leave the others with `ERR full`.
- A shutdown waits about 4 s for a slow reader, and then a second for the standing lists that are behind, or as long as it takes each to save once, up to 30 s. Ordinary matching is done on one core.
- A detection is known by its id alone, so a correction under the same id is a duplicate.
- Two connections of one astronomer are two subscribers, and each gets its own notice. A standing list is one subscriber through all its connections, until it's dropped.
- A target's name is one word, and needn't be unique.
- A star drifts in a straight line through space, across our line of sight. Parallax and radial velocity are ignored, so a near star's radius has to cover them.
- A line with a control character, other than a tab, is `bad_text`. A blank line among detections or targets is `bad_fields`.
- A subscriber that's behind is still heard, and gets its connection back if it hangs up. Only the `OK` for a new watchlist waits, with whatever was sent after it, until the old list has met the backlog.
- A client that has signed in may be silent for good. One is disconnected if it's silent for 60 s before it has greeted or within a line, or leaves its output unread that long.
- Once a shutdown begins, no more detections are accepted, even those that have arrived, so the observatory can send them again. Subscribers stay until the ones that were being saved have reached them, which a slow disk can stretch to 30 s.
- The latest detections are kept in a tenth of the broker's memory (`STET_MEMORY`, or else the machine's), from 48 to 320 MB. The least holds 200,000 lines of 80 bytes, or 30,000 of the longest, and the most holds 200,000 of any length.
- An upload is refused as `full` unless it leaves room for those, 16 MB for the ids, 28 KB for each standing list, and what other uploads need to finish. At any time of night, that takes a broker of about 100 MB, or 1 GB to replace a million targets. README.md has an exception, for notes whose length changes sharply.
- A notice that takes over 1 MB to compose, which is some 4,000 matches with short names, is sent as `MISSED 1` if it wouldn't leave that room, and a thirty-second of the memory for entries that are being saved.
- When memory is short, look backs give way. An upload or a new detection's notice waits for what they hold, and for nothing else. A look back waits for other look backs, and gets a `MISSED 1` if there's no room even without them.
- Standing lists take turns, one at a time for each 16 MB of memory. In a burst, the rest fall behind and then catch up. In a flood, the observatory is slowed to let them begin, by at most 15 ms for each 500 detections.
- A list belongs to the name that goes with a token, so two tokens with one name share their lists.
- Of the reasons to refuse an opening, the first that applies is given: `bad_greeting`, `denied`, `bad_position`, `too_many_lists`, `too_many_connections`. A LAST is digits alone, and one of any size above the newest entry is a `bad_position`.
- A `DROP` of a name that no list could have is `ERR no_list`. With no name, or two, it's `ERR bad_command`.
- A standing upload is unfinished until it's saved, which is after the old list has met its backlog. A hang-up, a takeover or a shutdown before then leaves the old list. If the connection ends with no `OK`, even in `BYE down`, the next opening shows which list she has.
- An opening, a `DROP` or an entry that can't be saved also gets `BYE down`. A list keeps trying to save its entries, and counts what the feed drops meanwhile as `MISSED`.
- Detections aren't saved, so those that a list hadn't finished with at a restart are always `MISSED`, even if the list is empty. That can include any from the last five seconds before a crash.
- The files of a dropped list, of replaced targets and of expired entries are removed within seconds, and those of an upload that was cut off within about a minute. Expired entries go a megabyte at a time.
- The broker doesn't start if a list's targets can't be read. If its entries can't, her connection gets `BYE down`, or is reset if that's partway through one.
- Damage costs only entries in the same file, which has at most 1,000,000 bytes of them, or else just one. It's logged whenever it's found, with the file's name. An entry that's damaged while it's being sent gets her connection reset.
- A standing list's notice of over 50,000,000 bytes, without its `ENTRY` line, becomes an entry `MISSED 1`. One of that size or less is kept, though it may expire every entry before it.
- A restart loads every list before the broker listens, which takes under a second for each million targets. From then on, every list is as prompt as before.
- There's no disk quota. Lists that fill the disk shut the observatory out with `BYE down`.
- The lists of an astronomer who no longer has a token go on matching. Dropping them takes a token under her name.
- A look back counts from the moment that its line is read. A subscriber that's behind catches up to there first, and then the look back takes turns with new detections.
- A look back stops at a hang-up, a takeover, a shutdown or a `BYE down`. A standing list keeps the entries that it had saved, and another `LOOKBACK` finds the rest.
- A look back repeats nothing that she has had, even for a new target, though that still counts in `LOOKED n`. Nor does it retry a `MISSED 1` or an expired entry.
- Detections that are dropped while a look back is partway through count in n and in a `MISSED`. Those that had gone before it got to its first count in neither.
