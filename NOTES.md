# Notes

There are no open questions.

## Rules that must always hold
1. I'm told of just the targets that checking every one would find, at the poles and across 0h too.
2. A star that moves is looked for where it was on the date of the observation.
3. The target that's called nearest is the nearest one that matches, and all the others are listed.
4. I never get the same detection twice, even if the observatory sends it again, the broker restarts or I look back, unless I ask for its entry again.
5. Each check of a detection is against one whole watchlist of mine, the old or the new, and a bad upload leaves the old one in place. After a crash, too, my standing list is the old one or the new one, whole, and the new one if I was told `OK`.
6. While I'm connected with a plain `SUBSCRIBE`, I never miss a detection that the observatory was told `OK` for without being told, and a slow subscriber doesn't hold me up.
7. Only the observatory can report a detection. Nobody else can see my targets, or see or change my standing lists or their entries.
8. If I always come back with the last number that I received, each accepted detection that matches my standing list reaches me exactly once, or is covered by a `MISSED` or `EXPIRED`, whatever drops or crashes. A number always stands for the same entry.
9. By `LOOKED n`, I've been told of each of those n detections that matches my watchlist, or it's covered by a `MISSED` or `EXPIRED`.
10. My looking back doesn't hold up the observatory, or change what anyone else is sent.
11. However many standing lists match a burst, it doesn't cut anyone off or lose a detection.
12. The night's detections don't use up the room for my upload.
13. I'm never sent a damaged entry, and one doesn't stop my list.

## Other rules
These are the ones that neither SPEC.md nor README.md gives.

### Detections and targets
- A detection is known by its id alone, so a correction under the same id is a duplicate.
- Losing a detection is better than repeating one. An id is saved before its detection is sent, so a crash or a disk error between the two loses it. Each standing list counts it in a `MISSED` within seconds.
- A target's name is one word, and needn't be unique.
- A star drifts in a straight line through space, across our line of sight. Parallax and radial velocity are ignored, so a near star's radius has to cover them.
- A blank line among detections or targets is `bad_fields`.

### Connections
- Two plain connections of one astronomer are two subscribers, and each gets its own notice. A standing list is one subscriber through all its connections, until it's dropped.
- A subscriber that's behind is still heard, and gets its connection back if it hangs up. Only the `OK` for a new watchlist waits, with whatever was sent after it, until the old list has met the backlog.
- A client that has signed in may be silent for good. One is disconnected if it's silent for 60 s before it has greeted or within a line, or leaves its output unread that long.
- Once a shutdown begins, no more detections are accepted, even those that have arrived, so the observatory can send them again. Subscribers stay until the ones that were being saved have reached them, which a slow disk can stretch to 30 s, and a slow reader gets about 4 s. Then the standing lists that are behind get a second, or as long as it takes each to save once, up to 30 s.

### Memory
- The broker keeps room for a night. The latest detections have a tenth of its memory, but from 48 to 320 MB, where the least holds 200,000 lines of 80 bytes, or 30,000 of the longest, and the most holds 200,000 of any length. The ids have 16 MB, each standing list has 28 KB, and each open upload has what it needs to finish.
- The rest is first come, first served, so one astronomer can leave the others short. An upload that wouldn't leave that room is refused as `full`. A notice that takes over 1 MB to compose, which is some 4,000 matches with short names, is sent as `MISSED 1` unless it leaves that room and a thirty-second of the memory, for entries that are being saved. Either waits first for what look backs hold, and for nothing else. A look back's notice is only a `MISSED 1` if there's no room even without the other look backs.
- Standing lists take turns, one at a time for each 16 MB of memory. In a burst, the rest fall behind and then catch up. In a flood, the observatory is slowed to let them begin, by at most 15 ms for each 500 detections.

### Standing lists
- A list belongs to the name that goes with a token, so two tokens with one name share their lists. The lists of a name that no longer has a token go on matching, and dropping them takes a token under that name.
- Of the reasons to refuse an opening, the first that applies is given: `bad_greeting`, `denied`, `bad_position`, `too_many_lists`, `too_many_connections`. A LAST is digits alone, and one of any size above the newest entry is a `bad_position`.
- A `DROP` of a name that no list could have is `ERR no_list`. With no name, or two, it's `ERR bad_command`.
- An upload is unfinished until it's saved, which is after the old list has met its backlog. A hang-up, a takeover or a shutdown before then leaves the old list. If the connection ends with no `OK`, even in `BYE down`, the next opening shows which list she has.
- A notice of over 50,000,000 bytes, without its `ENTRY` line, becomes an entry `MISSED 1`. One of that size or less is kept, though it may expire every entry before it.
- A restart loads every list before the broker listens, which takes under a second for each million targets, and no list is slower for it afterwards. Detections aren't saved, so those that a list hadn't finished with are `MISSED` even if the list is empty. That can include any from the last five seconds before a crash.

### The disk
- An opening, a `DROP` or an entry that can't be saved gets `BYE down`. A list keeps trying to save its entries, and counts the detections that the broker lets go of meanwhile as `MISSED`. There's no disk quota, so lists that fill the disk shut the observatory out with `BYE down`.
- If a list's entries can't be read, her connection gets `BYE down`, or is reset if that's partway through one. A file of entries that has gone is such an error, and isn't damage, since it might be put back. She can pass its entries with a higher LAST, and the list goes on saving and sending new ones.
- Damage costs only entries in the same file, which has at most 1,000,000 bytes of them, or else just one. It's logged whenever it's found, with the file's name. An entry that's damaged while it's being sent gets her connection reset.
- The files of a dropped list, of replaced targets and of expired entries are removed within seconds, and those of an upload that was cut off within about a minute. Expired entries go a megabyte at a time.

### Looking back
- A look back counts from the moment that its line is read. A subscriber that's behind catches up to there first, and then the look back takes turns with new detections. It stops at a hang-up, a takeover, a shutdown or a `BYE down`. A standing list keeps the entries that it had saved, and another `LOOKBACK` finds the rest.
- A look back doesn't retry a `MISSED 1` or an expired entry. The n in `LOOKED n` counts the detections that it passed over because she'd had them, and those that were pushed out once it had begun. Those that had gone before it got to its first count neither in n nor in a `MISSED`.
