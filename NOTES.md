# Notes

## Open questions
SPEC.md is a short brief. These were decided without the owner.
- **Do the observatory's detections have whole-number ids that roughly rise?** We assume so. The broker remembers the highest million ids, and refuses any id below those, since it can't tell whether it's a repeat. Random ids would soon be refused.
- **Should a watchlist outlive its connection?** We assume not. A subscriber is one connection with one watchlist, and gets nothing that arrived while it was away.
- **Is losing a detection better than repeating one?** We read "at most once" that way. An id is saved before its detection is sent, so a crash between the two loses it, and so can a disk error during the save.
- **Is "nearest target" the nearest of those whose radius holds the detection?** We assume so. A closer target with too small a radius isn't reported, and a detection that matches nothing isn't sent.
- **Should each astronomer have a share of the memory?** We assume that they trust each other. It's first come, first served, so one's eight lists, or uploads that she never ends, can leave the others with `ERR full`. That, timing and a `MISSED` also hint that someone has a large list, though not what's in it. A quota would stop most of this, but would cap the largest list.
- **Should a new watchlist wait for the old one's backlog?** We assume so, so that a detection meets the list that was in place when it was accepted. With a very costly old list, the `OK` can take many minutes. It could instead take over at once, backlog and all.
- **How long may a shutdown wait for a slow reader?** We assume about 4 s. One that's behind and reads 20 KB a second is reset with no `MISSED` or `BYE`, where 200 KB a second is enough. A longer wait would delay each restart.
- **Is one core enough for ordinary matching?** We assume so. Eight lists that each need just under 20,000 checks for a detection slow everyone to about 3,500 detections a second, and more such lists slow them further. More cores would need the feed to be shared between them.

## Rules that must always hold
1. I'm told of just the targets that checking every one would find, at the poles and across 0h too.
2. A star that moves is looked for where it was on the date of the observation.
3. The target that's called nearest is the nearest one that matches, and all the others are listed.
4. I never get the same detection twice, even if the observatory sends it again or the broker restarts.
5. Each detection is checked against one whole watchlist of mine, the old or the new, and a bad upload leaves the old one in place.
6. While I'm connected, I never miss a detection that the observatory was told `OK` for without being told, and a slow subscriber doesn't hold me up.
7. Only the observatory can report a detection, and nobody else sees my targets.

## Other rules
- A detection is known by its id alone, so a correction under the same id is a duplicate.
- Two connections of one astronomer are two subscribers, and each gets its own notice.
- A target's name is one word, and needn't be unique.
- A star drifts in a straight line through space, across our line of sight. Parallax and radial velocity are ignored, so a near star's radius has to cover them.
- A line with a control character, other than a tab, is `bad_text`. A blank line among detections or targets is `bad_fields`.
- A subscriber that's behind is still heard, and gets its connection back if it hangs up. Only the `OK` for a new watchlist waits, with whatever was sent after it, until the old list has met the backlog.
- A client that has signed in may be silent for good. One is disconnected if it's silent for 60 s before it has greeted or within a line, or leaves its output unread that long.
- Once a shutdown begins, no more detections are accepted, even those that have arrived, so the observatory can send them again. Subscribers stay until the ones that were being saved have reached them, which a slow disk can stretch to 30 s.
- The latest detections are kept in a tenth of the broker's memory (`STET_MEMORY`, or else the machine's), from 48 to 320 MB. The least holds 200,000 lines of 80 bytes, or 30,000 of the longest, and the most holds 200,000 of any length.
- An upload is refused as `full` unless it leaves room for those, 16 MB for the ids, and what other uploads need to finish. That takes a broker of about 100 MB, or 1 GB to replace a million targets.
- A notice that takes over 1 MB to compose, which is some 4,000 matches with short names, is sent as `MISSED 1` if it wouldn't leave that room. It doesn't wait for any.
