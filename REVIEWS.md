# Reviews

## 2027-01-07, after looking back was added
One bug, which takes thousands of standing lists to show. All of this was run on the built broker, on four cores.

### What I tried
These gave the right answers:
- Odd counts, commands, numbers and text, the longest line, a line that's cut off, and astronomers whose names begin alike.
- 900 moving targets against 1,500 detections, at the poles, across 0h and from 1900 to 2200. All 28,230 matches agreed with a separate calculation.
- Look backs of 200,000 matches with a large upload sent right behind, 500 small ones in a row, and four of over three minutes with half a line or an upload waiting.
- About 17,000 look backs on standing lists, among new detections, uploads, hang-ups, takeovers and some 500 kills and shutdowns. Nothing was repeated, nothing due by a `LOOKED` was left out, and no entry number was skipped.
- An upload whose file can't be written, which gets `BYE down` and leaves the old list.

I didn't try a full disk or a power loss.

### Bug: after a restart with many lists, some go unwatched for minutes
**Input.** Give tokens to 2,000 astronomers, `u0000` to `u1999`. Each opens `l0 0` to `l7 0` in turn, uploads the one target `x K 0 5` to list `lK`, and hangs up. Shut the broker down and start it again. Once it's listening, `u1999` opens `l7`, and the observatory sends `2 61412 7 0`.

**Right answer.** She gets the entry within a few seconds, as she does before the restart. README.md says that a list checks every accepted detection, and NOTES.md that a restart loads every list before the broker listens, in under a second for each million targets. These have 16,000 in all.

**What it did.** The broker listened after 0.3 s, opened her list and told the observatory `OK 2`. Her entry came 112 s later, with a core busy all that time. Twice the lists take about four times as long:

| Lists | Her wait before the restart | Her wait after it |
|-|-|-|
| 8,000 | 1 s | 31 s |
| 16,000 | 3 s | 112 s |

It can lose a match too. With 1,000 such astronomers, restart, send `3 61412 7 0`, wait ten seconds, shut down cleanly and start again. `u0000`'s `l7` has the `MATCH`, but `u0999`'s, which has the same target, has `MISSED 1`. With 800 lists, a wait after a restart was about half a second.

### For the owner to decide
README.md or NOTES.md names each of these gaps. I've left out those that you've already settled.

1. **One astronomer's look back can cost another his notices, against rule 12.** With `STET_MEMORY=512M`, the observatory sends 1,000 detections at `110 0`. Bo has 30,000 targets at `10 0 5`, with names of 100 bytes. Ann has eight plain connections, each with 15,000 targets at `110 0 5`, with names of 900 bytes. The observatory then sends 40 detections at `10 0`, one at a time. If ann does nothing, bo gets all 40 notices. If she sends `LOOKBACK 1000` on each connection, 31 of them are `MISSED 1`. On his standing list 33 were, and his own `LOOKBACK 40` afterwards gave just `LOOKED 40`. With `1G` he lost one. The ticket's "must hold" has no exception for memory. Should it?
2. **A look back says nothing of a late target if the detection was sent for another.** Bo watches `field 50 0 3600`, and is sent `200 61412 50.5 0` as `NEAREST field 1800.000000`. He hears of a burst and uploads `grb 50.5 0 5`. `LOOKBACK 1` gives just `LOOKED 1`, which is also what he'd get if the burst had never been seen. That's the ticket's own story, for anyone who also watches a wide field.
3. **Nor does it retry a `MISSED 1`.** A standing list gets `MISSED 1` for a notice of 55 MB. She cuts the list to the one target that she cares about, and `LOOKBACK 1` gives just `LOOKED 1`. The list never shows her that detection, though the broker still holds it.
4. **A standing look back can expire its own entries while she's reading them.** With 200,000 matches and a reader who takes 1 MB a second, 87,018 came as `EXPIRED`. A second look back gave none of them. A plain connection waits for its reader.
5. **A damaged entry is sent as if it were good.** I changed one byte in a file of entries, and `MATCH 1 1 61412 60 0` came back as `MATCH 1 1 61412 70 0`, with no warning. If the file is cut short instead, the list saves no more entries, and she gets `BYE down` even when she asks only for new ones.
6. **A copy of the data without lists/ doesn't start.** README.md warns that Stet's backup tool leaves that folder out, but the broker's log recommends that tool when it starts.
7. **A look back can be short, or have gaps.** With `STET_MEMORY=256M` and notes of 1,000 bytes, `LOOKBACK 200000` after 60,000 detections gave `LOOKED 30448`. In a flood at full speed, a plain look back of 200,000 had 32,461 counted in a `MISSED`. She's told in both cases.
8. **Very large look backs slow the observatory.** During eight standing ones with notices of 45 MB, its slowest reply took 0.26 s, and 50,000 detections took 2.8 s in place of 0.4 s. With 1,000 matches in each notice, no reply took over 13 ms.

## 2027-01-07, a second review of the same code
Two more bugs, both on a broker with a memory limit. I looked where the first review didn't: at memory over a long night, a failing disk, long silences and the data folder. All of this was run on the built broker, on four cores.

### What I tried
These gave the right answers:
- A few seconds of disk errors among detections and look backs, injected with strace: no space, and failed syncs of the store and of the entries. Also a sync that took 35 s, and the whole process paused for 65 s. Nothing was lost or repeated, and it recovered by itself.
- Eight million large ids, a little out of order, in 128 MB, and then a kill. It kept its speed, and still knew the last 900,000.
- A data folder that two older brokers had written in turn, one that's reached through a link, and a second broker on the same folder, which is refused. If lists/ is itself a link, the broker doesn't start, and says why.
- Two minutes of silence on each kind of connection, in an upload too. Half a line gets `BYE timeout`.
- A reader who pauses at a shutdown, an observatory that closes its sending side after up to 100,000 lines, and 64,000 openings of lists whose oldest entries were expiring.
- Targets named `END`, `WATCHLIST` or `Host:`, lines that look like HTTP, and odd spaces in names.

I didn't try a disk that's really full, or a power loss.

### Bug 1: when many standing lists match a burst, the observatory is cut off and detections are lost
**Input.** Run with `STET_MEMORY=256M`. 100 astronomers each open `l0 0` to `l7 0` in turn, upload the one target `x 10 0 5`, and hang up. Bo uploads the same on a plain connection, and keeps reading. The observatory sends `ID 61412 10 0 NOTES` for each ID from 1 to 5000, with 500 bytes of notes. It sends 500 at a time, and pauses 0.1 s after their replies. If it's cut off, it reconnects and sends those 500 again.

**Right answer.** It gets 5,000 `OK`s, and bo and each list get 5,000 notices, as they do with `512M`. These are 801 targets and under 3 MB of detections. If memory is short, a list can fall behind or get a `MISSED`. But README.md says that memory is kept for the feed and the ids and that "nobody is cut off when memory is short", and NOTES.md only allows for losing a detection in a crash or a disk error.

**What it did.** In 12 runs:
- Every time, the observatory's connection was reset, and it also got `BYE down`. The log has panics, "the shared state can't grow, because the process is near its memory limit".
- Eight times, 500 to 1,500 detections were lost for good. They had no reply, were `DUPLICATE` when they were sent again, and reached nobody. The lists got a `MISSED` for them. Where bo stayed connected, he was told nothing.
- Four times, bo's connection was reset within his first 65 notices.

**The lists aren't always told either, against rule 8.** I added one list of 200,000 targets, all but one of them elsewhere in the sky. In two runs of four, 1,000 detections were lost, and every list had 4,000 entries and no `MISSED`. That only came after a restart. In two similar runs it still hadn't come 40 s later, though new matches had. In two runs of those four, the shutdown took 30 s with nothing left to save.

It doesn't take that small a broker, or that many lists:

| Memory | Lists that match | Other targets, uploaded until `ERR full` | What happened |
|-|-|-|-|
| 512M | 1,600 | none | 500 lost, with no `MISSED` until a restart |
| 1G | 800, of 50 targets each | 5 million | 500 lost, and `BYE down` ten times |
| 256M | 128, after a flood that filled the feed | 870,000 | `BYE down` five times |

The first input was fine with 400 lists, with notes of 15 bytes, or with 50 detections at a time.

### Bug 2: after a night's detections, a small broker refuses every upload
**Input.** Run with `STET_MEMORY=128M`, and no watchlists. The observatory sends `ID 61412 30 0` for each ID from 1 to 200000. Ann then connects, and uploads the one target `grb 30 0 5`.

**Right answer.** `OK 1`, as she gets before those detections. NOTES.md says that an upload has to leave room for the latest detections and the ids, and that this "takes a broker of about 100 MB". The detections are within the room that's meant for them, and the process is using 35 MB.

**What it did.** `ERR full 1`, on a plain connection and on a standing list, and still 90 s later. Nobody can upload a target until a restart, which empties the feed, so she can't look back for her burst either.

| Memory | It's refused after |
|-|-|
| 100M | 20,000 detections of 35 bytes. After a million, a restart doesn't help |
| 128M | 200,000 of 35 bytes, or 50,000 of 536 |
| 160M | a million of 35 bytes |
| 192M | never, in a million |

NOTES.md's "1 GB to replace a million targets" fails in the same way. With `1G`, ann's standing list of a million, with names of 23 bytes, is the only list, and she can replace it. After a million detections with 500 bytes of notes, the same upload gets `ERR full 947652`.

### For the owner to decide
These go on from the first review's.

9. **A shortage of open files disconnects astronomers.** With a hard limit of 1,024 files, 1,600 lists all matched one detection. In one run of two, all 200 astronomers who were connected got `BYE down`, which NOTES.md allows for an entry that can't be saved. Their entries were there when they came back. Nothing says how many files the broker needs.
10. **A standing list of one target can miss much of a flood that a plain one keeps up with.** On a 256 MB broker that was full of watchlists, with 64 such lists, a million detections came at full speed. One list's `MISSED` entries added up to 424,715, though none of those matched it. A plain connection with the same target missed none.
11. **A mark that changes the direction of text loses a detection.** Notes in Hebrew that end in U+200F got `ERR bad_text`, and so did a target's name with U+200E. NOTES.md only speaks of control characters.
