# Reviews

## 2027-01-07, after looking back was added
One bug, which takes thousands of standing lists to show. All of this was run on the built broker, on four cores.

### What I tried
These gave the right answers:
- Odd counts, commands, numbers and text, the longest line, a line that's cut off, and astronomers whose names begin alike.
- 900 moving targets against 1,500 detections, at the poles, across 0h and from 1900 to 2200. All 28,230 matches agreed with a separate calculation.
- Look backs of 200,000 matches with a large upload sent right behind, 500 small ones in a row, and four of over three minutes with half a line or an upload waiting.
- About 17,000 look backs on standing lists, among new detections, uploads, hang-ups, takeovers and some 500 kills and shutdowns. Nothing was repeated, nothing due by a `LOOKED` was left out, and no entry number was skipped.
- An upload whose file can't be written, which gets `BYE down` and leaves the old list.

I didn't try a full disk or a power loss.

### Bug: after a restart with many lists, some go unwatched for minutes
**Input.** Give tokens to 2,000 astronomers, `u0000` to `u1999`. Each opens `l0 0` to `l7 0` in turn, uploads the one target `x K 0 5` to list `lK`, and hangs up. Shut the broker down and start it again. Once it's listening, `u1999` opens `l7`, and the observatory sends `2 61412 7 0`.

**Right answer.** She gets the entry within a few seconds, as she does before the restart. README.md says that a list checks every accepted detection, and NOTES.md that a restart loads every list before the broker listens, in under a second for each million targets. These have 16,000 in all.

**What it did.** The broker listened after 0.3 s, opened her list and told the observatory `OK 2`. Her entry came 112 s later, with a core busy all that time. Twice the lists take about four times as long:

| Lists | Her wait before the restart | Her wait after it |
|-|-|-|
| 8,000 | 1 s | 31 s |
| 16,000 | 3 s | 112 s |

It can lose a match too. With 1,000 such astronomers, restart, send `3 61412 7 0`, wait ten seconds, shut down cleanly and start again. `u0000`'s `l7` has the `MATCH`, but `u0999`'s, which has the same target, has `MISSED 1`. With 800 lists, a wait after a restart was about half a second.

### For the owner to decide
README.md or NOTES.md names each of these gaps. I've left out those that you've already settled.

1. **One astronomer's look back can cost another his notices, against rule 12.** With `STET_MEMORY=512M`, the observatory sends 1,000 detections at `110 0`. Bo has 30,000 targets at `10 0 5`, with names of 100 bytes. Ann has eight plain connections, each with 15,000 targets at `110 0 5`, with names of 900 bytes. The observatory then sends 40 detections at `10 0`, one at a time. If ann does nothing, bo gets all 40 notices. If she sends `LOOKBACK 1000` on each connection, 31 of them are `MISSED 1`. On his standing list 33 were, and his own `LOOKBACK 40` afterwards gave just `LOOKED 40`. With `1G` he lost one. The ticket's "must hold" has no exception for memory. Should it?
2. **A look back says nothing of a late target if the detection was sent for another.** Bo watches `field 50 0 3600`, and is sent `200 61412 50.5 0` as `NEAREST field 1800.000000`. He hears of a burst and uploads `grb 50.5 0 5`. `LOOKBACK 1` gives just `LOOKED 1`, which is also what he'd get if the burst had never been seen. That's the ticket's own story, for anyone who also watches a wide field.
3. **Nor does it retry a `MISSED 1`.** A standing list gets `MISSED 1` for a notice of 55 MB. She cuts the list to the one target that she cares about, and `LOOKBACK 1` gives just `LOOKED 1`. The list never shows her that detection, though the broker still holds it.
4. **A standing look back can expire its own entries while she's reading them.** With 200,000 matches and a reader who takes 1 MB a second, 87,018 came as `EXPIRED`. A second look back gave none of them. A plain connection waits for its reader.
5. **A damaged entry is sent as if it were good.** I changed one byte in a file of entries, and `MATCH 1 1 61412 60 0` came back as `MATCH 1 1 61412 70 0`, with no warning. If the file is cut short instead, the list saves no more entries, and she gets `BYE down` even when she asks only for new ones.
6. **A copy of the data without lists/ doesn't start.** README.md warns that Stet's backup tool leaves that folder out, but the broker's log recommends that tool when it starts.
7. **A look back can be short, or have gaps.** With `STET_MEMORY=256M` and notes of 1,000 bytes, `LOOKBACK 200000` after 60,000 detections gave `LOOKED 30448`. In a flood at full speed, a plain look back of 200,000 had 32,461 counted in a `MISSED`. She's told in both cases.
8. **Very large look backs slow the observatory.** During eight standing ones with notices of 45 MB, its slowest reply took 0.26 s, and 50,000 detections took 2.8 s in place of 0.4 s. With 1,000 matches in each notice, no reply took over 13 ms.
