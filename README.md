# Sky Watchlist Matcher

Every night, an observatory reports a flood of things in the sky that have changed brightness. This broker tells each astronomer which of those detections are at the places that she cares about.

She connects over TCP and uploads a *watchlist* of up to a million *targets*. Each is a position with a radius, and perhaps a yearly drift, since stars move. For each detection that matches, she's sent a *notice* with the nearest target, its separation and any other targets that could be the match.

On a *plain connection*, her watchlist lasts until she hangs up. A *standing list* is saved, goes on matching while she's away, and keeps its notices for her as numbered *entries*. If she adds a target late, she can *look back* over the latest detections for it.

## Running it
Build the broker and start it with a token for each client. Give it at least 160 MB of memory, as here.

    stet build
    export OBSERVATORY_TOKENS=rubin:rubin-0123456789abcdef
    export ASTRONOMER_TOKENS=ann:ann-0123456789abcdef,bo:bo-0123456789abcdef
    export STET_MEMORY=160M
    tmp/main --listen 127.0.0.1:7400 --data data

Once it says that it's listening, open a second terminal, and watch Barnard's Star and the field that it's crossing. This needs bash.

    exec 3<>/dev/tcp/127.0.0.1/7400
    printf '%s\n' 'SUBSCRIBE ann-0123456789abcdef' WATCHLIST \
      'barnard 269.448503 4.739420 1 -801.551 10362.394 2016' \
      'field-7 269.45 4.77 60' END >&3
    cat <&3

In a third, report a detection from January 2027, when the star has moved 114 arcseconds.

    exec 3<>/dev/tcp/127.0.0.1/7400
    printf '%s\n' 'PUBLISH rubin-0123456789abcdef' '1001 61412.35 269.44604 4.77114 band=r' >&3
    head -2 <&3

The observatory gets `OK` and `OK 1001`, and the astronomer sees:

    OK
    OK 2
    MATCH 2 1001 61412.35 269.44604 4.77114 band=r
    NEAREST barnard 0.033114
    ALSO field-7 14.787517

Stop the broker with Ctrl-C. It remembers the id 1001, so use another if you try this again.

### Tokens and data
For real use, make random tokens of your own. There's no TLS, so put a tunnel in front of the broker on an open network.

The data folder holds the ids of past detections, and the standing lists with their targets and entries. Only the broker's user can read it. To back it up, stop the broker and copy all of it, since Stet's backup tool leaves out lists/. An older data folder opens as it is, but an older broker can't open it afterwards. The broker doesn't start if another is using the folder, or if a list's targets can't be read. It exits with code 3 if the folder is in use, and 4 if the targets are damaged.

### Memory
`STET_MEMORY` sets the most memory that the broker may use, which is otherwise the machine's. At any time of night, it takes about 100 MB to accept an upload, and 1 GB to replace a million targets.

A detection may carry notes. If their length changes sharply through a flood, freed memory is slow to be reused, which is why 160 MB is advised. It has cost a 128 MB broker up to 15 MB of its 24 MB of room for uploads, or all of it for a few seconds.

It can cost more than that room, too. In one trial, two million detections were sent at full speed, and their notes' length changed every 250,000, within 0 to 1,000 bytes. With 100 MB, the observatory was cut off hundreds of times, and over 150,000 detections were lost. With 112, 128 or 160 MB, it was never cut off, and none was lost.

## The protocol
Lines are UTF-8 words, and end in LF or CR LF. A client's may have up to 1,024 bytes, and the broker's up to 1,040. The first is `PUBLISH token` or `SUBSCRIBE token`, and the reply is `OK`, unless it opens a standing list (below). Keep reading while you send, and keep your sending side open while you listen.

A detection or a target is `bad_text` if it isn't UTF-8, or if it holds a control character other than a tab, a line separator (U+2028), a paragraph separator (U+2029), or a mark that changes the direction of text, such as U+200E or U+200F.

| Field | Meaning | Range |
|-|-|-|
| ID | The observatory's number for a detection. Ids have to roughly rise | 0 to 2^63 - 1 |
| MJD | The modified Julian date of the observation | the years 1900 to 2200 |
| RA, DEC | Degrees, in the same frame for everyone, such as ICRS | 0 to 360, -90 to 90 |
| RADIUS | Arcseconds. The edge counts as inside | over 0, up to 324,000 |
| PMRA, PMDEC | Milliarcseconds a year. PMRA includes cos(Dec), as Gaia's does | within 100,000 of 0 |
| EPOCH | The Julian year in which the target was at RA, DEC | 1900 to 2200 |

**The observatory** sends `ID MJD RA DEC [NOTES]` for each detection. The notes are passed on as they are. Each line gets one reply, in order:
- `OK id`: it's new, and subscribers will check it.
- `DUPLICATE id`: that id was accepted before, so this is dropped.
- `STALE id`: a million higher ids have been accepted, so it can't be told from a repeat, and is dropped.
- `ERR reason`: the reason is `bad_text`, `bad_fields`, `bad_id`, `bad_date`, `bad_ra` or `bad_dec`.

It's always safe to send a detection again if no reply came.

**An astronomer** sends `WATCHLIST`, a line `NAME RA DEC RADIUS [PMRA PMDEC EPOCH]` for each of up to a million targets, and `END`. That can be done again at any time. A plain watchlist lasts as long as its connection, and an astronomer may have eight connections of either kind. The broker sends:
- `OK count`: the watchlist has been replaced. Notices before this line are from the old one, and those after it are from the new.
- `ERR reason line`: the upload was refused at that line of targets, and the old watchlist stays. The reason is `bad_text`, `bad_fields`, `bad_ra`, `bad_dec`, `bad_radius`, `bad_drift`, `bad_epoch`, `too_many_targets`, or `full` if memory is short. Outside an upload, any line that isn't a command gets `ERR bad_command`.
- `MATCH count ID MJD RA DEC [NOTES]` and then `count` lines: one `NEAREST name separation`, and an `ALSO name separation` for each other target whose radius holds the detection. They go by separation, in arcseconds, and then by name.
- `MISSED count`: that many detections may have matched, but weren't sent. You fell further behind than the broker keeps, which is 200,000 if there's memory for their notes, or there was no memory for a notice of very many matches, or a standing list's notice was over 50 MB, or a `BYE` is next and you didn't catch up in the two seconds before it.

Before it closes a connection, the broker sends `BYE reason` if it can. That's `bad_greeting`, `denied`, `try_later`, `too_many_connections`, `too_long`, `timeout`, `full`, `shutdown`, or `down` if it couldn't save. By a plain subscriber's `BYE`, every detection so far has been checked or counted in a `MISSED`. If a connection ends without one, as when you read too slowly at a shutdown or the broker has crashed, any number may have been lost, and the last notice may be cut short.

### Standing lists
The greeting `SUBSCRIBE token NAME LAST` opens your list NAME, and creates it if it's new. NAME is 1 to 32 ASCII letters, digits, hyphens or underscores, and case matters. LAST is the number of the last entry that you received whole, or 0. The list checks every accepted detection, whether or not you're connected, and survives restarts and a change of your token. The broker sends:
- `OK targets newest`: the count of its targets, and the number of its newest entry, or 0.
- `ENTRY number` and then a `MATCH` or a `MISSED`, as above. You're sent the entries after LAST, and then new ones as they come. They're numbered from 1, and a number always stands for the same entry. Detections that the list hadn't finished with at a restart are counted in a `MISSED`.
- `EXPIRED count`: that many entries were due to you, but have gone. A list keeps its latest 100,000, or fewer if their text would pass 50 MB. An entry that has been changed or cut short on the disk counts too, and is logged. So may up to a megabyte of those after it. Entries from a broker that wrote no checksums are only checked for being cut short.
- `BYE bad_position` if LAST is above the newest entry or below one that you gave before, `BYE too_many_lists` for a ninth list, or `BYE replaced` once another connection has opened the list, which it may even if you have eight. Entries that are unsent at a `BYE` wait for you.

An upload replaces the standing list, and its `OK count` only comes once it's saved. On either kind of connection, outside an upload:
- `LISTS` gives `LISTS count`, and then `LIST name targets last newest` for each of your lists, in byte order. `last` is the highest LAST that you've given.
- `DROP name` deletes a list and its entries, and gives `DROPPED name`, or `ERR no_list`, or `ERR in_use` while it's open.

### Looking back
On either kind of connection, outside an upload, `LOOKBACK count` checks the latest `count` accepted detections against your watchlist as it is now, each at its own date. That includes those from before you connected or created the list. `count` is digits alone, from 1 to 200,000. Any other word gets `ERR bad_count`, and no count or two get `ERR bad_command`. The broker sends:
- A notice for each match, oldest first, unless this plain connection or this standing list has already had that detection. On a standing list they're entries, with the next numbers. Notices of new detections may come among them.
- `MISSED count`, if newer detections push some out of the broker while the look back is partway through, or there's no memory for a very large notice.
- `LOOKED n`, which is never an entry. n is how many it went back over, which is less than `count` if the broker holds fewer. It holds none from before a restart.

Your later lines are answered after the `LOOKED`. If the connection ends first, the look back may be incomplete.

A look back repeats nothing, even for a new target. If you were sent a detection for one target, looking back won't tell you that it also matches a target that you've added since. A new plain connection has had nothing, so a look back there will find the new target in that detection.

When memory is short, a look back gives way. Its large notices wait for those of other look backs, and other people's notices and uploads wait a moment to have its memory back. Two limits remain. A notice that's being sent can't be taken back, so if you take over five seconds to read a large one, someone who needs that very memory gets a `MISSED 1` or `ERR full`, and other large look backs may wait for you. And a notice that takes under 1 MB to compose never gives way.

## What's proved, and what's only tested
Something that's *proved* holds for every input, and `stet prove` checks it. Something that's *only tested* has held in the cases that were tried.

Each proof is about one step, such as checking one batch of up to 1,000 detections, or saving once. The code that joins the steps is only tested, including that each step is given the right input and that nothing is skipped between two batches. The proofs assume that Stet's libraries work as documented, and they say nothing about crashes, timing or how much memory is really used.

### Finding your targets
It's proved that the broker finds just the targets that checking every one would find, each once. That holds for every place, date, radius and drift, including at the poles and across 0h, and despite rounding. It's also proved that a notice has the right count and one line for each of those targets, that they go by separation and then by name, and that only the first is called nearest. There's no notice if nothing matches.

The geometry itself is only tested. Matches, drifts and separations are compared with textbook spherical trigonometry, to two millionths of an arcsecond, and with Barnard's Star.

### Getting a detection at most once
It's proved that an id is accepted unless it's a duplicate or stale, and that it's never accepted again. Just the accepted detections are passed on, once each and in order, and only after their ids have been saved. A subscriber's next batch is proved to be the very detections that come next, apart from any that the broker has let go of. It only lets go of the oldest, and only to stay within its limits.

It's only tested that this adds up to "at most once" through races, restarts, power losses and a bad disk. So are the replies to the observatory, and that an id is only stale behind enough higher ones.

### Missing nothing without being told
On a plain connection, it's proved that the broker goes through a batch in order, and only moves past a detection by sending its notice, finding no match or counting it in a `MISSED`. A notice is only replaced by `MISSED 1` if memory for it was refused. Once it has begun checking for you, you're only sent a `BYE` after the broker has reached the latest detection.

It's only tested that each new detection wakes your connection, that the last `MISSED` before a `BYE` counts all that are left, and that a shutdown waits for a detection that's being saved.

### Replacing a watchlist
It's proved that each line that's added to an upload either gives it that line's target or gets the whole upload refused, and that a good line isn't refused if there's room for it. Of your lines, only the `END` of a good upload replaces a plain watchlist, with exactly that upload's targets, and only once its `OK` has been sent. Each notice is made from the whole watchlist of the time. For a standing list, it's proved that just a good upload's targets are passed on to be saved, that they're on the disk before they take the old ones' place, and that the `OK` comes after that.

It's only tested that every line you send reaches its upload, and that detections which were accepted before an upload meet the old list. For a standing list, it's also only tested that the targets load again as they were, that the new ones are used from the `OK` on, and that a crash leaves the old list or the new one.

### A standing list's entries
It's proved that a list goes through a batch in order, and only moves past a detection by making one entry of its notice, finding no match or counting it in a `MISSED`. A notice becomes `MISSED 1` just if it's too large to keep or memory for it was refused. New entries are written first, and are then recorded in one change together with how far the list has got. That change is refused if the list has changed since the copy that it's based on. Opening a list or replacing its targets leaves its entries alone, and an existing list accepts just a LAST from your highest so far to its newest entry. An entry's text is only sent once it has passed a check for damage.

It's only tested that this adds up to "exactly once, or counted" through dropped links, takeovers, shutdowns, crashes, power losses and a bad disk. The same goes for the count in a `MISSED` after a restart, and for which entries you're sent and which have expired. It's also only tested that the check finds any change or cut, that damage is logged and only costs the entries nearby, and that the list goes on.

### Looking back
The broker marks each detection that it has told you of, by a notice or by a `MISSED 1` in its place. It's proved that checking a detection marks it just if you were sent something or an entry was made for it, that a mark is never lost when old ones are freed, and that a standing list's marks count from when their entries are recorded. Within a batch, a look back never checks a marked detection, and only moves past one that's marked by then or matches nothing. If detections are pushed out once it has begun, it counts the unmarked ones. Its `LOOKED` is only composed once it has reached its end.

It's only tested that it covers the latest `count` detections, that the n in `LOOKED n` is right, and that nothing else marks a detection that's still needed. So is that all this adds up to "told once by `LOOKED`", through races, takeovers, crashes and a bad disk.

### Privacy
It's proved that a client is only served after its token was found valid for that side, that an astronomer is served under the name that goes with her token, and that a change to one standing list's record leaves every other as it was. The compiler checks that only a signed-in observatory can report a detection, and that only a standing list's connection reads entries. It also checks that a plain connection uses no files, saves nothing except for a `DROP`, and reaches the network only by reading, waiting and sending on a connection.

It's only tested that the lists you open, read, change and drop are those under your name, that two lists never share a file, and that no target is logged. So is that nothing others are sent depends on your plain watchlist or your look backs.

### Speed and memory
Nothing here is proved. It's tested that a stalled reader, a costly list or a look back holds nobody up, and that every standing list gets its turns, even after a restart. It's tested that a burst or a shortage of memory cuts nobody off, that a night leaves the room for uploads, and that look backs give way. Those rest on measured estimates of memory, and have the limits that are given above.

Everyone shares one machine, so someone else's large list can slow you down, turn a very large notice of yours into a `MISSED`, or get your upload refused. The tests that clients don't affect each other leave that out.

The reading of lines, the wording of the other replies and the limits are only tested. The range of each number that comes in is checked as the broker runs, as are a few of its own calculations.

## How fast it is
On a four-core machine, a million targets load in 1.5 s and take 135 MB, or three times that while they load. The broker takes about 35,000 detections a second with three such watchlists, and 3,000 with a hundred of 100,000 targets. A search of over 20,000 targets is done on a helper thread, so a costly list doesn't delay the rest. Lighter ones take turns of a millisecond on one core: 2,000 notices take 0.01 s alone or beside a million fast stars in one field, and 0.6 s beside eight lists that are each just under that limit.

A standing list takes the same memory as a plain one, and its entries take none but a bit each. A million targets take 107 MB of disk, and load in 0.2 s at a restart. A hundred lists that all match every detection save about 19,000 entries a second each. With 8,000 lists, a start takes a tenth of a second, and the first entry comes within half a second.

A look back at 200,000 detections that all match takes about a second. During eight at once, the observatory waited 11 ms at most for a reply.

## Finding your way in the code
The modules are in src/, and NOTES.md has the rules that they must keep.

- **talk** signs clients in, **protocol** parses their lines, and **wire** sends to their sockets and polls them.
- **sky** and **target** have the geometry. Places are unit vectors, so the poles and 0h aren't special.
- **index** sorts a watchlist into bands of declination, in tiers by how far a target's radius and drift can reach.
- **notice** composes a notice. **matching** decides whether that's done at once or on a helper thread, or is missed.
- **observatory** saves each id in **seen**, and then adds the detection to the **feed**, which keeps the latest in memory.
- **commands** reads an astronomer's lines on either kind of connection, and gathers each **upload**.
- **subscriber** serves a plain connection, by following the feed with its own watchlist.
- **standing** serves a standing list's connection, by sending its entries and saving its uploads. **housekeeping** opens, lists and drops lists, and **seats** says who's connected to which.
- **lists** has each standing list's record, which is saved in the **state** beside the ids. Its targets and **entries** are in the **archive**'s files, which only count once the record names them. Each **segment** is a file of entries, with their checksums. The **sweeper** removes the files that no list needs.
- A list's **watcher** gets its targets through the **handover**, checks a **stretch** of the feed, and saves the entries together with its **progress**. **turns** runs a watcher when the **rota** says that its list is due, and the **poller** calls every list once a second.
- **look_back** says how far a look back has got, and **told** has the detections that it mustn't repeat, in about 25 KB for each subscriber. A standing list's look back is passed through its seat to its watcher, which keeps those in **ledgers**.
- **memory** sets room aside for uploads and large notices, and keeps some for the feed, the ids and the standing lists. **loans** has what look backs have borrowed.

### The tests
`stet test` runs each module's own tests, which are beside it, and the scenes in src/scenes/, which run the whole broker on a simulated network, disk and clock. `stet test --scripts` also runs the scripts in test/, which try the built broker at its largest sizes and with real limits on memory.

| Subject | Scenes, in src/scenes/ | Scripts, in test/ |
|-|-|-|
| Starting and signing in | starting, connections | |
| The observatory's lines, and repeats | reporting, repeats | forgotten_ids |
| Commands and uploads | commands, plain_uploads, standing_uploads | largest_watchlist |
| Notices, slow subscribers and shutdowns | notices, goodbyes | costly_lists |
| Opening and dropping standing lists | opening_lists, dropping_lists | |
| A standing list's entries | keeping_watch, exactly_once, entry_limits, damage | standing_lists, many_lists |
| Looking back | look_back, plain_look_back, standing_look_back | look_back, look_backs_give_way |
| Privacy | privacy | |
| Memory | | memory, night, burst |

The scenes' helpers are in src/main.tests, src/scenes/client.tests and src/scenes/streams.tests, and the scripts' are in test/helpers/.
