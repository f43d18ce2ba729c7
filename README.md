# Sky Watchlist Matcher

A broker that matches each new telescope detection against astronomers' lists of sky positions, allowing for stars that move. An observatory reports detections over TCP. Each astronomer uploads a watchlist, and is sent the detections that match it, with the nearest target, its separation and any other targets that could be the match. A standing list is saved, and goes on matching while she's away. If she adds a target late, she can look back for it.

## Running it

    stet build
    export OBSERVATORY_TOKENS=rubin:rubin-0123456789abcdef
    export ASTRONOMER_TOKENS=ann:ann-0123456789abcdef,bo:bo-0123456789abcdef
    tmp/main --listen 127.0.0.1:7400 --data data

Use random tokens of your own. There's no TLS, so put a tunnel in front of it on an open network. The data folder holds the ids of past detections, and the standing lists with their targets and entries. Only the broker's user can read it. To back it up, stop the broker and copy all of it, since Stet's backup tool leaves out lists/. An older data folder opens as it is, but an older broker can't open it afterwards. The broker doesn't start if another is using the folder, when it exits with code 3, or if a list's targets can't be read. If they're damaged, the code is 4.

`STET_MEMORY` sets the most memory that the broker may use, which is otherwise the machine's. At any time of night, it takes about 100 MB to accept an upload, and 1 GB to replace a million targets.

In a second terminal, watch Barnard's Star and the field that it's crossing. This needs bash.

    exec 3<>/dev/tcp/127.0.0.1/7400
    printf '%s\n' 'SUBSCRIBE ann-0123456789abcdef' WATCHLIST \
      'barnard 269.448503 4.739420 1 -801.551 10362.394 2016' \
      'field-7 269.45 4.77 60' END >&3
    cat <&3

In a third, report a detection from January 2027, when the star has moved 114 arcseconds.

    exec 3<>/dev/tcp/127.0.0.1/7400
    printf '%s\n' 'PUBLISH rubin-0123456789abcdef' '1001 61412.35 269.44604 4.77114 band=r' >&3
    head -2 <&3

The astronomer sees:

    OK
    OK 2
    MATCH 2 1001 61412.35 269.44604 4.77114 band=r
    NEAREST barnard 0.033114
    ALSO field-7 14.787517

## The protocol
Lines are UTF-8 words, and end in LF or CR LF. A client's may have up to 1,024 bytes, and the broker's up to 1,040. The first is `PUBLISH token` or `SUBSCRIBE token`, and the reply is `OK`, unless it opens a standing list (below). Keep reading while you send, and keep your sending side open while you listen.

A detection or a target is `bad_text` if it isn't UTF-8, or if it holds a control character other than a tab, a line separator (U+2028), a paragraph separator (U+2029), or a mark that changes the direction of text, such as U+200E or U+200F.

| Field | Meaning | Range |
|-|-|-|
| ID | The observatory's number for a detection. Ids have to roughly rise | 0 to 2^63 - 1 |
| MJD | The modified Julian date of the observation | the years 1900 to 2200 |
| RA, DEC | Degrees, in the same frame for everyone, such as ICRS | 0 to 360, -90 to 90 |
| RADIUS | Arcseconds. The edge counts as inside | over 0, up to 324,000 |
| PMRA, PMDEC | Milliarcseconds a year. PMRA includes cos(Dec), as Gaia's does | within 100,000 of 0 |
| EPOCH | The Julian year in which the target was at RA, DEC | 1900 to 2200 |

**The observatory** sends `ID MJD RA DEC [NOTES]` for each detection. The notes are passed on as they are. Each line gets one reply, in order:
- `OK id`: it's new, and subscribers will check it.
- `DUPLICATE id`: that id was accepted before, so this is dropped.
- `STALE id`: a million higher ids have been accepted, so it can't be told from a repeat, and is dropped.
- `ERR reason`: the reason is `bad_text`, `bad_fields`, `bad_id`, `bad_date`, `bad_ra` or `bad_dec`.

It's always safe to send a detection again if no reply came.

**An astronomer** sends `WATCHLIST`, a line `NAME RA DEC RADIUS [PMRA PMDEC EPOCH]` for each of up to a million targets, and `END`. That can be done again at any time. A plain watchlist lasts as long as its connection, and an astronomer may have eight connections of either kind. The broker sends:
- `OK count`: the watchlist has been replaced. Notices before this line are from the old one, and those after it are from the new.
- `ERR reason line`: the upload was refused at that line of targets, and the old watchlist stays. The reason is `bad_text`, `bad_fields`, `bad_ra`, `bad_dec`, `bad_radius`, `bad_drift`, `bad_epoch`, `too_many_targets`, or `full` if memory is short. Outside an upload, any line that isn't a command gets `ERR bad_command`.
- `MATCH count ID MJD RA DEC [NOTES]` and then `count` lines: one `NEAREST name separation`, and an `ALSO name separation` for each other target whose radius holds the detection. They go by separation, in arcseconds, and then by name.
- `MISSED count`: that many detections may have matched, but weren't sent. You fell further behind than the broker keeps, which is 200,000 if there's memory for their notes, or there was no memory for a notice of very many matches, or a standing list's notice was over 50 MB, or a `BYE` is next and you didn't catch up in the two seconds before it.

Before it closes a connection, the broker sends `BYE reason` if it can. That's `bad_greeting`, `denied`, `try_later`, `too_many_connections`, `too_long`, `timeout`, `full`, `shutdown`, or `down` if it couldn't save. By a plain subscriber's `BYE`, every detection so far has been checked or counted in a `MISSED`. If a connection ends without one, as when you read too slowly at a shutdown or the broker has crashed, any number may have been lost, and the last notice may be cut short.

### Standing lists
The greeting `SUBSCRIBE token NAME LAST` opens your list NAME, and creates it if it's new. NAME is 1 to 32 ASCII letters, digits, hyphens or underscores, and case matters. LAST is the number of the last entry that you received whole, or 0. The list checks every accepted detection, whether or not you're connected, and survives restarts and a change of your token. The broker sends:
- `OK targets newest`: the count of its targets, and the number of its newest entry, or 0.
- `ENTRY number` and then a `MATCH` or a `MISSED`, as above. You're sent the entries after LAST, and then new ones as they come. They're numbered from 1, and a number always stands for the same entry. Detections that the list hadn't finished with at a restart are counted in a `MISSED`.
- `EXPIRED count`: that many entries were due to you, but have gone. A list keeps its latest 100,000, or fewer if their text would pass 50 MB. An entry that has been changed or cut short on the disk counts too, and is logged. So may up to a megabyte of those after it. Entries from a broker that wrote no checksums are only checked for being cut short.
- `BYE bad_position` if LAST is above the newest entry or below one that you gave before, `BYE too_many_lists` for a ninth list, or `BYE replaced` once another connection has opened the list, which it may even if you have eight. Entries that are unsent at a `BYE` wait for you.

An upload replaces the standing list, and its `OK count` only comes once it's saved. On either kind of connection, outside an upload:
- `LISTS` gives `LISTS count`, and then `LIST name targets last newest` for each of your lists, in byte order. `last` is the highest LAST that you've given.
- `DROP name` deletes a list and its entries, and gives `DROPPED name`, or `ERR no_list`, or `ERR in_use` while it's open.

### Looking back
On either kind of connection, outside an upload, `LOOKBACK count` checks the latest `count` accepted detections against your watchlist as it is now, each at its own date. That includes those from before you connected or created the list. `count` is digits alone, from 1 to 200,000. Any other word gets `ERR bad_count`, and no count or two get `ERR bad_command`. The broker sends:
- A notice for each match, oldest first, unless this plain connection or this standing list has already had that detection. On a standing list they're entries, with the next numbers. Notices of new detections may come among them.
- `MISSED count`, if newer detections push some out of the broker while the look back is partway through, or there's no memory for a very large notice.
- `LOOKED n`, which is never an entry. n is how many it went back over, which is less than `count` if the broker holds fewer. It holds none from before a restart.

Your later lines are answered after the `LOOKED`. If the connection ends first, the look back may be incomplete.

A look back repeats nothing, even for a new target. If you were sent a detection for one target, looking back won't tell you that it also matches a target that you've added since. A new plain connection has had nothing, so a look back there will find the new target in that detection.

When memory is short, a look back gives way. Its large notices wait for those of other look backs, and other people's notices and uploads wait a moment to have its memory back. Two limits remain. A notice that's being sent can't be taken back, so if you take over five seconds to read a large one, someone who needs that very memory gets a `MISSED 1` or `ERR full`, and other large look backs may wait for you. And a notice that takes under 1 MB to compose never gives way.

## How it works
- **sky** and **target** have the geometry. Places are unit vectors, so the poles and 0h aren't special.
- **index** sorts a watchlist into bands of declination, in tiers by how far a target's radius and drift can reach.
- **observatory** saves each id in **seen**, and then adds the detection to the **feed**.
- **subscriber** follows the feed with its own watchlist, which comes from an **upload**, and sends each **notice**.
- **lists** has each standing list's record, which is saved in the **state** beside the ids. Its targets and **entries** are in the **archive**'s files, which only count once the record names them. Each **segment** is a file of entries, with their checksums. The **sweeper** removes the rest.
- **watchers** gives each list's **watcher** a turn when the **rota** says that it's due. It checks a **stretch** of the feed and saves the entries together with its **progress**. It shares **matching** with the subscriber.
- **standing** sends a list's entries and saves its uploads. **housekeeping** opens, lists and drops lists, and **seats** says who's connected to which.
- **look_back** says how far a look back has got, and **told** has the detections that it mustn't repeat, in about 25 KB for each subscriber. A standing list's look back is passed through its seat to its watcher, which keeps those in a **ledger**.
- **memory** sets room aside for uploads and large notices, and keeps some for the feed, the ids and the standing lists. **loans** has what look backs have borrowed.
- **protocol** parses lines, and **talk** signs clients in.

On a four-core machine, a million targets load in 1.5 s and take 135 MB, or three times that while they load. The broker takes about 35,000 detections a second with three such watchlists, and 3,000 with a hundred of 100,000 targets. A search of over 20,000 targets is done on a helper thread, so a costly list doesn't delay the rest. Lighter ones take turns of a millisecond on one core: 2,000 notices take 0.01 s alone or beside a million fast stars in one field, and 0.6 s beside eight lists that are each just under that limit.

A standing list takes the same memory as a plain one, and its entries take none but their bits in the ledger. A million targets take 107 MB of disk, and load in 0.2 s at a restart. A hundred lists that all match every detection save about 19,000 entries a second each. With 8,000 lists, a start takes a tenth of a second, and the first entry comes within half a second.

The room for uploads stays about the same through a night. But if the length of the notes changes sharply for a whole feed, freed memory is slow to be reused. That has cost a 128 MB broker up to 15 MB of its 24, or all of it for a few seconds in a flood at full speed, so give a broker 160 MB if that may happen.

A look back at 200,000 detections that all match takes about a second. During eight at once, the observatory waited 11 ms at most for a reply.

## What's proved, and what's tested
The proofs assume that the libraries' tables, saves, files and connections work as documented, and say nothing of a crash or of timing. The *feed* is the latest detections, which the broker keeps in memory, and a *read* takes up to 1,000 of them.

Two gaps apply throughout:
- The proofs are about single steps, such as one read or one save. The code that joins the steps is only tested, including that each is given the right input and that nothing is skipped between two reads.
- Everyone shares one machine's time, memory and disk. Someone else's large list can slow you down, turn a very large notice of yours into a `MISSED`, or get your upload refused. The tests that clients don't affect each other leave that out, and the limits on look backs above.

**Finding and listing targets**
- Proved, for every place, date, radius and drift: the index keeps every target that it's given, and finds just those that checking every one would, each once. That includes the poles, 0h and floating-point rounding.
- Proved: a notice's text has the right count, and one line for each target that matches and no other, even if two have the same name and place. They go by separation and then by name, and only the first is called nearest. There's no notice if nothing matches.
- Only tested: that the match rule, the drift and the separations are right. They're compared with spherical trigonometry, to two millionths of an arcsecond, and with Barnard's Star.

**At most once**
- Proved: the record of ids calls an id new unless it has had it or it's stale, and never calls it new again, in the same batch or a later one.
- Proved: what's added to the feed for a batch is just the detections that were called new, once and in order, after their ids have been saved. The compiler checks that nothing else adds to the feed or changes the record.
- Proved: a read of the feed gives the very detections that were added at those positions, and leaves out only those that it has dropped. It drops the oldest, and only to stay within its count and its bytes, which it always does. That those bytes cover its real memory is only tested.
- Only tested: that those parts add up to "at most once", with repeats, races, restarts, power losses and a bad disk. So are the observatory's replies, and that an id is stale only behind enough higher ones.

**Whole watchlists, on a plain connection**
- Proved: each line that's added to an upload gives it that line's target, or the upload is refused for good. A good line that there's room for isn't refused.
- Proved: of a client's lines, only an `END` replaces the watchlist, by exactly the upload's targets, and only once its `OK` has been sent. A refused upload leaves the old one. Each notice is made from the whole watchlist of the time, and neither checking a detection nor looking back changes it.
- Only tested: that each of a client's lines reaches its upload, even while its subscriber is behind, that the loop which reads them leaves the watchlist alone, and that what was accepted before an upload meets the old list. One race has three uploads, three observatory connections and a subscriber that's far behind.

**Nothing missed unawares, on a plain connection**
- Proved: a subscriber goes through each read of the feed in order, even if it's cut off, and within that read moves past a detection only by sending its notice, finding no match or counting it in a `MISSED`. A notice gives way to a `MISSED` only if memory for it was refused. Once it's following the feed, it's only sent a `BYE` after it has reached the feed's end.
- Only tested: that it's woken for each detection, that the last `MISSED` before a `BYE` counts all that are left, and that a shutdown waits for a save in progress. So is that neither a stalled subscriber nor a costly list holds anyone up, and that nobody is cut off when memory is short, which rests on measured estimates.

**Signing in and privacy**
- Proved: a client is only served as the observatory, or as an astronomer, after a token was found valid for that side. Checking the token is the library's job.
- Checked by the compiler: the code that holds a plain watchlist can't use files or change the feed, only saves or logs by passing a command to housekeeping, and only reaches the network through a connection's reads, waits and sends.
- Only tested: that what others are sent, and what's logged, is the same whatever an astronomer uploads to a plain watchlist.

**A standing list's entries**
- Proved: within each read of the feed, a list goes through the detections in order, and moves past one only by making one entry of its notice, finding no match or counting it in a `MISSED`. A notice becomes a `MISSED 1` just if it's over the list's limit on text or memory for it was refused. The saved count of accepted detections grows by just the ids that are called new.
- Proved: a list's entries and its progress are recorded in one change, after the entries have been written. That change is given an earlier copy of the list, and is refused if the targets, entries or progress have changed since. That the copy is the one that the detections were checked against is only tested.
- Proved: opening a list or replacing its targets leaves its entries and progress as they were. An existing list accepts just a LAST from the highest so far to the newest entry.
- Only tested: that those parts add up to "exactly once, or covered", through dropped links, takeovers, shutdowns, kills, power losses and a bad disk. So are the count in a `MISSED` after a restart, the files' contents, and which entries a reader is sent and which have expired, which is compared with a plain model. A damaged file of targets stops the broker from starting.

**Replacing a standing list**
- Proved: the targets that are passed on to be saved are just those of an upload with no bad line. Their file is synced before the one change that puts them in the old ones' place, and the `OK` only comes after that change.
- Only tested: that they load again as they were, in the same memory, and that a crash at any write leaves the old list or the new one. So are that each line reaches its upload, that nothing is saved before its `END`, that the new targets are the ones used from then on, and that the `OK` falls between the old list's entries and the new one's.

**Whose lists they are**
- Proved: an astronomer is served under the name that goes with her token. A change to one list's record leaves every other record as it was. The compiler checks that only the code for a standing list's connection reads entries.
- Only tested: that the lists she opens, reads, changes and drops are those under that name, that two lists never share a file, and that no target is logged.

**Looking back**

A detection is marked as *told* once you've had its notice, or a `MISSED 1` in its place.
- Proved: each read of a look back gives the feed's next detections, and only leaves out those that the feed has dropped. If they're dropped once it has begun, it counts those that aren't marked as told. `LOOKED` is only composed once it has reached its end.
- Proved, on both kinds of connection: within each read, it never checks a detection that's marked as told. Each one that it moves past is marked by then, or matches nothing.
- Proved: checking a detection marks it just if something was sent or made into an entry for it. Freeing old marks unmarks nothing. A standing list's marks count just from when their entries are recorded.
- Only tested: that it goes back over the latest `count` detections, that the n in `LOOKED n` is right, and that nothing but a check marks a detection that's still needed.
- Only tested: that those parts add up to "told once by `LOOKED`", which is compared with a plain model, and tried in races, takeovers, crashes and on a bad disk. That includes catching up first, sending the `MISSED` for a gap, and sending a list's entries before its `LOOKED`.
- Only tested: that a look back holds nobody up, and that what others are sent is the same without it, even when memory is short.

**Bursts and long nights**
- Only tested: that a burst cuts nobody off, and that a night leaves the room for uploads. Both rest on measured estimates of memory.
- Only tested: that each list gets its turns, one at a time, and as promptly after a restart.

**Damaged entries**
- Proved: an entry's text is only read out to be sent once the check of that entry has passed.
- Only tested: that the check finds any change or cut, that damage only costs the entries nearby and is logged, and that the list goes on.

Parsing, the text of the other replies and the limits are only tested. test/largest_watchlist.stet runs the built broker with a million targets, test/forgotten_ids.stet with over a million ids, and test/costly_lists.stet with a subscriber that's minutes behind when it uploads, hangs up or is shut down, or whose look back would take minutes. test/memory.stet crowds its memory with watchlists, uploads, notices and notes. test/standing_lists.stet overflows a list by count and by size, kills the broker in a flood, and restarts it with its memory full of lists. test/look_back.stet looks back at 200,000 matches on each kind of connection, and gives a list a notice of 55 MB. test/look_backs_give_way.stet sets large look backs against another astronomer's notices. test/night.stet uploads after long nights, test/burst.stet sends bursts to brokers that are full of lists, and test/many_lists.stet restarts one with 8,000.

Checked at run time: the range of each number that comes in, and of the vectors that are worked out from them, that a full search checks no more targets than there are, and that a look back stays within its range.
