# Wear telemetry collector
This program keeps track of how worn a fleet's storage drives are. Each drive sends it a small UDP *report* of its bytes written, erase cycles and reallocated blocks. The collector saves those, ignoring duplicates and late reports, and you can query it for one drive's totals or list the whole fleet, most worn first.

A drive that's rebuilt starts its counters over. The collector then closes that drive's *epoch* and opens a new one, and the drive's *lifetime* totals add up all of its epochs.

## A first run
Build the collector and start it. It saves its table of drives in the folder `data`, and runs until you stop it.

```sh
stet build
tmp/main --listen 127.0.0.1:9125 --data data
```

It's ready once it prints `listening on 127.0.0.1:9125`, after some warnings that are explained below. In a second terminal, play the part of a drive named `SN-1`. This sends a report from before a rebuild and one from after it, and then a query for the drive's totals:

```sh
python3 - <<'END'
import socket, struct

collector = socket.socket(socket.AF_INET, socket.SOCK_DGRAM)
collector.connect(("127.0.0.1", 9125))
collector.settimeout(2)

def header(kind):
    return struct.pack(">4sBB20s", b"WEAR", 1, kind, b"SN-1")

# Power-on count, sequence number, bytes written, erase cycles and reallocated blocks.
collector.send(header(1) + struct.pack(">I4Q", 40, 1, 5000, 12, 3))
collector.send(header(1) + struct.pack(">I4Q", 1, 2, 300, 1, 0))
collector.send(header(2).ljust(1200, b"\0"))
reply = collector.recv(1200)
print(int.from_bytes(reply[32:34], "big"), "epochs,", int.from_bytes(reply[34:50], "big"), "bytes written")
END
```
```text
2 epochs, 5300 bytes written
```

Now list the fleet. The fields have tabs between them, and your time will differ.

```sh
tmp/main list --from 127.0.0.1:9125
```
```text
serial  epochs  bytes_written  erase_cycles  reallocated_blocks  sequence  status  last_report
SN-1    2       5300           13            3                   2         ok      2027-01-07T08:00:00Z
```

### The first start's warnings
A first run logs these three lines, and none of them means that anything has failed.

- `app: WARNING: the data folder has no store` means that the collector is starting with an empty table. From then on, put `DATA_THERE=1` in its environment, so that it refuses to start if the folder is missing or mistyped.
- `backup: the server doesn't know of any backup outside this machine` is a reminder that comes at every start. The collector can't see the backups that you make as "Backing up and restoring" says, so put `BACKUP_SENT=none` in its environment to turn the reminder off.
- `journal: state wasn't in data, so a new empty one was created there` means that it has made the table's files.

## Before you deploy it
Reports aren't signed, so read "What a forged report can do". Nor are queries, so **anyone who can reach the collector can learn every serial,** and each drive's wear and when it last reported.

The table holds 100,000 drives unless you set `--max-drives`, each with up to 100 epochs. Allow 900 MB of memory and 8 GB of disk for that many, since any sender can fill it. The largest table's folder peaks at 2 to 3 GB under a stream of reports, and has reached 4.1 GB in an upgrade straight after a crash. The folder also holds the table's *secret*, a random key that stops anyone from choosing serials that would slow the table down.

Rejected datagrams and new epochs are logged on standard error. An epoch's line may be lost in a crash, so the saved table is the record.

## Listing the fleet
`list` asks a running collector for its drives, and opens no data folder. These options choose which drives it prints, and in what order. For example, `--by blocks --at-least 3` prints those with three or more reallocated blocks, worst first.

| Option | Meaning |
|-|-|
| `--by serial\|bytes\|erases\|blocks` | The order: by serial, or by that lifetime total, highest first and with ties by serial. It's `bytes` unless you set it |
| `--at-least N` | Keep the drives whose chosen total is N or more. It can't go with `--by serial` |
| `--top N` | Keep the first N of those |

The sequence number is the drive's highest accepted one. The status is `ok`, unless the drive was rebuilt with all 100 of its epochs used. Then it's `shut_out` for good, and its newer reports are rejected for `too_many_epochs`.

`last_report` is when the drive's last accepted report arrived, by the collector's clock and always in UTC. An idle drive's next report counts, though it has no new wear. A repeated, late or rejected one doesn't, so a drive that's shut out or being ignored (see below) looks quiet even while it's sending. If the clock is set back, a drive's next time follows it. A drive that was saved before the collector kept times has `-` until its next report is accepted. Once a time is saved, a build from before then refuses the data folder, so back it up if you may go back.

The times sort as text, with `-` before any date. This finds the drives that have been quiet since 7 December 2026 began, along with those that have no time:

    tmp/main list --from 127.0.0.1:9125 | LC_ALL=C awk -F '\t' 'NR == 1 || $8 < "2026-12-07"'

`list` reads the whole fleet by serial and then sorts it, so a drive whose wear is rising fast can't slip past. 100,000 drives take about half a second on the same machine. Each page of 15 waits for a round trip and for earlier reports to be saved, so a distant collector is slower, and thousands of reports a second can make it take over 10 seconds.

It sends each query up to five times, a second apart. If it can't get the whole fleet, it prints nothing, says why on standard error and exits with 1. A bad option exits with 2.

## Memory
Set the limit with the environment variable `STET_MEMORY`. Without it, the limit is the container's, or else the whole machine's memory.

    STET_MEMORY=900M tmp/main --listen 127.0.0.1:9125 --data data

| 100,000 drives with | Take about | Set at least |
|-|-|-|
| One epoch each | 40 to 60 MB | `128M` |
| 100 epochs each, which is the largest table | 360 MB, and 600 MB if they report while the journal is being rewritten | `900M` |

Raise it in proportion if you raise `--max-drives`. After a restart, the same table takes no more memory than before, give or take 5%.

Once three quarters of the limit is in use, a batch of reports that adds any data is dropped, and the log says `couldn't save reports` and **`memory is full`.** Queries go on and nothing that was saved is lost, but the fleet looks quiet. Stop the collector, and start it on the same folder with a higher limit, such as twice as much, raising the container's too if need be. Each drive's next report then brings it up to date. The table never shrinks, so waiting or restarting with the same limit is no cure.

## When reports are lost
**Reports can be lost with no log line, however few are waiting for the disk.** If they arrive faster than the collector reads its socket, even briefly, the socket's small buffer fills and the system drops the rest. That happens in a burst, and sooner while the collector is rewriting its journal or answering a flood of queries. It also happens once 100,000 datagrams that have been read are waiting for the disk. Nor is anything logged for a report that the network loses, or that's sent while the collector is stopped or starting.

So **spread your drives' reports out.** Give each a random offset within its interval, so that they don't all send on the hour or when the power comes back, and keep the fleet under about 10,000 reports a second. A drive's next report makes up for a lost one, unless the drive is rebuilt in between.

These were measured on one machine with four cores, over loopback to a named port, with the reports evenly spaced:

| Reports a second | Lost from 100,000 new drives, on an empty table | Lost on the largest table |
|-|-|-|
| 10,000 | None | None |
| 20,000 | None | None, but up to 3% in an earlier trial |
| 30,000 to 50,000 | None | Usually none, but up to 5% of a round of the fleet |
| 100,000 | None | 11 to 43% |
| Back to back, about 600,000 | Half, and a quarter of a burst of just 20,000 | 47 to 88% |

A slower machine loses them sooner. So does a smaller buffer: the collector asks for 1 MiB unless its port is 0, and Linux gives no more than `net.core.rmem_max`. There, the `drops` column of /proc/net/udp counts what the socket has lost.

## Backing up and restoring
**A copy of the data folder that didn't finish can open with drives or wear missing.** A journal (`state.0` or `state.1`) that's cut short looks like one that a crash interrupted, so the collector starts with what's there, and at most logs a few incomplete bytes. It only refuses such a journal, with exit code 4, if the folder has the `state.end` that a clean stop writes. A crash by itself needs no repair.

So don't copy the folder of a collector that's running or was killed, and use an archive, which can't be cut short unnoticed. To back up `data`:

1. Stop the collector with SIGTERM, and wait for it to exit with 0. If it had crashed or been killed, start it and then stop it that way.
2. Run this. It replaces `backup.tar.gz` only once the new one is whole.
   ```sh
   (umask 077 && tar -czf backup.part -C data . && sync backup.part && mv backup.part backup.tar.gz)
   ```
3. Start the collector again, and keep the archive on another machine. It holds the table's secret, so keep it private.

To restore it, as the user that runs the collector:

1. Run this. The folder `restored` only appears if all of the archive was unpacked. If it fails, remove `restoring` before you try again.
   ```sh
   mkdir -m 700 restoring && tar -xzf backup.tar.gz -C restoring && sync restoring/* restoring && mv -T restoring restored
   ```
2. Start the collector with `--data restored`, and with `DATA_THERE=1` in its environment, so that it refuses a missing folder and doesn't start an empty table.

The table is then as it was at the backup, times included. Each drive's next report brings its open epoch up to date, unless the drive has been rebuilt since, and then its wear between the backup and that rebuild is lost.

## How a rebuild is told
A report is *newer* if its sequence number is above all of its drive's accepted ones. A newer report shows a rebuild exactly when its power-on count fell, or its bytes written is less than half of the open epoch's, whatever its count. Exactly half isn't less. Erase cycles and reallocated blocks play no part. Within an epoch, each total is the highest that an accepted report gave.

The reports can't always settle it, so the rule can be wrong in two ways:
- **It can miss a rebuild,** if by the first report to arrive the drive is back at its old power-on count or above, and has written at least half of the open epoch's bytes. The two epochs are then taken for one, and the lifetime shows too little wear.
- **It can see a rebuild that never happened,** if a drive loses more than half of its bytes written, as a nearly new one might in a power cut, or if its power-on count slips back. The wear that it still reports is then counted twice, for good.

## When a drive is being ignored
A report that isn't newer changes nothing. If its sequence number is less than half of its drive's highest accepted one, it's logged as `rejected a report`, with the reason `sequence_far_behind`, its serial and its sender. Other late and duplicate reports aren't logged.

If those lines keep coming for a drive, its firmware has probably started its sequence over, or someone has forged a report with a huge number. The drive is ignored until its sequence number passes that one, and the lines stop once it's halfway there.

## What a forged report can do
Anyone who can reach the collector can list every serial, and send a report for any of them. They can:
- Inflate a drive's totals, with high counters or with false rebuilds.
- Make a dead drive look as if it has just reported.
- Silence a drive for good, with a huge sequence number or by using up its 100 epochs.
- Fill the table with invented serials, so that new drives are rejected. Their epochs can add 700 MB to the log.

None of that can lower a total or change a closed epoch, but only a new data folder undoes it. The collector belongs on a network where that's acceptable.

## The datagrams
Numbers are unsigned and big-endian. Every datagram begins with the same 26 bytes:

| Offset | Bytes | Field |
|-|-|-|
| 0 | 4 | `WEAR` |
| 4 | 1 | Version, which is 1 |
| 5 | 1 | Kind: 1 for a report, 2 for a query, 3 for a reply, 4 for a list query, 5 for a list reply |
| 6 | 20 | Serial: 1 to 20 characters from `!` to `~`, and then zeros |

A **report** is exactly 62 bytes, and gets no reply. Its counters are running totals since the drive was built or last rebuilt, so the next report makes up for a lost one.

| Offset | Bytes | Field |
|-|-|-|
| 26 | 4 | Power-on count |
| 30 | 8 | Sequence number, which rises with every report and **never starts over, even after a rebuild.** Firmware can use a clock for it |
| 38 | 3 × 8 | Bytes written, erase cycles, reallocated blocks |

A **query** is at least 82 bytes. Its reply is never larger than it is, so add 24 bytes for each epoch that you want listed.

| Offset | Bytes | Field |
|-|-|-|
| 26 | 4 | Any id, which the reply repeats |
| 30 | 2 | How many of the oldest epochs to skip |
| 32 | 50 or more | Zeros |

A **reply** lists as many epochs as fit, oldest first. The drive's last epoch is the open one.

| Offset | Bytes | Field |
|-|-|-|
| 26 | 6 | The query's id and skip |
| 32 | 2 | How many epochs the drive has, or 0 if it has never reported |
| 34 | 3 × 16 | Lifetime bytes written, erase cycles, reallocated blocks |
| 82 | 3 × 8 each | Each epoch's bytes written, erase cycles, reallocated blocks |

A **list query** is at least 143 bytes. Its reply is never larger than it is, so add 87 bytes for each row after the first. The header's serial and the total are a *bookmark*, which needn't match any drive, and the page has only drives that come strictly after it. A serial of all zeros means the beginning.

| Offset | Bytes | Field |
|-|-|-|
| 26 | 4 | Any id |
| 30 | 1 | Order: 0 by serial, in byte order. 1, 2 and 3 by lifetime bytes written, erase cycles and reallocated blocks, highest first, with ties by serial |
| 31 | 16 | The bookmark's total, which has to be 0 at the beginning and in order 0 |
| 47 | 96 or more | Zeros |

A **list reply** repeats the query's first 47 bytes, apart from the kind, and has as many rows as fit. Yes is 1 and no is 0.

| Offset | Bytes | Field |
|-|-|-|
| 47 | 8 | How many drives the table has |
| 55 | 1 | Whether more follow this page |
| 56 | 87 each | Each row's padded serial (20), number of epochs (2), whether it's shut out (1), highest accepted sequence number (8), three lifetime totals (16 each) and time of its last accepted report (8) |

The time is in whole seconds since 1970 began in UTC, rounded down. It's 0 for a drive that has none.

A *walk* starts at the beginning, and uses each page's last row as the next bookmark. It never lists a drive twice, but it can miss one if the total that it's ordered by rises meanwhile. To see every drive, walk in order 0.

Anything but a report, a query or a list query is malformed.

## What's proved, and what's only tested
A rule is *proved* if `stet prove --thorough` shows that it holds for every input. It's *only tested* if `stet test --thorough --scripts` tries it on some.

In short, it's proved that the table's totals never fall, that its closed epochs never change, that merging a report twice counts it once, and that a malformed datagram changes nothing and gets no reply. Surviving a crash, keeping listings up to date, the log, speed and memory are only tested.

The proofs are about the table as a value, and not about the disk. They take the libraries' word for the store's rows, maps, sorting, the queue, the socket, the clock, random bytes and SipHash. They say nothing of how long a report or a query takes, or of what that might give away about the secret.

### The saved table
These are proved:
- From one query to the next, no lifetime total falls, no closed epoch changes and no drive is dropped, whatever the reports say and whatever their order.
- The collector saves a change only when it has reports to merge, and so never for a query or as it starts.

Before each write, the store also checks that no total has fallen, no closed epoch has changed and the secret is the same. Otherwise it saves nothing.

These are only tested:
- A total or a time that a reply has shown survives crashes, power failures and disk faults.
- A restart takes no more memory, at once or as wear is added, and new wear is saved after one.
- The commands above back up and restore a table, and refuse an archive that's cut short.
- Data from before times were kept still opens, and its drives have no time until they report.

### Merging a report
These are proved of the merge:
- **Repeats.** A report that arrives again leaves the table exactly as it was, even with others in between. That includes a drive's first report and a rejected one, as long as `--max-drives` stays the same.
- **Late reports.** A report that isn't newer changes nothing. It's rejected as `sequence_far_behind` exactly when its number is less than half of the highest accepted one.
- **Limits.** A new drive is accepted exactly when the table has room. A known drive's newer report is always accepted, until the drive is rebuilt with all 100 epochs used. From then on, that drive never changes.
- **Rebuilds.** A known drive's accepted report opens an epoch with its own counters exactly when it shows a rebuild by the rule above. Otherwise each of the open epoch's totals becomes the higher of the two.
- **Small slips.** A drive whose power-on count doesn't fall, and whose bytes written stays at half of its open epoch's or more, never gets a new epoch, in whatever order its reports arrive.
- **Reordering.** A rebuilt drive's first two reports give the same one new epoch whether they arrive in order, swapped, or with the first one lost. That's if the drive has an epoch to spare, both have less than half of the old epoch's bytes, and no count falls from the first to the second.
- **Accepted wear.** A query for an accepted report's serial finds an epoch with at least that report's counters, then and after any later reports.
- **Other drives.** A report never touches a drive with another serial, even if their hashes are equal.
- **Times.** An accepted report sets its drive's time to what the clock said after it was received, and no other report changes that. What becomes of a report, and its drive's epochs afterward, don't depend on any time.

A batch of reports that can't be saved, as on a full disk, is dropped. These are only tested:
- The collector changes nothing else when it saves a batch.
- No wear is counted twice in a simulated fleet whose reports are lost, repeated and delayed.

### The secret
These are proved:
- It's 16 bytes from the system's random source, and never changes once it's saved. A serial is placed by its SipHash-2-4 under that secret.
- What becomes of a report, and which epochs a query finds, don't depend on it.

These are only tested:
- Serials that were crafted against one secret are spread out under another.
- Listings don't depend on it, and only their owner can read the files that hold it.

### Listings
Listings come from a copy of the drives' rows that's kept sorted in memory. These are proved:
- **Rows.** A row that's made from a drive has the number of epochs and the totals that a query shows. It has the drive's time, rounded down to a second, for any time from 1970-01-01T00:00:01Z to the end of 9999, and none if the drive has none. That time plays no part in any order.
- **Pages.** A page has the copy's first drives after the bookmark, in order and as many as fit. It says correctly how many drives there are and whether more follow. Reading it changes no row, and saves nothing.
- **Walks.** As long as no drive is dropped from the copy and no total falls, a walk lists no drive twice. A finished walk has every drive that was there when it began and whose total in that order stayed the same.
- **`list`.** It uses no files. Its sorting step keeps only rows that qualify, and puts them in order. Without `--top`, that keeps each of them once. With it, that keeps the right number, and leaves out no row that comes before one that it keeps.

These are only tested:
- The copy keeps up with the saved table, so a listing shows the table as it is at that moment, through restarts and disk faults.
- `list` asks for every page, tries again, ignores other replies, and prints nothing unless it has the whole fleet.
- `list` follows its options, repeats no row under `--top`, and prints the fields above with their times in UTC, within 10 seconds for a full table.

### Receiving and replying
These are proved:
- **Parsing.** The parser accepts exactly the reports, queries and list queries above, and reads each field from its offset. `list` takes a reply only if it repeats the query and has the fields above.
- **Replies.** A reply has the fields above, with exact totals and as many epochs as fit, and a list reply has its page's fields. Neither is ever larger than its query.
- **Panics.** Parsing, merging into a drive and writing out a reply's bytes can't panic.
- **The queue.** Each datagram that's received goes to the parser whole. It's queued, once and with its sender, only if the parser accepts it. The task that receives it can't send anything or reach the table.
- **Batches.** Each batch from that queue is handled once, and its reports are handed to the store in order. Then, until the time for its replies runs out, each query gets one reply, sent to its sender. That's built from its serial's epochs in the saved table, or from the page that it asked for. The collector sends no other datagram.

These are only tested:
- The parts add up to a working server. It's compared with a plain model, and the built program is run with a full table and through the first run above.
- 100,000 datagrams that have been read can wait for the disk, and a shutdown saves them.
- A batch's replies get enough time, and slow ones only briefly hold up a report or a shutdown.
- The collector carries on after a harmless error on its socket, and exits with 1 when the socket fails.
- The log says what it should, and keeps to its rate limits.
- The collector follows its options, and its default limit on drives.
