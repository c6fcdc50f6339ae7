# Reviews

## 2027-01-07, at 2135213
No bug found. Reports are (power-on count, sequence number, bytes written).

### What was tried
All but the clock was tried on the built program.
- 120,000 random reports against a model written from README.md, with odd serials, ties, counters up
  to 2^64 - 1, a full table and 14 restarts. Queries, walks in all four orders and `list` agreed.
- Malformed datagrams, the smallest and largest queries, bad and extreme options, IPv6, a wildcard
  address, quotes in logged serials, and a log that nobody reads.
- 100,000 drives with 100 epochs each, under a limit of 900 MB. Memory peaked at about 570 MB, and
  the folder was 1.8 GB at most when sampled. `list` took 0.3 s, and a start 2 to 10 s.
- On that table: two lists at once beside 20,000 reports a second, a flood of the largest list
  queries, and kills while busy. Each list was complete, and no kill took back a listed row.
- Each data file cut short, damaged or removed. The folder reached through a link, opened twice, and
  replaced or removed while in use. Writes that fail for a while.
- In simulation, clocks from 1811 to 2255, each followed by a kill, a power failure and a corrected
  clock. The simulator overflows near the year 9999, so such a clock wasn't tried on the whole server.

### For the owner to decide
README.md or NOTES.md names each of these gaps, and each can hurt a user. The worst come first.
1. **A rebuilt drive that starts its sequence over is ignored.** After (40, 1000, 5000), the reports
   (1, 1, 10), (1, 600, 900) and (1, 700, 950) leave one epoch of 5,000 bytes, with the old time and
   the status `ok`. Only the first is logged. SPEC.md says that a reset power-on count opens an epoch,
   and doesn't say that the sequence survives. Does the real firmware keep it?
2. **One forged report silences a drive for good.** After (1, 1, 10) and (1, 2^64 - 1, 10), the report
   (1, 2, 99) is rejected. Anyone on the network can list the serials, and only a new data folder
   undoes it.
3. **A late report from before a rebuild loses its wear, with no log line.** (40, 1, 1000),
   (40, 2, 5000), (1, 3, 10) give 5,010 bytes, but 1,010 with the last two swapped. Without the first,
   the swapped pair gives 10. That's the price of closed epochs that never change.
4. **A rebuild can be invented or missed.** (5, 1, 1000) and (4, 2, 1001) give 2,001 bytes for good.
   A real rebuild that's first seen as (3, 2, 600), after (3, 1, 1000), gives 1,000 and not 1,600.
5. **A shut-out drive looks quiet while it's sending,** which is NOTES.md's open question. Its time
   stayed put after a new report, so README.md's search for quiet drives will find it.

Neither file names these:

6. **Reports can be lost well before 100,000 are waiting, with no log line.** On the largest table,
   10,000 reports a second lost none, and 20,000 lost up to 3%. Where they were counted, the losses
   equaled the system's drops from the socket's buffer. Beside 20,000 of the largest list queries a
   second, 17% of 2,000 reports a second were lost. A drive's next report makes up for it.
7. **A journal that's cut short after a kill opens with less data.** With 50 drives saved and the
   collector killed, cutting state.1's contents in half left 16. The log spoke only of 48 bytes of an
   incomplete line. After a clean stop, the same cut is refused with exit code 4. It takes damage from
   outside, such as a copy that didn't finish.

### What README.md called proved
Each of these slips, made in a scratch copy, left every claim proved. The committed code has none of
them, and README.md now says that those parts are only tested.
- `list --top 2` keeps the first drive twice, in place of the second.
- `list` ignores `--by`.
- `list` prints a line before it has read the fleet, by `Console.line`.
- The change that saves a batch first sets a drive's time, even for a repeated report.

## 2027-01-07, at a54855b
One minor bug, and one more gap for the owner. No total or time was wrong, and nothing saved was lost.

### What was tried
All on the built program, and where the review above didn't look.
- Upgrades from folders that two earlier builds wrote (9ced9cb and 37e8b11), after a clean stop and
  after a kill, and going back before and after a time was saved.
- Upgrading the largest table under a limit of 900 MB, with kills and SIGTERM during that start.
- The disk's peak over 32 more rounds of reports on that table, and stops while its journal was
  being rewritten. Without an upgrade, the peak was 2.1 GB.
- Memory that runs short, at limits from 32 to 900 MB, and a restart afterward. `--max-drives` at 0,
  lowered below the table's size, and raised to millions.
- Errors injected into the real writes, syncs, sends and receives, and a sync that took 40 s.
- A kill, new drives and an empty collector in the middle of a `list`. `list` onto a full device.
- Closed standard streams, other signals, a second collector on the same port, and SIGTERM in a flood.

### Bug
**An upgrade after a crash can take 4.1 GB of disk, where README.md says to allow 3 GB.**
- Input: with 37e8b11, the last build without times, fill 100,000 drives with 100 epochs each, using
  serials of 20 characters and counters near 2^64. Kill it when its journal is near its largest, which
  was 1.35 GB. Start this build on that folder, and at once send every drive newer reports, round
  after round, at about 30,000 a second.
- Right answer: the folder stays within 3 GB, which README.md gives as enough for whatever a sender
  fills the table with.
- What it did: the folder passed 3 GB after 20 s and peaked at 4.1 GB, in both of two runs. Then it
  shrank, and every report had been saved. At 7,000 reports a second it peaked at 2.9 GB, and an
  upgrade after a clean stop at 2.0 GB. A disk of just 3 GB wasn't tried.

### For the owner to decide
The seven gaps above still stand. README.md says that the store stops adding data at three quarters
of its memory, but not this:

8. **A restart takes up to a third more memory for the same table, so a collector that had room can
   come back full.** With `STET_MEMORY=64M`, the drives `SN0000000` to `SN0099999` each send
   (5, 1, 1000), with 1 erase cycle, and then (5, 2, 70000). All 100,000 second reports are saved. With
   a clean restart between the two, memory goes from 47 to 60 MB and none is saved, so the whole
   fleet looks quiet. The start gives no warning, and then the log says `memory is full`. Waiting 90 s
   or restarting again doesn't help, but a higher limit does. The same happens at 900 MB with 1,500,000
   drives, which go from 558 to 709 MB. README.md's 900 MB for 100,000 drives was enough.
