# Notes

## Open questions
1. **Does a drive's sequence number survive a rebuild?** SPEC.md doesn't say. If it started over
   too, a late report from a drive's first power-on would look exactly like a rebuild, and a
   duplicate could count the same wear twice. So the datagram requires a sequence number that only
   rises, rebuilds included. It has 64 bits, so firmware can use a clock. A drive that starts its
   sequence over is ignored until it passes its old number. If firmware can't keep the number,
   the datagram needs a count of rebuilds instead.
2. **Should reports be signed?** SPEC.md lets anyone send datagrams, so they aren't. Whoever knows a
   serial can inflate its totals, or silence it for good with a huge sequence number or by using up
   its 100 epochs. Anyone can fill the table with invented serials, whose epochs add 700 MB to the
   log. None of that can lower a total, but only a new data folder undoes it.
3. **Must the log have every new epoch, even across a crash?** An epoch is logged just after it's
   saved. So its line is missing if the process dies in between, if a write that was reported as
   failed reached the disk after all, or if nothing reads the log in time. A query still shows it.

## Rules that must always hold
1. A drive's lifetime totals never go down, whatever order reports arrive in, even across a crash.
2. A report that arrives twice counts once.
3. A rebuild opens a new epoch, and a closed epoch's totals never change again.
4. A late or repeated report never opens an epoch or changes the table, however low its counters are,
   and whether or not it's logged.
5. A malformed datagram changes nothing and gets no reply.
6. No choice of serials can slow the table down or mix two drives up.
7. A reply is never larger than its query, so a forged sender can't be flooded through us.
8. A drive whose power-on count doesn't fall, and whose bytes written stays at half of its open
   epoch's or more, never gets a new epoch.

## Other rules
- Of two reports with the same sequence number, the first stands.
- Within an epoch, each total is the highest that a merged report gave.
- A report from before a rebuild that arrives after the new epoch has opened is ignored, even if it
  has wear that its epoch missed. So is one from before the first report that was received.
- Saved epochs are never judged again, and nor is a drive that ran out of them. If a saved open epoch
  hides a rebuild, the drive's next report opens an epoch only if it still shows one.
- Epochs are numbered from 1 in the log, and serials are case sensitive.
- A full table rejects new drives and keeps following the ones that it has. Nothing is evicted. A
  drive with 100 epochs has its reports rejected from its next rebuild on, even after a restart.
- A query is answered after the reports that arrived before it are on disk. Reports that can't be
  saved, as on a full disk, are logged and dropped, and queries go on.
- Datagrams are handled in batches of up to 4,096, whose replies get 250 ms in all. If the socket
  can't send them in that time, the rest are dropped and that's logged, so reports don't wait longer.
- Up to 100,000 datagrams wait for the disk, and a shutdown handles those first. Beyond that, the
  system drops them.
- If the socket fails, the collector handles the datagrams that it has received, and then exits.
- Every new epoch is logged. Malformed datagrams get 10 lines a second after the first 100, and so do
  reports that are far behind, on an allowance of their own. Other rejected reports, failed saves and
  dropped replies share a third. An allowance's next line says how many of its own were left out.
- A batch that can't be saved gets one line, and none for its reports, even those that are far behind.
