# Notes

## Open questions
None.

## Rules that must always hold
1. A drive's lifetime totals never go down, whatever order reports arrive in, even across a crash.
2. A report that arrives twice counts once.
3. A rebuild, as README.md tells one, opens a new epoch, and a closed epoch's totals never change
   again.
4. A late or repeated report never opens an epoch or changes the table, however low its counters are,
   and whether or not it's logged. So it doesn't change its drive's time either.
5. A malformed datagram changes nothing and gets no reply.
6. No choice of serials can slow the table down or mix two drives up.
7. A reply is never larger than its query, so a forged sender can't be flooded through us.
8. A drive whose power-on count doesn't fall, and whose bytes written stays at half of its open
   epoch's or more, never gets a new epoch.
9. A walk never lists a drive twice, whatever reports arrive meanwhile. It misses none that was there
   when it began, unless the total that it's ordered by rose meanwhile.
10. A row's epochs and totals are what a query for that serial would show at that moment.
11. A listing changes nothing, doesn't depend on the secret, and is never larger than its query.
12. Without `--top`, `list` prints every drive that qualified when it began, exactly once, even while
    reports arrive. If it can't get the whole fleet, it prints nothing.
13. A time that a listing has shown survives a restart or a crash, and starting the collector never
    makes a quiet drive look fresh.
14. A report never changes another drive's time, and no query changes any.
15. The time is only shown. No total, epoch or order depends on it, and nor does what becomes of a
    report.
16. A shut-out drive's rejected reports don't move its time, and its status says why it looks quiet.
    A rejected report costs no write, apart from the one that shuts a drive out, which saves that.
17. A collector with memory to spare before a restart still has it afterward, and goes on saving new
    wear. The same table takes no more than it did before, give or take 5%.
18. A listing is the same after a restart as before it, in every order.

## Other rules
- A sequence number must survive a rebuild, and a datagram has no count of rebuilds. The number has
  64 bits, so firmware can use a clock.
- Of two reports with the same sequence number, the first stands.
- Within an epoch, each total is the highest that a merged report gave.
- A report from before a rebuild that arrives after the new epoch has opened is ignored, even if it
  has wear that its epoch missed. So is one from before the first report that was received.
- Saved epochs are never judged again, and nor is a drive that ran out of them. If a saved open epoch
  hides a rebuild, the drive's next report opens an epoch only if it still shows one.
- Epochs are numbered from 1 in the log, and serials are case sensitive.
- A full table rejects new drives and keeps following the ones that it has. Nothing is evicted. A
  drive with 100 epochs has its reports rejected from its next rebuild on, even after a restart.
- A query of either kind is answered after the reports that arrived before it are on disk. Reports
  that can't be saved, as on a full disk, are logged and dropped, and queries go on.
- Datagrams are handled in batches of up to 4,096, whose replies get 250 ms in all. If the socket
  can't send them in that time, the rest are dropped and that's logged, so reports don't wait longer.
- Up to 100,000 datagrams that have been read wait for the disk, and a shutdown handles those first.
- Whenever the socket's buffer is full, the system drops datagrams, and nothing is logged. A burst or
  a busy collector can fill it long before 100,000 are waiting.
- If the socket fails, the collector handles the datagrams that it has received, and then exits.
- Each new epoch is logged just after it's saved, with no rate limit. Its line is lost if the process
  dies in between, if a write that was reported as failed reached the disk after all, or if nothing
  reads the log in time. The saved table is the record.
- Warnings have three allowances, each of 10 lines a second after the first 100. One is for malformed
  datagrams, one for reports that are far behind, and one for other rejected reports, failed saves
  and dropped replies. An allowance's next line says how many of its own were left out.
- A batch that can't be saved gets one line, and its reports get none, even if they're far behind.
- With 100,000 drives, whatever their serials and totals, any page comes at once, and `list` finishes
  within 10 seconds on the same machine. While the collector is busy with thousands of reports a
  second, `list` need only be complete.
- A drive's time is when its last accepted report was read from the socket, however long that report
  then waited for the disk. It follows a clock that's set back, even by a second.
- If the clock is before 1970-01-01T00:00:01Z or after the year 9999, a report is accepted as usual,
  and its drive is listed with no time. `list` ignores a reply that has a time after that year.
- `list` reads the whole fleet even with `--top`, so that can't miss a drive either. Each line shows
  its drive as it was when its page was read, and is sorted and kept by those totals.
- `list` takes none of the collector's options. `--at-least` may be up to 2^128 - 1, as any total may.
- A query that's sent again keeps its id, so a late reply still counts. A reply is ignored if its rows
  aren't in order after the bookmark, or if it says that more follow and has room for another.
