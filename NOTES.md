# Notes

## Open questions
None.

## Rules that must always hold
1. A drive's lifetime totals never go down, whatever order reports arrive in, even across a crash.
2. A late or repeated report never opens an epoch or changes the table, however low its counters are,
   and whether or not it's logged. So a report that arrives twice counts once.
3. A rebuild, as README.md tells one, opens a new epoch, and nothing else does. A closed epoch's
   totals never change again.
4. A malformed datagram changes nothing and gets no reply.
5. No choice of serials can slow the table down or mix two drives up.
6. A query of either kind changes nothing. Its reply doesn't depend on the secret, and is never larger
   than the query, so a forged sender can't be flooded through us.
7. A walk never lists a drive twice, whatever reports arrive meanwhile. It misses none that was there
   when it began, unless the total that it's ordered by rose meanwhile.
8. A row's epochs and totals are what a query for that serial would show at that moment, and a listing
   is the same after a restart as before it, in every order.
9. Without `--top`, `list` prints every drive that qualified when it began, exactly once, even while
   reports arrive. If it can't get the whole fleet, it prints nothing.
10. Only a drive's own accepted report moves its time, so no other report, no query and no start makes
    a quiet drive look fresh. A time that a listing has shown survives a restart or a crash. It's only
    shown: no total, epoch or order depends on it, and nor does what becomes of a report.
11. A rejected report costs no write, apart from the one that shuts a drive out. That one saves the
    status that says why the drive looks quiet.
12. A collector with memory to spare before a restart still has it afterward, and goes on saving new
    wear. The same table takes no more than it did before, give or take 5%.

## Other rules
- A report from before a rebuild that arrives after the new epoch has opened is ignored, even if it
  has wear that its epoch missed. So is one from before the first report that was received.
- Epochs are numbered from 1 in the log, and serials are case sensitive.
- A full table rejects new drives and keeps following the ones that it has. Nothing is evicted, even
  if `--max-drives` is lowered.
- Datagrams are handled in batches of up to 4,096, whose replies get 250 ms in all. If the socket
  can't send them in that time, the rest are dropped and that's logged, so reports don't wait longer.
- A batch that can't be saved, as on a full disk, gets one line in the log, and its reports get none,
  even if they're far behind. Its queries are still answered.
- If the socket fails, the collector handles the datagrams that it has received before it exits.
- Each new epoch is logged just after it's saved, with no rate limit. Its line is lost if the process
  dies in between, if a write that was reported as failed reached the disk after all, or if nothing
  reads the log in time.
- Warnings have three allowances, each of 10 lines a second after the first 100. One is for malformed
  datagrams, one for reports that are far behind, and one for other rejected reports, failed saves
  and dropped replies. An allowance's next line says how many of its own were left out.
- With 100,000 drives, whatever their serials and totals, any page comes at once.
- A drive's time is when its last accepted report was read from the socket, however long that report
  then waited for the disk.
- If the clock is before 1970-01-01T00:00:01Z or after the year 9999, a report is accepted as usual,
  and its drive is listed with no time. `list` ignores a reply that has a time after that year.
- `list` reads the whole fleet even with `--top`, so that can't miss a drive either. Each line shows
  its drive as it was when its page was read, and is sorted and kept by those totals.
- `list` takes none of the collector's options. `--at-least` may be up to 2^128 - 1, as a bookmark's
  total may.
- A query that `list` sends again keeps its id, so a late reply still counts. A reply is ignored if its
  rows aren't in order after the bookmark, or if it says that more follow and has room for another.
