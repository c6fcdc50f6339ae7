# Wear telemetry collector
A UDP server that merges the wear counters that storage drives report.

    stet build
    tmp/main --listen 127.0.0.1:9125 --data data

## The datagrams
Numbers are unsigned and big-endian. Every datagram begins with the same 26 bytes:

| Offset | Bytes | Field |
|-|-|-|
| 0 | 4 | `WEAR` |
| 4 | 1 | Version, which is 1 |
| 5 | 1 | Kind: 1 for a report, 2 for a query, 3 for a reply |
| 6 | 20 | Serial: 1 to 20 characters from `!` to `~`, and then zeros |

A **report** is exactly 62 bytes, and gets no reply. Its counters are running totals since the drive was built or last rebuilt, so the next report makes up for a lost one.

| Offset | Bytes | Field |
|-|-|-|
| 26 | 4 | Power-on count |
| 30 | 8 | Sequence number, which rises with every report and **never starts over, even after a rebuild** |
| 38 | 3 × 8 | Bytes written, erase cycles, reallocated blocks |

A **query** is at least 82 bytes. Its reply is never larger than it is, so add 24 bytes for each epoch that you want listed.

| Offset | Bytes | Field |
|-|-|-|
| 26 | 4 | Any id, which the reply repeats |
| 30 | 2 | How many of the oldest epochs to skip |
| 32 | 50 or more | Zeros |

A **reply** lists as many epochs as fit, oldest first. The drive's last epoch is the open one.

| Offset | Bytes | Field |
|-|-|-|
| 26 | 6 | The query's id and skip |
| 32 | 2 | How many epochs the drive has, or 0 if it has never reported |
| 34 | 3 × 16 | Lifetime bytes written, erase cycles, reallocated blocks |
| 82 | 3 × 8 each | Each epoch's bytes written, erase cycles, reallocated blocks |

Anything but a report or a query is malformed.
