# Wear telemetry collector
A UDP server that merges the wear counters that storage drives report, and answers queries for a drive's totals. It ignores duplicates and late reports. When a rebuilt drive starts its power-on count over, it closes that drive's *epoch* and opens a new one, and the lifetime totals add up all of the epochs.

    stet build
    tmp/main --listen 127.0.0.1:9125 --data data

The table is saved in the `--data` folder. It holds 100,000 drives unless you set `--max-drives`, each with up to 100 epochs, and then takes about 340 MB of memory. Rejected datagrams and new epochs are logged on standard error. Senders aren't authenticated, so see the open questions in NOTES.md before you deploy it.

This sends a report from before a rebuild and one from after it, and prints `2 epochs, 5300 bytes written`:

```python
import socket, struct

collector = socket.socket(socket.AF_INET, socket.SOCK_DGRAM)
collector.connect(("127.0.0.1", 9125))
collector.settimeout(2)

def header(kind):
    return struct.pack(">4sBB20s", b"WEAR", 1, kind, b"SN-1")

collector.send(header(1) + struct.pack(">I4Q", 40, 1, 5000, 12, 3))
collector.send(header(1) + struct.pack(">I4Q", 1, 2, 300, 1, 0))
collector.send(header(2).ljust(1200, b"\0"))
reply = collector.recv(1200)
print(int.from_bytes(reply[32:34], "big"), "epochs,", int.from_bytes(reply[34:50], "big"), "bytes written")
```

## The datagrams
Numbers are unsigned and big-endian. Every datagram begins with the same 26 bytes:

| Offset | Bytes | Field |
|-|-|-|
| 0 | 4 | `WEAR` |
| 4 | 1 | Version, which is 1 |
| 5 | 1 | Kind: 1 for a report, 2 for a query, 3 for a reply |
| 6 | 20 | Serial: 1 to 20 characters from `!` to `~`, and then zeros |

A **report** is exactly 62 bytes, and gets no reply. Its counters are running totals since the drive was built or last rebuilt, so the next report makes up for a lost one.

| Offset | Bytes | Field |
|-|-|-|
| 26 | 4 | Power-on count |
| 30 | 8 | Sequence number, which rises with every report and **never starts over, even after a rebuild** |
| 38 | 3 × 8 | Bytes written, erase cycles, reallocated blocks |

A **query** is at least 82 bytes. Its reply is never larger than it is, so add 24 bytes for each epoch that you want listed.

| Offset | Bytes | Field |
|-|-|-|
| 26 | 4 | Any id, which the reply repeats |
| 30 | 2 | How many of the oldest epochs to skip |
| 32 | 50 or more | Zeros |

A **reply** lists as many epochs as fit, oldest first. The drive's last epoch is the open one.

| Offset | Bytes | Field |
|-|-|-|
| 26 | 6 | The query's id and skip |
| 32 | 2 | How many epochs the drive has, or 0 if it has never reported |
| 34 | 3 × 16 | Lifetime bytes written, erase cycles, reallocated blocks |
| 82 | 3 × 8 each | Each epoch's bytes written, erase cycles, reallocated blocks |

Anything but a report or a query is malformed.

## What's proved
- No saved change lowers a lifetime total, drops a drive or alters a closed epoch, whatever the reports say and whatever their order. The store also checks this before each write.
- Merging a reading into a drive again changes nothing, even with others in between. A reading whose sequence number isn't the highest yet changes nothing, so it's never taken for a rebuild.
- A newer reading with a lower power-on count closes the open epoch and starts another with its own counters, unless the drive already has 100.
- A report never touches a drive that's stored under another serial, even if their hashes are equal.
- The parser accepts exactly the reports and queries above, and a reply is built no larger than its query.
- Parsing, merging into a drive and building a reply can't panic.

The proofs take the library's word for how the store keeps its rows.

## What's only tested
- That each field is read from and written to the right bytes, and that a query finds the right drive.
- That a datagram which the parser rejects changes nothing and gets no reply.
- That a total which a reply has shown survives crashes, power failures and disk faults.
- That no wear is counted twice in a simulated fleet whose reports are lost, repeated and delayed.
- That serials crafted against one secret are spread out under another.
- The limit on drives, the log and shutdown.
