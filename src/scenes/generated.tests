// A generated scene, in which the collector is compared with the plain model.
import server/scenarios { checkpoint, power_loss, set_disk_fault, start }
import /src/drives { Counters, Reading }
import /src/listing { Order }
import /src/model { Model, plain_page }
import /src/samples { Answer, morning }
import ./steps { ask, ask_page, drive_lines, report, with_server }

with scenarios

// There are few of each, so that reports often tie, and one drive more than the table holds.
type Name = a | b | c
type Few = u8 where it < 4

// A report's sequence number is a little behind the highest that it could have by then, or has
// started over.
type Numbering = lagging(Few) | started_over(Few)

data Sending {
  name: Name,
  numbering: Numbering,
  power_ons: Few,
  counters: Counters,
  clock_step: i8,
}

type Burst = List<Sending> where it.size <= 12
type Bursts = List<(Burst, Bool)> where it.size <= 5

test "replies and the log agree with a plain model, through batches and power failures" (
  bursts: Bursts,
) {
  with_server(max_drives: 2, () => {
    var model = Model { max_drives: 2 }
    var lines = List<Text>()
    var sequence: u64 = 3
    var now = morning + 500ms
    since = checkpoint()
    for (burst, loses_power) in bursts {
      set_disk_fault(:slow(1s), optional: true)  // So a burst's reports queue up.
      for it in burst {
        sequence += 1
        sent = Reading {
          sequence: match it.numbering {
            :lagging(lag) => sequence - lag
            :started_over(number) => number
          },
          power_ons: it.power_ons,
          counters: it.counters,
        }

        now += 1s * it.clock_step
        report(it.name.name, [sent], at: now)
        if model.report(it.name.name, sent, now.seconds()) is some(line) { lines.push(line) }
      }

      _ = ask("a")  // This waits for the disk.
      set_disk_fault(:ok)
      if loses_power {
        power_loss()
        start([])
      }

      for name in Name.all {
        epochs = model.epochs(name.name)
        expect ask(name.name) == Answer {
          id: 0,
          skip: 0,
          epoch_count: u16(epochs.size),
          lifetime: model.lifetime(name.name),
          epochs,
        }
      }

      for order in Order.all {
        expect ask_page(u8(Int(order))) == plain_page(model.rows(), order, none, 15)
      }
    }

    expect drive_lines(since) == lines
  })
}
