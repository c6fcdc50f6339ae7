// A scripted fleet of drives, which know their true wear, and a network that mistreats their
// reports.
import test_peers
import ./drives { Counters, Lifetime, Report, Serial }
import ./samples { counters, reading, total }

pub table Member | serial: Str {
  left           | "SN-LEFT"
  right          | "SN-RIGHT"
}

pub type Event = work(u8) | power_cycle | rebuild

// Delays are in milliseconds, and the steps are 10 ms apart.
pub type Fate = lost | once(u8) | twice(u8, u8)

// Something happens to a drive, and it sends a report.
pub data Step { member: Member, event: Event, fate: Fate }

pub data TrueDrive { power_ons: u32 = 1, past_wear: List<u64> = [], wear: u64 = 0 }

pub fn TrueDrive.epochs(self) -> List<Counters> { (@past_wear + [@wear]).map(it => counters(it)) }

pub fn TrueDrive.lifetime(self) -> Lifetime { total(@past_wear.sum() + @wear) }

pub data Delivery { at_ms: Int, report: Report }

// `drives` has each Member as it ends up, and `deliveries` is in order of arrival.
pub data Run { drives: List<TrueDrive>, deliveries: List<Delivery> }

pub fn serial_of(member: Member) -> Serial { Serial.of(member.serial) else panic("it's a serial") }

pub fn play(steps: [Step]) -> Run {
  var fleet = Member.all.map(_ => TrueDrive {}), network = test_peers.new_schedule<Report>(0)
  for at, step in steps {
    edit drive = fleet[Int(step.member)]
    match step.event {
      :work(amount) => drive.wear += amount
      :power_cycle => drive.power_ons += 1
      :rebuild => drive = TrueDrive { past_wear: drive.past_wear + [drive.wear] }
    }

    sent = reading(drive.power_ons, u64(at), drive.wear)
    delays: List<u8> = match step.fate {
      :lost => []
      :once(delay) => [delay]
      :twice(first, second) => [first, second]
    }

    for delay in delays {
      network.push(10 * at + delay, Report { serial: serial_of(step.member), reading: sent })
    }
  }

  var deliveries = List<Delivery>()
  while network.pop_soonest() is some((at_ms, report)) {
    deliveries.push(Delivery { at_ms, report })
  }

  Run { drives: fleet, deliveries }
}

pub fn is_at_most(low: Lifetime, high: Lifetime) -> Bool {
  low.bytes_written <= high.bytes_written
    and low.erase_cycles <= high.erase_cycles
    and low.reallocated_blocks <= high.reallocated_blocks
}
