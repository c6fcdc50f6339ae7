// Fleets of 4, 5 and 105 drives for scenes to list. Each builds on the one before it.
import /src/samples { exact, morning, only_bytes }
import ./steps { report, use_up_epochs }

pub fn report_four_drives() {
  report("B", [exact(40, 1, 5000, 12, 3), exact(1, 2, 300, 1, 0)], at: morning)
  report("a", [exact(1, 7, 5300, 2, 9)], at: morning)
  report("A", [exact(1, 4, 100, 50, 0)], at: morning)
  report("AA", [exact(3, 9, 5200, 13, 0)], at: morning)
}

pub const full_line = "FULL 100 1844674407370955161500 0 0 100 shut_out 2027-01-07T07:00:00Z"

pub const five_lines: List<Text> = [
  full_line,
  "A 1 9000 50 0 5 ok 2027-01-07T07:00:00Z",
  "B 2 5400 13 3 3 ok 2027-01-07T07:00:00Z",
  "a 1 5300 2 9 7 ok 2027-01-07T07:00:00Z",
  "AA 1 5200 13 0 9 ok 2027-01-07T07:00:00Z",
]

pub fn report_five_drives() {
  report_four_drives()
  report("B", [exact(1, 3, 400, 1, 0)], at: morning)
  report("A", [exact(1, 5, 9000, 50, 0)], at: morning)
  use_up_epochs("FULL", only_bytes(u64.max_value()), at: morning)

  report("FULL", [exact(2, 101, 0)], at: morning)
}

// Returns the lines for all 105 drives.
pub fn report_many_drives() -> List<Text> {
  report_five_drives()
  serials = List.filled_by(100, i => "N{i.zero_pad(3)}")
  for serial in serials { report(serial, [exact(1, 1, 7)], at: morning) }

  five_lines + serials.map(serial => "{serial} 1 7 0 0 1 ok 2027-01-07T07:00:00Z")
}
