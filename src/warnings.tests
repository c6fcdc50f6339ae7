import system { FakeLog }
import tasks

with Log = FakeLog {}

// Returns the lines that were written for that many warnings at once.
fn flood(edit warnings: Warnings, count: Size) -> List<Text> {
  Log.lines.clear()
  for _ in 0..count { warnings.log("trouble", []) }

  copy Log.lines
}

test "a flood gets 100 lines, and then 10 a second" {
  var warnings = Warnings()
  expect flood(edit warnings, 1_000).size == 100
  for _ in 0..5 {
    _ = tasks.sleep(1s)
    expect flood(edit warnings, 1_000).size == 10
  }

  _ = tasks.sleep(1h)
  expect flood(edit warnings, 1_000).size == 100
}

test "only the first line after a gap says how many were left out, and each gap is counted anew" {
  var warnings = Warnings()
  expect flood(edit warnings, 130).all(line => line == "warn: trouble")

  _ = tasks.sleep(200ms)
  expect flood(edit warnings, 3) == ["warn: trouble left_out=30", "warn: trouble"]

  _ = tasks.sleep(100ms)
  expect flood(edit warnings, 1) == ["warn: trouble left_out=1"]
}
