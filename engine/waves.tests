// "H" is a heavy job and "." a light one. "D" and "d" are the same with a deadline.
fn cuts_for(jobs: Str, threads: Size) -> List<Size> {
  loads = jobs.bytes.map(job => Load { is_heavy: "HD".has(job), has_deadline: "Dd".has(job) })
  var cuts = List<Size>()
  plan_wave(loads, loads.count(load => load.is_heavy), threads, edit cuts)
  cuts
}

test "heavy jobs are shared evenly, and light ones ride along" {
  expect cuts_for("HHHHHHHH", 4) == [0, 2, 4, 6, 8]
  expect cuts_for("..H..HH.H.", 2) == [0, 6, 10]
  expect cuts_for("HH", 8) == [0, 1, 2]
  expect cuts_for("d.d.", 4) == [0, 4]
}

test "a deadline starts a new share, or waits for the next wave" {
  expect cuts_for("HdHHH", 2) == [0, 1, 4]
  expect cuts_for("DDDDD", 3) == [0, 1, 2, 3]
}

test "so does one that's behind many light jobs, and those don't take a thread from heavy ones" {
  expect cuts_for(".".repeat(32) + "DD", 2) == [0, 33, 34]
  expect cuts_for(".".repeat(33) + "DD", 2) == [0, 33]
  expect cuts_for("H" + "d".repeat(40) + "H", 4) == [0, 1, 34, 42]
  expect cuts_for(".".repeat(100) + "HH", 2) == [0, 101, 102]
}
