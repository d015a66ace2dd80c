// Compares a job that leaves a function out with one whose bicycle lacks it.
import ./parts { Job, Parts, rows_of }

test "leaving a function out is like not having it, except that it's explained and listed as lost" (
  parts: Parts,
) {
  function: Text = each("brake", "throttle", "reverse")
  (wires, terminals) = (rows_of(parts, is_bike: true), rows_of(parts, is_bike: false))
  job = Job.of(wires, terminals, [function])
  kept = wires.filter(row => parts[row.part].device.function != function)
  is_complete = job.report.is_complete()
  if kept.is_empty() {
    expect job.report.connections().is_empty() and not is_complete
  } else {
    bare = Job.of(kept, terminals)
    expect job.report.connections() == bare.report.connections()
    expect is_complete == bare.report.is_complete()
  }

  expect not (is_complete and function == "brake")

  reason = "it's left out by --without"
  for (heading, rows) in [
    ("Bicycle wires left over", wires),
    ("Controller terminals left over", terminals),
  ] {
    for line in job.report.section(heading) {
      row = rows.first_where(each => each.place == line[0]) else panic("it's a pin")
      is_own = parts[row.part].device.function == function
      expect line.join(" ").ends_with(reason) == (is_own and row.use != :spare)
    }
  }

  lost = job.report.section("Features that will be lost")
  expect lost.any(line => line[0] == function) == (kept.size < wires.size)
  for at, line in lost {
    if line[0] != function { continue }
    expect lost[at + 1].join(" ") == reason
    next = lost.get(at + 2) else continue
    expect next[0] is "brake" | "throttle" | "reverse"
  }
}
