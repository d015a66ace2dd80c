// Checks the printed connections and leftovers against the parts that were drawn.
import ./parts { Job, Parts }

test "each pin is printed as paired or as left over, and paired twice only if it's shareable" (
  parts: Parts,
) {
  job = Job(parts)
  connections = job.report.connections()
  for (heading, rows) in [
    ("Bicycle wires left over", job.wires),
    ("Controller terminals left over", job.terminals),
  ] {
    left = job.report.section(heading)
    for row in rows {
      uses = connections.count(((wire, terminal)) => wire == row.place or terminal == row.place)
      expect left.count(line => line[0] == row.place) == if uses == 0 { 1 } else { 0 }
      expect uses == 0 or row.use == :shareable or (uses == 1 and row.use == :once)
    }
  }
}

test "a printed device has all its wires, and a complete report has every brake" (parts: Parts) {
  job = Job(parts)
  connections = job.report.connections()
  for at, part in parts {
    wires = job.wires.filter(row => row.part == at)
    paired = wires.filter(row => connections.any(pair => pair.0 == row.place))
    if paired.any(row => row.wire == "signal") {
      expect paired == wires and part.fault != :too_high
    } else {
      // Two devices with one function on one plug have their common wires together.
      twins = parts.count(
        other => other.plug == part.plug and other.device.function == part.device.function
      )
      expect paired.is_empty() or twins > 1
    }

    if job.report.is_complete() and part.device.function == "brake" {
      input = job.terminals.first_where(row => row.part == at and row.wire == "signal")
        else panic("a brake has a signal")
      expect paired == wires
      expect input.use == :spare or connections.any(pair => pair.1 == input.place)
    }
  }
}
