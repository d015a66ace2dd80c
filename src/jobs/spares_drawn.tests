// Spreads functions over connectors in any way, and then adds spare leads.
import ../samples { brake }
import ./reports { Report }

table Wire | function: Str | role: Str  | bike: Str | controller: Str {
  plus     | "battery"     | "positive" | "out,48"  | "in,48"
  minus    | "battery"     | "negative" | "ground," | "ground,"
  phase_a  | "motor"       | "A"        | "in,48"   | "out,48"
  phase_b  | "motor"       | "B"        | "in,48"   | "out,48"
  phase_c  | "motor"       | "C"        | "in,48"   | "out,48"
}

type Connector = Int where 0 <= it <= 3
data Pin { wire: Wire, connector: Connector }
type Pins = List<Pin> where it.size <= 4

// One side has each wire on one of its connectors, and some of them again as spares.
data Side { connectors: [Connector; 5], spares: Pins }

fn Side.live(self) -> List<Pin> {
  Wire.all.map(wire => Pin { wire, connector: @connectors[Int(wire)] })
}

// The spares, apart from those that would make a second part of their connector.
fn Side.leads(self) -> List<Pin> {
  (live, all) = (@live(), @live() + @spares)
  @spares.filter(lead => {
    wires = Wire.all.filter(wire => wire.function == lead.wire.function)
    live.has(lead) or not wires.all(wire => all.has(Pin { wire, connector: lead.connector }))
  })
}

fn Side.rows(self, is_bike: Bool, leads: [Pin]) -> Text {
  var text = brake("L", if is_bike { "out" } else { "in" }, "0-5")
  for (use, pins) in [("", @live()), ("spare", copy leads)] {
    for at, pin in pins {
      wire = pin.wire
      cells = "{wire.function} {wire.role},{if is_bike { wire.bike } else { wire.controller }}"
      text += "P{pin.connector},{use}{at},{cells},{use}\n"
    }
  }

  text
}

test "a spare lead on either sheet is left over as spare, and changes nothing else" (
  bike: Side,
  controller: Side,
) {
  bare = Report.of(bike.rows(true, []), controller.rows(false, []))
  report = Report.of(bike.rows(true, bike.leads()), controller.rows(false, controller.leads()))
  expect report.is_complete()
  expect report.connections() == bare.connections()
  expect report.section("Features that will be lost").is_empty()
  for (heading, leads) in [
    ("Bicycle wires left over", bike.leads()),
    ("Controller terminals left over", controller.leads()),
  ] {
    left = report.section(heading)
    expect left.size == leads.size
    expect left.all(line => line.join(" ").ends_with("it's marked spare"))
  }
}
