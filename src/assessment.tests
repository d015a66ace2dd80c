// Draws jobs, and does what the printed report says as a mechanic would. The expectations use only
// the drawn pins and the report's text, so they cover the reading and printing that no proof does.
import ./report
import ./samples { converters, example_glossary, headings }

table Device | function: Str | wires: Str {
  switch     | "brake"       | "signal GND"
  hall_lever | "brake"       | "signal GND 5V"
  throttle   | "throttle"    | "5V signal GND"
  reverse    | "reverse"     | "GND signal"
  mystery    | "odd"         | "signal"
}

// These are the controller's. Each of the bicycle's plugs is an SM-9 male.
table Socket  | housing: Str | mates: Bool? {
  matching    | "SM-9,f"     | true
  respelled   | "ｓm- 9,母"  | true
  other_type  | "JST-9,f"    | false
  same_gender | "SM-9,m"     | false
  no_gender   | "SM-9,"      | none
}

type Plug = front | middle | rear
type Use = once | shareable | spare
type Fault = nothing | too_high | no_ground_terminal
type Gap = Int where 0 <= it <= 2

// One end of a device. Its pins follow those that are on the connector already, after a gap.
data End { gap: Gap, is_reversed: Bool, has_zeros: Bool, use: Use }

data Fitting { device: Device, plug: Plug, socket: Socket, near: End, far: End, fault: Fault }
type Fittings = List<Fitting> where 1 <= it.size <= 4

// A row of a sheet. `place` is the report's name for it.
data Row {
  fitting: Int,
  wire: Text,
  connector: Text,
  position: Int,
  place: Text,
  use: Use,
  text: Text,
}

fn electrical_cells(wire: Str, fault: Fault, is_bike: Bool) -> Str {
  match (wire, is_bike) {
    ("GND", _) => "ground,"
    ("5V", true) => "in,4-6"
    ("5V", false) => "out,5"
    (_, true) => if fault == :too_high { "out,1-12" } else { "out,1-4" }
    (_, false) => "in,0-5"
  }
}

fn rows_of(fittings: [Fitting], is_bike: Bool) -> List<Row> {
  var rows = List<Row>()
  for at, fitting in fittings {
    Fitting { device, plug, socket, near, far, fault } = fitting
    (connector, housing, end) = if is_bike {
      (plug.name, "SM-9,m", near)
    } else {
      (socket.name, socket.housing, far)
    }

    var wires = device.wires.words().list()
    if end.is_reversed { wires.reverse() }
    var position = (rows.last_where(row => row.connector == connector)?.position else 0) + end.gap
    for wire in wires {
      position += 1
      if wire == "GND" and fault == :no_ground_terminal and not is_bike { continue }
      pin = position.zero_pad(if end.has_zeros { 2 } else { 1 })
      cells = "{device.function} {wire},{electrical_cells(wire, fault, is_bike)},{end.use.name}"
      text = "{connector},{pin},{cells},{housing}\n"
      rows.push(Row {
        fitting: at,
        wire,
        connector,
        position,
        place: "{connector}:{pin}",
        use: end.use,
        text,
      })
    }
  }

  rows
}

data Bench { wires: List<Row>, terminals: List<Row>, report: Text }

fn Bench.new(fittings: [Fitting]) -> Bench {
  Bench.of(rows_of(fittings, is_bike: true), rows_of(fittings, is_bike: false))
}

fn Bench.of(wires: [Row], terminals: [Row], without: [Text] = []) -> Bench {
  job = assess(sheet_of(wires), sheet_of(terminals), example_glossary, left_out: without)
  Bench { wires, terminals, report: report.write(job.wiring, job.verdict) }
}

fn sheet_of(rows: [Row]) -> Sheet { sheet.parse(headings + rows.map(row => row.text).join("")) }

// The words of each line under the heading.
fn Bench.section(self, heading: Str) -> List<List<Text>> {
  block = @report.split_text("\n\n").first_where(each => each.starts_with(heading)) else return []
  block.lines()[1..].map(line => line.words().map(word => copy word))
}

// The places of each listed wire and its terminal.
fn Bench.connections(self) -> Set<(Text, Text)> {
  Set.of(@section("Connections").map(line => {
    places = line.filter(word => word.contains(":"))
    (copy places[0], copy places[1])
  }))
}

// A plug that's to be pushed in, with the positions of the wires that its steps leave in it.
data Pushed { plug: Text, socket: Socket, positions: Map<Text, Int> }

fn Bench.as_it_is(self, plug: Str, socket: Str) -> Pushed {
  Pushed {
    plug,
    socket: Socket.from_name(socket) else panic("it's a socket"),
    positions: Map.of(
      @wires.filter(row => row.connector == plug),
      row => (row.place, row.position),
    ),
  }
}

fn Bench.follow(self, heading: Str) -> List<Pushed> {
  var plugs = List<Pushed>()
  for line in @section(heading) {
    match line {
      ["take", "out", place, ..] =>
        expect plugs[plugs.size - 1].positions.swap_remove(place) is not none
      ["move", place, .., position] =>
        plugs[plugs.size - 1].positions[place] = position.to_int() else panic("it's a number")
      [plug, "->", socket] => plugs.push(@as_it_is(plug, socket))
      else => panic("the line is a plug or a step")
    }
  }

  plugs
}

fn Bench.makes_just_its_connections(self, pushed: Pushed) -> Bool {
  var made = Set<(Text, Text)>()
  for wire, position in pushed.positions {
    for terminal in @terminals {
      if terminal.connector == pushed.socket.name and terminal.position == position {
        made.add((wire, terminal.place))
      }
    }
  }

  var listed = @connections()
  listed.retain(
    ((wire, terminal)) => wire.cut(':').0 == pushed.plug
      or terminal.cut(':').0 == pushed.socket.name
  )
  made == listed
}

test "following the printed steps and pushing a plug in makes just the printed connections" (
  fittings: Fittings,
) {
  bench = Bench(fittings)
  for (heading, mates) in [
    ("Plugs that fit directly", some(true)),
    ("Plugs that need repinning", some(true)),
    ("Plugs to compare by eye", none),
  ] {
    for pushed in bench.follow(heading) {
      expect pushed.socket.mates == mates
      expect bench.makes_just_its_connections(pushed)
      expect Set.of(pushed.positions.values()).size == pushed.positions.size
    }
  }
}

test "a straight adapter is warned of just if it wouldn't make the printed connections" (
  fittings: Fittings,
) {
  bench = Bench(fittings)
  lines = bench.section("Plugs that need an adapter")
  for at, line in lines {
    is_warned = lines.get(at + 1) is some(["a", "straight", "adapter", ..])
    if line is [plug, "->", socket, ..] and line.has("mate") {
      adapted = bench.as_it_is(plug, socket.trim_suffix(":"))
      expect adapted.socket.mates == false
      expect is_warned != bench.makes_just_its_connections(adapted)
    } else {
      expect not is_warned
    }
  }
}

test "each pin is printed as paired or as left over, and paired twice only if it's shareable" (
  fittings: Fittings,
) {
  bench = Bench(fittings)
  connections = bench.connections()
  for (heading, rows) in [
    ("Bicycle wires left over", bench.wires),
    ("Controller terminals left over", bench.terminals),
  ] {
    left = bench.section(heading)
    for row in rows {
      uses = connections.count(((wire, terminal)) => wire == row.place or terminal == row.place)
      expect left.count(line => line[0] == row.place) == if uses == 0 { 1 } else { 0 }
      expect uses == 0 or row.use == :shareable or (uses == 1 and row.use == :once)
    }
  }
}

test "a printed device has all its wires, and a complete report has every brake" (
  fittings: Fittings,
) {
  bench = Bench(fittings)
  connections = bench.connections()
  for at, fitting in fittings {
    wires = bench.wires.filter(row => row.fitting == at)
    paired = wires.filter(row => connections.any(pair => pair.0 == row.place))
    if paired.any(row => row.wire == "signal") {
      expect paired == wires and fitting.fault != :too_high
    } else {
      // Two devices with one function on one plug have their common wires together.
      twins = fittings.count(
        other => other.plug == fitting.plug and other.device.function == fitting.device.function
      )
      expect paired.is_empty() or twins > 1
    }

    if bench.report.starts_with("Result: complete") and fitting.device.function == "brake" {
      input = bench.terminals.first_where(row => row.fitting == at and row.wire == "signal")
        else panic("a brake has a signal")
      expect paired == wires
      expect input.use == :spare or connections.any(pair => pair.1 == input.place)
    }
  }
}

test "leaving a function out is like not having it, except that it's explained and listed as lost" (
  fittings: Fittings,
) {
  function: Text = each("brake", "throttle", "reverse")
  (wires, terminals) = (rows_of(fittings, is_bike: true), rows_of(fittings, is_bike: false))
  bench = Bench.of(wires, terminals, [function])
  kept = wires.filter(row => fittings[row.fitting].device.function != function)
  is_complete = bench.report.starts_with("Result: complete")
  if kept.is_empty() {
    expect bench.connections().is_empty() and not is_complete
  } else {
    bare = Bench.of(kept, terminals)
    expect bench.connections() == bare.connections()
    expect is_complete == bare.report.starts_with("Result: complete")
  }

  expect not (is_complete and function == "brake")

  reason = "it's left out by --without"
  for (heading, rows) in [
    ("Bicycle wires left over", wires),
    ("Controller terminals left over", terminals),
  ] {
    for line in bench.section(heading) {
      row = rows.first_where(each => each.place == line[0]) else panic("it's a pin")
      is_own = fittings[row.fitting].device.function == function
      expect line.join(" ").ends_with(reason) == (is_own and row.use != :spare)
    }
  }

  lost = bench.section("Features that will be lost")
  expect lost.any(line => line[0] == function) == (kept.size < wires.size)
  for at, line in lost {
    if line[0] != function { continue }
    expect lost[at + 1].join(" ") == reason
    next = lost.get(at + 2) else continue
    expect next[0] is "brake" | "throttle" | "reverse"
  }
}
