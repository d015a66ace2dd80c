// Draws a few parts, each with a plug on the bicycle and a socket on the controller, for the tests
// of pairs, of plugs and of --without.
import ./reports { Report }

pub table Device | function: Str | wires: Str {
  switch         | "brake"       | "signal GND"
  hall_lever     | "brake"       | "signal GND 5V"
  throttle       | "throttle"    | "5V signal GND"
  reverse        | "reverse"     | "GND signal"
  mystery        | "odd"         | "signal"
}

// These are the controller's. Each of the bicycle's plugs is an SM-9 male.
pub table Socket | housing: Str | mates: Bool? {
  matching       | "SM-9,f"     | true
  respelled      | "ｓm- 9,母"  | true
  other_type     | "JST-9,f"    | false
  same_gender    | "SM-9,m"     | false
  no_gender      | "SM-9,"      | none
}

pub type Plug = front | middle | rear
pub type Use = once | shareable | spare
pub type Fault = nothing | too_high | no_ground_terminal
pub type Gap = Int where 0 <= it <= 2

// One end of a device. Its pins follow those that are on the connector already, after a gap.
pub data End { gap: Gap, is_reversed: Bool, has_zeros: Bool, use: Use }

pub data Part { device: Device, plug: Plug, socket: Socket, near: End, far: End, fault: Fault }
pub type Parts = List<Part> where 1 <= it.size <= 4

// A row of a sheet. `place` is the report's name for it.
pub data Row {
  part: Int,
  wire: Text,
  connector: Text,
  position: Int,
  place: Text,
  use: Use,
  text: Text,
}

fn electrical_cells(wire: Str, fault: Fault, is_bike: Bool) -> Str {
  match (wire, is_bike) {
    ("GND", _) => "ground,"
    ("5V", true) => "in,4-6"
    ("5V", false) => "out,5"
    (_, true) => if fault == :too_high { "out,1-12" } else { "out,1-4" }
    (_, false) => "in,0-5"
  }
}

pub fn rows_of(parts: [Part], is_bike: Bool) -> List<Row> {
  var rows = List<Row>()
  for at, part in parts {
    Part { device, plug, socket, near, far, fault } = part
    (connector, housing, end) = if is_bike {
      (plug.name, "SM-9,m", near)
    } else {
      (socket.name, socket.housing, far)
    }

    var wires = device.wires.words().list()
    if end.is_reversed { wires.reverse() }
    var position = (rows.last_where(row => row.connector == connector)?.position else 0) + end.gap
    for wire in wires {
      position += 1
      if wire == "GND" and fault == :no_ground_terminal and not is_bike { continue }
      pin = position.zero_pad(if end.has_zeros { 2 } else { 1 })
      cells = "{device.function} {wire},{electrical_cells(wire, fault, is_bike)},{end.use.name}"
      text = "{connector},{pin},{cells},{housing}\n"
      rows.push(Row {
        part: at,
        wire,
        connector,
        position,
        place: "{connector}:{pin}",
        use: end.use,
        text,
      })
    }
  }

  rows
}

pub data Job { wires: List<Row>, terminals: List<Row>, report: Report }

pub fn Job.new(parts: [Part]) -> Job {
  Job.of(rows_of(parts, is_bike: true), rows_of(parts, is_bike: false))
}

pub fn Job.of(wires: [Row], terminals: [Row], without: [Text] = []) -> Job {
  Job { wires, terminals, report: Report.of(text_of(wires), text_of(terminals), without: without) }
}

fn text_of(rows: [Row]) -> Text { rows.map(row => row.text).join("") }
