// Draws jobs with converters, and compares the report with a plain reading of the rules.
import ./reports { Report }

table Function | label: Str    | wires: Str          | is_required: Bool {
  lamp         | "headlight"   | "positive negative" | false
  gauge        | "speedometer" | "signal"            | false
  key          | "key switch"  | "signal"            | true
  motor        | "motor"       | "A B C"             | true
}

// Every range starts at 0 V, so its top says all. A pin's is none if it isn't measured.
table Top | volts: Int {
  low     | 3
  middle  | 5
  high    | 12
}

fn volts_cell(top: Top?) -> Text { top.map(known => "0-{known.volts}") else "?" }

// The bicycle may have several plugs for a function, and the controller has one socket for each.
data Plug { function: Function, tops: [Top?; 3] }
data Socket { is_output: Bool, is_shareable: Bool, mates: Bool, tops: [Top?; 3] }

type Count = Int where 0 <= it <= 3
data Converter { is_for: [Bool; 4], accepts: Top, gives: Top, count: Count }

type Plugs = List<Plug> where 1 <= it.size <= 6
type Converters = List<Converter> where it.size <= 5
data Job { plugs: Plugs, sockets: [Socket; 4], converters: Converters }

// One wire of a plug goes to the same position of its function's socket.
data Pair { plug: Size, pin: Size, converter: Size? }

fn Job.report(self, has_drawer: Bool, without: Function?) -> Report {
  var wires = "", terminals = "", drawer = ""
  for at, plug in @plugs {
    direction = if @sockets[Int(plug.function)].is_output { "in" } else { "out" }
    for pin, wire in plug.function.wires.words().list() {
      label = "{plug.function.label} {wire}"
      wires += "L{at},{pin},{label},{direction},{volts_cell(plug.tops[pin])},,SM,m\n"
    }
  }

  for at, function in Function.all {
    socket = @sockets[at]
    direction = if socket.is_output { "out" } else { "in" }
    more = "{if socket.is_shareable { "shareable" } else { "" }},SM,{if socket.mates { "f" } else { "m" }}"
    for pin, wire in function.wires.words().list() {
      label = "{function.label} {wire}"
      terminals += "{function.name},{pin},{label},{direction},{volts_cell(socket.tops[pin])},{more}\n"
    }
  }

  for at, converter in @converters {
    labels = Function.all
      .filter(function => converter.is_for[Int(function)])
      .flat_map(function => function.wires.words().map(wire => "|{function.label} {wire}"))
    ranges = "{volts_cell(converter.accepts)},{volts_cell(converter.gives)}"
    if has_drawer {
      drawer += "M{at},B+{labels.join("")},{ranges},{converter.count}\n"
    }
  }

  left_out: List<Text> = if without is some(function) { [function.label] } else { [] }
  Report.of(wires, terminals, drawer, left_out)
}

// The model. Returns none if the wire can't be paired beside the pairs that are made.
fn Job.pair(self, at: Size, pin: Size, made: [Pair]) -> Pair? {
  plug = @plugs[at]
  socket = @sockets[Int(plug.function)]
  (own, far) = (plug.tops[pin], socket.tops[pin])
  others = made.filter(pair => @plugs[pair.plug].function == plug.function and pair.pin == pin)
  if not others.is_empty() and not socket.is_shareable { return none }

  ends = if socket.is_output { (far, own) } else { (own, far) }
  if ends is (some(output), some(input)) and output.volts > input.volts {
    if not socket.is_output and not others.is_empty() { return none }
    for index, converter in @converters {
      if converter.is_for[Int(plug.function)]
          and output.volts <= converter.accepts.volts
          and converter.gives.volts <= input.volts
          and made.count(pair => pair.converter == index) < converter.count {
        return Pair { plug: at, pin, converter: index }
      }
    }

    return none
  }

  can_share = socket.is_output or others.all(pair => {
    its = @plugs[pair.plug].tops[pin]
    pair.converter is none and (own is none or its is none or own == its)
  })

  if can_share { Pair { plug: at, pin, converter: none } } else { none }
}

// Starts from the pairs that are made without a drawer.
fn Job.pairs(self, without: Function?) -> List<Pair> {
  direct = @report(has_drawer: false, without: without).connections()
  var made = List<Pair>(), waiting = List<Size>()
  for at, plug in @plugs {
    if plug.function == without { continue }
    if direct.any(pair => pair.0 == "L{at}:0") {
      for pin in 0..plug.function.wires.words().count() {
        made.push(Pair { plug: at, pin, converter: none })
      }
    } else {
      waiting.push(at)
    }
  }

  for at in waiting.sorted_by(at => not @plugs[at].function.is_required) {
    size_before = made.size
    for pin in 0..@plugs[at].function.wires.words().count() {
      pair = @pair(at, pin, made) else {
        made.truncate(size_before)
        break
      }

      made.push(pair)
    }
  }

  made.sorted_by(pair => (pair.plug, pair.pin))
}

test "converters are fitted as the rules say, and just their plugs are warned of" (
  job: Job,
  unwanted: Function,
) {
  without: Function? = each(none, some(unwanted))
  (report, pairs) = (job.report(has_drawer: true, without: without), job.pairs(without))
  connections = report.section("Connections")
  expect connections.size == pairs.size

  var to_fit = List<Text>()
  for at, pair in pairs {
    function = job.plugs[pair.plug].function
    (wire, terminal) = ("L{pair.plug}:{pair.pin}", "{function.name}:{pair.pin}")
    line = connections[at]
    expect line.has(wire) and line.has(terminal)
    expect line.has("via") == (pair.converter is not none)
    converter = pair.converter else continue
    expect line.join(" ").ends_with(" via M{converter}")
    to_fit.push(
      if job.sockets[Int(function)].is_output {
        "M{converter}: input from controller {terminal}, output to bicycle {wire}"
      } else {
        "M{converter}: input from bicycle {wire}, output to controller {terminal}"
      }
    )
  }

  expect report.section("Converters to fit").map(line => line.join(" ")) == to_fit

  lines = report.text.lines()
  converted = Set.of(pairs.filter(pair => pair.converter is not none).map(pair => pair.plug))
  warning = "    don't plug it straight in, since that would bypass a converter"
  expect lines.count(line => line == warning) == converted.size
  for plug in converted {
    is_its_line = lines.map(line => line.starts_with("  L{plug} ") and line.contains(" -> "))
    expect is_its_line.count(is_its => is_its) == 1
    at = is_its_line.find(true) else panic("it has a line")
    expect lines[at].contains(": wire it pin by pin") and lines[at + 1] == warning
  }
}
