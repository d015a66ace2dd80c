import ./glossary
import ./samples {
  bike_side, bike_throttle, brake, controller_side, controller_throttle, converters,
}
import ./sheet
import ./worlds { Lead, Plugs, bike_leads, controller_leads, rows }

fn links_between(bike: Str, controller: Str, in_drawer: Str = "", without: [Text] = []) -> Text {
  var wiring =
    pair(bike_side(bike, without), controller_side(controller, without), converters(in_drawer))
  fit_converters(edit wiring)
  var texts = List<Text>()
  for link in wiring.links.sorted_by(link => (link.wire, link.terminal)) {
    via = wiring.converter_of(link).map(converter => "/{converter.name}") else ""
    texts.push_unique(
      "{wiring.bike.place(link.wire)}>{wiring.controller.place(link.terminal)}{via}"
    )
  }

  texts.join(" ")
}

test "a throttle is paired as a whole, across languages and pin orders" {
  pedal_assist = "PAS,1,5V,out,5\nPAS,2,sig,in,0-5\nPAS,3,GND,ground\n"
  expect links_between(bike_throttle, pedal_assist + controller_throttle)
    == "throttle:1>转把:3 throttle:2>转把:2 throttle:3>转把:1"
  expect links_between(bike_throttle, pedal_assist) == ""
}

test "if one wire of a function can't be paired, none is" {
  expect links_between(bike_throttle.replace("1-4", "1-12"), controller_throttle) == ""
  expect links_between(bike_throttle, controller_throttle.replace("转把,1,地,ground\n", "")) == ""
  expect links_between(bike_throttle.replace("throttle,3,GND,ground\n", ""), controller_throttle)
    == ""
}

test "a lever moves over for one that has no other input" {
  expect links_between(
    brake("L", "out", "0-5") + brake("R", "out", "0-12"),
    brake("A", "in", "0-12") + brake("B", "in", "0-5"),
  ) == "L:1>B:1 L:2>B:2 R:1>A:1 R:2>A:2"
}

test "a measured input is chosen before an unmeasured one, which is still usable" {
  lever = brake("L", "out", "0-5")
  expect links_between(lever, brake("A", "in", "?") + brake("B", "in", "0-5")) == "L:1>B:1 L:2>B:2"
  expect links_between(lever, brake("A", "in", "?")) == "L:1>A:1 L:2>A:2"
}

test "a plug that fits is kept for the lever that it fits" {
  volts = each("0-5", "?")
  expect links_between(
    brake("L", "out", volts, ",JST-2,m") + brake("R", "out", volts, ",SM-2,m"),
    brake("A", "in", volts, ",SM-2,f") + brake("B", "in", volts, ",DJ-2,f"),
  ) == "L:1>B:1 L:2>B:2 R:1>A:1 R:2>A:2"
}

test "two levers use one input only if it's shareable" {
  levers = brake("L", "out", "0-5") + brake("R", "out", "0-5")
  expect links_between(levers, brake("A", "in", "0-5")) == "L:1>A:1 L:2>A:2"
  expect links_between(levers, brake("A", "in", "0-5", "shareable"))
    == "L:1>A:1 L:2>A:2 R:1>A:1 R:2>A:2"
}

test "one ground on each side serves all the functions of a combined plug" {
  expect links_between(
    "X,1,brake,out,0-5\nX,2,throttle sig,out,1-4\nX,3,5V,in,4-6\nX,4,GND,ground",
    "Y,1,brake,in,0-5\nY,2,throttle sig,in,0-5\nY,3,5V,out,5\nY,4,GND,ground",
  ) == "X:1>Y:1 X:2>Y:2 X:3>Y:3 X:4>Y:4"
}

const hall_lever = "L,1,brake,out,0-5\nL,2,GND,ground\nL,3,5V,in,4-6\n"

test "a three-wire lever takes its supply from a plug that the bicycle has no use for" {
  expect links_between(
    bike_throttle + hall_lever,
    controller_throttle + brake("A", "in", "0-5") + "PAS,1,5V,out,5",
  ) == "throttle:1>转把:3 throttle:2>转把:2 throttle:3>转把:1 L:1>A:1 L:2>A:2 L:3>PAS:1"
}

test "a brake comes before a throttle if they need the same supply, unless it's shareable" {
  (bike, controller) = (bike_throttle + hall_lever, controller_throttle + brake("A", "in", "0-5"))
  expect links_between(bike, controller) == "L:1>A:1 L:2>A:2 L:3>转把:3"
  expect links_between(bike, controller.replace("out,5", "out,5,shareable"))
    == "throttle:1>转把:3 throttle:2>转把:2 throttle:3>转把:1 L:1>A:1 L:2>A:2 L:3>转把:3"
}

test "a required function comes before a throttle if they need the same supply" {
  hall = "hall,1,HA\nhall,2,HB\nhall,3,HC\nhall,4,GND\n"
  expect links_between(bike_throttle + hall + "hall,5,5V", controller_throttle + hall)
    == "hall:1>hall:1 hall:2>hall:2 hall:3>hall:3 hall:4>hall:4 hall:5>转把:3"
}

test "a lever's supply isn't taken from a function that then has to borrow one" {
  hall = "hall,1,HA\nhall,2,HB\nhall,3,5V\nhall,4,GND\nhall,5,HC\n"
  links = links_between(
    hall + hall_lever + bike_throttle,
    hall + brake("A", "in", "0-5") + controller_throttle,
  )
  expect links.contains("hall:3>hall:3") and links.ends_with("L:1>A:1 L:2>A:2 L:3>转把:3")
}

test "a lever borrows a measured supply before an unmeasured one" {
  expect links_between(hall_lever, brake("A", "in", "0-5") + "S,1,5V,out,?\nT,1,5V,out,5")
    == "L:1>A:1 L:2>A:2 L:3>T:1"
}

test "a free input is chosen before a splice" {
  expect links_between(
    brake("L", "out", "0-5", ",SM-2,m") + brake("R", "out", "0-5", ",SM-2,m"),
    brake("A", "in", "0-5", "shareable,SM-2,f") + brake("B", "in", "?"),
  ) == "L:1>A:1 L:2>A:2 R:1>B:1 R:2>B:2"
}

test "a lever moves onto a shareable input to make room for one that can't share it" {
  expect links_between(
    brake("L", "out", "0-12") + brake("R", "out", "0-12") + brake("X", "out", "0-5"),
    brake("A", "in", "0-12", "shareable") + brake("B", "in", "?"),
  ) == "L:1>A:1 L:2>A:2 R:1>A:1 R:2>A:2 X:1>B:1 X:2>B:2"
}

test "a lever leaves a shareable input to those that can share it" {
  tops = each("12 12 5", "5 5 12 5", "5 5 12 5 12").words().list()
  var levers = ""
  for at, top in tops { levers += brake("L{at}", "out", "0-{top}") }
  inputs = brake("A", "in", "?") + brake("S", "in", "0-12", "shareable") + brake("B", "in", "0-12")
  wiring = pair(bike_side(levers), controller_side(inputs))
  expect wiring.is_wired(each(0..tops.size))
}

test "a shortage of inputs doesn't make the search try every order" {
  var levers = "", inputs = ""
  for at in 0..16 { levers += brake("L{at}", "out", "0-5") }
  for at in 0..15 { inputs += brake("A{at}", "in", "0-5") }
  expect pair(bike_side(levers), controller_side(inputs)).links.size == 30
}

test "a shareable lever serves a second input, and another lever doesn't" {
  inputs = brake("A", "in", "0-5") + brake("B", "in", "0-5")
  expect links_between(brake("L", "out", "0-5"), inputs) == "L:1>A:1 L:2>A:2"
  expect links_between(brake("L", "out", "0-5", "shareable"), inputs)
    == "L:1>A:1 L:1>B:1 L:2>A:2 L:2>B:2"
}

test "two splices don't carry a 48 V lever to a 12 V input" {
  expect links_between(
    "R,1,高刹,out,?,shareable\nL,1,高刹,out,48",
    "A,1,高刹,in,?,shareable\nB,1,高刹,in,10-14",
  ) == "R:1>A:1 L:1>A:1"
}

test "inputs with no voltage in common don't share an unmeasured supply" {
  expect links_between("X,1,5V,in,3-3.6\nY,1,5V,in,4.5-6", "A,1,5V,out,?,shareable") == "X:1>A:1"
}

test "a combined plug's one ground goes to one terminal, and serves both functions from there" {
  expect links_between(
    "X,1,brake,out,0-5\nX,2,throttle sig,out,1-4\nX,3,5V,in,4-6\nX,4,GND,ground",
    controller_throttle + brake("A", "in", "0-5"),
  ) == "X:1>A:1 X:2>转把:2 X:3>转把:3 X:4>A:2"
}

test "a wire on its own gets only what whole functions leave" {
  bike = "X,1,GND,ground\n" + bike_throttle
  throttle = "throttle:1>转把:3 throttle:2>转把:2 throttle:3>转把:1"
  expect links_between(bike, controller_throttle) == throttle
  expect links_between(bike, controller_throttle + "Y,1,地,ground") == "X:1>Y:1 {throttle}"
}

test "nothing is powered on a plug whose function is unknown" {
  plug = "X,1,5V,in,5\nX,2,signal,out,1-4\nX,3,GND,ground"
  expect links_between(plug, "Y,1,5V,out,5\nY,2,signal,in,0-5\nY,3,GND,ground") == ""
}

fn lamp(name: Str, direction: Str, volts: Str, more: Str = "") -> Text {
  "{name},1,大灯+,{direction},{volts},{more}\n{name},2,大灯-,ground,,{more}\n"
}

const step_down = "down,大灯+,20-72,6,9\n"

test "a wire takes the first converter that suits and isn't used up" {
  expect links_between(
    lamp("X", "in", "6") + lamp("Y", "in", "6") + lamp("Z", "in", "6"),
    lamp("A", "out", "48", "shareable"),
    "wrong,大灯+,20-72,12,9\nfirst,大灯+,20-72,6,1\nsecond,大灯+,48,6,1",
  ) == "X:1>A:1/first X:2>A:2 Y:1>A:1/second Y:2>A:2"
}

test "no pair moves to make room for a converter" {
  expect links_between(
    lamp("X", "in", "6") + lamp("Y", "in", "12-80"),
    lamp("A", "out", "48") + lamp("B", "out", "12"),
    step_down,
  ) == "Y:1>A:1 Y:2>A:2"
}

test "a converter isn't fitted just to get around a splice" {
  expect links_between(
    "X,1,speed,out,0-5\nY,1,speed,out,0-12",
    "A,1,speed,in,0-12,shareable",
    "divider,speed,0-12,0-5,9",
  ) == "X:1>A:1"
}

test "a function takes the socket that needs the fewest converters" {
  hall = "H,1,HA,out,0-5\nH,2,HB,out,0-5\nH,3,HC,out,0-5\nH,4,5V\nH,5,GND\n"
  socket = hall.replace("out", "in")
  expect links_between(
    hall,
    socket.replace("H,", "A,").replace("0-5", "0-3")
      + socket.replace("H,", "B,").replace("HB,in,0-5", "HB,in,0-3"),
    "divider,HA|HB|HC,0-5,0-3,9",
  ) == "H:1>B:1 H:2>B:2/divider H:3>B:3 H:4>B:4 H:5>B:5"
}

test "a function goes on to another socket if no converter suits the first" {
  expect links_between(
    lamp("X", "in", "6"),
    lamp("A", "out", "12") + lamp("B", "out", "48"),
    step_down,
  ) == "X:1>B:1/down X:2>B:2"
}

test "a function that lacks a wire gets no converter" {
  expect links_between("X,1,大灯+,in,6", lamp("A", "out", "48"), step_down) == ""
}

test "two lamps with one supply wire need one converter" {
  expect links_between(
    lamp("X", "in", "6") + "X,3,大灯-,ground",
    lamp("A", "out", "48", "shareable"),
    "down,大灯+,20-72,6,1",
  ) == "X:1>A:1/down X:2>A:2 X:3>A:2"
}

test "a converted function may borrow a ground, but not one whose owner could swap with it" {
  expect links_between(
    "R,1,倒车信号,out,0-12\nR,2,GND\n" + bike_throttle.replace("1-4", "0-12") + "P,1,PAS sig",
    "A,1,倒车信号,in,0-5\n" + controller_throttle + "B,1,PAS GND",
    "divider,倒车信号|转把信号,0-12,0-5,2",
  ) == "R:1>A:1/divider R:2>B:1 throttle:1>转把:3 throttle:2>转把:2/divider throttle:3>转把:1"
}

test "a ground that was borrowed without converters isn't given back with them" {
  expect links_between(
    "R,1,倒车信号,out,0-5\nR,2,GND\n" + bike_throttle.replace("1-4", "0-12") + "P,1,PAS sig",
    "A,1,倒车信号,in,0-5\n" + controller_throttle + "B,1,PAS GND",
    "divider,转把信号,0-12,0-5,1",
  ) == "R:1>A:1 R:2>转把:1 throttle:1>转把:3 throttle:2>转把:2/divider throttle:3>B:1"
}

test "a function that's left out isn't wired, and its common wires aren't paired on their own" {
  expect links_between(bike_throttle, controller_throttle, without: ["throttle"]) == ""
}

test "a ground that's shared with a function that's left out serves only the other" {
  expect links_between(
    "X,1,brake,out,0-5\nX,2,throttle sig,out,1-4\nX,3,throttle 5V,in,4-6\nX,4,GND,ground,,shareable",
    controller_throttle + brake("A", "in", "0-5"),
    without: ["throttle"],
  ) == "X:1>A:1 X:4>A:2"
}

test "a left-out function's supply is borrowed before a splice is made" {
  pedal_assist = "PAS,1,5V\nPAS,2,sig\nPAS,3,GND\n"
  expect links_between(
    hall_lever + bike_throttle + pedal_assist,
    brake("A", "in", "0-5")
      + controller_throttle.replace("out,5", "out,5,shareable")
      + pedal_assist,
    without: ["pedal assist"],
  ) == "L:1>A:1 L:2>A:2 L:3>PAS:1 throttle:1>转把:3 throttle:2>转把:2 throttle:3>转把:1"
}

test "a function that's left out leaves its converter for the next" {
  (bike, controller) = ("K,1,ignition,out,48\nS,1,speed,out,48", "A,1,锁线,in,12\nB,1,speed,in,12")
  in_drawer = "down,ignition|speed,48,12,1"
  expect links_between(bike, controller, in_drawer) == "K:1>A:1/down"
  expect links_between(bike, controller, in_drawer, without: ["key switch"]) == "S:1>B:1/down"
}

// The model: whether `wire` may go to `terminal`, given the wires that are on it already.
fn may_join(wire: Lead, terminal: Lead, others: [Lead]) -> Bool {
  if not others.is_empty() and not terminal.is_shareable { return false }
  (:signal(feature, level), :signal(wanted, limit)) =
    (wire.duty, terminal.duty) else return wire.duty == terminal.duty
  top = level.top else return feature == wanted
  feature == wanted
    and (limit.top is none or limit.top is some(most) and top <= most)
    and others.all(other => other.duty is :signal(_, its) and (its.top is none or its.top == top))
}

// Tries every way to give each wire a terminal. `taken` has the wires on each terminal so far.
fn can_wire(wires: [Lead], terminals: [Lead], edit taken: List<List<Lead>>) -> Bool {
  wire = wires.first() else return true
  for at, terminal in terminals {
    if not may_join(wire, terminal, taken[at]) { continue }
    taken[at].push(wire)
    is_possible = can_wire(wires[1..], terminals, edit taken)
    _ = taken[at].pop()
    if is_possible { return true }
  }

  false
}

// Wires of different kinds never compete, so each kind is tried by itself, which is much quicker.
fn is_possible(wires: [Lead], terminals: [Lead]) -> Bool {
  kinds = [
    wires.filter(wire => wire.duty is :signal(_, _)),
    wires.filter(wire => wire.duty == :supply),
    wires.filter(wire => wire.duty == :ground),
  ]
  kinds.all(kind => {
    var taken = terminals.map(_ => List<Lead>())
    can_wire(kind, terminals, edit taken)
  })
}

test "the search agrees with trying every way" (bike: Plugs, controller: Plugs) {
  (wires, terminals) = (bike_leads(bike), controller_leads(controller))
  wiring =
    pair(bike_side(rows(wires, is_bike: true)), controller_side(rows(terminals, is_bike: false)))

  var taken = terminals.map(_ => List<Lead>()), wired = List<Lead>()
  for link in wiring.links {
    expect may_join(wires[link.wire], terminals[link.terminal], taken[link.terminal])
    taken[link.terminal].push(wires[link.wire])
    wired.push(wires[link.wire])
  }

  // Every brake is wired if there's a way to do that.
  brakes = wires.filter(wire => bike[wire.plug].feature == :brake)
  expect wired.count(wire => brakes.has(wire)) == brakes.size or not is_possible(brakes, terminals)

  // A plug is wired whole or not at all, and is unwired only if there's no room beside the others.
  for at in 0..bike.size {
    own = wires.filter(wire => wire.plug == at)
    count = wired.count(wire => wire.plug == at)
    expect count == own.size or (count == 0 and not is_possible(wired + own, terminals))
  }
}

test "a wire passes over its own socket's terminal only for another that belongs there" (
  bike: Plugs,
  controller: Plugs,
) {
  (wires, terminals) = (bike_leads(bike), controller_leads(controller))
  wiring =
    pair(bike_side(rows(wires, is_bike: true)), controller_side(rows(terminals, is_bike: false)))

  // A plug's own socket is the one that its signal goes to.
  signals = wiring.links.filter(link => wires[link.wire].duty is :signal(_, _))
  sockets = Map.of(signals, link => (wires[link.wire].plug, terminals[link.terminal].plug))
  for link in wiring.links {
    wire = wires[link.wire]
    socket = sockets[wire.plug]
    own = terminals.find_where(each => each.plug == socket and each.duty == wire.duty) else continue
    expect wiring.links.any(
      each => each.terminal == own and sockets[wires[each.wire].plug] == socket
    )
  }
}

data Candidate { is_measured: Bool, mates: Bool }
type Candidates = List<Candidate> where 1 <= it.size <= 4

// A wire at L:1 chooses among sockets that differ only as their candidates do.
table Need         | wires: Str                              | terminal: Str | other_terminals: Str {
  input            | "L,1,高刹,out,5,,SM,m"                  | "高刹,in"     | ""
  groundless_input | "L,1,brake,out,5,,SM,m\nL,2,GND,ground" | "brake,in"    | "X,1,GND,ground"
  borrowed_supply  | "L,1,5V,in,5,,SM,m\nL,2,brake\nL,3,GND" | "5V,out"      | "X,1,brake\nX,2,GND"
  single_wire      | "L,1,5V,in,5,,SM,m"                     | "5V,out"      | ""
}

test "among equals, a measured pair comes first, then a plug that lines up, then the sheet's order" (
  need: Need,
  candidates: Candidates,
) {
  var sockets = ""
  for at, candidate in candidates {
    volts = if candidate.is_measured { "5" } else { "?" }
    sockets += "S{at},1,{need.terminal},{volts},,{if candidate.mates { "SM" } else { "JST" }},f\n"
  }

  best = candidates.find_min_by(each => (not each.is_measured, not each.mates))
    else panic("there's a candidate")
  expect links_between(need.wires, sockets + need.other_terminals).starts_with("L:1>S{best}:1")
}

table Color | word: Str {
  red       | "red"
  black     | "黑"
  green     | "green"
}

test "colors change nothing" (
  bike: Plugs,
  controller: Plugs,
  colors: [Color; 15],
  others: [Color; 15],
) {
  (wires, terminals) = (bike_leads(bike), controller_leads(controller))
  expect links_between(
    rows(wires, is_bike: true, colors: colors.map(color => color.word)),
    rows(terminals, is_bike: false, colors: others.map(color => color.word)),
  ) == links_between(rows(wires, is_bike: true), rows(terminals, is_bike: false))
}

table Way | cell: Str | drives: Bool {
  input   | "in"      | false
  output  | "out"     | true
  both    | "both"    | true
  unknown | "?"       | false
}

// The directions of a Hall socket's three signals. Its supply is an output, but a common one.
type HallSockets = List<[Way; 3]> where 1 <= it.size <= 4

fn hall_sockets(sockets: [[Way; 3]]) -> Text {
  var text = ""
  for at, ways in sockets {
    for pin, way in ways {
      text += "S{at},{pin},{["HA", "HB", "HC"][pin]},{way.cell},0-5\n"
    }

    text += "S{at},3,5V,out,5\nS{at},4,GND,ground\n"
  }

  text
}

const shareable_hall = """
  H,0,HA,?,0-5,shareable
  H,1,HB,?,0-5,shareable
  H,2,HC,?,0-5,shareable
  H,3,5V,in,5,shareable
  H,4,GND,ground,,shareable

  """

test "a further socket is fed whole if none of its signals is an output, and else not at all" (
  sockets: HallSockets,
) {
  links = links_between(shareable_hall, hall_sockets(sockets))
  for at, ways in sockets {
    is_fed = at == 0 or not ways.any(way => way.drives)
    for pin in 0..5 { expect links.contains("H:{pin}>S{at}:{pin}") == is_fed }
  }
}

test "two instances of a function don't join two outputs by the wires that they share" (
  sockets: HallSockets,
) {
  links = links_between(shareable_hall + "H,5,HA,?,0-5", hall_sockets(sockets))
  for pin in 1..3 {
    var outputs = 0
    for at, ways in sockets {
      if ways[pin].drives and links.contains("H:{pin}>S{at}:{pin}") { outputs += 1 }
    }

    expect links.contains("H:{pin}>") and outputs <= 1
  }
}

test "a further socket's output doesn't matter if no wire would use it" {
  terms = glossary.parse(samples.glossary_text + "high brake,lamp,,optional\n")
  (wires, terminals) =
    ("L,1,高刹,out,48,shareable", "A,1,高刹,in,48\nB,1,高刹,in,48\nB,2,high brake lamp,out,12")
  wiring = pair(
    Harness.of_bicycle(sheet.parse(samples.headings + wires), terms),
    Harness.of_controller(sheet.parse(samples.headings + terminals), terms),
  )
  expect wiring.links.map(link => link.terminal) == [0, 1]
}
