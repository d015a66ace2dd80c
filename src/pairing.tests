import ./samples { bike_throttle, brake, controller_throttle, side }

fn links_between(bike: Str, controller: Str) -> Text {
  wiring = pair(side(bike), side(controller))
  links = wiring.links.map(link => (link.wire, link.terminal)).sorted()
  var texts = List<Text>()
  for (wire, terminal) in links {
    texts.push_unique("{wiring.bike.place(wire)}>{wiring.controller.place(terminal)}")
  }

  texts.join(" ")
}

test "a throttle is paired as a whole, across languages and pin orders" {
  pedal_assist = "PAS,1,5V,out,5\nPAS,2,sig,in,0-5\nPAS,3,GND,ground\n"
  expect links_between(bike_throttle, pedal_assist + controller_throttle)
    == "throttle:1>转把:3 throttle:2>转把:2 throttle:3>转把:1"
  expect links_between(bike_throttle, pedal_assist) == ""
}

test "if one wire of a function can't be paired, none is" {
  expect links_between(bike_throttle.replace("1-4", "1-12"), controller_throttle) == ""
  expect links_between(bike_throttle, controller_throttle.replace("转把,1,地,ground\n", "")) == ""
  expect links_between(bike_throttle.replace("throttle,3,GND,ground\n", ""), controller_throttle)
    == ""
}

test "a lever moves over for one that has no other input" {
  expect links_between(
    brake("L", "out", "0-5") + brake("R", "out", "0-12"),
    brake("A", "in", "0-12") + brake("B", "in", "0-5"),
  ) == "L:1>B:1 L:2>B:2 R:1>A:1 R:2>A:2"
}

test "a measured input is chosen before an unmeasured one, which is still usable" {
  lever = brake("L", "out", "0-5")
  expect links_between(lever, brake("A", "in", "?") + brake("B", "in", "0-5")) == "L:1>B:1 L:2>B:2"
  expect links_between(lever, brake("A", "in", "?")) == "L:1>A:1 L:2>A:2"
}

test "a plug that fits is kept for the lever that it fits" {
  volts = each("0-5", "?")
  expect links_between(
    brake("L", "out", volts, ",JST-2,m") + brake("R", "out", volts, ",SM-2,m"),
    brake("A", "in", volts, ",SM-2,f") + brake("B", "in", volts, ",DJ-2,f"),
  ) == "L:1>B:1 L:2>B:2 R:1>A:1 R:2>A:2"
}

test "two levers use one input only if it's shareable" {
  levers = brake("L", "out", "0-5") + brake("R", "out", "0-5")
  expect links_between(levers, brake("A", "in", "0-5")) == "L:1>A:1 L:2>A:2"
  expect links_between(levers, brake("A", "in", "0-5", "shareable"))
    == "L:1>A:1 L:2>A:2 R:1>A:1 R:2>A:2"
}

test "one ground on each side serves all the functions of a combined plug" {
  expect links_between(
    "X,1,brake,out,0-5\nX,2,throttle sig,out,1-4\nX,3,5V,in,4-6\nX,4,GND,ground",
    "Y,1,brake,in,0-5\nY,2,throttle sig,in,0-5\nY,3,5V,out,5\nY,4,GND,ground",
  ) == "X:1>Y:1 X:2>Y:2 X:3>Y:3 X:4>Y:4"
}

const hall_lever = "L,1,brake,out,0-5\nL,2,GND,ground\nL,3,5V,in,4-6\n"

test "a three-wire lever takes its supply from a plug that the bicycle has no use for" {
  expect links_between(
    bike_throttle + hall_lever,
    controller_throttle + brake("A", "in", "0-5") + "PAS,1,5V,out,5",
  ) == "throttle:1>转把:3 throttle:2>转把:2 throttle:3>转把:1 L:1>A:1 L:2>A:2 L:3>PAS:1"
}

test "a brake comes before a throttle if they need the same supply, unless it's shareable" {
  (bike, controller) = (bike_throttle + hall_lever, controller_throttle + brake("A", "in", "0-5"))
  expect links_between(bike, controller) == "L:1>A:1 L:2>A:2 L:3>转把:3"
  expect links_between(bike, controller.replace("out,5", "out,5,shareable"))
    == "throttle:1>转把:3 throttle:2>转把:2 throttle:3>转把:1 L:1>A:1 L:2>A:2 L:3>转把:3"
}

test "a free input is chosen before a splice" {
  expect links_between(
    brake("L", "out", "0-5", ",SM-2,m") + brake("R", "out", "0-5", ",SM-2,m"),
    brake("A", "in", "0-5", "shareable,SM-2,f") + brake("B", "in", "?"),
  ) == "L:1>A:1 L:2>A:2 R:1>B:1 R:2>B:2"
}

test "a shareable lever serves a second input, and another lever doesn't" {
  inputs = brake("A", "in", "0-5") + brake("B", "in", "0-5")
  expect links_between(brake("L", "out", "0-5"), inputs) == "L:1>A:1 L:2>A:2"
  expect links_between(brake("L", "out", "0-5", "shareable"), inputs)
    == "L:1>A:1 L:1>B:1 L:2>A:2 L:2>B:2"
}

test "a combined plug's one ground goes to one terminal, and serves both functions from there" {
  expect links_between(
    "X,1,brake,out,0-5\nX,2,throttle sig,out,1-4\nX,3,5V,in,4-6\nX,4,GND,ground",
    controller_throttle + brake("A", "in", "0-5"),
  ) == "X:1>A:1 X:2>转把:2 X:3>转把:3 X:4>A:2"
}

test "a wire on its own gets only what whole functions leave" {
  bike = "X,1,GND,ground\n" + bike_throttle
  throttle = "throttle:1>转把:3 throttle:2>转把:2 throttle:3>转把:1"
  expect links_between(bike, controller_throttle) == throttle
  expect links_between(bike, controller_throttle + "Y,1,地,ground") == "X:1>Y:1 {throttle}"
}

test "nothing is powered on a plug whose function is unknown" {
  plug = "X,1,5V,in,5\nX,2,signal,out,1-4\nX,3,GND,ground"
  expect links_between(plug, "Y,1,5V,out,5\nY,2,signal,in,0-5\nY,3,GND,ground") == ""
}
