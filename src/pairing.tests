import ./samples { bike_throttle, brake, controller_throttle, side }

fn links_between(bike: Str, controller: Str) -> Text {
  wiring = pair(side(bike), side(controller))
  links = wiring.links.map(link => (link.wire, link.terminal)).sorted()
  var texts = List<Text>()
  for (wire, terminal) in links {
    texts.push_unique("{wiring.bike.place(wire)}>{wiring.controller.place(terminal)}")
  }

  texts.join(" ")
}

test "a throttle is paired as a whole, across languages and pin orders" {
  pedal_assist = "PAS,1,5V,out,5\nPAS,2,sig,in,0-5\nPAS,3,GND,ground\n"
  expect links_between(bike_throttle, pedal_assist + controller_throttle)
    == "throttle:1>转把:3 throttle:2>转把:2 throttle:3>转把:1"
  expect links_between(bike_throttle, pedal_assist) == ""
}

test "if one wire of a function can't be paired, none is" {
  expect links_between(bike_throttle.replace("1-4", "1-12"), controller_throttle) == ""
  expect links_between(bike_throttle, controller_throttle.replace("转把,1,地,ground\n", "")) == ""
  expect links_between(bike_throttle.replace("throttle,3,GND,ground\n", ""), controller_throttle)
    == ""
}

test "a lever moves over for one that has no other input" {
  expect links_between(
    brake("L", "out", "0-5") + brake("R", "out", "0-12"),
    brake("A", "in", "0-12") + brake("B", "in", "0-5"),
  ) == "L:1>B:1 L:2>B:2 R:1>A:1 R:2>A:2"
}

test "a measured input is chosen before an unmeasured one, which is still usable" {
  lever = brake("L", "out", "0-5")
  expect links_between(lever, brake("A", "in", "?") + brake("B", "in", "0-5")) == "L:1>B:1 L:2>B:2"
  expect links_between(lever, brake("A", "in", "?")) == "L:1>A:1 L:2>A:2"
}

test "a plug that fits is kept for the lever that it fits" {
  volts = each("0-5", "?")
  expect links_between(
    brake("L", "out", volts, ",JST-2,m") + brake("R", "out", volts, ",SM-2,m"),
    brake("A", "in", volts, ",SM-2,f") + brake("B", "in", volts, ",DJ-2,f"),
  ) == "L:1>B:1 L:2>B:2 R:1>A:1 R:2>A:2"
}

test "two levers use one input only if it's shareable" {
  levers = brake("L", "out", "0-5") + brake("R", "out", "0-5")
  expect links_between(levers, brake("A", "in", "0-5")) == "L:1>A:1 L:2>A:2"
  expect links_between(levers, brake("A", "in", "0-5", "shareable"))
    == "L:1>A:1 L:2>A:2 R:1>A:1 R:2>A:2"
}

test "one ground on each side serves all the functions of a combined plug" {
  expect links_between(
    "X,1,brake,out,0-5\nX,2,throttle sig,out,1-4\nX,3,5V,in,4-6\nX,4,GND,ground",
    "Y,1,brake,in,0-5\nY,2,throttle sig,in,0-5\nY,3,5V,out,5\nY,4,GND,ground",
  ) == "X:1>Y:1 X:2>Y:2 X:3>Y:3 X:4>Y:4"
}
