import ./samples { bike_side, bike_throttle, brake, controller_side, controller_throttle }
import ./worlds { Plugs, bike_leads, controller_leads, rows }

fn wire_reasons(bike: Str, controller: Str, without: [Text] = []) -> List<Text> {
  wiring = pairing.pair(bike_side(bike, without), controller_side(controller, without))
  wires(wiring).map(left => left.reason)
}

fn terminal_reasons(bike: Str, controller: Str, without: [Text] = []) -> List<Text> {
  wiring = pairing.pair(bike_side(bike, without), controller_side(controller, without))
  terminals(wiring).map(left => left.reason)
}

test "the wire at fault says why, and the function's other wires point to it" {
  held_back = "it's held back, since the same function's throttle:2 can't be paired"
  expect wire_reasons(bike_throttle.replace("1-4", "1-12"), controller_throttle) == [
    held_back,
    "the voltages are incompatible: it's 1-12 V out, and the controller's 转把:2 is 0-5 V in",
    held_back,
  ]
  expect wire_reasons(bike_throttle.replace("out", "in"), controller_throttle)[1]
    == "the directions clash: it's an input, and the controller's 转把:2 is an input"
  expect wire_reasons(bike_throttle, controller_throttle.replace("0-5", "0-5,spare"))[1]
    == "the controller's 转把:2 is marked spare"
  expect wire_reasons(bike_throttle, controller_throttle.replace("转把,1,地,ground\n", ""))[2]
    == "the controller has no ground terminal for it"
}

test "a function may be missing from the controller, or a wire from the function" {
  expect wire_reasons("X,1,speed", controller_throttle)
    == ["the controller's sheet shows no speedometer"]
  expect wire_reasons("throttle,1,sig", controller_throttle)
    == ["no +5V or ground wire was found for this throttle"]
}

test "another function on a brake's plug has its own reason for being left over" {
  expect wire_reasons("刹车,1,speed", controller_throttle)
    == ["the controller's sheet shows no speedometer"]
}

test "a pin that isn't understood says what's wrong with its label" {
  plug = "X,1,\nX,2,red\nX,3,signal\nX,4,odd,,,spare\nX,5,GND"
  reasons: List<Text> = [
    "it has no label",
    "its label isn't in the glossary",
    "its label doesn't say which function it's for",
    "it's marked spare",
  ]
  expect wire_reasons(plug, plug)
    == reasons + ["it's held back until the rest of its plug is identified"]
  expect terminal_reasons(plug, plug) == reasons + ["no wire goes to it"]
}

test "a terminal that's in use names the wire that has it" {
  levers = brake("L", "out", "0-5") + brake("R", "out", "0-12")
  expect wire_reasons(levers, brake("A", "in", "0-12"))[0]
    == "the controller's A:1 is needed for L:1, and isn't shareable"
  expect wire_reasons(levers, brake("A", "in", "0-12", "shareable"))[0]
    == "sharing the controller's A:1 would join it to L:1, whose voltage differs"
}

test "an unsafe chain names the pairs at its ends" {
  var wiring = Wiring(
    bike_side("X,1,5V,in,4-14,shareable\nY,1,5V,in,4-6"),
    controller_side("A,1,5V,out,?,shareable\nB,1,5V,out,12"),
  )
  for terminal in 0..2 {
    expect wiring.connect(Link { wire: 0, terminal, part: 0, offer: none }) is none
  }

  expect wires(wiring)[0].reason
    == "a chain of splices would join Y:1 -> A:1 to X:1 -> B:1, and their pins are incompatible"
}

test "a wire that would join two outputs names them" {
  lamps = "X,1,大灯+,in,6,shareable\nX,2,大灯-\nX,3,大灯-"
  sockets = "A,1,大灯+,out,6\nA,2,大灯-\nB,1,大灯+,out,6\nB,2,大灯-"
  expect snags(pairing.pair(bike_side(lamps), controller_side(sockets)), 1)
    == [Snag { wire: 0, reason: "it would join two of the controller's outputs, B:1 and A:1" }]
}

test "a terminal says why the bicycle has nothing for it" {
  (lever, input) = (brake("L", "out", "0-5"), brake("A", "in", "0-5"))
  expect terminal_reasons(bike_throttle, input)[0] == "the bicycle's sheet shows no brake"
  expect terminal_reasons(brake("L", "out", "48"), input)[0]
    == "the bicycle's brake (L) can't be wired"
  expect terminal_reasons(lever, input + "A,3,5V") == ["the bicycle's brake is wired without it"]
}

test "a part that isn't wired always has a snag" (bike: Plugs, controller: Plugs) {
  wiring = pairing.pair(
    bike_side(rows(bike_leads(bike), is_bike: true)),
    controller_side(rows(controller_leads(controller), is_bike: false)),
  )
  for part in 0..wiring.bike.parts.size {
    expect wiring.is_wired(part) or not snags(wiring, part).is_empty()
  }
}

const left_out = "it's left out by --without"

test "a left-out function's own pins say so, unless they're spare or unidentified" {
  plug = "throttle,1,5V,,,spare\nthrottle,2,sig\nthrottle,3,odd"
  reasons: List<Text> = ["it's marked spare", left_out, "its label isn't in the glossary"]
  expect wire_reasons(plug, plug, ["throttle"]) == reasons
  expect terminal_reasons(plug, plug, ["throttle"]) == reasons
}

test "a shared pin is explained by the function that's kept, if there is one" {
  (plug, other) = ("X,1,reverse sig\nX,2,throttle sig\nX,3,5V\nX,4,GND", "Y,1,speed")
  expect wire_reasons(plug, other, ["reverse"])[3] == "the controller's sheet shows no throttle"
  expect terminal_reasons(other, plug, ["reverse"])[3] == "the bicycle's sheet shows no throttle"
  expect wire_reasons(plug, other, ["reverse", "throttle"]) == List<Text>.filled(4, left_out)
  expect terminal_reasons(other, plug, ["reverse", "throttle"]) == List<Text>.filled(4, left_out)
}

test "a part that's left out has no other reason, even if it lacks a wire or a socket" {
  wiring = pairing.pair(
    bike_side("throttle,1,sig", ["throttle"]),
    controller_side("Y,1,speed", ["throttle"]),
  )
  expect snags(wiring, 0) == [Snag { wire: none, reason: left_out }]
}
