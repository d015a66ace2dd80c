import ./samples { bike_side, controller_side, converters }

fn link(wire: Size, terminal: Size) -> Link { Link { wire, terminal, part: wire, offer: none } }

test "of the links that are one pair, the first is kept" {
  (a, b) = (link(1, 0), link(0, 1))
  expect one_per_pair([a, b, Link { ..a, part: 2 }, link(1, 1), b]) == [a, b, link(1, 1)]
}

fn obstacle_between(wire: Str, terminal: Str) -> Obstacle? {
  var wiring = Wiring(bike_side("W,1,{wire}"), controller_side("T,1,{terminal}"))
  wiring.connect(link(0, 0))
}

test "pins with the same job and compatible signals connect" {
  expect obstacle_between("转把信号,out,1-4", "throttle signal,in,0-5") is none
  expect obstacle_between("throttle GND,ground", "霍尔地,ground") is none
}

test "the same color, voltage or unknown label doesn't make a pair" {
  (wire, terminal) = each(
    ("throttle signal", "PAS signal"),
    ("throttle signal", "throttle 5V"),
    ("signal", "signal"),
    ("red", "red"),
    ("", ""),
  )
  expect obstacle_between("{wire},out,0-5,,,,red", "{terminal},in,0-5,,,,red")
    == :mismatch(:other_job)
}

test "a conflict or a spare pin keeps a pair apart" {
  expect obstacle_between("brake,out,0-12", "brake,in,0-5") == :mismatch(:electrical(:voltages))
  expect obstacle_between("brake,out,0-5", "brake,in,0-5,spare") == :mismatch(:spare)
}

test "a pin is used once, until its part is disconnected" {
  var wiring = Wiring(bike_side("L,1,brake\nR,1,brake"), controller_side("A,1,brake\nB,1,brake"))
  expect wiring.connect(link(0, 0)) is none
  expect wiring.connect(link(1, 0)) == :clash(:terminal_in_use, link(0, 0))
  expect wiring.connect(link(0, 1)) == :clash(:wire_in_use, link(0, 0))
  wiring.disconnect(0)
  expect wiring.connect(link(1, 0)) is none
}

test "a shareable pin takes several, but not outputs with different ranges" {
  var wiring = Wiring(
    bike_side("L,1,brake,out,0-5\nR,1,brake,out,0-5\nX,1,brake,out,0-12"),
    controller_side("A,1,brake,in,0-12,shareable"),
  )
  expect wiring.connect(link(0, 0)) is none
  expect wiring.connect(link(1, 0)) is none
  expect wiring.connect(link(2, 0)) == :clash(:unsafe_splice, link(0, 0))
}

test "a shareable wire doesn't join two supplies with different voltages" {
  var wiring = Wiring(
    bike_side("L,1,5V,in,4-6,shareable"),
    controller_side("A,1,5V,out,5\nB,1,5V,out,5\nC,1,5V,out,4.3"),
  )
  expect wiring.connect(link(0, 0)) is none
  expect wiring.connect(link(0, 1)) is none
  expect wiring.connect(link(0, 2)) == :clash(:unsafe_splice, link(0, 0))
}

test "an unmeasured shareable pin doesn't carry an output to an input that can't take it" {
  var wiring = Wiring(
    bike_side("L,1,brake,out,0-12\nR,1,brake,in,0-5"),
    controller_side("A,1,brake,?,?,shareable"),
  )
  (first, second) = each((link(0, 0), link(1, 0)), (link(1, 0), link(0, 0)))
  expect wiring.connect(first) is none
  expect wiring.connect(second) == :clash(:unsafe_splice, first)
}

test "a chain of splices is refused just if its ends are incompatible, whichever link is last" {
  (volts, is_safe) = each(("5", true), ("12", false))
  var wiring = Wiring(
    bike_side("X,1,5V,in,4-6\nY,1,5V,in,4-14,shareable"),
    controller_side("A,1,5V,out,?,shareable\nB,1,5V,out,{volts}"),
  )
  var links: List<Link> = [link(0, 0), link(1, 0), link(1, 1)]
  last = links.remove(each(0..3))
  for other in links { expect wiring.connect(other) is none }
  obstacle = wiring.connect(last)
  expect if is_safe { obstacle is none } else { obstacle is some(:clash(:unsafe_chain(_), _)) }
}

test "a shareable wire doesn't join two of the controller's outputs, even with one range" {
  var wiring = Wiring(
    bike_side("X,1,大灯+,in,6,shareable"),
    controller_side("A,1,大灯+,out,6\nB,1,大灯+,{each("out", "both")},6"),
  )
  expect wiring.connect(link(0, 0)) is none
  expect wiring.connect(link(0, 1)) == :clash(:two_outputs(link(0, 1)), link(0, 0))
}

// A link to the first terminal through one of the drawer's converters.
fn via(converter: Size, wire: Size = 0) -> Link { Link { ..link(wire, 0), converter } }

// Tries the converter in `row` with the output on either side.
fn suits(output: Str, row: Str, input: Str) -> Bool {
  (wire, terminal) = each((output, input), (input, output))
  var wiring =
    Wiring(bike_side("W,1,大灯+,{wire}"), controller_side("T,1,大灯+,{terminal}"), converters(row))
  wiring.connect(via(0)) is none
}

test "a converter has to accept all of the output, and give only what the input accepts" {
  (ranges, is_suitable) = each(
    ("39-54.6,5.5-7", true),
    ("39.001-54.6,6", false),
    ("39-54.599,6", false),
    ("20-72,5.499-6", false),
    ("20-72,6-7.001", false),
  )
  expect suits("out,39-54.6", "a,大灯+,{ranges},1", "in,5.5-7") == is_suitable
}

const step_down = "step-down,大灯+,20-72,6,1"

test "a converter goes only from a measured output to a measured input that can't take it" {
  (output, input) = each(
    ("out,?", "in,6"),
    ("out,48", "in,?"),
    ("?,48", "in,6"),
    ("out,48", "?,6"),
    ("both,48", "in,6"),
    ("out,48", "both,6"),
    ("out,48", "out,6"),
    ("out,48", "in,0-60"),
    ("out,48,spare", "in,6"),
    ("out,48", "in,6,spare"),
  )
  expect not suits(output, step_down, input)
}

test "a converter goes only in a wire that it's for" {
  expect not suits("out,48", "a,{each("大灯-", "B+")},20-72,6,1", "in,6")
}

test "a converter's output pin may be shared, if the converter accepts all that's on it" {
  (other, is_safe) =
    each(("in,12-80", true), ("in,?", true), ("both,20-72", true), ("both,0-60", false))
  var wiring = Wiring(
    bike_side("X,1,大灯+,in,6\nY,1,大灯+,{other}"),
    controller_side("A,1,大灯+,out,48,shareable"),
    converters(step_down),
  )
  (first, second) = each((via(0), link(1, 0)), (link(1, 0), via(0)))
  expect wiring.connect(first) is none
  expect wiring.connect(second) == if is_safe { none } else { :clash(:unsafe_splice, first) }
}

test "a chain of splices can't bring a converter what it doesn't accept" {
  (volts, is_safe) = each(("20-72", true), ("0-60", false))
  var wiring = Wiring(
    bike_side("X,1,大灯+,in,6\nY,1,大灯+,?,?,shareable\nZ,1,大灯+,both,{volts}"),
    controller_side("A,1,大灯+,out,48,shareable\nB,1,大灯+,?,?,shareable"),
    converters(step_down),
  )
  var links: List<Link> = [via(0), link(1, 0), link(1, 1), link(2, 1)]
  last = links.remove(each(0..4))
  for other in links { expect wiring.connect(other) is none }
  obstacle = wiring.connect(last)
  expect if is_safe { obstacle is none } else { obstacle is some(:clash(:unsafe_chain(_), _)) }
}

test "the pin that a converter feeds takes nothing else, though it's shareable" {
  (input, outputs) =
    ("X,1,大灯+,in,6,shareable", "A,1,大灯+,out,48\nB,1,大灯+,out,{each("6", "?")}")
  is_wire_fed = each(true, false)
  var wiring = if is_wire_fed {
    Wiring(bike_side(input), controller_side(outputs), converters(step_down))
  } else {
    Wiring(bike_side(outputs), controller_side(input), converters(step_down))
  }

  direct = if is_wire_fed { link(0, 1) } else { link(1, 0) }
  (first, second) = each((via(0), direct), (direct, via(0)))
  expect wiring.connect(first) is none
  expect wiring.connect(second) == :clash(:fed_by_converter, first)
}

test "each pair uses up one converter, however many parts have that pair" {
  var wiring = Wiring(
    bike_side("X,1,大灯+,in,6\nY,1,大灯+,in,6"),
    controller_side("A,1,大灯+,out,48,shareable"),
    converters("{step_down}\nother,大灯+,20-72,6,1\nsold out,大灯+,20-72,6,0"),
  )
  expect wiring.connect(via(2)) == :converter_used_up
  expect wiring.connect(via(0)) is none
  expect wiring.connect(Link { ..via(0), part: 1 }) is none
  expect wiring.connect(via(1)) == :clash(:second_converter, via(0))
  expect wiring.connect(link(0, 0)) == :mismatch(:electrical(:voltages))
  expect wiring.connect(via(0, wire: 1)) == :converter_used_up
  expect wiring.connect(via(1, wire: 1)) is none
}
