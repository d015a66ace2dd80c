import ./samples { bike_side, controller_side }

fn link(wire: Size, terminal: Size) -> Link { Link { wire, terminal, part: wire, offer: none } }

fn obstacle_between(wire: Str, terminal: Str) -> Obstacle? {
  var wiring = Wiring(bike_side("W,1,{wire}"), controller_side("T,1,{terminal}"))
  wiring.connect(link(0, 0))
}

test "pins with the same job and compatible signals connect" {
  expect obstacle_between("转把信号,out,1-4", "throttle signal,in,0-5") is none
  expect obstacle_between("throttle GND,ground", "霍尔地,ground") is none
}

test "the same color, voltage or unknown label doesn't make a pair" {
  (wire, terminal) = each(
    ("throttle signal", "PAS signal"),
    ("throttle signal", "throttle 5V"),
    ("signal", "signal"),
    ("red", "red"),
    ("", ""),
  )
  expect obstacle_between("{wire},out,0-5,,,,red", "{terminal},in,0-5,,,,red")
    == :mismatch(:other_job)
}

test "a conflict or a spare pin keeps a pair apart" {
  expect obstacle_between("brake,out,0-12", "brake,in,0-5") == :mismatch(:electrical(:voltages))
  expect obstacle_between("brake,out,0-5", "brake,in,0-5,spare") == :mismatch(:spare)
}

test "a pin is used once, until its part is disconnected" {
  var wiring = Wiring(bike_side("L,1,brake\nR,1,brake"), controller_side("A,1,brake\nB,1,brake"))
  expect wiring.connect(link(0, 0)) is none
  expect wiring.connect(link(1, 0)) == :clash(:terminal_in_use, link(0, 0))
  expect wiring.connect(link(0, 1)) == :clash(:wire_in_use, link(0, 0))
  wiring.disconnect(0)
  expect wiring.connect(link(1, 0)) is none
}

test "a shareable pin takes several, but not outputs with different ranges" {
  var wiring = Wiring(
    bike_side("L,1,brake,out,0-5\nR,1,brake,out,0-5\nX,1,brake,out,0-12"),
    controller_side("A,1,brake,in,0-12,shareable"),
  )
  expect wiring.connect(link(0, 0)) is none
  expect wiring.connect(link(1, 0)) is none
  expect wiring.connect(link(2, 0)) == :clash(:unsafe_splice, link(0, 0))
}

test "a shareable wire doesn't join two supplies with different voltages" {
  var wiring = Wiring(
    bike_side("L,1,5V,in,4-6,shareable"),
    controller_side("A,1,5V,out,5\nB,1,5V,out,5\nC,1,5V,out,4.3"),
  )
  expect wiring.connect(link(0, 0)) is none
  expect wiring.connect(link(0, 1)) is none
  expect wiring.connect(link(0, 2)) == :clash(:unsafe_splice, link(0, 0))
}

test "an unmeasured shareable pin doesn't carry an output to an input that can't take it" {
  var wiring = Wiring(
    bike_side("L,1,brake,out,0-12\nR,1,brake,in,0-5"),
    controller_side("A,1,brake,?,?,shareable"),
  )
  (first, second) = each((link(0, 0), link(1, 0)), (link(1, 0), link(0, 0)))
  expect wiring.connect(first) is none
  expect wiring.connect(second) == :clash(:unsafe_splice, first)
}

test "a chain of splices is refused just if its ends are incompatible, whichever link is last" {
  (volts, is_safe) = each(("5", true), ("12", false))
  var wiring = Wiring(
    bike_side("X,1,5V,in,4-6\nY,1,5V,in,4-14,shareable"),
    controller_side("A,1,5V,out,?,shareable\nB,1,5V,out,{volts}"),
  )
  var links: List<Link> = [link(0, 0), link(1, 0), link(1, 1)]
  last = links.remove(each(0..3))
  for other in links { expect wiring.connect(other) is none }
  obstacle = wiring.connect(last)
  expect if is_safe { obstacle is none } else { obstacle is some(:clash(:unsafe_chain(_), _)) }
}
