import ./pairing
import ./samples { bike_side, brake, controller_side }

const lever = brake("L", "out", "0-5", ",SM-3,m")
const input = brake("A", "in", "0-5", ",sm-3,母")

fn first_fit(bike: Str, controller: Str) -> Fit {
  fit(pairing.pair(bike_side(bike), controller_side(controller)), 0)
}

test "a plug fits directly if its housing mates and its pins line up" {
  expect first_fit(lever, input) == :direct(0)
}

test "a pin that faces an empty position does no harm" {
  expect first_fit(lever + "L,3,speed", input) == :direct(0)
  expect first_fit(lever, input + "A,3,5V,out,5") == :direct(0)
}

test "an unpaired wire that would touch a terminal has to come out" {
  expect first_fit(lever + "L,3,speed,in,0-5", input + "A,3,B+,out,48")
    == :repin(0, Repinning { moves: [], removals: [2] })
}

test "wires in another order have to move" {
  moves: List<Move> = [Move { wire: 0, terminal: 1 }, Move { wire: 1, terminal: 0 }]
  expect first_fit(lever, "A,1,GND,ground,,,SM-3,f\nA,2,brake,in,0-5")
    == :repin(0, Repinning { moves, removals: [] })
}

test "another housing, or the same gender, doesn't fit" {
  expect first_fit(lever, brake("A", "in", "0-5", each(",JST-3,f", ",SM-3,m", ",,m", ",JST-3")))
    == :other_housing(0, true)
}

test "a straight adapter won't do if wires are in another order, or one would have to come out" {
  expect first_fit(lever, "A,1,GND,ground,,,JST-3,f\nA,2,brake,in,0-5") == :other_housing(0, false)
  expect first_fit(lever + "L,03,speed,in,0-5", input.replace("sm", "JST") + "A,3,B+,out,48")
    == :other_housing(0, false)
}

test "a housing that isn't described is never said to fit" {
  expect first_fit(lever, brake("A", "in", "0-5", each("", ",SM-3", ",,f", ",?,f")))
    == :unknown_housing(0, Repinning { moves: [], removals: [] })
}

test "a plug that's split, or shares its socket, has to be spliced" {
  shareable = brake("A", "in", "0-5", "shareable,SM-3,f")
  expect first_fit(lever + "L,3,5V,in,5", input + "B,1,5V,out,5") == :spliced([0, 1], [])
  expect first_fit(lever + brake("R", "out", "0-5", ",SM-3,m"), shareable) == :spliced([0], [1])
  expect first_fit(lever + "L,3,brake,out,0-5", shareable) == :spliced([0], [])
}

test "a plug with no paired wire is unused" { expect first_fit(lever, "A,1,speed") == :unused }

test "pin 03 touches pin 3" {
  expect first_fit(lever + "L,03,speed,in,0-5,spare", input + "A,3,B+,out,48,spare")
    == :repin(0, Repinning { moves: [], removals: [2] })
  expect first_fit(lever.replace("L,", "L,0"), input) == :direct(0)
}
