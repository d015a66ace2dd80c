import ./samples { controller_side }

test "a plug's common wire serves each of its functions" {
  expect parts_in("X,1,brake\nX,2,throttle signal\nX,3,GND")
    == ["brake X:1 X:3", "throttle X:2 X:3"]
  expect parts_in("X,1,GND") == ["loose X:1"]
}

test "two levers are two parts, on two plugs or on one" {
  expect parts_in("L,1,brake\nL,2,GND\nR,1,brake\nR,2,GND") == ["brake L:1 L:2", "brake R:1 R:2"]
  expect parts_in("X,1,brake\nX,2,brake\nX,3,GND") == ["brake X:1 X:3", "brake X:2 X:3"]
}

test "a function can be spread over connectors, if there's only one way to gather it" {
  expect parts_in("U,1,motor A\nV,1,motor B\nW,1,motor C") == ["motor U:1 V:1 W:1"]
  expect parts_in("P,1,B+\nN,1,B-\nX,1,B+\nX,2,B-") == ["battery P:1 N:1", "battery X:1 X:2"]
  expect parts_in("P,1,B+\nN,1,B-\nX,1,B+") == ["battery P:1", "battery N:1", "battery X:1"]
}

test "a spare pin is in no part if its function has the same wire on a pin that isn't spare" {
  rings = "P,1,B+\nN,1,B-\n"
  expect parts_in(rings + "{each("P", "N", "X")},2,B+,,,spare") == ["battery P:1 N:1"]
  expect parts_in("P,1,B+,,,spare\nP,2,B+,,,spare\nP,3,B-")
    == ["battery P:1 P:3", "battery P:2 P:3"]
  expect parts_in("P,1,B+,,,spare\nP,2,B-\nX,1,大灯+") == ["battery P:1 P:2", "headlight X:1"]
}

test "a spare common wire, or a cutoff's, stays in its part though it's a repeat" {
  expect parts_in("倒车,1,sig\n倒车,2,GND\n倒车,3,GND,,,spare") == ["reverse 倒车:1 倒车:2 倒车:3"]
  levers = "X,1,brake\nX,2,brake,,,spare\nX,3,GND"
  expect parts_in(levers) == ["brake X:1 X:3", "brake X:2 X:3"]
  expect controller_side(levers).parts.size == 2
}

test "a second part with all its wires on its own plug keeps those that are spare" {
  expect parts_in("P,1,B+\nN,1,B-\nX,1,B+,,,spare\nX,2,B-,,,{each("", "spare")}")
    == ["battery P:1 N:1", "battery X:1 X:2"]
  expect parts_in("P,1,B+\nX,1,B+,,,spare\nX,2,B-,,,spare") == ["battery P:1", "battery X:1 X:2"]
  expect parts_in("P,1,speed\nX,1,speed,,,spare") == ["speedometer P:1", "speedometer X:1"]
}

test "a function's only part may have a wire moved off its plug" {
  expect parts_in("P,1,B+,,,spare\nP,2,B-\nX,1,B+") == ["battery P:2 X:1"]
}

test "two of the bicycle's connectors that are named for brakes are never one lever" {
  terms = glossary.parse(samples.glossary_text + "brake,return,,\n")
  other = each("right brake", "high brake", "J5")
  rows = sheet.parse(samples.headings + "left brake,1,brake\n{other},1,brake return")
  expect Harness.of_bicycle(rows, terms).parts.size == if other == "J5" { 1 } else { 2 }
  expect Harness.of_controller(rows, terms).parts.size == 1
}

test "another function may still be spread over two brakes' plugs" {
  expect parts_in("left brake,1,brake\nleft brake,2,大灯+\n右刹车,1,brake\n右刹车,2,大灯-")
    == ["brake left brake:1", "headlight left brake:2 右刹车:2", "brake 右刹车:1"]
}
