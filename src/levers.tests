import ./samples { bike_side, controller_side }

test "a connector that's named for a brake is a lever, though its wires aren't identified" {
  (label, usage) = (each("", "sw", "signal"), each("", "spare"))
  rows = "右刹车,1,{label},,,{usage}\n右刹车,2,{label},,,{usage}"
  expect parts_in(rows) == ["brake 右刹车:1 右刹车:2"]
  expect controller_side(rows).parts.is_empty()
}

test "an unidentified lever's common wires are no other lever's, and aren't loose" {
  expect parts_in("L,1,brake\n刹车,1,GND\n刹车,2,sw") == ["brake L:1", "brake 刹车:1 刹车:2"]
  expect parts_in("L,1,brake\nhigh brake,1,{each("GND", "brake GND")}\nhigh brake,2,sw")
    == ["brake L:1", "high brake high brake:1 high brake:2"]
}

test "another function on an unidentified lever's plug keeps its wires" {
  expect parts_in("刹车,1,sw\n刹车,2,throttle sig\n刹车,3,throttle 5V\n刹车,4,GND")
    == ["brake 刹车:1 刹车:4", "throttle 刹车:2 刹车:3 刹车:4"]
}

test "a wire of any brake cutoff's identifies the lever" {
  expect parts_in("刹车,1,高刹\n刹车,2,sw") == ["high brake 刹车:1"]
}

test "a brake's name is a lever of its own, though the wires are all identified and in use" {
  rows = "L,1,brake\n刹车,1,{each("GND", "brake GND")}"
  expect parts_in(rows) == ["brake L:1", "brake 刹车:1"]
  expect controller_side(rows).parts.map(part => part.pins) == [[0, 1]]
  expect parts_in("刹车,1,throttle sig\n刹车,2,throttle 5V\n刹车,3,GND")
    == ["throttle 刹车:1 刹车:2 刹车:3", "brake 刹车:3"]
}

test "a lever with no pins has its connector's name and place on the sheet" {
  harness = bike_side("L,1,brake\n刹车,1,speed\nR,1,brake")
  expect harness.parts.map(part => (harness.part_name(part), part.pins))
    == [("brake (L)", [0]), ("brake (刹车)", []), ("speedometer (刹车)", [1]), ("brake (R)", [2])]
}

test "a spare wire shows a lever if a brake's name is its label, or it's on a brake's plug" {
  expect parts_in("X,1,right brake,,,spare\nX,2,GND") == ["brake X:1 X:2"]
  expect parts_in("高电平刹车,1,GND,,,spare") == ["high brake 高电平刹车:1"]
  expect parts_in("L,1,brake\n刹车,1,brake GND\n刹车,2,GND,,,spare")
    == ["brake L:1", "brake 刹车:1 刹车:2"]
  expect parts_in("throttle,1,PAS,,,spare").is_empty()
}

test "each spare wire that's labeled with a brake's name is a lever, if its plug has a signal" {
  spares = "X,1,left brake,,,spare\nX,2,right brake,,,spare\n"
  expect parts_in(spares) == ["brake X:1 X:2"]
  expect parts_in(spares + "X,3,brake") == ["brake X:1", "brake X:2", "brake X:3"]
}

const two_grounds = "X,1,brake\nX,2,left brake GND\nX,3,right brake GND\n"

test "a second ground shows a lever only if its label names a cutoff, and a wire could hide it" {
  expect parts_in(two_grounds + "X,4,sw") == ["brake X:1 X:2 X:3", "brake X:2 X:3"]
  expect parts_in(two_grounds + "Y,1,sw") == ["brake X:1 X:2 X:3"]
  expect parts_in("刹车,1,brake\n刹车,2,GND\n刹车,3,GND\n刹车,4,sw").size == 1
  expect controller_side(two_grounds + "X,4,sw").parts.size == 1
}

test "a lever that both a second ground and a spare wire's label show is one lever" {
  expect parts_in(two_grounds + "X,4,right brake,,,spare") == ["brake X:1 X:2 X:3", "brake X:4"]
}

test "another cutoff's signal doesn't stand for a lever's" {
  expect parts_in("L,1,brake\nX,1,高刹\nX,2,brake GND\nX,3,sw")
    == ["brake L:1 X:2", "high brake X:1", "brake X:2"]
}

test "a cutoff's other own wires aren't counted as more signals" {
  terms = glossary.parse(samples.glossary_text + "brake,return,,\nbrake,lamp,,optional\n")
  others = "X,4,brake return\nX,5,brake lamp\nX,6,brake lamp\nX,7,sw"
  harness = Harness.of_bicycle(sheet.parse(samples.headings + two_grounds + others), terms)
  expect harness.parts.count(part => not harness.is_whole(part)) == 1
}

test "another function's signal isn't taken for an unidentified lever's" {
  harness = bike_side("刹车,1,speed,,,spare")
  expect harness.missing_roles(harness.parts[0]) == ["signal", "ground"]
}
