import ./samples { bike_side }

fn parts_in(rows: Str) -> List<Text> {
  harness = bike_side(rows)
  harness.parts.map(part => {
    "{part.function()?.name else "loose"} {part.pins.map(at => harness.place(at)).join(" ")}"
  })
}

test "a general word takes its function from the connector's name or from another pin" {
  expect parts_in("转把,1,5V\n转把,2,信号\n转把,3,地") == ["throttle 转把:1 转把:2 转把:3"]
  expect parts_in("X,1,5V\nX,2,PAS sig\nX,3,GND") == ["pedal assist X:1 X:2 X:3"]
}

test "a general word doesn't go to a function that has that wire by name" {
  expect parts_in("motor,1,A\nmotor,2,HA") == ["motor motor:1", "hall sensors motor:2"]
}

test "a part is a function's instance, a loose wire or an unidentified lever" {
  kinds = bike_side("L,1,brake\nX,1,5V\n刹车,1,sw").parts.map(part => part.kind)
  expect kinds is [:instance(_), :loose_wire, :unidentified_lever(_, 2)]
}

test "a part is whole without its optional wires, but not without the others" {
  harness = bike_side("L,1,brake\nL,2,GND\nT,1,throttle signal")
  expect harness.parts.map(part => harness.missing_roles(part)) == [[], ["+5V", "ground"]]
  expect harness.parts.map(part => harness.part_name(part)) == ["brake (L)", "throttle (T)"]
}
