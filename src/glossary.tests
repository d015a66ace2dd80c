const example: Str = embed "../examples/glossary.csv"

fn mistake_in(rows: Str) -> Text {
  _ = parse("function,wire,labels,kind\n{rows}") catch e { return "{e.line}: {e.message}" }
  "no mistake"
}

test "a label is looked up in either language, whatever its case and spaces" {
  glossary = parse(example)
  expect glossary.term(each("B+", "b +", "Battery positive", "电池正极", "电源＋"))
    == Term { function: "battery", role: "positive" }
  expect glossary.term(each("GND", "ground", "地线")) == Term { function: none, role: "ground" }
  expect glossary.term(each("", "red", "throttle A", "throttle")) is none
}

test "a function has names, an importance and wires" {
  glossary = parse(example)
  expect glossary.function_named("左刹车") == "brake" and glossary.function_named("GND") is none
  expect glossary.is_common("ground") and not glossary.is_common("signal")
  expect glossary.functions["brake"] == Function {
    name: "brake",
    importance: :brake_cutoff,
    roles: [
      Role { name: "signal" },
      Role { name: "ground" },
      Role { name: "+5V", is_optional: true },
    ],
  }
}

test "a name keeps its first spelling" {
  glossary = parse("功能,线,标签,类别\n,Ground,,公共\nHorn,,,\nhorn,ground,a、b｜c,")
  expect glossary.term(each("a", "b", "c")) == Term { function: "Horn", role: "Ground" }
}

test "a color can't be a label, a wire or a function" {
  expect mistake_in(
    each("horn,signal,red,", "horn,red,,", ",signal,sig|red,", "red,,,", "horn,,red,")
  ) == `2: "red" is only a color, and a color never establishes a match`
}

test "nor can the usual name of a two-colored wire" {
  expect mistake_in(",ground,黄绿双色线,common")
    == `2: "黄绿双色线" is only a color, and a color never establishes a match`
}

test "a label can't mean two things" {
  expect mistake_in("horn,,,\nhorn,plus,+,\nlamp,,,\nlamp,plus,+,")
    == `5: "+" would mean both horn plus and lamp plus`
  expect mistake_in("horn,,,\nhorn,plus,,\nlamp,,,\nlamp,plus,horn plus,")
    == `3: "horn plus" would mean both lamp plus and horn plus`
  expect mistake_in("horn,,x,\nlamp,,X,") == `3: "X" is already a name for horn`
}

test "a mistake names its line" {
  expect mistake_in(",,x,") == "2: the row needs a function or a wire"
  expect mistake_in("horn,plus,,") == "2: horn needs a row with no wire above this one"
  expect mistake_in("horn,,,\nhorn,,,") == "3: horn already has a row with no wire"
  expect mistake_in("horn,,,\nhorn,a,,\nhorn,A,,") == "4: horn a is listed twice"
  expect mistake_in("horn,,,\nhorn,a,,optional") == "2: horn needs a wire that isn't optional"
  expect mistake_in("horn,,,loud")
    == `2: the kind "loud" isn't brake cutoff, required, optional or common`
  expect mistake_in("horn,,,optional") == "2: only a wire can be optional"
  expect mistake_in("brake,,,\nbrake,a,,brake cutoff")
    == "3: a function's wire can only be of the kind optional"
  expect mistake_in(",a,,required") == "2: a wire with no function can only be of the kind common"
}
