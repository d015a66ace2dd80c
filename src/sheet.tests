const headings = "connector,pin,label,direction,volts,plug,gender,color,use\n"

fn mistake_in(rows: Str) -> Text {
  _ = parse(headings + rows) catch e { return "{e.line}: {e.message}" }
  "no mistake"
}

test "a sheet in Chinese reads like one in English" {
  english = parse(headings + "A,1,x,out,0.8-4.2,SM-3,male,c,shareable\nA,2,y,ground,,,,,spare")
  chinese = parse("""
    接头,针脚,标签,方向,电压,插头型号,公母,颜色,用法
    A,1,x,输出,０.８～４.２伏,,,c,可共用
    a,2,y,地,0V,SM-3,公,,不接
    """)
  expect chinese == english
  expect english.connectors == [Connector { name: "A", housing_type: "SM-3", gender: :male }]
  expect english.pins.map(pin => pin.usage) == [:shareable, :spare]
  expect english.pins[0].signal
    == Signal { direction: :output, volts: Range { low: 0.8, high: 4.2 } }
  expect english.pins[1].signal == Signal { direction: :ground, volts: Range { low: 0, high: 0 } }
}

test "a blank or a question mark is something still to be measured" {
  cell = each("", "?", "？", "未知")
  expect parse("{headings}A,1,x,{cell},{cell}").pins[0].signal
    == Signal { direction: :unknown, volts: none }
}

test "voltages are read as people write them" {
  expect parse_range(each("5", "5V", "+5 v", "5.0", "5-5")) == Range { low: 5, high: 5 }
  expect parse_range(each("1-4.2", "1V - 4.2V", "1~4.2", "1..4.2", "1–4.2", "1至4.2伏", "1 to 4.2"))
    == Range { low: 1, high: 4.2 }
  expect parse_range("-12") == Range { low: -12, high: -12 }
  expect parse_range("-12--5") == Range { low: -12, high: -5 }
}

test "a doubtful voltage is refused and not guessed at" {
  expect parse_range(each("5-1", "4 8", "4,2", "1e2", "5mV", "1-2-3", "5-", "-", "<5", "36/48"))
    is none
  expect parse_range(each("0.0001", "99999999999999999999", "4-Jan", "0...5")) is none
}

test "a printed range reads back the same" (range: Range) {
  expect parse_range(range.text()) == range
}

test "two pins face each other only if they have the same number or name" {
  spellings = ["0|00", "1|01|１| 001", "10|010", "11", "A|a|Ａ", "0A", "A1|a 1", "左"]
  (first, second) = (each(0..spellings.size), each(0..spellings.size))
  for a in spellings[first].split('|') {
    for b in spellings[second].split('|') {
      pins = parse("{headings}P,{a},x\nS,{b},x").pins
      expect pins[0].faces(pins[1]) == (first == second)
    }
  }
}

test "a mistake names its line" {
  expect mistake_in("") == "1: the sheet lists no pins"
  expect mistake_in(",1,x") == "2: the connector has no name"
  expect mistake_in("A,,x") == "2: the pin has no number"
  expect mistake_in("A,1,x\na,１,y") == "3: pin １ of a is listed twice"
  expect mistake_in("A,1,x\nA,01,y") == "3: pin 01 of A is listed twice"
  expect mistake_in("A,1,x,up") == `2: the direction "up" isn't in, out, both or ground`
  expect mistake_in("A,1,x,in,high")
    == `2: the voltage "high" isn't a number, or a range from low to high as in 0.8-4.2`
  expect mistake_in("A,1,x,ground,5") == "2: a ground is at 0 V, not 5 V"
  expect mistake_in("A,1,x,,,SM-2\nA,2,y,,,SM-3") == "3: the plug of A is both SM-2 and SM-3"
  expect mistake_in("A,1,x,,,,m\nA,2,y,,,,f") == "3: A is both male and female"
  expect mistake_in("A,1,x,,,,plug") == `2: the gender "plug" isn't male or female`
  expect mistake_in("A,1,x,,,,,,twice") == `2: the use "twice" isn't blank, shareable or spare`
}

// The proofs take the pins as they were read, so a word in the wrong row of a table gets past them.
test "each spelling of a direction, a gender and a use has its own meaning" {
  for (direction, spellings) in [
    (Direction.input, "in input 输入 入"),
    (:output, "out output 输出 出"),
    (:both, "both 双向"),
    (:ground, "ground GND 地 接地"),
    (:unknown, "? unknown 未知"),
  ] {
    for word in spellings.words() {
      expect parse("{headings}A,1,x,{word}").pins[0].signal.direction == direction
    }
  }

  for (gender, spellings) in [(Gender.male, "male M 公 公头"), (:female, "female F 母 母头")] {
    for word in spellings.words() {
      expect parse("{headings}A,1,x,,,,{word}").connectors[0].gender == gender
    }
  }

  for (usage, spellings) in [
    (Usage.once, "once"),
    (:shareable, "shareable shared 可共用 共用"),
    (:spare, "spare 不接 备用"),
  ] {
    for word in spellings.words() {
      expect parse("{headings}A,1,x,,,,,,{word}").pins[0].usage == usage
    }
  }
}
