import ./samples { drawer_headings, example_glossary }

fn mistake_in(rows: Str, first_row: Str = drawer_headings) -> Text {
  _ = parse(first_row + rows, example_glossary) catch e { return "{e.line}: {e.message}" }
  "none"
}

test "a drawer is read in Chinese or English, with its columns in any order" {
  text = each(
    drawer_headings + "step-down,headlight +|throttle signal,20-72,6,2",
    "数量,用于,备注,输出电压,输入电压,转换器\n２,大灯正极｜ 转把信号,top,6V,20V~72V,step-down",
  )
  expect parse(text, example_glossary) == [
    Converter {
      name: "step-down",
      wires: [
        Term { function: "headlight", role: "positive" },
        Term { function: "throttle", role: "signal" },
      ],
      accepts: Range { low: 20, high: 72 },
      gives: Range { low: 6, high: 6 },
      count: 2,
    },
  ]
}

test "a drawer may be empty, or have none of a converter" {
  expect parse(drawer_headings, example_glossary).is_empty()
  expect parse(drawer_headings + "a,B+,48,12,0", example_glossary)[0].count == 0
}

test "no cell may be blank or unknown, and no column missing" {
  var cells: List<Text> = ["a", "B+", "48", "12", "1"]
  expect mistake_in(cells.join(",")) == "none"

  column = each(0..5)
  cells[column] = each("", "?", "？")
  expect mistake_in(cells.join(",")).starts_with("2: ")

  var names = drawer_headings.trim().split(',').list()
  missing = names.remove(column)
  expect mistake_in("", names.join(",")) == "1: the column \"{missing}\" is missing"
}

test "a mistake names its line" {
  expect mistake_in("?,B+,48,12,1") == "2: the converter has no name"
  expect mistake_in("a,|,48,12,1") == "2: a isn't for any wire"
  expect mistake_in("a b,B+,48,12,1\n\nＡB,HA,5,3,1") == "4: ＡB is listed twice"
  expect mistake_in(each("a,B+,72-20,12,1", "a,B+,48,72-20,1"))
    == `2: the voltage "72-20" isn't a number, or a range from low to high as in 0.8-4.2`

  count = each("-1", "1.5", "1 2", "two", "1e2")
  expect mistake_in("a,B+,48,12,{count}") == "2: the count \"{count}\" isn't a whole number from 0"
}

test "a label has to name one function's wire" {
  label = each("+", "GND", "headlight", "right brake", "mystery", "?")
  expect mistake_in("a,B+|{label},48,12,1") == "2: \"{label}\" doesn't name one function's wire"
}

test "no converter is for a brake cutoff's wire, or a common one" {
  cutoff = each("brake", "左刹车信号", "高刹", "brake 5V")
  expect mistake_in("a,B+|{cutoff},12,5,0")
    == "2: \"{cutoff}\" is a brake cutoff's wire, which takes no converter"

  common = each("转把电源", "hall GND")
  expect mistake_in("a,{common},12,5,1")
    == "2: \"{common}\" is a common wire, which takes no converter"
}
