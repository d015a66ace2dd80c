fn read_sample(text: Str) -> List<Row> {
  read(text, [Column { headings: "pin|针脚", is_required: true }, Column { headings: "color" }])
}

fn mistake_in(text: Str) -> Text {
  _ = read_sample(text) catch e { return "{e.line}: {e.message}" }
  "no mistake"
}

test "columns are found by their headings, in either language and any order" {
  expect read_sample("\u{feff}Color,备注,针脚\r\n red ,frayed,1\r\n")
    == [Row { line: 2, cells: ["1", "red"] }]
}

test "blank rows are skipped, and missing cells are blank" {
  expect read_sample("pin,color,\n\n,,\n1\n") == [Row { line: 4, cells: ["1", ""] }]
  expect read_sample("pin\n1\n") == [Row { line: 2, cells: ["1", ""] }]
}

test "a mistake names its line" {
  expect mistake_in("\n") == "1: the file is empty"
  expect mistake_in("color\n") == `1: the column "pin" is missing`
  expect mistake_in("pin,针脚\n") == `1: the column "针脚" is there twice`
  expect mistake_in("pin,colr\n") == `1: unknown column "colr": expected pin, color or note`
  expect mistake_in("pin\n1\n2,red\n") == `3: "red" is under no heading`
  expect mistake_in("pin\n\"1\n") == "2: a quote isn't closed"
}

table Note   | typed: Str    | leaves_quote_open: Bool {
  blank      | ""            | false
  plain      | "frayed"      | false
  quoted     | `"red, 2"""`  | false
  ditto      | `"`           | true
  unfinished | `"see, below` | true
}

type Notes = List<Note> where it.size <= 6

test "every line is a row, or else the first line with an open quote is refused" (notes: Notes) {
  ending = each("\n", "\r\n")
  var text = "pin,note"
  for at, note in notes { text += "{ending}{at},{note.typed}" }
  text += each("", ending)

  if notes.find_where(note => note.leaves_quote_open) is some(at) {
    expect mistake_in(text) == "{at + 2}: a quote isn't closed"
  } else {
    expect read_sample(text)
      == List.filled_by(notes.size, at => Row { line: at + 2, cells: ["{at}", ""] })
  }
}

test "no kind of line break may be inside quotes, in a heading or a row" {
  ending = each("\n", "\r\n", "\r")
  expect mistake_in("pin,note\n\n1,\"{ending}2,\"\n") == "3: a quote isn't closed"
  expect mistake_in("\"pin{ending}\"\n1\n") == "1: a quote isn't closed"
}

test "a row may be longer than the CSV library's own limit" {
  expect read_sample("pin,note\n1,{"x".repeat(1 << 20)}") == [Row { line: 2, cells: ["1", ""] }]
}
