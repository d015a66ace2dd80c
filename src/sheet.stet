// The sheet for one side: a row for each of the bicycle's wires or the controller's terminals.
import unicode
import ./grid { Column, Mistake }
import ./signal { Direction, Range, Signal, Volts }
import ./words

pub table Gender | spellings: Str {
  male           | "male|m|公|公头"
  female         | "female|f|母|母头"
}

// A spare pin is one that the mechanic means to leave unconnected.
pub table Usage | spellings: Str {
  once          | "once|"
  shareable     | "shareable|shared|可共用|共用"
  spare         | "spare|不接|备用"
}

// `housing_type` is the sheet's "plug" column, such as SM-3.
pub data Connector { name: Text, housing_type: Text? = none, gender: Gender? = none }

// `connector` is an index into the sheet's connectors. `position` is printed, and its key compared.
pub data Pin {
  connector: Size,
  position: Text,
  position_key: Text,
  label: Text,
  color: Text,
  signal: Signal,
  usage: Usage,
}

pub type Sheet { pub readonly connectors: List<Connector> = [], pub readonly pins: List<Pin> = [] }
  claim every pin in @pins { pin.connector < @connectors.size }
  claim every pin in @pins { pin.position_key == words.key(pin.position) }

  // No two pins of a connector have the same position.
  claim every i, a in @pins {
    every j, b in @pins {
      if is_same_pin(a, b) { i == j }
    }
  }

pub spec fn is_same_pin(a: Pin, b: Pin) -> Bool {
  a.connector == b.connector and is_same_position(a.position_key, b.position_key)
}

// Both housings are known to be of one type, and one is male and the other female.
pub spec fn are_mates(a: Connector, b: Connector) -> Bool {
  a.housing_type is some(first)
    and b.housing_type is some(second)
    and words.key(first) == words.key(second)
    and ((a.gender == :male and b.gender == :female) or (a.gender == :female and b.gender == :male))
}

// What's known of the two housings already keeps them apart.
pub spec fn are_misfits(a: Connector, b: Connector) -> Bool {
  (a.housing_type is some(first)
      and b.housing_type is some(second)
      and words.key(first) != words.key(second))
    or (a.gender == :male and b.gender == :male)
    or (a.gender == :female and b.gender == :female)
}

// Two positions' keys are the same word, or the same number.
pub spec fn is_same_position(a: Str, b: Str) -> Bool {
  a == b or (a.to_u64() is some(number) and b.to_u64() == number)
}

// Whether two housings push together, or none if the sheets don't say enough.
pub fn Connector.mates_with(self, other: Connector) -> Bool? {
  claim (result == true) == are_mates(self, other)
  claim (result == false) == are_misfits(self, other)

  if @gender is not none and @gender == other.gender { return false }

  // The search asks this very often, and keys are slow to make.
  (first, second) = (try @housing_type, try other.housing_type)
  if first != second and words.key(first) != words.key(second) { return false }
  if @gender is none or other.gender is none { none } else { true }
}

// As in "SM-3 male".
pub fn Connector.housing(self) -> Text {
  name = @housing_type else "?"
  if @gender is some(gender) { "{name} {gender.name}" } else { name }
}

// Where a pin is in its housing, however that's written. So 03 is 3, and a is A.
type Slot = numbered(u64) | named(Text)

fn slot_at(key: Str) -> Slot {
  if key.to_u64() is some(number) { :numbered(number) } else { :named(key) }
}

// Whether two pins would touch if their connectors were pushed together.
pub fn Pin.faces(self, other: Pin) -> Bool {
  claim result == is_same_position(@position_key, other.position_key)

  slot_at(@position_key) == slot_at(other.position_key)
}

// The problem with one row, before its line number is added.
data BadRow { message: Text }

table direction_spellings(direction: Direction) -> Str {
  :input   => "in|input|输入|入"
  :output  => "out|output|输出|出"
  :both    => "both|双向"
  :ground  => "ground|gnd|地|接地"
  :unknown => unknown_spellings
}

const unknown_spellings = "?||unknown|未知"

pub fn parse(text: Str) -> Sheet {
  rows = grid.read(text, [
    Column { headings: "connector|接头", is_required: true },
    Column { headings: "pin|针脚", is_required: true },
    Column { headings: "label|标签", is_required: true },
    Column { headings: "direction|方向", is_required: true },
    Column { headings: "volts|voltage|电压", is_required: true },
    Column { headings: "plug|插头型号" },
    Column { headings: "gender|公母" },
    Column { headings: "color|colour|颜色" },
    Column { headings: "use|用法" },
  ])
  if rows.is_empty() { fail Mistake { line: 1, message: "the sheet lists no pins" } }

  var builder = Builder {}
  for row in rows {
    builder.add(row.cells) catch e { fail Mistake { line: row.line, message: e.message } }
  }

  builder.sheet
}

type Builder {
  sheet: Sheet = Sheet {},
  connector_by_name: Map<Text, Size> = Map(),
  filled_positions: Set<(Size, Slot)> = Set(),
}
  claim every _, connector in @connector_by_name { connector < @sheet.connectors.size }
  claim every pin in @sheet.pins {
    @filled_positions.has((pin.connector, slot_at(pin.position_key)))
  }

fn Builder.add(edit self, cells: [Text]) {
  [name, position, label, direction, volts, housing_type, gender, color, use] =
    cells else panic("a row has a cell for each column")
  if name.is_empty() { fail BadRow { message: "the connector has no name" } }
  if position.is_empty() { fail BadRow { message: "the pin has no number" } }

  connector = @connector_by_name.get_or_insert(words.key(name), @sheet.connectors.size)
  if connector == @sheet.connectors.size { @sheet.connectors.push(Connector { name }) }
  @sheet.connectors[connector].note_housing(housing_type, gender)
  position_key = words.key(position)
  if not @filled_positions.add((connector, slot_at(position_key))) {
    fail BadRow { message: "pin {position} of {name} is listed twice" }
  }

  usage = Usage.all.first_where(each => words.is_one_of(use, each.spellings))
    else fail BadRow { message: "the use \"{use}\" isn't blank, shareable or spare" }
  signal = parse_signal(direction, volts)
  @sheet.pins.push(Pin { connector, position, position_key, label, color, signal, usage })
}

// Any row of a connector may describe its housing, but those that do have to agree.
fn Connector.note_housing(edit self, housing_type: Str, gender_text: Str) {
  if not words.is_one_of(housing_type, unknown_spellings) {
    if @housing_type is some(earlier) and words.key(earlier) != words.key(housing_type) {
      fail BadRow { message: "the plug of {@name} is both {earlier} and {housing_type}" }
    }

    @housing_type = housing_type
  }

  if not words.is_one_of(gender_text, unknown_spellings) {
    gender = Gender.all.first_where(each => words.is_one_of(gender_text, each.spellings))
      else fail BadRow { message: "the gender \"{gender_text}\" isn't male or female" }
    if @gender is some(earlier) and earlier != gender {
      fail BadRow { message: "{@name} is both male and female" }
    }

    @gender = gender
  }
}

fn parse_signal(direction_text: Str, volts_text: Str) -> Signal {
  direction = Direction.all.first_where(each => {
    words.is_one_of(direction_text, direction_spellings(each))
  })
    else fail BadRow { message: "the direction \"{direction_text}\" isn't in, out, both or ground" }

  zero = Range { low: 0, high: 0 }
  if words.is_one_of(volts_text, unknown_spellings) {
    return Signal { direction, volts: if direction == :ground { zero } else { none } }
  }

  volts = parse_range(volts_text) else fail BadRow { message: bad_voltage(volts_text) }
  if direction == :ground and volts != zero {
    fail BadRow { message: "a ground is at 0 V, not {volts.text()}" }
  }

  Signal { direction, volts }
}

pub fn bad_voltage(text: Str) -> Text {
  "the voltage \"{text}\" isn't a number, or a range from low to high as in 0.8-4.2"
}

// Reads "5", "5V", "0.8-4.2", "0.8V~4.2V" or "-5..5".
pub fn parse_range(text: Str) -> Range? {
  plain = unicode.nfkc(text)
  (low_text, high_text) = cut_range(plain)
  (low, high) = (try parse_volts(low_text), try parse_volts(high_text))
  if low <= high { Range { low, high } } else { none }
}

// A single voltage is both ends of its range.
fn cut_range(text: Str) -> (Str, Str) {
  for separator in "~ .. – 至 to".words() {
    if text.cut_text(separator) is (low, some(high)) { return (low, high) }
  }

  // A hyphen at the start is a minus sign.
  sign_size = if text.starts_with("-") { 1 } else { 0 }
  hyphen = text[sign_size..].find('-') else return (text, text)
  (text[..sign_size + hyphen], text[sign_size + hyphen + 1..])
}

fn parse_volts(text: Str) -> Volts? {
  number = text.trim().trim_suffix("V").trim_suffix("v").trim_suffix("伏").trim()

  // Volts.read would take "1e2" for 100, and the end of "0...5" for a half.
  if number.starts_with(".") or number.bytes.any(byte => byte.is_letter()) { return none }
  Volts.read(number)
}
