// The mechanic's drawer: the voltage converters that he has, and the wires that each may go in.
import unicode
import ./glossary { Glossary, Term, is_cutoff_function, split_labels }
import ./grid { Column, Mistake, Row }
import ./sheet
import ./signal { Range, Signal }
import ./words

// `count` is how many of this kind there are.
pub data Converter { name: Text, wires: List<Term>, accepts: Range, gives: Range, count: u64 }

pub fn Converter.is_for(self, function: Str, role: Str) -> Bool {
  @wires.any(wire => wire.function == function and wire.role == role)
}

// `from` is an output that the converter accepts, and `to` an input that accepts the converter.
pub fn Converter.can_feed(self, from: Signal, to: Signal) -> Bool {
  Signal { direction: :output, volts: some(given) } = from else return false
  Signal { direction: :input, volts: some(accepted) } = to else return false
  given.is_within(@accepts) and @gives.is_within(accepted)
}

pub spec fn spares_brakes(converter: Converter, glossary: Glossary) -> Bool {
  every wire in converter.wires {
    wire.function is some(name) and not is_cutoff_function(name, glossary)
  }
}

// Returns the converters in the file's order, which is the order that they're tried in.
pub fn parse(text: Str, glossary: Glossary) -> List<Converter> {
  claim if succeeds {
    every converter in result { spares_brakes(converter, glossary) }
  }

  rows = grid.read(text, [
    Column { headings: "converter|转换器", is_required: true },
    Column { headings: "for|用于", is_required: true },
    Column { headings: "accepts|输入电压", is_required: true },
    Column { headings: "gives|输出电压", is_required: true },
    Column { headings: "count|数量", is_required: true },
  ])

  var converters = List<Converter>(), names = Set<Text>()
  for row in rows {
    converter = parse_row(row, glossary)
    if not names.add(words.key(converter.name)) {
      fail Mistake { line: row.line, message: "{converter.name} is listed twice" }
    }

    converters.push(converter)
  }

  converters
}

fn parse_row(row: Row, glossary: Glossary) -> Converter {
  claim if succeeds { spares_brakes(result, glossary) }

  line = row.line
  [name, labels, accepts, gives, count] = row.cells else panic("a row has a cell for each column")
  if words.is_one_of(name, "?|") { fail Mistake { line, message: "the converter has no name" } }

  wires = split_labels(labels).map(label => parse_wire(label, line, glossary))
  if wires.is_empty() or words.is_one_of(labels, "?") {
    fail Mistake { line, message: "{name} isn't for any wire" }
  }

  Converter {
    name,
    wires,
    accepts: parse_voltage(accepts, line),
    gives: parse_voltage(gives, line),
    count: unicode.nfkc(count).to_u64()
      else fail Mistake { line, message: "the count \"{count}\" isn't a whole number from 0" },
  }
}

// A converter can fail, so it's kept out of a brake cutoff's wires, and out of the common ones that
// a cutoff may rely on.
fn parse_wire(label: Str, line: Int, glossary: Glossary) -> Term {
  claim if succeeds {
    result.function is some(name) and not is_cutoff_function(name, glossary)
  }

  some(Term { function: some(function), role }) = glossary.term(label)
    else fail Mistake { line, message: "\"{label}\" doesn't name one function's wire" }
  if glossary.is_brake(function) {
    fail Mistake { line, message: "\"{label}\" is a brake cutoff's wire, which takes no converter" }
  }

  if glossary.is_common(role) {
    fail Mistake { line, message: "\"{label}\" is a common wire, which takes no converter" }
  }

  Term { function, role }
}

fn parse_voltage(text: Str, line: Int) -> Range {
  sheet.parse_range(text) else fail Mistake { line, message: sheet.bad_voltage(text) }
}
