// Builds harnesses for tests from the example glossary.
import ./glossary
import ./harness { Harness }
import ./sheet

pub const glossary_text: Str = embed "../examples/glossary.csv"
pub const headings = "connector,pin,label,direction,volts,use,plug,gender,color\n"

const example_glossary = glossary.parse(glossary_text) catch e { panic("{e.message}") }

// `rows` are a sheet's, under the headings above.
pub fn side(rows: Str) -> Harness { Harness(sheet.parse(headings + rows), example_glossary) }
