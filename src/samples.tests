// Builds harnesses for tests from the example glossary.
import ./drawer { Converter }
import ./glossary
import ./harness { Harness }
import ./sheet

pub const glossary_text: Str = embed "../examples/glossary.csv"
pub const headings = "connector,pin,label,direction,volts,use,plug,gender,color\n"

pub const example_glossary = glossary.parse(glossary_text) catch e { panic("{e.message}") }

// `rows` are a sheet's, under the headings above.
pub fn bike_side(rows: Str, without: [Text] = []) -> Harness {
  Harness.of_bicycle(sheet.parse(headings + rows), example_glossary, without)
}

pub fn controller_side(rows: Str, without: [Text] = []) -> Harness {
  Harness.of_controller(sheet.parse(headings + rows), example_glossary, without)
}

pub const drawer_headings = "converter,for,accepts,gives,count\n"

pub fn converters(rows: Str) -> List<Converter> {
  drawer.parse(drawer_headings + rows, example_glossary)
}

// The rows of a two-wire brake plug.
pub fn brake(name: Str, direction: Str, volts: Str, more: Str = "") -> Text {
  "{name},1,brake,{direction},{volts},{more}\n{name},2,GND,ground,,{more}\n"
}

pub const bike_throttle = "throttle,1,5V,in,4-6\nthrottle,2,sig,out,1-4\nthrottle,3,GND,ground\n"
pub const controller_throttle = "转把,1,地,ground\n转把,2,信号,in,0-5\n转把,3,5V,out,5\n"

// The example has no horn.
pub const glossary_with_horn = glossary_text + "horn,,喇叭,\nhorn,positive,,\nhorn,negative,,\n"
