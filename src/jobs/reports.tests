// Writes a drawn job's report, and reads it as a mechanic would. The tests in the _drawn files use
// only what they drew and the report's text, so they cover the printing, which no proof does.
import ../assessment
import ../report
import ../samples { converters, example_glossary, headings }
import ../sheet

pub data Report { text: Text }

// The texts are the rows of both sheets and of the drawer. This skips main and its files, so that a
// test has time for thousands of jobs.
pub fn Report.of(wires: Str, terminals: Str, drawer: Str = "", without: [Text] = []) -> Report {
  (bike, controller) = (sheet.parse(headings + wires), sheet.parse(headings + terminals))
  job = assessment.assess(bike, controller, example_glossary, converters(drawer), without)
  Report { text: report.write(job.wiring, job.verdict) }
}

pub fn Report.is_complete(self) -> Bool { @text.starts_with("Result: complete") }

// The words of each line under the heading.
pub fn Report.section(self, heading: Str) -> List<List<Text>> {
  block = @text.split_text("\n\n").first_where(each => each.starts_with(heading)) else return []
  block.lines()[1..].map(line => line.words().map(word => copy word))
}

// The places of each listed wire and its terminal.
pub fn Report.connections(self) -> Set<(Text, Text)> {
  Set.of(@section("Connections").map(line => {
    places = line.filter(word => word.contains(":"))
    (copy places[0], copy places[1])
  }))
}
