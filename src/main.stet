// harness BICYCLE CONTROLLER GLOSSARY [--converters FILE] [--without NAME]...
//
// Reads the files and prints the report. Only this module uses files or the terminal.
import cli
import io
import system
import ./assessment { Assessment }
import ./drawer { Converter }
import ./glossary
import ./grid { Mistake }
import ./report
import ./sheet

// Pairs a bicycle's wires with a replacement controller's terminals, and explains what's left over.
// Exits with 0 if the result is complete, 1 if it isn't, and 2 if a file or a name can't be used.
data Options {
  bicycle: cli.File,      // CSV sheet of the bicycle's wires
  controller: cli.File,   // CSV sheet of the controller's terminals
  glossary: cli.File,     // CSV glossary of functions and labels
  converters: cli.File?,  // CSV list of the voltage converters that may be fitted
  without: List<Text>,    // a function to leave unwired, by any of its names in the glossary
}

Options is cli.Cli {
  bicycle as "BICYCLE",
  controller as "CONTROLLER",
  glossary as "GLOSSARY",
  converters as "--converters FILE",
  without as "--without NAME"
}

data BadInput { message: Text }

fn load<T: Owned>(file: cli.File, parse: fn(Str) -> T fails Mistake) -> T {
  text = io.read_text(file.path()) catch e {
    // Excel in Chinese saves a plain "CSV" as GBK.
    advice = if e.reason is :not_utf8 { ` (save it as "CSV UTF-8")` } else { "" }
    fail BadInput { message: "{e.unquoted()}{advice}" }
  }

  parse(text) catch e {
    fail BadInput { message: "{file.text()}:{e.line}: {e.message}" }
  }
}

fn assess_files(options: Options) -> Assessment {
  bike = load(options.bicycle, sheet.parse)
  controller = load(options.controller, sheet.parse)
  terms = load(options.glossary, glossary.parse)
  converters: List<Converter> = match options.converters {
    some(file) => load(file, text => drawer.parse(text, terms))
    none => []
  }

  left_out = options.without.map(name => {
    terms.function_named(name) else fail BadInput {
      message: "--without: \"{name}\" isn't a function's name in the glossary",
    }
  })

  assessment.assess(bike, controller, terms, converters, left_out)
}

fn main() -> u8 {
  // A job exits with 0 only if it's complete, and its report is of that same wiring and verdict.
  claim every assessment.assess(_, _, _, _, _) returned job {
    if result == 0 { job.verdict.is_complete() }
  }

  claim before report.write(shown, judged) {
    last assessment.assess returned job and identical(job.wiring, shown) and job.verdict == judged
  }

  options = cli.read<Options>("harness") catch e { return cli.report(e) }
  Assessment { wiring, verdict } = assess_files(options) catch e {
    return io.report(2, "harness: {system.unquoted_line(e.message)}")
  }

  io.with_stdout(add => add(report.write(wiring, verdict))) catch e {
    return io.report(3, "harness: the report was cut short: {e}")
  }

  if verdict.is_complete() { 0 } else { 1 }
}
