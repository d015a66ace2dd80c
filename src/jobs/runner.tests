// Runs a job through the real main. The tests in this folder are of whole jobs, by subject. A
// subject's written cases use this, and its generated ones are in a file that ends with _drawn.
import server/scenarios { CommandResult, run_command, write_file }
import ../main { with_files }
import ../samples { glossary_text, headings }

// `wires` and `terminals` are the sheets' rows, under the samples' headings. `terms` is the
// glossary's file, and `drawer` the one for --converters.
pub fn run_job(
  wires: Str,
  terminals: Str,
  terms: Str = glossary_text,
  drawer: Str? = none,
  options: Str = "",
) -> CommandResult {
  var result: CommandResult? = none
  with_files([], () => {
    write_file("b", headings + wires)
    write_file("c", headings + terminals)
    write_file("g", terms)
    var arguments = "b c g"
    if drawer is some(text) {
      write_file("drawer.csv", text)
      arguments += " --converters drawer.csv"
    }

    result = run_command("{arguments} {options}")
  })

  result else panic("the command ran")
}

// A lever and an input that fit each other, since no job is complete without them.
pub const left_lever = "left brake,1,signal,out,0,,SM-2,male\nleft brake,2,GND,ground\n"
pub const brake_input = "刹车,1,信号,in,0-5,,SM-2,female\n刹车,2,地线,ground\n"
