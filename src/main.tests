// These tests run the real main on a simulated machine. They cover the example, the command line
// and files that can't be used. Whole jobs are tested by subject in jobs/.
import server/scenarios { CommandResult, run_command, write_file }
import ./samples { glossary_text }

const bicycle: Str = embed "../examples/bicycle.csv"
const settled_bicycle: Str = embed "../examples/bicycle-settled.csv"
const controller: Str = embed "../examples/controller.csv"
const example_drawer: Str = embed "../examples/drawer.csv"
const example_report: Str = embed "../examples/report.txt"

pub fn with_files(files: [(Str, [u8])], scene: fn()) {
  scenarios.run(main, autostart: false, files: files, scene)
}

fn with_examples(scene: fn()) {
  with_files([("b", bicycle.bytes), ("c", controller.bytes), ("g", glossary_text.bytes)], scene)
}

pub fn reported(exit_code: u8, stdout: Str) -> CommandResult { CommandResult { exit_code, stdout } }

pub fn refusal(message: Str) -> CommandResult {
  CommandResult { exit_code: 2, stderr: "harness: {message}\n" }
}

test "the example is incomplete, and exits with 1" with scenarios {
  with_examples(() => {
    expect run_command("b c g") == CommandResult { exit_code: 1, stdout: example_report }
  })
}

test "once the example's questions are settled, it's complete, and exits with 0" with scenarios {
  with_examples(() => {
    write_file(
      "b",
      bicycle
        .replace("blue,out,?,", "blue,out,0-5,")
        .replace("white,?,?,", "white,?,?,spare")
        .replace("5.5-7,", "5.5-7,spare")
        .replace("headlight,,,2,-,black,ground,,", "headlight,,,2,-,black,ground,,spare"),
    )
    result = run_command("b c g")
    expect result.exit_code == 0 and result.stdout.starts_with("Result: complete\n")
    expect result.stdout.contains("Features that will be lost\n  headlight\n")
  })
}

test "the README's steps make the example complete, with or without its headlight" with scenarios {
  expect settled_bicycle
    == bicycle.replace("blue,out,?,", "blue,out,0-5,").replace("white,?,?,", "white,?,?,spare")
  with_examples(() => {
    write_file("b", settled_bicycle)
    write_file("d", example_drawer)
    for option in ["--without headlight", "--converters d"] {
      result = run_command("b c g {option}")
      expect result.exit_code == 0 and result.stdout.starts_with("Result: complete\n")
    }
  })
}

test "the example's drawer saves its headlight, and an empty one changes nothing" with scenarios {
  with_examples(() => {
    write_file("d", example_drawer)
    report = run_command("b c g --converters d").stdout
    expect report.contains(
      "\n  6 V step-down: input from controller 大灯:1, output to bicycle headlight:1\n"
    )
    expect not report.contains("Features that will be lost")

    write_file("d", samples.drawer_headings)
    expect run_command("b c g --converters d") == run_command("b c g")
  })
}

test "the example may go without its headlight and its pedal assist" with scenarios {
  with_examples(() => {
    expect run_command("b c g --without headlight --without 助力").stdout.contains("""

      Features that will be lost
        pedal assist (PAS)
          it's left out by --without
        headlight
          it's left out by --without

      """)
  })
}

test "sheets may be all in Chinese, with full-width numbers" with scenarios {
  wires = """
    接头,插头型号,公母,针脚,标签,颜色,方向,电压,用法
    转把,SM-4,公,1,5V,红,输入,4~5.5,
    转把,,,2,信号,绿,输出,０.８-４.２V,
    转把,,,3,地线,黑,地,,
    转把,,,4,电量,黄,输入,36-60,不接
    """
  terminals = """
    接头,插头型号,公母,针脚,标签,颜色,方向,电压,用法
    转把,sm-4,母,1,5V,红,输出,5,
    转把,,,2,地线,绿,地,,
    转把,,,3,信号,黑,输入,0-5,
    转把,,,4,巡航,黄,?,?,
    电源,XT60,公,1,正极,红,输入,36-60,
    电源,,,2,负极,黑,地,,
    """
  with_files([("b", wires.bytes), ("c", terminals.bytes), ("g", glossary_text.bytes)], () => {
    expect run_command("b c g") == reported(1, """
      Result: INCOMPLETE
        No brake cutoff was found on the bicycle's sheet.
        Required by the controller, but not wired: battery (电源)
        Terminals to identify: 1

      Connections (bicycle -> controller)
        throttle  转把:1 5V (红)    4-5.5 V in     ->  转把:1 5V (红)    5 V out
                  转把:2 信号 (绿)  0.8-4.2 V out  ->  转把:3 信号 (黑)  0-5 V in
                  转把:3 地线 (黑)  ground         ->  转把:2 地线 (绿)  ground

      Plugs that need repinning
        转把 -> 转把
          take out 转把:4 电量 (黄) and insulate it
          move 转把:2 信号 (绿) to position 3
          move 转把:3 地线 (黑) to position 2

      Still to measure or identify
        controller 转把:4 巡航 (黄): function, direction, voltage

      Bicycle wires left over
        转把:4 电量 (黄): it's marked spare

      Controller terminals left over
        转把:4 巡航 (黄): its label isn't in the glossary
        电源:1 正极 (红): the bicycle's sheet shows no battery
        电源:2 负极 (黑): the bicycle's sheet shows no battery

      """)
  })
}

test "a file that can't be used is named, and exits with 2" with scenarios {
  with_examples(() => {
    expect run_command("b x g") == refusal("x: no such file or folder")
    expect run_command("b c g --converters x") == refusal("x: no such file or folder")

    write_file("c", controller.replace("4.3", "4..3"))
    expect run_command("b c g") == refusal(
      `c:14: the voltage "4..3" isn't a number, or a range from low to high as in 0.8-4.2`
    )

    write_file("b", [0xbd, 0xd3, 0xcd, 0xb7])
    expect run_command("b c g") == refusal(`b: it isn't UTF-8 text (save it as "CSV UTF-8")`)
  })
}

test "ditto marks in two rows' notes are refused, and don't swallow a lever" with scenarios {
  with_examples(() => {
    headings = "connector,pin,label,direction,volts,note\n"
    write_file("b", headings + "left,1,high brake,out,48,\"\nright,1,high brake,out,48,\"\n")
    write_file("c", headings + "K,1,高刹,in,12-60,\n")
    expect run_command("b c g") == refusal("b:2: a quote isn't closed")
  })
}

test "a glossary with a color for a label is refused" with scenarios {
  with_examples(() => {
    write_file("g", glossary_text.replace("throttle,signal,,", "throttle,signal,绿色线,"))
    expect run_command("b c g")
      == refusal(`g:33: "绿色线" is only a color, and a color never establishes a match`)
  })
}

test "all three files are needed" with scenarios {
  with_examples(() => {
    expect run_command("b c").exit_code == 2
    expect run_command("--help").stdout.contains("BICYCLE CONTROLLER GLOSSARY")
  })
}

// Changes one cell of one of the example's files to a cell from elsewhere in it, or to any text.
test "a damaged file is refused or reported on, and never panics" (
  file: u8,
  line: u8,
  column: u8,
  source: u16,
  noise: Text?,
) {
  var texts = [bicycle, controller, glossary_text, example_drawer].map(text => copy text)
  edit text = texts[Int(file) % texts.size]
  var rows = text.lines().map(row => row.split(',').map(cell => copy cell))
  cells = rows.flat_map(row => row)
  edit row = rows[Int(line) % rows.size]
  row[Int(column) % row.size] = noise else cells[Int(source) % cells.size]
  text = rows.map(each => each.join(",")).join("\n")

  terms = glossary.parse(texts[2]) catch _ { return }
  (bike, other) = (sheet.parse(texts[0]), sheet.parse(texts[1])) catch _ { return }

  // The sheets are still reported on if the drawer is refused.
  converters = drawer.parse(texts[3], terms) catch _ { [] }
  Assessment { wiring, verdict } = assessment.assess(bike, other, terms, converters)
  expect report.write(wiring, verdict).starts_with("Result: ")
}
