// These tests run the real main on a simulated machine.
import server/scenarios { CommandResult, run_command, write_file }
import ./samples { glossary_text }

const bicycle: Str = embed "../examples/bicycle.csv"
const controller: Str = embed "../examples/controller.csv"
const example_drawer: Str = embed "../examples/drawer.csv"
const example_report: Str = embed "../examples/report.txt"

pub fn with_examples(scene: fn()) {
  files = [("b", bicycle.bytes), ("c", controller.bytes), ("g", glossary_text.bytes)]
  scenarios.run(main, autostart: false, files: files, scene)
}

pub fn refusal(message: Str) -> CommandResult {
  CommandResult { exit_code: 2, stderr: "harness: {message}\n" }
}

test "the example is incomplete, and exits with 1" with scenarios {
  with_examples(() => {
    expect run_command("b c g") == CommandResult { exit_code: 1, stdout: example_report }
  })
}

test "once the example's questions are settled, it's complete, and exits with 0" with scenarios {
  with_examples(() => {
    write_file(
      "b",
      bicycle
        .replace("blue,out,?,", "blue,out,0-5,")
        .replace("white,?,?,", "white,?,?,spare")
        .replace("5.5-7,", "5.5-7,spare")
        .replace("headlight,,,2,-,black,ground,,", "headlight,,,2,-,black,ground,,spare"),
    )
    result = run_command("b c g")
    expect result.exit_code == 0 and result.stdout.starts_with("Result: complete\n")
    expect result.stdout.contains("Features that will be lost\n  headlight\n")
  })
}

test "the example's drawer saves its headlight, and an empty one changes nothing" with scenarios {
  with_examples(() => {
    write_file("d", example_drawer)
    report = run_command("b c g --converters d").stdout
    expect report.contains(
      "\n  6 V step-down: input from controller 大灯:1, output to bicycle headlight:1\n"
    )
    expect not report.contains("Features that will be lost")

    write_file("d", samples.drawer_headings)
    expect run_command("b c g --converters d") == run_command("b c g")
  })
}

test "the example may go without its headlight and its pedal assist" with scenarios {
  with_examples(() => {
    expect run_command("b c g --without headlight --without 助力").stdout.contains("""

      Features that will be lost
        pedal assist (PAS)
          it's left out by --without
        headlight
          it's left out by --without

      """)
  })
}

test "a file that can't be used is named, and exits with 2" with scenarios {
  with_examples(() => {
    expect run_command("b x g") == refusal("x: no such file or folder")
    expect run_command("b c g --converters x") == refusal("x: no such file or folder")

    write_file("c", controller.replace("4.3", "4..3"))
    expect run_command("b c g") == refusal(
      `c:14: the voltage "4..3" isn't a number, or a range from low to high as in 0.8-4.2`
    )

    write_file("b", [0xbd, 0xd3, 0xcd, 0xb7])
    expect run_command("b c g") == refusal(`b: it isn't UTF-8 text (save it as "CSV UTF-8")`)
  })
}

test "all three files are needed" with scenarios {
  with_examples(() => {
    expect run_command("b c").exit_code == 2
    expect run_command("--help").stdout.contains("BICYCLE CONTROLLER GLOSSARY")
  })
}

// Changes one cell of one of the example's files to a cell from elsewhere in it, or to any text.
test "a damaged file is refused or reported on, and never panics" (
  file: u8,
  line: u8,
  column: u8,
  source: u16,
  noise: Text?,
) {
  var texts = [bicycle, controller, glossary_text, example_drawer].map(text => copy text)
  edit text = texts[Int(file) % texts.size]
  var rows = text.lines().map(row => row.split(',').map(cell => copy cell))
  cells = rows.flat_map(row => row)
  edit row = rows[Int(line) % rows.size]
  row[Int(column) % row.size] = noise else cells[Int(source) % cells.size]
  text = rows.map(each => each.join(",")).join("\n")

  terms = glossary.parse(texts[2]) catch _ { return }
  (bike, other) = (sheet.parse(texts[0]), sheet.parse(texts[1])) catch _ { return }

  // The sheets are still reported on if the drawer is refused.
  converters = drawer.parse(texts[3], terms) catch _ { [] }
  Assessment { wiring, verdict } = assessment.assess(bike, other, terms, converters)
  expect report.write(wiring, verdict).starts_with("Result: ")
}

const lever_glossary = """
  function,wire,labels,kind
  ,ground,GND|地线,common
  ,+5V,5V,common
  ,signal,信号,
  brake,,left brake|right brake|刹车|右刹车,brake cutoff
  brake,signal,,
  brake,ground,,
  brake,+5V,,optional

  """

const bicycle_glossary = """
  function,wire,labels,kind
  ,ground,GND|地线,common
  ,+5V,5V,common
  ,signal,信号,
  ,positive,+|正极,
  ,negative,-|负极,
  brake,,left brake|right brake|刹车,brake cutoff
  brake,signal,,
  brake,ground,,
  brake,+5V,,optional
  battery,,电源,required
  battery,positive,,
  battery,negative,,
  throttle,,转把,
  throttle,+5V,,
  throttle,signal,,
  throttle,ground,,
  headlight,,大灯,
  headlight,positive,,
  headlight,negative,,
  speedometer,,,
  speedometer,signal,速度信号,

  """

const left_lever = "left brake,SM-2,male,1,signal,,out,0,\nleft brake,,,2,GND,,ground,,\n"
const brake_input = "刹车,SM-2,female,1,信号,,in,0-5,\n刹车,,,2,地线,,ground,,\n"

const left_lever_wired = """
  Connections (bicycle -> controller)
    brake  left brake:1 signal  0 V out  ->  刹车:1 信号  0-5 V in
           left brake:2 GND     ground   ->  刹车:2 地线  ground

  Plugs that fit directly
    left brake -> 刹车
  """

fn run_job(wires: Str, terminals: Str, terms: Str = lever_glossary) -> CommandResult {
  headings = "connector,plug,gender,pin,label,color,direction,volts,use\n"
  write_file("b", headings + wires)
  write_file("c", headings + terminals)
  write_file("g", terms)
  run_command("b c g")
}

fn expect_report(
  wires: Str,
  terminals: Str,
  exit_code: u8,
  stdout: Str,
  terms: Str = lever_glossary,
) {
  scenarios.run(main, autostart: false, () => {
    expect run_job(wires, terminals, terms) == CommandResult { exit_code, stdout }
  })
}

test "a lever with no labels is unmatched, though it's marked spare" with scenarios {
  plug = "right brake,SM-2,male,1,,yellow,?,?,spare\nright brake,,,2,,black,?,?,spare"
  expect_report(left_lever + plug, brake_input, 1, """
    Result: INCOMPLETE
      Unmatched brake cutoff on the bicycle: brake (right brake)

    {left_lever_wired}

    Plugs to leave unconnected
      right brake

    Features that will be lost
      brake (right brake), A BRAKE CUTOFF
        no signal or ground wire was found for this brake

    Bicycle wires left over
      right brake:1 (yellow): it's marked spare
      right brake:2 (black): it's marked spare

    """)
}

test "a lever with unclear labels is unmatched, though it's marked spare" with scenarios {
  plug = "右刹车,SM-2,公,1,信号,,输出,0,不接\n右刹车,,,2,信号,,输出,0,不接"
  expect_report(left_lever + plug, brake_input, 1, """
    Result: INCOMPLETE
      Unmatched brake cutoff on the bicycle: brake (右刹车)

    {left_lever_wired}

    Plugs to leave unconnected
      右刹车

    Features that will be lost
      brake (右刹车), A BRAKE CUTOFF
        no signal or ground wire was found for this brake

    Bicycle wires left over
      右刹车:1 信号: it's marked spare
      右刹车:2 信号: it's marked spare

    """)
}

test "an unidentified lever's supply isn't paired, or taken for another lever's" with scenarios {
  plug = """
    right brake,SM-3,male,1,5V,,in,4-6,
    right brake,,,2,sw1,,out,0-5,spare
    right brake,,,3,sw2,,ground,,spare
    """
  expect_report(left_lever + plug, brake_input + "aux,SM-1,female,1,5V,,out,5,", 1, """
    Result: INCOMPLETE
      Unmatched brake cutoff on the bicycle: brake (right brake)
      Wires left over, and not marked spare: 1

    {left_lever_wired}

    Plugs to leave unconnected
      right brake

    Features that will be lost
      brake (right brake), A BRAKE CUTOFF
        no signal or ground wire was found for this brake

    Bicycle wires left over
      right brake:1 5V: no signal or ground wire was found for this brake
      right brake:2 sw1: it's marked spare
      right brake:3 sw2: it's marked spare

    Controller terminals left over
      aux:1 5V: no wire goes to it

    """)
}

test "a lever with unknown labels is unmatched, and its wires are to be identified" with scenarios {
  plug = "right brake,SM-2,male,1,sw1,,out,0,\nright brake,,,2,sw2,,ground,,"
  expect_report(left_lever + plug, brake_input, 1, """
    Result: INCOMPLETE
      Unmatched brake cutoff on the bicycle: brake (right brake)
      Wires left over, and not marked spare: 2

    {left_lever_wired}

    Plugs to leave unconnected
      right brake

    Features that will be lost
      brake (right brake), A BRAKE CUTOFF
        no signal or ground wire was found for this brake

    Still to measure or identify
      bicycle right brake:1 sw1: function
      bicycle right brake:2 sw2: function

    Bicycle wires left over
      right brake:1 sw1: its label isn't in the glossary
      right brake:2 sw2: its label isn't in the glossary

    """)
}

test "an identified lever may have an extra spare wire" with scenarios {
  lever = left_lever.replace("SM-2", "SM-3") + "left brake,,,3,lamp,,?,?,spare\n"
  expect_report(lever, brake_input.replace("SM-2", "SM-3"), 0, """
    Result: complete

    {left_lever_wired}

    Bicycle wires left over
      left brake:3 lamp: it's marked spare

    """)
}

test "a spare wire that names a second lever is unmatched, on the first one's plug too"
    with scenarios {
  levers = left_lever.replace("SM-2", "SM-3") + "left brake,,,3,right brake,,out,0,spare\n"
  expect_report(levers, brake_input.replace("SM-2", "SM-3"), 1, """
    Result: INCOMPLETE
      Unmatched brake cutoff on the bicycle: brake (left brake)

    {left_lever_wired}

    Features that will be lost
      brake (left brake), A BRAKE CUTOFF
        no signal or ground wire was found for this brake

    Bicycle wires left over
      left brake:3 right brake: it's marked spare

    """)
}

test "a lever is unmatched though its spare wires' labels are another function's" with scenarios {
  plug = "right brake,,,1,B+,,out,0,spare\nright brake,,,2,B-,,ground,,spare"
  scenarios.run(main, autostart: false, () => {
    result = run_job(left_lever + plug, brake_input, glossary_text)
    expect result.exit_code == 1
    expect result.stdout.contains("Unmatched brake cutoff on the bicycle: brake (right brake)\n")
  })
}

test "a lever that only its supply's label shows is unmatched" with scenarios {
  plug = """
    J5,,,1,right brake 5V,,in,4-6,
    J5,,,2,sw1,,out,0-5,spare
    J5,,,3,sw2,,ground,,spare
    """
  scenarios.run(main, autostart: false, () => {
    result = run_job(left_lever + plug, brake_input + "aux,,,1,5V,,out,5,")
    expect result.exit_code == 1
    expect result.stdout.contains("Unmatched brake cutoff on the bicycle: brake (J5)\n")
    expect result.stdout.contains("Plugs to leave unconnected\n  J5\n")
  })
}

test "a brake's plug that lists only a supply is an unmatched lever" with scenarios {
  plug = "right brake,SM-1,male,1,5V,,in,5,"
  expect_report(
    left_lever + plug,
    brake_input + "aux,SM-1,female,1,5V,,out,5,",
    1,
    """
      Result: INCOMPLETE
        Unmatched brake cutoff on the bicycle: brake (right brake)
        Wires left over, and not marked spare: 1

      {left_lever_wired}

      Plugs to leave unconnected
        right brake

      Features that will be lost
        brake (right brake), A BRAKE CUTOFF
          no signal or ground wire was found for this brake

      Bicycle wires left over
        right brake:1 5V: no signal or ground wire was found for this brake

      Controller terminals left over
        aux:1 5V: no wire goes to it

      """,
    bicycle_glossary,
  )
}

test "a brake's plug with only a headlight's wires is an unmatched lever too" with scenarios {
  plug = "right brake,SM-2,male,1,headlight+,,in,48,\nright brake,,,2,headlight-,,ground,,"
  socket = "大灯,SM-2,female,1,正极,,out,48,\n大灯,,,2,负极,,ground,,"
  expect_report(
    left_lever + plug,
    brake_input + socket,
    1,
    """
      Result: INCOMPLETE
        Unmatched brake cutoff on the bicycle: brake (right brake)

      Connections (bicycle -> controller)
        brake      left brake:1 signal       0 V out  ->  刹车:1 信号  0-5 V in
                   left brake:2 GND          ground   ->  刹车:2 地线  ground
        headlight  right brake:1 headlight+  48 V in  ->  大灯:1 正极  48 V out
                   right brake:2 headlight-  ground   ->  大灯:2 负极  ground

      Plugs that fit directly
        left brake -> 刹车
        right brake -> 大灯

      Features that will be lost
        brake (right brake), A BRAKE CUTOFF
          no signal or ground wire was found for this brake

      """,
    bicycle_glossary,
  )
}

test "a ground on one brake's plug doesn't complete another's lever" with scenarios {
  plugs = "left brake,SM-1,male,1,signal,,out,0,\nright brake,SM-1,male,1,GND,,ground,,"
  expect_report(
    plugs,
    brake_input,
    1,
    """
      Result: INCOMPLETE
        Unmatched brake cutoff on the bicycle: brake (left brake); brake (right brake)
        Unmatched brake cutoff on the controller: brake (刹车)
        Wires left over, and not marked spare: 2

      Plugs to leave unconnected
        left brake
        right brake

      Features that will be lost
        brake (left brake), A BRAKE CUTOFF
          no ground wire was found for this brake
        brake (right brake), A BRAKE CUTOFF
          no signal wire was found for this brake

      Bicycle wires left over
        left brake:1 signal: no ground wire was found for this brake
        right brake:1 GND: no signal wire was found for this brake

      Controller terminals left over
        刹车:1 信号: the bicycle's brake (left brake) can't be wired
        刹车:2 地线: the bicycle's brake (left brake) can't be wired

      """,
    bicycle_glossary,
  )
}

test "two brakes' plugs that each have half a lever stay apart" with scenarios {
  expect_report(
    "left brake,SM-2,male,1,brake feed,,in,0-12,\nright brake,SM-2,male,2,brake return,,out,0-12,",
    "cutoff,SM-2,female,1,brake feed,,out,12,\ncutoff,,,2,brake return,,in,0-12,",
    1,
    """
      Result: INCOMPLETE
        Unmatched brake cutoff on the bicycle: brake (left brake); brake (right brake)
        Unmatched brake cutoff on the controller: brake (cutoff)
        Wires left over, and not marked spare: 2

      Plugs to leave unconnected
        left brake
        right brake

      Features that will be lost
        brake (left brake), A BRAKE CUTOFF
          no return wire was found for this brake
        brake (right brake), A BRAKE CUTOFF
          no feed wire was found for this brake

      Bicycle wires left over
        left brake:1 brake feed: no return wire was found for this brake
        right brake:2 brake return: no feed wire was found for this brake

      Controller terminals left over
        cutoff:1 brake feed: the bicycle's brake (left brake) can't be wired
        cutoff:2 brake return: the bicycle's brake (left brake) can't be wired

      """,
    """
      function,wire,labels,kind
      brake,,left brake|right brake,brake cutoff
      brake,feed,,
      brake,return,,
      """,
  )
}

test "a lever's ground may be on a plug that isn't named for a brake" with scenarios {
  plugs = "left brake,SM-1,male,1,signal,,out,0,\nbullet,SM-1,male,1,brake GND,,ground,,"
  expect_report(
    plugs,
    brake_input,
    0,
    """
      Result: complete

      Connections (bicycle -> controller)
        brake  left brake:1 signal  0 V out  ->  刹车:1 信号  0-5 V in
               bullet:1 brake GND   ground   ->  刹车:2 地线  ground

      Plugs that need an adapter or a splice
        left brake -> 刹车: wire it pin by pin, along with bullet
        bullet -> 刹车: wire it pin by pin, along with left brake

      """,
    bicycle_glossary,
  )
}

test "any other unknown plug may be marked spare" with scenarios {
  plug = "horn,SM-2,male,1,,yellow,?,?,spare\nhorn,,,2,,black,?,?,spare"
  expect_report(left_lever + plug, brake_input, 0, """
    Result: complete

    {left_lever_wired}

    Plugs to leave unconnected
      horn

    Bicycle wires left over
      horn:1 (yellow): it's marked spare
      horn:2 (black): it's marked spare

    """)
}

test "an unidentified lever isn't wired even if it has every wire that it needs" with scenarios {
  terms = lever_glossary.replace("brake,signal,,", "brake,signal,,optional")
  plug = "right brake,,,1,GND,,ground,,\nright brake,,,2,,,?,?,{each("", "spare")}"
  scenarios.run(main, autostart: false, () => {
    result = run_job(left_lever + plug, brake_input + "aux,,,1,GND,,ground,,", terms)
    expect result.exit_code == 1
    expect result.stdout.contains("Unmatched brake cutoff on the bicycle: brake (right brake)\n")
    expect result.stdout.contains("Plugs to leave unconnected\n  right brake\n")
  })
}

test "a lever isn't matched by its ground alone" with scenarios {
  terms = lever_glossary.replace("brake,signal,,", "brake,signal,,optional")
  scenarios.run(main, autostart: false, () => {
    result =
      run_job("left brake,,,2,GND,,ground,,", brake_input.replace("0-5,", "0-5,spare"), terms)
    expect result.exit_code == 1
    expect result.stdout.contains("Unmatched brake cutoff on the bicycle: brake (left brake)\n")
  })
}

test "a lever isn't matched with another function's input, even if signals are common"
    with scenarios {
  terms = glossary_text.replace("信号线,,", "信号线,common,")
  terminals = brake_input.replace("0-5,", "0-5,spare") + "倒车,,,1,信号,,in,0-5,"
  scenarios.run(main, autostart: false, () => {
    result = run_job(left_lever, terminals, terms)
    expect result.exit_code == 1
    expect result.stdout.contains(
      "left brake:1 signal: only common wires were found for this brake\n"
    )
  })
}

// What a wire's label says to someone who reads the sheet.
type Hint = nothing | some_signal | cutoff | lever_name | lever_supply | common | other_function

table Label    | cell: Str      | signal: Str | hint: Hint {
  blank        | ""             | "?,?"       | :nothing
  mystery      | "sw"           | "out,0"     | :nothing
  general      | "信号"         | "out,0"     | :some_signal
  brake_signal | "brake signal" | "out,0"     | :cutoff
  high_signal  | "高刹"         | "out,12"    | :cutoff
  lever_name   | "右刹车"       | "out,0"     | :lever_name
  ground       | "GND"          | "ground,"   | :common
  supply       | "5V"           | "in,5"      | :common
  brake_supply | "brake 5V"     | "in,5"      | :lever_supply
  speed        | "speed"        | "in,5"      | :other_function
}

table PlugName | cell: Str {
  right_brake  | "Right Brake"
  high_brake   | "high brake"
  other        | "J5"
}

data Wire { label: Label, is_spare: Bool }
type Wires = List<Wire> where 1 <= it.size <= 4

const wider_glossary = lever_glossary + """
  high brake,,,brake cutoff
  high brake,signal,高刹,
  speedometer,,,
  speedometer,signal,speed,
  """

fn shows_lever(name: PlugName, wires: [Wire]) -> Bool {
  mentions_brake = wires.any(wire => wire.label.hint == :lever_supply)
  name != :other or wires.any(wire => match wire.label.hint {
    :cutoff => true
    :lever_name => mentions_brake or wire.is_spare
    :nothing | :some_signal => mentions_brake
    :lever_supply | :common | :other_function => mentions_brake and wire.is_spare
  })
}

// This reads only the sheet and the report, so it doesn't rely on which levers the program found.
test "a lever that the sheet shows is wired or called unmatched, whatever is marked spare" (
  name: PlugName,
  wires: Wires,
  is_input_shared: Bool,
) with scenarios {
  var plug = ""
  for at, wire in wires {
    usage = if wire.is_spare { "spare" } else { "" }
    plug += "{name.cell},,,{at},{wire.label.cell},,{wire.label.signal},{usage}\n"
  }

  terminals = brake_input.replace(",\n", if is_input_shared { ",shareable\n" } else { ",\n" })
    + "aux,,,1,5V,,out,5,shareable\naux,,,2,GND,,ground,,shareable\nS,,,1,speed,,out,5,shareable"
  scenarios.run(main, autostart: false, () => {
    result = run_job(left_lever + plug, terminals, wider_glossary)
    lines = result.stdout.lines()
    var paired = List<Hint>()
    for at, wire in wires {
      place = "{name.cell}:{at}"
      is_paired = lines.any(line => line.contains(place) and line.contains("  ->  "))
      leftovers = result.stdout.cut_text("Bicycle wires left over").1 else ""
      expect is_paired != leftovers.contains("\n  {place}")
      if is_paired { paired.push(wire.label.hint) }
    }

    is_wired = paired.any(hint => hint is :cutoff | :some_signal)
    if not shows_lever(name, wires) {
      is_settled = paired.size == wires.count(wire => not wire.is_spare)
      expect (result.exit_code == 0) == is_settled
    } else if not is_wired or wires.has(Wire { label: :lever_name, is_spare: true }) {
      expect result.exit_code == 1
      expect lines[1].starts_with("  Unmatched brake cutoff on the bicycle: ")
        and lines[1].contains(name.cell)
    }

    // With no signal, a brake's plug lends nothing to the left lever, but its speedometer is wired.
    if name != :other and not wires.any(wire => wire.label.hint is :cutoff | :some_signal) {
      in_use = wires.filter(wire => not wire.is_spare).map(wire => wire.label.hint)
      expect paired == in_use.filter(hint => hint == :other_function)
    }
  })
}

test "ditto marks in two rows' notes are refused, and don't swallow a lever" with scenarios {
  with_examples(() => {
    headings = "connector,pin,label,direction,volts,note\n"
    write_file("b", headings + "left,1,high brake,out,48,\"\nright,1,high brake,out,48,\"\n")
    write_file("c", headings + "K,1,高刹,in,12-60,\n")
    expect run_command("b c g") == refusal("b:2: a quote isn't closed")
  })
}

// Runs a job with the example's glossary.
fn expect_job(wires: Str, terminals: Str, exit_code: u8, stdout: Str) {
  headings = "connector,pin,label,direction,volts,use\n"
  with_examples(() => {
    write_file("b", headings + wires)
    write_file("c", headings + terminals)
    expect run_command("b c g") == CommandResult { exit_code, stdout }
  })
}

test "two labeled levers pass on one plug, beside a spare wire with a quoted label" with scenarios {
  expect_job(
    """
      bar,1,left brake signal,out,0-5,
      bar,2,left brake GND,ground,,
      bar,3,right brake signal,out,0-5,
      bar,4,right brake GND,ground,,
      bar,5,"lamp, 2"" lens",in,6,spare
      """,
    """
      刹车,1,信号,in,0-5,shareable
      刹车,2,地线,ground,,shareable
      """,
    0,
    """
      Result: complete

      Connections (bicycle -> controller)
        brake  bar:1 left brake signal   0-5 V out  ->  刹车:1 信号  0-5 V in
               bar:2 left brake GND      ground     ->  刹车:2 地线  ground
               bar:4 right brake GND     ground     ->  刹车:2 地线  ground
        brake  bar:2 left brake GND      ground     ->  刹车:2 地线  ground
               bar:3 right brake signal  0-5 V out  ->  刹车:1 信号  0-5 V in
               bar:4 right brake GND     ground     ->  刹车:2 地线  ground

      Plugs that need an adapter or a splice
        bar -> 刹车: wire it pin by pin

      Bicycle wires left over
        bar:5 lamp, 2" lens: it's marked spare

      """,
  )
}

test "a second lever's ground shows it on the first one's plug, though its signal is spare"
    with scenarios {
  expect_job(
    """
      bar,1,left brake signal,out,0-5,
      bar,2,left brake GND,ground,,
      bar,3,,out,0-5,spare
      bar,4,right brake GND,ground,,
      """,
    """
      刹车,1,信号,in,0-5,
      刹车,2,地线,ground,,
      aux,1,GND,ground,,
      """,
    1,
    """
      Result: INCOMPLETE
        Unmatched brake cutoff on the bicycle: brake (bar)

      Connections (bicycle -> controller)
        brake  bar:1 left brake signal  0-5 V out  ->  刹车:1 信号  0-5 V in
               bar:2 left brake GND     ground     ->  刹车:2 地线  ground
               bar:4 right brake GND    ground     ->  aux:1 GND    ground

      Plugs that need an adapter or a splice
        bar -> 刹车, aux: wire it pin by pin

      Features that will be lost
        brake (bar), A BRAKE CUTOFF
          no signal wire was found for this brake

      Bicycle wires left over
        bar:3: it's marked spare

      """,
  )
}
