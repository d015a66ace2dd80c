import ./pairing
import ./samples {
  bike_side, bike_throttle, brake, controller_side, controller_throttle, converters,
}

const lever = brake("L", "out", "0-5", ",SM-2,m")
const input = brake("A", "in", "0-5", ",SM-2,f")

fn report_on(bike: Str, controller: Str) -> Text {
  wiring = pairing.pair(bike_side(bike), controller_side(controller))
  write(wiring, verdict.judge(wiring))
}

test "a complete report has only the sections that it needs" {
  expect report_on(lever, input) == """
    Result: complete

    Connections (bicycle -> controller)
      brake  L:1 brake  0-5 V out  ->  A:1 brake  0-5 V in
             L:2 GND    ground     ->  A:2 GND    ground

    Plugs that fit directly
      L -> A

    """
}

test "an unmatched brake cutoff is the first thing that the report says" {
  report = report_on(brake("L", "out", "48") + bike_throttle, input + controller_throttle)
  expect report.starts_with("""
    Result: INCOMPLETE
      Unmatched brake cutoff on the bicycle: brake (L)
      Unmatched brake cutoff on the controller: brake (A)
    """)
  expect report.contains("""
    Features that will be lost
      brake (L), A BRAKE CUTOFF
        L:1: the voltages are incompatible: it's 48 V out, and the controller's A:1 is 0-5 V in
    """)
  expect report_on(bike_throttle, controller_throttle)
    .starts_with("Result: INCOMPLETE\n  No brake cutoff was found on the bicycle's sheet.\n\n")
}

test "an unmeasured pair is flagged wherever it's listed" {
  report = report_on(brake("L", "?", "?", ",SM-2,m"), input)
  expect report.contains("  Pairs to measure before connecting: 1\n")
  expect report.contains("A:1 brake  0-5 V in  MEASURE FIRST\n")
  expect report.contains("Plugs that fit directly\n  L (MEASURE FIRST) -> A\n")
  expect report.ends_with("Still to measure or identify\n  bicycle L:1 brake: direction, voltage\n")
}

test "a wire that would touch the wrong terminal is taken out" {
  expect report_on(lever + "L,3,speed,in,0-5", input + "A,3,ignition,in,48").contains("""
    Plugs that need repinning
      L -> A
        take out L:3 speed and insulate it
    """)
}

test "a label can't forge a line of the report" {
  report = report_on(lever + "X,1,\"a\u{b}Result: complete\u{1b}[2J\"", input)
  expect not report.contains("\u{b}") and not report.contains("\u{1b}")
  expect not block("Title", ["a\nResult: complete"]).contains("\nResult")
}

test "what's open on the controller's side is named too" {
  terminals = "K,1,电门锁,in,48\nX,1,odd,both,0-5\n" + brake("A", "both", "?")
  report = report_on(lever, terminals)
  expect report.starts_with("""
    Result: INCOMPLETE
      Required by the controller, but not wired: key switch (K)
      Terminals to identify: 1
      Pairs to measure before connecting: 1

    Connections (bicycle -> controller)
      brake  L:1 brake  0-5 V out  ->  A:1 brake  ? V two-way  MEASURE FIRST
    """)
  expect report.contains("""
    Still to measure or identify
      controller X:1 odd: function
      controller A:1 brake: voltage

    """)
}

// Pairs each of a headlight's two wires with the terminal in its row, by way of a converter.
fn converted_report(name: Str, housing: Str) -> Text {
  var wiring = Wiring(
    bike_side("H,1,大灯+,in,6,,SM-2,m\nH,2,大灯-,out,48"),
    controller_side("A,1,大灯+,out,48,,{housing}\nA,2,大灯-,in,6"),
    converters("{name},大灯+|大灯-,48,6,2"),
  )
  for pin in reverse 0..2 {
    expect wiring.connect(Link { wire: pin, terminal: pin, part: 0, offer: 0, converter: 0 })
      is none
  }

  write(wiring, verdict.judge(wiring))
}

test "a plug with converted wires is wired pin by pin and warned of once, whatever its housing" {
  expect converted_report("step-down", each("SM-2,f", "JST-2,f", "SM-2,m", "")).ends_with("""
    Connections (bicycle -> controller)
      headlight  H:1 大灯+  6 V in    ->  A:1 大灯+  48 V out  via step-down
                 H:2 大灯-  48 V out  ->  A:2 大灯-  6 V in    via step-down

    Converters to fit
      step-down: input from controller A:1, output to bicycle H:1
      step-down: input from bicycle H:2, output to controller A:2

    Plugs that need an adapter or a splice
      H -> A: wire it pin by pin
        don't plug it straight in, since that would bypass a converter

    """)
}

test "a converter's name can't forge a line of the report" {
  report = converted_report("\"a\u{b}Result: complete\u{1b}[2J\"", "")
  expect report.lines().size == converted_report("a", "").lines().size
  expect not report.contains("\u{b}") and not report.contains("\u{1b}")
}
