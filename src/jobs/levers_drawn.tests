// Draws a plug that may show a lever, and levers that share a plug but aren't all labeled.
import server/scenarios
import ../samples { brake }
import ./reports { Report }
import ./runner { left_lever, run_job }

// What a wire's label says to someone who reads the sheet.
type Hint = nothing | some_signal | cutoff | lever_name | lever_supply | common | other_function

table Label    | cell: Str      | signal: Str | hint: Hint {
  blank        | ""             | "?,?"       | :nothing
  mystery      | "sw"           | "out,0"     | :nothing
  general      | "信号"         | "out,0"     | :some_signal
  brake_signal | "brake signal" | "out,0"     | :cutoff
  high_signal  | "高刹"         | "out,12"    | :cutoff
  lever_name   | "右刹车"       | "out,0"     | :lever_name
  ground       | "GND"          | "ground,"   | :common
  supply       | "5V"           | "in,5"      | :common
  brake_supply | "brake 5V"     | "in,5"      | :lever_supply
  speed        | "speed"        | "in,5"      | :other_function
}

table PlugName | cell: Str {
  right_brake  | "Right Brake"
  high_brake   | "high brake"
  other        | "J5"
}

data Wire { label: Label, is_spare: Bool }
type Wires = List<Wire> where 1 <= it.size <= 4

// Each run parses this, so the example's longer glossary would halve how many plugs are tried.
const short_glossary = """
  function,wire,labels,kind
  ,ground,GND|地线,common
  ,+5V,5V,common
  ,signal,信号,
  brake,,left brake|right brake|刹车|右刹车,brake cutoff
  brake,signal,,
  brake,ground,,
  brake,+5V,,optional
  high brake,,,brake cutoff
  high brake,signal,高刹,
  speedometer,,,
  speedometer,signal,speed,
  """

fn shows_lever(name: PlugName, wires: [Wire]) -> Bool {
  mentions_brake = wires.any(wire => wire.label.hint == :lever_supply)
  name != :other or wires.any(wire => match wire.label.hint {
    :cutoff => true
    :lever_name => mentions_brake or wire.is_spare
    :nothing | :some_signal => mentions_brake
    :lever_supply | :common | :other_function => mentions_brake and wire.is_spare
  })
}

// This reads only the sheet and the report, so it doesn't rely on which levers the program found.
test "a lever that the sheet shows is wired or called unmatched, whatever is marked spare" (
  name: PlugName,
  wires: Wires,
  is_input_shared: Bool,
) with scenarios {
  var plug = ""
  for at, wire in wires {
    usage = if wire.is_spare { "spare" } else { "" }
    plug += "{name.cell},{at},{wire.label.cell},{wire.label.signal},{usage}\n"
  }

  sharing = if is_input_shared { "shareable" } else { "" }
  terminals = """
    刹车,1,信号,in,0-5,{sharing},SM-2,female
    刹车,2,地线,ground,,{sharing}
    aux,1,5V,out,5,shareable
    aux,2,GND,ground,,shareable
    S,1,speed,out,5,shareable
    """
  result = run_job(left_lever + plug, terminals, short_glossary)
  lines = result.stdout.lines()
  var paired = List<Hint>()
  for at, wire in wires {
    place = "{name.cell}:{at}"
    is_paired = lines.any(line => line.contains(place) and line.contains("  ->  "))
    leftovers = result.stdout.cut_text("Bicycle wires left over").1 else ""
    expect is_paired != leftovers.contains("\n  {place}")
    if is_paired { paired.push(wire.label.hint) }
  }

  is_wired = paired.any(hint => hint is :cutoff | :some_signal)
  if not shows_lever(name, wires) {
    is_settled = paired.size == wires.count(wire => not wire.is_spare)
    expect (result.exit_code == 0) == is_settled
  } else if not is_wired or wires.has(Wire { label: :lever_name, is_spare: true }) {
    expect result.exit_code == 1
    expect lines[1].starts_with("  Unmatched brake cutoff on the bicycle: ")
      and lines[1].contains(name.cell)
  }

  // With no signal, a brake's plug lends nothing to the left lever, but its speedometer is wired.
  if name != :other and not wires.any(wire => wire.label.hint is :cutoff | :some_signal) {
    in_use = wires.filter(wire => not wire.is_spare).map(wire => wire.label.hint)
    expect paired == in_use.filter(hint => hint == :other_function)
  }
}

// How a lever's signal is on the sheet. The job leaves the speedometer out.
table Marking  | cells: Str {
  labeled      | "brake signal,out,0-5"
  unknown      | "sw,out,0-5"
  spare        | ",out,0-5,spare"
  other_spare  | "ignition,out,0-5,spare"
  other_unused | "speed,out,0-5"
}

data Lever { signal: Marking, has_own_ground: Bool, has_own_supply: Bool }
type Levers = List<Lever> where 1 <= it.size <= 3

// The levers share the plug "bar", beside a whole one on a plug of its own.
fn report_on_levers(levers: [Lever], others: Str) -> Report {
  var wires = brake("L", "out", "0-5") + others
  for at, lever in levers {
    wires += "bar,{at}s,{lever.signal.cells}\n"
    if lever.has_own_ground { wires += "bar,{at}g,right brake GND,ground\n" }
    if lever.has_own_supply { wires += "bar,{at}v,right brake 5V,in,5\n" }
  }

  if not levers.any(lever => lever.has_own_ground) { wires += "bar,g,GND,ground\n" }
  terminals = brake("A", "in", "0-5", "shareable") + "A,3,5V,out,5,shareable\n"
  Report.of(wires, terminals + others.replace("out", "in"), without: ["speedometer"])
}

test "a lever that a plug's grounds or supplies show is wired, or else reported once" (
  levers: Levers,
) {
  report = report_on_levers(levers, each("", "bar,h,high brake,out,48\n"))
  signals = levers.count(lever => lever.signal == :labeled)
  shown =
    max(levers.count(lever => lever.has_own_ground), levers.count(lever => lever.has_own_supply))

  lost = report.section("Features that will be lost").map(line => line.join(" "))
  expect lost.count(line => line.ends_with("A BRAKE CUTOFF")) == if shown > signals { 1 } else { 0 }
  if lost.find("brake (bar), A BRAKE CUTOFF") is some(at) {
    expect lost[at + 1].starts_with("no signal ")
  }

  is_settled = shown <= signals and levers.all(lever => lever.signal != :unknown)
  expect report.is_complete() == is_settled

  // The levers that are identified are wired all the same, with every ground and supply.
  if signals > 0 {
    paired = report.connections().map(pair => pair.0)
    for at, lever in levers {
      expect paired.has("bar:{at}s") == (lever.signal == :labeled)
      expect paired.has("bar:{at}g") == lever.has_own_ground
      expect paired.has("bar:{at}v") == lever.has_own_supply
    }
  }
}
