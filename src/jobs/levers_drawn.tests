// Draws plugs that may show a lever.
import server/scenarios
import ./runner { left_lever, run_job }

// What a wire's label says to someone who reads the sheet.
type Hint = nothing | some_signal | cutoff | lever_name | lever_supply | common | other_function

table Label    | cell: Str      | signal: Str | hint: Hint {
  blank        | ""             | "?,?"       | :nothing
  mystery      | "sw"           | "out,0"     | :nothing
  general      | "信号"         | "out,0"     | :some_signal
  brake_signal | "brake signal" | "out,0"     | :cutoff
  high_signal  | "高刹"         | "out,12"    | :cutoff
  lever_name   | "右刹车"       | "out,0"     | :lever_name
  ground       | "GND"          | "ground,"   | :common
  supply       | "5V"           | "in,5"      | :common
  brake_supply | "brake 5V"     | "in,5"      | :lever_supply
  speed        | "speed"        | "in,5"      | :other_function
}

table PlugName | cell: Str {
  right_brake  | "Right Brake"
  high_brake   | "high brake"
  other        | "J5"
}

data Wire { label: Label, is_spare: Bool }
type Wires = List<Wire> where 1 <= it.size <= 4

fn shows_lever(name: PlugName, wires: [Wire]) -> Bool {
  mentions_brake = wires.any(wire => wire.label.hint == :lever_supply)
  name != :other or wires.any(wire => match wire.label.hint {
    :cutoff => true
    :lever_name => mentions_brake or wire.is_spare
    :nothing | :some_signal => mentions_brake
    :lever_supply | :common | :other_function => mentions_brake and wire.is_spare
  })
}

// This reads only the sheet and the report, so it doesn't rely on which levers the program found.
test "a lever that the sheet shows is wired or called unmatched, whatever is marked spare" (
  name: PlugName,
  wires: Wires,
  is_input_shared: Bool,
) with scenarios {
  var plug = ""
  for at, wire in wires {
    usage = if wire.is_spare { "spare" } else { "" }
    plug += "{name.cell},{at},{wire.label.cell},{wire.label.signal},{usage}\n"
  }

  sharing = if is_input_shared { "shareable" } else { "" }
  terminals = """
    刹车,1,信号,in,0-5,{sharing},SM-2,female
    刹车,2,地线,ground,,{sharing}
    aux,1,5V,out,5,shareable
    aux,2,GND,ground,,shareable
    S,1,speed,out,5,shareable
    """
  result = run_job(left_lever + plug, terminals)
  lines = result.stdout.lines()
  var paired = List<Hint>()
  for at, wire in wires {
    place = "{name.cell}:{at}"
    is_paired = lines.any(line => line.contains(place) and line.contains("  ->  "))
    leftovers = result.stdout.cut_text("Bicycle wires left over").1 else ""
    expect is_paired != leftovers.contains("\n  {place}")
    if is_paired { paired.push(wire.label.hint) }
  }

  is_wired = paired.any(hint => hint is :cutoff | :some_signal)
  if not shows_lever(name, wires) {
    is_settled = paired.size == wires.count(wire => not wire.is_spare)
    expect (result.exit_code == 0) == is_settled
  } else if not is_wired or wires.has(Wire { label: :lever_name, is_spare: true }) {
    expect result.exit_code == 1
    expect lines[1].starts_with("  Unmatched brake cutoff on the bicycle: ")
      and lines[1].contains(name.cell)
  }

  // With no signal, a brake's plug lends nothing to the left lever, but its speedometer is wired.
  if name != :other and not wires.any(wire => wire.label.hint is :cutoff | :some_signal) {
    in_use = wires.filter(wire => not wire.is_spare).map(wire => wire.label.hint)
    expect paired == in_use.filter(hint => hint == :other_function)
  }
}
