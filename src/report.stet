// Writes the report that the mechanic works from.
import printf
import unicode
import ./harness { Harness }
import ./leftovers { Leftover }
import ./plugs { Repinning }
import ./verdict { Verdict }
import ./wiring { Link, Wiring, one_per_pair }

spec fn first_line(verdict: Verdict) -> Str {
  if verdict.is_complete() { "Result: complete\n" } else { "Result: INCOMPLETE\n" }
}

pub fn write(wiring: Wiring, verdict: Verdict) -> Text {
  claim result.starts_with(first_line(verdict))

  work = PlugWork.of(wiring)
  sections = [
    heading(wiring, verdict),
    section("Connections (bicycle -> controller)", connections(wiring)),
    section("Converters to fit", wiring.converted_links().map(link => fitting(wiring, link))),
    section("Plugs that fit directly", work.direct),
    section("Plugs that need repinning", work.repin),
    section("Plugs that need an adapter or a splice", work.rebuild),
    section("Plugs to compare by eye, since a type or a gender isn't given", work.compare),
    section("Plugs to leave unconnected", work.unused),
    section("Features that will be lost", lost_features(wiring)),
    section("Still to measure or identify", measurements(wiring, verdict)),
    section("Bicycle wires left over", leftover_lines(wiring.bike, leftovers.wires(wiring))),
    section(
      "Controller terminals left over",
      leftover_lines(wiring.controller, leftovers.terminals(wiring)),
    ),
  ]
  sections.filter(text => not text.is_empty()).join("\n")
}

fn section(title: Str, lines: [Text]) -> Text {
  if lines.is_empty() { "" } else { block(title, lines) }
}

// Every line passes through here, so a label can't break a line or act on the terminal.
fn block(title: Str, lines: [Text]) -> Text {
  "{title}\n" + lines.map(line => "  {printf.replace_control_chars(line)}\n").join("")
}

fn heading(wiring: Wiring, verdict: Verdict) -> Text {
  claim result.starts_with(first_line(verdict))

  if verdict.is_complete() { return "Result: complete\n" }

  var lines = List<Text>()
  if verdict.lacks_brake {
    lines.push("No brake cutoff was found on the bicycle's sheet.")
  }

  for (what, side, parts) in [
    ("Unmatched brake cutoff on the bicycle", wiring.bike, verdict.unwired_brakes),
    ("Unmatched brake cutoff on the controller", wiring.controller, verdict.unused_brake_inputs),
    ("Required by the controller, but not wired", wiring.controller, verdict.unfed_requirements),
    ("Not wired, and not marked spare", wiring.bike, verdict.lost_parts),
  ] {
    names = parts.map(at => side.part_name(side.parts[at]))
    if not names.is_empty() { lines.push("{what}: {names.join("; ")}") }
  }

  for (what, count) in [
    ("Wires left over, and not marked spare", verdict.leftover_wires.size),
    ("Terminals to identify", verdict.unidentified_terminals.size),
    ("Pairs to measure before connecting", one_per_pair(verdict.unmeasured_links).size),
  ] {
    if count > 0 { lines.push("{what}: {count}") }
  }

  block("Result: INCOMPLETE", lines)
}

fn connections(wiring: Wiring) -> List<Text> {
  var rows = List<List<Text>>()
  for at, part in wiring.bike.parts {
    links = wiring.links.filter(link => link.part == at).sorted_by(link => link.wire)
    for index, link in one_per_pair(links) {
      title: Text = if index > 0 { "" } else { part.function()?.name else "single wire" }
      var row = [title][..]
        + pin_cells(wiring.bike, link.wire)
        + ["->"]
        + pin_cells(wiring.controller, link.terminal)
      if not wiring.is_measured(link.wire, link.terminal) { row.push("MEASURE FIRST") }
      if wiring.converter_of(link) is some(converter) { row.push("via {converter.name}") }
      rows.push(row)
    }
  }

  unicode.format_table(rows, []).lines().map(line => copy line)
}

// As in "step-down: input from controller 大灯:1, output to bicycle headlight:1".
fn fitting(wiring: Wiring, link: Link) -> Text {
  converter = wiring.converter_of(link) else panic("the link is converted")
  wire = "bicycle {wiring.bike.place(link.wire)}"
  terminal = "controller {wiring.controller.place(link.terminal)}"
  is_wire_fed = link.converts_into(wiring.bike.contacts[link.wire])
  (from, to) = if is_wire_fed { (terminal, wire) } else { (wire, terminal) }
  "{converter.name}: input from {from}, output to {to}"
}

fn pin_cells(side: Harness, at: Size) -> List<Text> {
  [pin_name(side, at), side.contacts[at].pin.signal.text()]
}

// As in "throttle:2 signal (green)".
fn pin_name(side: Harness, at: Size) -> Text {
  pin = side.contacts[at].pin
  var name = side.place(at)
  if not pin.label.is_empty() { name += " {pin.label}" }
  if not pin.color.is_empty() { name += " ({pin.color})" }
  name
}

// The lines of each section about plugs.
type PlugWork {
  direct: List<Text> = [],
  repin: List<Text> = [],
  rebuild: List<Text> = [],
  compare: List<Text> = [],
  unused: List<Text> = [],
}

fn PlugWork.of(wiring: Wiring) -> PlugWork {
  (bike, controller) = (wiring.bike, wiring.controller)
  var work = PlugWork {}
  for at, plug in bike.connectors {
    needs_measuring = wiring.links.any(link => {
      bike.contacts[link.wire].pin.connector == at
        and not wiring.is_measured(link.wire, link.terminal)
    })

    from = if needs_measuring { "{plug.name} (MEASURE FIRST)" } else { plug.name }
    match plugs.fit(wiring, at) {
      :unused => work.unused.push(plug.name)
      :direct(socket) => work.direct.push("{from} -> {controller.connectors[socket].name}")
      :repin(socket, changes) => {
        work.repin += ["{from} -> {controller.connectors[socket].name}"][..]
          + steps(wiring, changes)
      }
      :unknown_housing(socket, changes) => {
        work.compare += ["{from} -> {controller.connectors[socket].name}"][..]
          + steps(wiring, changes)
      }
      :other_housing(socket, is_straight) => {
        to = controller.connectors[socket]
        work.rebuild.push("{from} -> {to.name}: {plug.housing()} doesn't mate with {to.housing()}")
        if not is_straight {
          work.rebuild.push(
            "  a straight adapter would be wrong, so wire it as the connections show"
          )
        }
      }
      :spliced(sockets, others) => work.rebuild.push(pin_by_pin(wiring, from, sockets, others))
      :converted(sockets, others) => {
        work.rebuild.push(pin_by_pin(wiring, from, sockets, others))
        work.rebuild.push("  don't plug it straight in, since that would bypass a converter")
      }
    }
  }

  work
}

fn pin_by_pin(wiring: Wiring, plug: Str, sockets: [Size], others: [Size]) -> Text {
  var line = "{plug} -> {connector_names(wiring.controller, sockets)}: wire it pin by pin"
  if not others.is_empty() {
    line += ", along with {connector_names(wiring.bike, others)}"
  }

  line
}

fn connector_names(side: Harness, indexes: [Size]) -> Text {
  indexes.map(at => side.connectors[at].name).join(", ")
}

fn steps(wiring: Wiring, changes: Repinning) -> List<Text> {
  changes.removals.map(wire => "  take out {pin_name(wiring.bike, wire)} and insulate it")
    + changes.moves.map(move => {
      position = wiring.controller.contacts[move.terminal].pin.position
      "  move {pin_name(wiring.bike, move.wire)} to position {position}"
    })
}

fn lost_features(wiring: Wiring) -> List<Text> {
  var lines = List<Text>()
  for at in leftovers.features(wiring) {
    part = wiring.bike.parts[at]
    lines.push(wiring.bike.part_name(part) + if part.is_brake() { ", A BRAKE CUTOFF" } else { "" })
    for snag in leftovers.snags(wiring, at) {
      place = snag.wire.map(wire => "{wiring.bike.place(wire)}: ") else ""
      lines.push("  {place}{snag.reason}")
    }
  }

  lines
}

fn measurements(wiring: Wiring, verdict: Verdict) -> List<Text> {
  links = verdict.unmeasured_links
  questions("bicycle", wiring.bike, links.map(link => link.wire))
    + questions("controller", wiring.controller, links.map(link => link.terminal))
}

// `paired` has this side's end of each pair that isn't fully measured.
fn questions(title: Str, side: Harness, paired: [Size]) -> List<Text> {
  var lines = List<Text>()
  for at, contact in side.contacts {
    var unknowns = List<Text>()
    if contact.is_unidentified() { unknowns.push("function") }
    if contact.is_unidentified() or paired.has(at) {
      if contact.pin.signal.direction == :unknown { unknowns.push("direction") }
      if contact.pin.signal.volts is none { unknowns.push("voltage") }
    }

    if not unknowns.is_empty() {
      lines.push("{title} {pin_name(side, at)}: {unknowns.join(", ")}")
    }
  }

  lines
}

fn leftover_lines(side: Harness, left: [Leftover]) -> List<Text> {
  left.map(each => "{pin_name(side, each.pin)}: {each.reason}")
}
