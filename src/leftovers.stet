// Explains every pin that wasn't paired, and every part that wasn't wired.
import ./harness { Harness }
import ./indexes { indexes_where }
import ./pairing
import ./wiring { Link, Obstacle, Wiring }

pub data Leftover { pin: Size, reason: Text }

// One thing that keeps a part from being wired. `wire` is none if it's about the whole part.
pub data Snag { wire: Size?, reason: Text }

const left_out_reason = "it's left out by --without"

pub fn wires(wiring: Wiring) -> List<Leftover> {
  claim every at in 0..wiring.bike.contacts.size {
    result.any(left => left.pin == at) != wiring.links.any(link => link.wire == at)
  }

  var leftovers = List<Leftover>()
  for at in 0..wiring.bike.contacts.size {
    if not wiring.is_wire_used(at) {
      leftovers.push(Leftover { pin: at, reason: wire_reason(wiring, at) })
    }
  }

  leftovers
}

pub fn terminals(wiring: Wiring) -> List<Leftover> {
  claim every at in 0..wiring.controller.contacts.size {
    result.any(left => left.pin == at) != wiring.links.any(link => link.terminal == at)
  }

  var leftovers = List<Leftover>()
  for at in 0..wiring.controller.contacts.size {
    if not wiring.is_terminal_used(at) {
      leftovers.push(Leftover { pin: at, reason: terminal_reason(wiring, at) })
    }
  }

  leftovers
}

// The bicycle's parts that are listed as lost.
pub fn features(wiring: Wiring) -> List<Size> {
  claim every at, part in wiring.bike.parts {
    result.has(at)
      == (part.function() is not none and every link in wiring.links { link.part != at })
  }

  indexes_where(wiring.bike.parts, part => part.kind != :loose_wire)
    .filter(at => not wiring.is_wired(at))
}

// Why a pin can't be paired with anything, on either side.
pub fn own_reason(side: Harness, at: Size) -> Text? {
  contact = side.contacts[at]
  if contact.pin.usage == :spare { return "it's marked spare" }
  if contact.is_left_out(side.left_out) { return left_out_reason }
  match contact.meaning {
    :known(_) => none
    :not_in_glossary if contact.pin.label.is_empty() => "it has no label"
    :not_in_glossary => "its label isn't in the glossary"
    :unclear => "its label doesn't say which function it's for"
  }
}

fn wire_reason(wiring: Wiring, wire: Size) -> Text {
  if own_reason(wiring.bike, wire) is some(reason) { return reason }
  part = wiring.bike.owner_of(wire) else panic("a wire with a job is in a part")
  all = snags(wiring, part)
  snag = all.first_where(each => each.wire is none or each.wire == wire) else {
    causes = all.filter_map(each => each.wire).map(at => wiring.bike.place(at))
    return "it's held back, since the same function's {causes.join(" and ")} can't be paired"
  }

  snag.reason
}

fn terminal_reason(wiring: Wiring, terminal: Size) -> Text {
  if own_reason(wiring.controller, terminal) is some(reason) { return reason }
  part = wiring.controller.owner_of(terminal) else panic("a terminal with a job is in a part")
  function = wiring.controller.parts[part].function() else return "no wire goes to it"
  partners = wiring.bike.parts_with(function.name)
  if partners.is_empty() { return "the bicycle's sheet shows no {function.name}" }
  if partners.first_where(at => not wiring.is_wired(at)) is some(lost) {
    return "the bicycle's {wiring.bike.part_name(wiring.bike.parts[lost])} can't be wired"
  }

  "the bicycle's {function.name} is wired without it"
}

// Why one of the bicycle's parts isn't wired. Of several offers, this describes the closest.
pub fn snags(wiring: Wiring, at: Size) -> List<Snag> {
  claim if wiring.bike.parts[at].is_left_out(wiring.bike.left_out) {
    result == [Snag { wire: none, reason: "it's left out by --without" }]
  }

  part = wiring.bike.parts[at]
  if part.is_left_out(wiring.bike.left_out) { return whole_part(left_out_reason) }
  if part.kind == :loose_wire and wiring.bike.is_beside_unidentified(part.pins[0]) {
    return whole_part("it's held back until the rest of its plug is identified")
  }

  if part.function() is some(function) {
    missing = wiring.bike.missing_roles(part).join(" or ")
    if not missing.is_empty() {
      return whole_part("no {missing} wire was found for this {function.name}")
    }

    if not wiring.bike.is_whole(part) {
      return whole_part("only common wires were found for this {function.name}")
    }

    if wiring.controller.parts_with(function.name).is_empty() {
      return whole_part("the controller's sheet shows no {function.name}")
    }
  }

  tries = pairing.offers_for(wiring, at).map(offer => snags_at_offer(wiring, at, offer))
  tries.min_by(each => each.size) else panic("the part has an offer")
}

fn whole_part(reason: Str) -> List<Snag> { [Snag { wire: none, reason }] }

// Connects what it can on a copy of the wiring, and returns what stops the other wires.
fn snags_at_offer(take wiring: Wiring, part: Size, offer: Size?) -> List<Snag> {
  var found = List<Snag>()
  for wire in copy wiring.bike.parts[part].pins {
    if try_wire(edit wiring, wire, part, offer) is some(reason) {
      found.push(Snag { wire, reason })
    }
  }

  found
}

// Connects the wire, or returns why its best terminal won't take it.
fn try_wire(edit wiring: Wiring, wire: Size, part: Size, offer: Size?) -> Text? {
  if own_reason(wiring.bike, wire) is some(reason) { return reason }
  var first_reason: Text? = none
  for terminal in pairing.terminals_for(wiring, wire, offer) {
    link = Link { wire, terminal, part, offer }
    obstacle = try wiring.connect(link)
    if first_reason is none { first_reason = describe(wiring, link, obstacle) }
  }

  role = wiring.bike.contacts[wire].role() else panic("a part's pins have jobs")
  first_reason else "the controller has no {role} terminal for it"
}

fn describe(wiring: Wiring, link: Link, obstacle: Obstacle) -> Text {
  from = wiring.bike.contacts[link.wire].pin.signal
  to = wiring.controller.contacts[link.terminal].pin.signal
  terminal = "the controller's {wiring.controller.place(link.terminal)}"
  match obstacle {
    :mismatch(:other_job) => panic("a wire is only offered terminals with its job")
    :mismatch(:unsuitable_converter) | :converter_used_up => panic("only direct links are tried")
    :clash(:second_converter, _) => panic("a direct link for a converted pair is a mismatch")
    :mismatch(:spare) => "{terminal} is marked spare"
    :mismatch(:electrical(:directions)) =>
      "the directions clash: it's {from.direction.words}, and {terminal} is {to.direction.words}"
    :mismatch(:electrical(:voltages)) =>
      "the voltages are incompatible: it's {from.text()}, and {terminal} is {to.text()}"
    :clash(:terminal_in_use, other) =>
      "{terminal} is needed for {wiring.bike.place(other.wire)}, and isn't shareable"
    :clash(:wire_in_use, other) => "it's needed for the controller's {wiring.controller.place(other.terminal)}, and isn't shareable"
    :clash(:unsafe_splice | :fed_by_converter, other) if other.wire == link.wire =>
      "it would join {terminal} to {wiring.controller.place(other.terminal)}, whose voltage differs"
    :clash(:unsafe_splice | :fed_by_converter, other) =>
      "sharing {terminal} would join it to {wiring.bike.place(other.wire)}, whose voltage differs"
    :clash(:two_outputs(first), second) => {
      outputs = [first, second].map(each => wiring.controller.place(each.terminal))
      "it would join two of the controller's outputs, {outputs.join(" and ")}"
    }
    :clash(:unsafe_chain(first), second) => {
      pairs = "{pair_name(wiring, first)} to {pair_name(wiring, second)}"
      "a chain of splices would join {pairs}, and their pins are incompatible"
    }
  }
}

fn pair_name(wiring: Wiring, link: Link) -> Text {
  "{wiring.bike.place(link.wire)} -> {wiring.controller.place(link.terminal)}"
}
