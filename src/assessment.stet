// Takes a job from its sheets to its verdict. The claims here speak of the sheets' rows and not of
// parts, so a slip in gathering the pins into parts can't hide a brake from them.
import ./drawer { Converter, spares_brakes }
import ./glossary { Function, Glossary, is_cutoff_function, names_cutoff }
import ./harness { Harness }
import ./labels { Contact, follows_label, is_cutoff_wire, serves_cutoff, serves_only }
import ./pairing
import ./sheet { Pin, Sheet }
import ./verdict { Verdict, is_all_spare_or_common }
import ./wiring { Link, Wiring }

pub data Assessment { wiring: Wiring, verdict: Verdict }

spec fn is_wire_paired(wiring: Wiring, wire: Int) -> Bool {
  any link in wiring.links { link.wire == wire }
}

// The label is one of a brake cutoff's wires, or else is a cutoff's name.
spec fn label_shows_cutoff(pin: Pin, glossary: Glossary) -> Bool {
  term = glossary.term(pin.label) else return names_cutoff(pin.label, glossary)
  term.function is some(name) and is_cutoff_function(name, glossary)
}

// The connector's name, or the label of one of its pins, is a brake cutoff's.
spec fn mentions_cutoff(index: Size, side: Sheet, glossary: Glossary) -> Bool {
  (side.connectors.get(index) is some(connector) and names_cutoff(connector.name, glossary))
    or any pin in side.pins { pin.connector == index and label_shows_cutoff(pin, glossary) }
}

spec fn levers_reach_inputs(wiring: Wiring, glossary: Glossary) -> Bool {
  every lever in wiring.bike.parts {
    if lever.is_brake() {
      any link in wiring.links {
        lever.pins.has(link.wire)
          and is_cutoff_wire(wiring.controller.contacts[link.terminal], glossary)
      }
    }
  }
}

spec fn is_terminal_paired(wiring: Wiring, terminal: Int) -> Bool {
  any link in wiring.links { link.terminal == terminal }
}

// The terminal is for a wire of a brake cutoff that's neither common nor optional.
spec fn is_brake_input(terminal: Contact, glossary: Glossary) -> Bool {
  any _, function in glossary.functions { is_input_of(terminal, function) }
}

spec fn is_input_of(terminal: Contact, function: Function) -> Bool {
  function.importance == :brake_cutoff
    and terminal.meaning is :known(job)
    and not job.is_common
    and job.functions.has(function.name)
    and any role in function.roles { role.name == job.role and not role.is_optional }
}

// Both labels mean the same wire. Unless it's a common one, they don't name different functions.
spec fn labels_agree(wire: Pin, terminal: Pin, glossary: Glossary) -> Bool {
  glossary.term(wire.label) is some(a)
    and glossary.term(terminal.label) is some(b)
    and a.role == b.role
    and (glossary.is_common(a.role)
      or a.function is none
      or b.function is none
      or a.function == b.function)
}

// `left_out` names the functions to do without, each by its first name in the glossary.
pub fn assess(
  bike: Sheet,
  controller: Sheet,
  glossary: Glossary,
  drawer: [Converter] = [],
  left_out: [Text] = [],
) -> Assessment {
  proved require every converter in drawer { spares_brakes(converter, glossary) }

  // The wiring's pins are the sheets' rows, so none is dropped or changed on the way.
  claim result.wiring.bike.is_reading_of(bike, glossary)
  claim result.wiring.controller.is_reading_of(controller, glossary)

  claim result.wiring.drawer.value == drawer

  claim result.wiring.bike.left_out == left_out and result.wiring.controller.left_out == left_out

  // A function that's left out has no pair, and so no converter. None of its own wires is paired
  // for another function, and of its own terminals only the common ones are.
  claim every link in result.wiring.links { avoids(result.wiring, link, left_out) }

  // Each of the bicycle's wires for such a function, or the wire that a spare one repeats, is in a
  // part of it, which is therefore lost. A cutoff's may be in an unidentified lever instead.
  claim every _, function in glossary.functions {
    if function.importance != :brake_cutoff {
      result.wiring.bike.gathers(function, result.wiring.bike.parts)
    }
  }

  // No converter is in a wire that a brake cutoff needs, on either side.
  claim every link in result.wiring.links {
    link.converter is none
      or every pin in [
        result.wiring.bike.contacts[link.wire],
        result.wiring.controller.contacts[link.terminal],
      ] {
        not serves_cutoff(pin, glossary) and not pin.is_common()
      }
  }

  // Every pair rests on its labels, and so never on color alone.
  claim every link in result.wiring.links {
    labels_agree(bike.pins[link.wire], controller.pins[link.terminal], glossary)
  }

  // Each wire of each lever is paired, even if it's marked spare.
  claim if result.verdict.is_complete() {
    every at, wire in result.wiring.bike.contacts {
      if serves_cutoff(wire, glossary) { is_wire_paired(result.wiring, at) }
    }
  }

  claim if result.verdict.is_complete() {
    every at, pin in bike.pins {
      if label_shows_cutoff(pin, glossary) { is_wire_paired(result.wiring, at) }
    }
  }

  // Each lever reaches a terminal that's a brake cutoff's own, and not just a ground or a supply.
  claim if result.verdict.is_complete() { levers_reach_inputs(result.wiring, glossary) }

  // Each connector that's named for a lever has a cutoff's own wire paired, whatever else is on it.
  claim if result.verdict.is_complete() {
    every index, connector in bike.connectors {
      if names_cutoff(connector.name, glossary) {
        any at, wire in result.wiring.bike.contacts {
          wire.pin.connector == index
            and is_cutoff_wire(wire, glossary)
            and is_wire_paired(result.wiring, at)
        }
      }
    }
  }

  // Any wire that's left over on a connector that mentions a brake could be the lever's signal,
  // unless that connector has a signal that's paired.
  claim if result.verdict.is_complete() {
    every left, pin in bike.pins {
      if mentions_cutoff(pin.connector, bike, glossary)
          and not is_wire_paired(result.wiring, left) {
        any at, wire in result.wiring.bike.contacts {
          wire.pin.connector == pin.connector
            and is_cutoff_wire(wire, glossary)
            and is_wire_paired(result.wiring, at)
        }
      }
    }
  }

  // Nor does one signal stand for two levers that the connector's grounds or supplies show.
  claim if result.verdict.is_complete() {
    every left, pin in bike.pins {
      is_wire_paired(result.wiring, left)
        or result.wiring.bike.has_enough_signals(pin.connector, glossary)
    }
  }

  // Each brake input is paired, marked spare or left out, even one of several on a plug.
  claim if result.verdict.is_complete() { feeds_brake_inputs(result.wiring, glossary) }

  var wiring = pairing.pair(
    Harness.of_bicycle(bike, glossary, left_out),
    Harness.of_controller(controller, glossary, left_out),
    drawer,
  )
  pairing.fit_converters(edit wiring)
  prove every link in wiring.links { feeds_its_offer(wiring, link) } by {
    lever_feeds_its_offer(wiring, link, glossary)
  }

  prove every link in wiring.links {
    wiring.bike.contacts[link.wire].meaning is :known(_)
      and wiring.bike.contacts[link.wire].pin.usage != :spare
  }

  prove every link in wiring.links { avoids(wiring, link, left_out) } by {
    link_avoids_left_out(wiring, link, glossary)
  }

  judged = verdict.judge(wiring)
  prove if judged.is_complete() {
    every at, wire in wiring.bike.contacts {
      wire.meaning is :known(_)
        or (wire.pin.usage == :spare and not harness.is_in_brake(at, wiring.bike.parts))
    }
  }

  prove if judged.is_complete() { levers_reach_inputs(wiring, glossary) } by {
    own_wires_reach_inputs(wiring, glossary)
  }

  prove if judged.is_complete() { has_cutoff_wires(wiring.bike, bike, glossary) } by {
    connectors_have_cutoff_wires(wiring.bike, bike, glossary)
  }

  prove if judged.is_complete() { feeds_brake_inputs(wiring, glossary) } by {
    used_offers_feed_inputs(wiring, glossary)
  }

  Assessment { wiring, verdict: judged }
}

spec fn avoids(wiring: Wiring, link: Link, left_out: [Text]) -> Bool {
  wiring.bike.parts.get(link.part) is some(part)
    and (part.function() is none
      or part.function() is some(function) and not left_out.has(function.name))
    and wiring.bike.contacts.get(link.wire) is some(wire)
    and not serves_only(wire, left_out)
    and wiring.controller.contacts.get(link.terminal) is some(terminal)
    and (terminal.is_common() or not serves_only(terminal, left_out))
}

// The wire serves its part's function, and so does a terminal that isn't common.
proof fn link_avoids_left_out(wiring: Wiring, link: Link, glossary: Glossary) {
  require wiring.links.has(link), pairing.joins_like_parts(wiring.bike, wiring.controller, link)
  require every part in wiring.bike.parts {
    if wiring.bike.has_every_wire(part) { wiring.bike.has_only_its_pins(part) }
  }

  require every wire in wiring.bike.contacts { follows_label(wire, glossary) }
  require every terminal in wiring.controller.contacts { follows_label(terminal, glossary) }
  claim avoids(wiring, link, wiring.bike.left_out)
}

spec fn feeds_brake_inputs(wiring: Wiring, glossary: Glossary) -> Bool {
  every at, terminal in wiring.controller.contacts {
    if is_brake_input(terminal, glossary) {
      terminal.pin.usage == :spare
        or serves_only(terminal, wiring.controller.left_out)
        or is_terminal_paired(wiring, at)
    }
  }
}

// Each brake input is in one of the controller's parts, which is either used or given up.
proof fn used_offers_feed_inputs(wiring: Wiring, glossary: Glossary) {
  require every _, function in glossary.functions {
    wiring.controller.gathers(function, wiring.controller.parts)
  }

  require every terminal in wiring.controller.contacts { follows_label(terminal, glossary) }
  require every link in wiring.links { feeds_its_offer(wiring, link) }
  require every at, part in wiring.controller.parts {
    if part.is_brake() and not part.is_left_out(wiring.controller.left_out) {
      (any link in wiring.links { link.offer == at })
        or is_all_spare_or_common(wiring.controller, part)
    }
  }

  claim feeds_brake_inputs(wiring, glossary)
}

// A wire that isn't common has one function, and is only paired with a terminal that has it too.
proof fn own_wires_reach_inputs(wiring: Wiring, glossary: Glossary) {
  require every wire in wiring.bike.contacts { follows_label(wire, glossary) }
  require every terminal in wiring.controller.contacts { follows_label(terminal, glossary) }
  require every part in wiring.bike.parts { harness.has_listed_function(part, glossary) }
  require every part in wiring.bike.parts {
    if part.is_brake() {
      wiring.bike.has_every_wire(part) and every wire in part.pins { is_wire_paired(wiring, wire) }
    }
  }

  claim levers_reach_inputs(wiring, glossary)
}

spec fn has_cutoff_wires(side: Harness, rows: Sheet, glossary: Glossary) -> Bool {
  (every index, connector in rows.connectors {
    if names_cutoff(connector.name, glossary) { side.has_cutoff_wire_on(index, glossary) }
  })
    and every at, pin in rows.pins {
      if mentions_cutoff(pin.connector, rows, glossary)
          and (pin.usage == :spare
            or side.contacts.get(at) is some(wire)
              and serves_only(wire, side.left_out)
              and not serves_cutoff(wire, glossary)) {
        side.has_cutoff_wire_on(pin.connector, glossary)
      }
    }
}

// A brake's connector without a cutoff's own wire would have a lever that isn't whole, or one with
// a wire that's unknown, spare or left out.
proof fn connectors_have_cutoff_wires(side: Harness, rows: Sheet, glossary: Glossary) {
  require side.is_reading_of(rows, glossary)
  require every index in 0..side.connectors.size { side.has_its_lever(index, side.parts, glossary) }
  require every index in 0..side.connectors.size {
    side.has_its_named_lever(index, side.parts, glossary)
  }

  require every part in side.parts { harness.has_listed_function(part, glossary) }
  require every part in side.parts {
    if part.is_brake() {
      side.has_every_wire(part) and every at in part.pins {
        side.contacts.get(at) is some(wire)
          and wire.meaning is :known(_)
          and wire.pin.usage != :spare
          and not serves_only(wire, side.left_out)
      }
    }
  }

  require every wire in side.contacts {
    if label_shows_cutoff(wire.pin, glossary) { wire.meaning is :known(_) }
  }

  claim has_cutoff_wires(side, rows, glossary)

  prove every at, pin in rows.pins {
    if label_shows_cutoff(pin, glossary) { serves_cutoff(side.contacts[at], glossary) }
  }

  prove every pin in rows.pins {
    if mentions_cutoff(pin.connector, rows, glossary) { side.shows_cutoff(pin.connector, glossary) }
  }
}

spec fn feeds_its_offer(wiring: Wiring, link: Link) -> Bool {
  every at, terminal in wiring.controller.contacts {
    if link.offer is some(offer)
        and wiring.controller.parts.get(offer) is some(part)
        and part.pins.has(at)
        and part.function() is some(function)
        and is_input_of(terminal, function) {
      is_terminal_paired(wiring, at)
    }
  }
}

// A wired lever has a wire for each input of its offer. That wire is paired inside the offer, which
// has no other terminal for it.
proof fn lever_feeds_its_offer(wiring: Wiring, link: Link, glossary: Glossary) {
  require wiring.links.has(link), pairing.is_wired_whole(wiring, link.part, link.offer)
  require every each in wiring.links {
    pairing.joins_like_parts(wiring.bike, wiring.controller, each)
  }

  require every part in wiring.bike.parts { harness.has_listed_function(part, glossary) }
  require every part in wiring.controller.parts {
    harness.has_listed_function(part, glossary) and wiring.controller.repeats_no_wire(part.pins)
  }

  require every wire in wiring.bike.contacts { follows_label(wire, glossary) }
  require every terminal in wiring.controller.contacts { follows_label(terminal, glossary) }
  claim feeds_its_offer(wiring, link)

  offer = link.offer else return
  function = wiring.controller.parts[offer].function() else return
  prove every role in function.roles {
    role.is_optional or any other in wiring.links {
      other.offer == offer
        and wiring.bike.contacts[other.wire].meaning is :known(job)
        and job.role == role.name
    }
  }
}
