// Gathers the pins that serve each function into parts.
part of harness

// Returns each function's instances, and then the loose wires. `in_levers` are the pins that
// unidentified levers hold, and no lever is gathered from two of `brake_plugs`.
fn Harness.gathered_parts(
  self,
  glossary: Glossary,
  in_levers: Set<Size>,
  brake_plugs: [Size],
) -> List<Part> {
  proved require every contact in @contacts { follows_label(contact, glossary) }
  claim every part in result { @has_only_its_pins(part) and @repeats_no_wire(part.pins) }
  claim every part in result { has_listed_function(part, glossary) }
  claim every part in result {
    if part.is_brake() { @keeps_apart(part, brake_plugs) }
  }

  claim every _, function in glossary.functions {
    if in_levers.is_empty() or function.importance != :brake_cutoff { @gathers(function, result) }
  }

  claim every at, contact in @contacts {
    if serves_cutoff(contact, glossary) { in_levers.has(at) or is_in_brake(at, result) }
  }

  var parts = List<Part>()
  for _, function in glossary.functions {
    invariant every part in parts { @has_only_its_pins(part) and @repeats_no_wire(part.pins) }
    invariant every part in parts { has_listed_function(part, glossary) }
    invariant every part in parts {
      if part.is_brake() { @keeps_apart(part, brake_plugs) }
    }

    invariant every done, each in glossary.functions {
      if in_levers.is_empty() or each.importance != :brake_cutoff {
        _rest.has(done) or @gathers(each, parts)
      }
    }

    invariant every at, contact in @contacts {
      if contact.meaning is :known(job) and not in_levers.has(at) {
        every each in job.functions {
          if is_cutoff_function(each, glossary) and not _rest.has(each) { is_in_brake(at, parts) }
        }
      }
    }

    parts += @instances_of(function, in_levers, brake_plugs)
  }

  loose =
    indexes_where(@contacts, contact => contact.is_loose()).filter(at => not in_levers.has(at))
  parts + loose.map(at => Part { kind: :loose_wire, pins: [at] })
}

fn Harness.instances_of(
  self,
  function: Function,
  in_levers: Set<Size>,
  brake_plugs: [Size],
) -> List<Part> {
  proved require every at, contact in @contacts {
    if contact.serves(function.name) { @has_role_in(at, function) }
  }

  claim every part in result {
    part.kind == :instance(function) and @has_only_its_pins(part) and @repeats_no_wire(part.pins)
  }

  claim if in_levers.is_empty() or function.importance != :brake_cutoff {
    @gathers(function, result)
  }

  claim if function.importance == :brake_cutoff {
    (every part in result { @keeps_apart(part, brake_plugs) }) and every at, contact in @contacts {
      if contact.serves(function.name) { in_levers.has(at) or is_in_brake(at, result) }
    }
  }

  serving = indexes_where(@contacts, contact => contact.serves(function.name))
  if function.importance == :brake_cutoff {
    // An unidentified lever's ground may serve a throttle on its plug, but never another lever.
    @parts_of(function, serving.filter(at => not in_levers.has(at)), apart: brake_plugs)
  } else {
    kept = serving.filter(at => not @is_spare_lead(@contacts[at], function, serving))
    prove every at in serving { kept.has(at) or @is_spare_repeat(@contacts[at], function) }
    @parts_of(function, kept, apart: [])
  }
}

// A spare lead repeats a wire that isn't spare, and isn't one of a second part's. It's in no part.
fn Harness.is_spare_lead(self, wire: Contact, function: Function, serving: [Size]) -> Bool {
  if wire.pin.usage != :spare or wire.is_common() { return false }

  twins =
    serving.filter(at => @contacts[at].pin.usage != :spare and @contacts[at].role() == wire.role())
  if twins.is_empty() { return false }

  plug = wire.pin.connector
  twins.any(at => @contacts[at].pin.connector == plug)
    or not @has_second_part(plug, function, serving)
}

// Whether the connector has all of the function's wires, and isn't just the home of its only part,
// with one wire moved to another connector.
fn Harness.has_second_part(self, plug: Size, function: Function, serving: [Size]) -> Bool {
  here = serving.filter(at => @contacts[at].pin.connector == plug)
  elsewhere = serving.filter(at => @contacts[at].pin.connector != plug)
  is_given_up = here.all(at => @contacts[at].pin.usage == :spare or @contacts[at].is_common())
  @is_whole(Part { kind: :instance(function), pins: here })
    and (is_given_up or @is_whole(Part { kind: :instance(function), pins: elsewhere }))
}

// Pieces on different connectors make one part if no role repeats among them, as with a motor's
// three bullet connectors. But no part is on two of the connectors in `apart`.
fn Harness.parts_of(self, function: Function, serving: [Size], apart: [Size]) -> List<Part> {
  claim every part in result {
    part.kind == :instance(function) and @repeats_no_wire(part.pins)
  }

  claim every part in result { @keeps_apart(part, apart) }
  claim every part in result {
    every at in part.pins { serving.has(at) }
  }

  claim every at in serving {
    if @has_role_in(at, function) { is_in_part(at, result) }
  }

  var pieces = List<Part>()
  by_connector = serving.group_by(at => @contacts[at].pin.connector)
  for _, pins in by_connector {
    invariant every at in serving {
      if @has_role_in(at, function) and not _rest.has(@contacts[at].pin.connector) {
        is_in_part(at, pieces)
      }
    }

    pieces += @pieces_on_connector(function, pins)
  }

  if @joined(pieces, apart) is some(part) { return [part] }
  partial = @joined(pieces.filter(piece => not @is_whole(piece)), apart) else return pieces
  pieces.filter(piece => @is_whole(piece)) + [partial]
}

// A connector that repeats a role, as one with both brake levers does, has a piece for each repeat.
// Nothing says which of its common wires belongs to which piece, so each gets them all.
fn Harness.pieces_on_connector(self, function: Function, pins: [Size]) -> List<Part> {
  claim every part in result {
    part.kind == :instance(function) and @repeats_no_wire(part.pins)
  }

  claim every part in result {
    every at in part.pins { pins.has(at) }
  }

  claim every at in pins {
    if @has_role_in(at, function) { is_in_part(at, result) }
  }

  common = pins.filter(at => @contacts[at].is_common())
  by_role = @own_pins_by_role(function, pins)
  count = by_role.map(same => same.size).max() else 1
  pieces = List.filled_by(count, repeat => Part {
    kind: :instance(function),
    pins: @piece_pins(by_role, common, repeat),
  })

  prove count >= 1
  prove every at in common { pieces[0].pins.has(at) }
  prove every same in by_role {
    every repeat, at in same { pieces[repeat].pins.has(at) }
  }

  pieces
}

fn Harness.own_pins_by_role(self, function: Function, pins: [Size]) -> List<List<Size>> {
  claim @is_by_role(result)
  claim every same in result {
    every at in same { pins.has(at) }
  }

  claim every at in pins {
    if @has_role_in(at, function) and not @contacts[at].is_common() {
      any same in result { same.has(at) }
    }
  }

  own = pins.filter(at => not @contacts[at].is_common())
  function.roles
    .map(role => own.filter(at => @contacts[at].role() == role.name))
    .filter(same => not same.is_empty())
}

fn Harness.piece_pins(self, by_role: [List<Size>], common: [Size], repeat: Size) -> List<Size> {
  proved require @is_by_role(by_role), every at in common { @is_common_at(at) }
  claim @repeats_no_wire(result)
  claim every at in common { result.has(at) }
  claim every at in result {
    common.has(at) or any same in by_role { same.has(at) }
  }

  claim every same in by_role {
    if repeat < same.size { result.has(same[repeat]) }
  }

  (by_role.map(same => same[min(repeat, same.size - 1)]) + common).sorted()
}

fn Harness.joined(self, pieces: [Part], apart: [Size]) -> Part? {
  claim if result is some(part) {
    part.kind == pieces[0].kind and every piece in pieces {
      every at in piece.pins { part.pins.has(at) }
    }
  }

  claim if result is some(part) { @repeats_no_wire(part.pins) and @keeps_apart(part, apart) }
  claim if result is some(part) {
    every at in part.pins { is_in_part(at, pieces) }
  }

  first = try pieces.first()
  pins = pieces.flat_map(piece => piece.pins).sorted()
  plugs = pins.map(at => @contacts[at].pin.connector).filter(plug => apart.has(plug))
  if plugs.any(plug => plug != plugs[0]) { return none }

  roles = Set.of(pins.filter_map(at => @contacts[at].role()))
  if roles.size == pins.size { Part { kind: first.kind, pins } } else { none }
}

// The terms of the claims above.

// Each pin that serves the function is in one of that function's parts, or is a spare repeat.
pub spec fn Harness.gathers(self, function: Function, parts: [Part]) -> Bool {
  every at, contact in @contacts {
    if contact.meaning is :known(job) and job.functions.has(function.name) {
      @is_spare_repeat(contact, function)
        or any part in parts { part.function() == function and part.pins.has(at) }
    }
  }
}

// The pin is spare, and its function has the same wire on a pin that isn't. That's never so of a
// common wire or a cutoff's.
spec fn Harness.is_spare_repeat(self, contact: Contact, function: Function) -> Bool {
  function.importance != :brake_cutoff
    and contact.pin.usage == :spare
    and contact.meaning is :known(job)
    and not job.is_common
    and any twin in @contacts {
      twin.pin.usage != :spare
        and twin.meaning is :known(same)
        and same.role == job.role
        and same.functions.has(function.name)
    }
}

// Each of the part's pins serves its function, or none if the part has none.
pub spec fn Harness.has_only_its_pins(self, part: Part) -> Bool {
  every at in part.pins {
    @contacts.get(at)?.meaning is some(:known(job)) and match part.function() {
      some(function) => job.functions.has(function.name)
      none => job.functions.is_empty()
    }
  }
}

// Common wires aside, no two of the pins are the same wire.
pub spec fn Harness.repeats_no_wire(self, pins: [Size]) -> Bool {
  every a in pins {
    every b in pins {
      if @have_same_role(a, b) { a == b or @is_common_at(a) or @is_common_at(b) }
    }
  }
}

// The part has pins on at most one of these connectors.
spec fn Harness.keeps_apart(self, part: Part, plugs: [Size]) -> Bool {
  every a in part.pins {
    every b in part.pins {
      if @plug_of(a) is some(first)
          and @plug_of(b) is some(second)
          and plugs.has(first)
          and plugs.has(second) {
        first == second
      }
    }
  }
}

// No list is empty, and pins with the same role are in the same list.
spec fn Harness.is_by_role(self, lists: [List<Size>]) -> Bool {
  every same in lists {
    not same.is_empty() and every other in lists {
      every a in same {
        every b in other {
          if @have_same_role(a, b) { same == other }
        }
      }
    }
  }
}

spec fn Harness.has_role_in(self, at: Size, function: Function) -> Bool {
  @contacts.get(at) is some(contact)
    and contact.meaning is :known(job)
    and any role in function.roles { role.name == job.role }
}

spec fn Harness.have_same_role(self, a: Size, b: Size) -> Bool {
  @contacts.get(a)?.meaning is some(:known(first))
    and @contacts.get(b)?.meaning is some(:known(second))
    and first.role == second.role
}

spec fn Harness.is_common_at(self, at: Size) -> Bool {
  @contacts.get(at)?.meaning is some(:known(job)) and job.is_common
}

spec fn is_in_part(at: Size, parts: [Part]) -> Bool {
  any part in parts { part.pins.has(at) }
}
