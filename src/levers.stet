// Finds the levers that the bicycle's sheet shows, but whose signal it doesn't identify. Each one
// becomes a part that can never be wired, so the job stays incomplete until the lever is labeled.
// A "signal" here is any of a cutoff's own wires, meaning one that isn't common.
//
// A plug can show such a lever in three ways:
//
// 1. It has no signal, though its name or its labels show a brake.
// 2. It has a signal, and also a spare wire whose label is a brake's name.
// 3. It has a signal, but too few for the grounds or supplies that are labeled as a cutoff's, and
//    also a wire that could be the missing one.
//
// `levers_without_signals` finds the first kind before the other parts are gathered, so that no
// other lever is given their common wires. `add_further_levers` finds the other two afterward.
// The third has to wait until then, since one of the plug's parts may already stand for its lever.
part of harness

// One lever for each plug that shows a brake, but has no signal.
fn Harness.levers_without_signals(self, glossary: Glossary) -> List<Part> {
  claim every plug in 0..@connectors.size { @has_its_lever(plug, result, glossary) }
  claim every plug in 0..@connectors.size { @has_its_named_lever(plug, result, glossary) }
  claim every lever in result { @is_unwirable_lever(lever, glossary) }

  var levers = List<Part>()
  for plug in 0..@connectors.size {
    if @lever_without_signal(plug, glossary) is some(lever) { levers.push(lever) }
  }

  levers
}

// The lever holds every wire of the plug's that might be its own.
fn Harness.lever_without_signal(self, plug: Size, glossary: Glossary) -> Part? {
  claim if result is none {
    @has_its_lever(plug, [], glossary) and @has_its_named_lever(plug, [], glossary)
  }

  claim if result is some(lever) {
    @has_its_lever(plug, [lever], glossary)
      and @has_its_named_lever(plug, [lever], glossary)
      and @is_unwirable_lever(lever, glossary)
  }

  pins = indexes_where(@contacts, wire => {
    wire.pin.connector == plug and may_serve_brake(wire, glossary, @left_out)
  })

  wires = pins.map(at => @contacts[at])
  prove every at in pins { wires.has(@contacts[at]) }
  prove every at, wire in @contacts {
    if wire.pin.connector == plug and may_serve_brake(wire, glossary, @left_out) {
      pins.has(at) and wires.has(wire)
    }
  }

  prove every wire in @contacts {
    if wire.pin.connector == plug
        and (may_hide_lever(wire, glossary, @left_out) or serves_cutoff(wire, glossary)) {
      wires.has(wire)
    }
  }

  function = try unidentified_brake(@connectors[plug], wires, glossary, @left_out)
  Part { kind: :unidentified_lever(function, plug), pins }
}

// The brake that a plug with no signal shows. `wires` are those of the plug's that may serve one.
fn unidentified_brake(
  connector: Connector,
  wires: [Contact],
  glossary: Glossary,
  left_out: [Text],
) -> Function? {
  claim if result is some(function) { is_listed_cutoff(function, glossary) }
  claim if result is none and not any wire in wires { is_cutoff_wire(wire, glossary) } {
    not names_cutoff(connector.name, glossary)
      and not ((any wire in wires { may_hide_lever(wire, glossary, left_out) })
        and any wire in wires { serves_cutoff(wire, glossary) })
  }

  has_signal = wires.any(wire => not wire.is_common() and brake_served(wire, glossary) is not none)
  if has_signal { return none }
  if glossary.brake_named(connector.name) is some(function) { return function }

  // A plug of another name may only carry the ground or the supply of a lever that's elsewhere.
  if not wires.any(wire => could_hide_lever(wire, glossary, left_out)) { return none }
  wires.filter_map(wire => spare_brake(wire, glossary)).first()
    else wires.filter_map(wire => brake_served(wire, glossary)).first()
}

// Adds the levers that share a plug with an identified one. `in_levers` are the pins that the
// levers without signals hold.
fn Harness.add_further_levers(edit self, in_levers: Set<Size>, glossary: Glossary) {
  proved require @keeps_levers_apart(glossary)
  claim @keeps_levers_apart(glossary)
  claim every at, wire in @contacts {
    if is_spare_lever(wire, glossary) { in_levers.has(at) or is_in_brake(at, @parts) }
  }

  claim every wire in @contacts { @hides_no_lever(wire, glossary) }
  claim every part in old @parts { @parts.has(part) }
  claim every part in @parts {
    (old @parts).has(part) or (has_listed_function(part, glossary) and not @has_every_wire(part))
  }

  @parts += @levers_shown_by_spares(in_levers, glossary)
  for plug in 0..@connectors.size {
    invariant @keeps_levers_apart(glossary)
    invariant every wire in @contacts {
      if wire.pin.connector < plug { @hides_no_lever(wire, glossary) }
    }

    if @lever_shown_by_common_wires(plug, glossary) is some(lever) { @parts.push(lever) }
  }
}

// A lever for each spare wire whose label is a brake's name, unless a lever holds it already.
fn Harness.levers_shown_by_spares(self, in_levers: Set<Size>, glossary: Glossary) -> List<Part> {
  claim every at, wire in @contacts {
    if is_spare_lever(wire, glossary) { in_levers.has(at) or is_in_brake(at, result) }
  }

  claim every lever in result { @is_unwirable_lever(lever, glossary) }

  var levers = List<Part>()
  for at, wire in @contacts {
    if in_levers.has(at) { continue }
    function = spare_brake(wire, glossary) else continue
    levers.push(Part { kind: :unidentified_lever(function, wire.pin.connector), pins: [at] })
  }

  levers
}

// The lever that only an extra ground or supply shows. The plug's common wires stay in their other
// parts too, since nothing says which lever each belongs to.
fn Harness.lever_shown_by_common_wires(self, plug: Size, glossary: Glossary) -> Part? {
  claim if result is none {
    every wire in @contacts {
      if wire.pin.connector == plug { @hides_no_lever(wire, glossary) }
    }
  }

  claim if result is some(lever) { @is_unwirable_lever(lever, glossary) }

  on_plug = indexes_where(@contacts, wire => wire.pin.connector == plug)
  if not on_plug.any(at => could_hide_lever(@contacts[at], glossary, @left_out)) { return none }
  function = try @cutoff_short_of_signals(plug, glossary)

  is_reported = @parts.any(part => {
    part.pins.any(at => @contacts[at].pin.connector == plug)
      and part.is_brake()
      and not @has_own_wire(part)
  })

  if is_reported { return none }
  pins = on_plug.filter(at => @contacts[at].is_common() and @contacts[at].serves(function.name))
  Part { kind: :unidentified_lever(function, plug), pins }
}

// A cutoff that has fewer signals on the connector than grounds that are labeled as its own, or
// than such supplies.
fn Harness.cutoff_short_of_signals(self, plug: Size, glossary: Glossary) -> Function? {
  claim if result is none { @has_enough_signals(plug, glossary) }
  claim if result is some(function) { is_listed_cutoff(function, glossary) }

  for named in @contacts {
    if named.pin.connector != plug { continue }
    term = glossary.term(named.pin.label) else continue
    name = term.function else continue
    if not glossary.is_brake(name) or not glossary.is_common(term.role) { continue }

    function = glossary.functions[name]
    labeled =
      @contacts.count(wire => wire.pin.connector == plug and glossary.term(wire.pin.label) == term)
    if labeled > @count_signals(plug, function, glossary) { return function }
  }

  none
}

// A cutoff may have several wires of its own, and one of each makes one signal. An optional one
// only counts if they all are.
fn Harness.count_signals(self, plug: Size, function: Function, glossary: Glossary) -> Int {
  claim result <= @contacts.count(wire => is_own_wire_on(wire, plug, function.name))

  own = function.roles.filter(role => not glossary.is_common(role.name))
  roles = own.filter(role => not role.is_optional or own.all(other => other.is_optional))
  wires = @contacts.filter(wire => {
    wire.pin.connector == plug and wire.serves(function.name) and not wire.is_common()
  })

  roles.map(role => wires.count(wire => wire.role() == role.name)).max() else 0
}

// A wire that's never paired could be a lever's, since no terminal bears out its label. A
// cutoff's wire that's left out hides nothing, since its own lever is unmatched.
fn could_hide_lever(wire: Contact, glossary: Glossary, left_out: [Text]) -> Bool {
  claim result == may_hide_lever(wire, glossary, left_out)

  wire.meaning is not :known(_)
    or wire.pin.usage == :spare
    or (wire.is_left_out(left_out) and brake_served(wire, glossary) is none)
}

fn may_serve_brake(wire: Contact, glossary: Glossary, left_out: [Text]) -> Bool {
  claim if may_hide_lever(wire, glossary, left_out) or serves_cutoff(wire, glossary) { result }

  could_hide_lever(wire, glossary, left_out)
    or wire.is_loose()
    or brake_served(wire, glossary) is not none
}

fn brake_served(wire: Contact, glossary: Glossary) -> Function? {
  claim (result is not none) == serves_cutoff(wire, glossary)
  claim if result is some(function) { is_listed_cutoff(function, glossary) }

  :known(job) = wire.meaning else return none
  glossary.functions[try job.functions.first_where(name => glossary.is_brake(name))]
}

fn spare_brake(wire: Contact, glossary: Glossary) -> Function? {
  claim (result is not none) == is_spare_lever(wire, glossary)
  claim if result is some(function) { is_listed_cutoff(function, glossary) }

  if wire.pin.usage != :spare or wire.meaning is :known(_) { return none }
  glossary.brake_named(wire.pin.label)
}

// The terms of the claims above.

spec fn Harness.is_unwirable_lever(self, lever: Part, glossary: Glossary) -> Bool {
  lever.is_brake()
    and has_listed_function(lever, glossary)
    and @is_on_one_brake_plug(lever, glossary)
    and not @has_every_wire(lever)
}

// If the connector shows a brake cutoff, it has a cutoff's own wire, or else each of its unknown,
// spare or left-out wires is in one of the levers among `parts`.
pub spec fn Harness.has_its_lever(self, plug: Int, parts: [Part], glossary: Glossary) -> Bool {
  every at, wire in @contacts {
    if @shows_cutoff(plug, glossary)
        and wire.pin.connector == plug
        and may_hide_lever(wire, glossary, @left_out) {
      @has_cutoff_wire_on(plug, glossary) or is_in_brake(at, parts)
    }
  }
}

// If the connector is named for a brake cutoff, it has a cutoff's own wire, or else one of the
// levers among `parts` has no pin anywhere else.
pub spec fn Harness.has_its_named_lever(
  self,
  plug: Int,
  parts: [Part],
  glossary: Glossary,
) -> Bool {
  if @connectors.get(plug) is some(connector) and names_cutoff(connector.name, glossary) {
    @has_cutoff_wire_on(plug, glossary) or any part in parts {
      part.is_brake() and every at in part.pins { @contacts.get(at)?.pin.connector == plug }
    }
  }
}

spec fn is_spare_lever(wire: Contact, glossary: Glossary) -> Bool {
  wire.pin.usage == :spare
    and wire.meaning is not :known(_)
    and names_cutoff(wire.pin.label, glossary)
}

// The wire's connector has enough signals, or else one of the levers lacks a wire.
pub spec fn Harness.hides_no_lever(self, wire: Contact, glossary: Glossary) -> Bool {
  not may_hide_lever(wire, glossary, @left_out)
    or @has_enough_signals(wire.pin.connector, glossary)
    or any part in @parts { part.is_brake() and not @has_every_wire(part) }
}

// The connector has a cutoff's own wire for each ground that's labeled as that cutoff's, and
// likewise for each supply.
pub spec fn Harness.has_enough_signals(self, plug: Int, glossary: Glossary) -> Bool {
  every named in @contacts {
    if named.pin.connector == plug
        and glossary.term(named.pin.label) is some(term)
        and term.function is some(name)
        and is_cutoff_function(name, glossary)
        and glossary.is_common(term.role) {
      @contacts.count(wire => is_labeled(wire, plug, term, glossary))
        <= @contacts.count(wire => is_own_wire_on(wire, plug, name))
    }
  }
}

// The wire is on the connector, and its label by itself means this term.
spec fn is_labeled(wire: Contact, plug: Int, term: Term, glossary: Glossary) -> Bool {
  wire.pin.connector == plug and glossary.term(wire.pin.label) == term
}

spec fn is_own_wire_on(wire: Contact, plug: Int, function: Str) -> Bool {
  wire.pin.connector == plug and wire.serves(function) and not wire.is_common()
}

spec fn may_hide_lever(wire: Contact, glossary: Glossary, left_out: [Text]) -> Bool {
  wire.meaning is not :known(_)
    or wire.pin.usage == :spare
    or (serves_only(wire, left_out) and not serves_cutoff(wire, glossary))
}

pub spec fn Harness.shows_cutoff(self, plug: Int, glossary: Glossary) -> Bool {
  (@connectors.get(plug) is some(connector) and names_cutoff(connector.name, glossary))
    or any wire in @contacts { wire.pin.connector == plug and serves_cutoff(wire, glossary) }
}

pub spec fn Harness.has_cutoff_wire_on(self, plug: Int, glossary: Glossary) -> Bool {
  any wire in @contacts {
    wire.pin.connector == plug and is_cutoff_wire(wire, glossary)
  }
}

pub spec fn is_in_brake(at: Size, parts: [Part]) -> Bool {
  any part in parts { part.is_brake() and part.pins.has(at) }
}

spec fn Harness.keeps_levers_apart(self, glossary: Glossary) -> Bool {
  every part in @parts {
    if part.is_brake() { @is_on_one_brake_plug(part, glossary) }
  }
}

spec fn Harness.is_on_one_brake_plug(self, part: Part, glossary: Glossary) -> Bool {
  every a in part.pins {
    every b in part.pins {
      if @is_on_brake_plug(a, glossary) and @is_on_brake_plug(b, glossary) {
        @plug_of(a) == @plug_of(b)
      }
    }
  }
}

spec fn Harness.is_on_brake_plug(self, at: Size, glossary: Glossary) -> Bool {
  @plug_of(at) is some(plug)
    and @connectors.get(plug) is some(connector)
    and names_cutoff(connector.name, glossary)
}

spec fn is_listed_cutoff(function: Function, glossary: Glossary) -> Bool {
  function.importance == :brake_cutoff and glossary.functions.get(function.name) == function
}
