// Finds the levers that the bicycle's sheet shows, but whose signal it doesn't identify.
part of harness

// The levers on connectors that show a brake cutoff, but not which wire is its own. None has a
// cutoff's own wire, so none can ever be wired.
fn Harness.unidentified_levers(self, glossary: Glossary) -> List<Part> {
  claim every index in 0..@connectors.size { @has_its_lever(index, result, glossary) }
  claim every index in 0..@connectors.size { @has_its_named_lever(index, result, glossary) }
  claim every at, wire in @contacts {
    if is_spare_lever(wire, glossary) { is_in_brake(at, result) }
  }

  claim every lever in result { lever.is_brake() and has_listed_function(lever, glossary) }
  claim every lever in result { @is_on_one_brake_plug(lever, glossary) }

  claim every lever in result { not @has_every_wire(lever) }

  var levers = List<Part>()
  for index in 0..@connectors.size {
    invariant every done in 0..index { @has_its_named_lever(done, levers, glossary) }
    invariant every at, wire in @contacts {
      if wire.pin.connector < index and is_spare_lever(wire, glossary) { is_in_brake(at, levers) }
    }

    levers += @unidentified_levers_on(index, glossary)
  }

  levers
}

fn Harness.unidentified_levers_on(self, index: Size, glossary: Glossary) -> List<Part> {
  claim @has_its_lever(index, result, glossary)
  claim @has_its_named_lever(index, result, glossary)
  claim every at, wire in @contacts {
    if wire.pin.connector == index and is_spare_lever(wire, glossary) { is_in_brake(at, result) }
  }

  claim every lever in result { lever.is_brake() and has_listed_function(lever, glossary) }
  claim every lever in result { @is_on_one_brake_plug(lever, glossary) }

  claim every lever in result { not @has_every_wire(lever) }

  pins = indexes_where(@contacts, wire => {
    wire.pin.connector == index and may_serve_brake(wire, glossary, @left_out)
  })

  wires = pins.map(at => @contacts[at])
  prove every at, wire in @contacts {
    if wire.pin.connector == index and may_serve_brake(wire, glossary, @left_out) {
      pins.has(at) and wires.has(wire)
    }
  }

  prove every wire in @contacts {
    if wire.pin.connector == index
        and (may_hide_lever(wire, glossary, @left_out) or serves_cutoff(wire, glossary)) {
      wires.has(wire)
    }
  }

  function = unidentified_brake(@connectors[index], wires, glossary, @left_out)
    else return pins.filter_map(at => @spare_lever(at, glossary))
  [Part { kind: :unidentified_lever(function, index), pins }]
}

// `wires` are those of the connector's that may serve a brake.
fn unidentified_brake(
  connector: Connector,
  wires: [Contact],
  glossary: Glossary,
  left_out: [Text],
) -> Function? {
  claim if result is some(function) { is_listed_cutoff(function, glossary) }
  claim if result is none and not any wire in wires { is_cutoff_wire(wire, glossary) } {
    not names_cutoff(connector.name, glossary)
      and not ((any wire in wires { may_hide_lever(wire, glossary, left_out) })
        and any wire in wires { serves_cutoff(wire, glossary) })
  }

  has_own_wire =
    wires.any(wire => not wire.is_common() and brake_served(wire, glossary) is not none)
  if has_own_wire { return none }
  if glossary.brake_named(connector.name) is some(function) { return function }

  // A plug of another name may only carry the ground or the supply of a lever that's elsewhere.
  if not wires.any(wire => could_hide_lever(wire, glossary, left_out)) { return none }
  wires.filter_map(wire => spare_brake(wire, glossary)).first()
    else wires.filter_map(wire => brake_served(wire, glossary)).first()
}

// A spare wire whose label is a brake's name shows a lever, even on another lever's plug.
fn Harness.spare_lever(self, at: Size, glossary: Glossary) -> Part? {
  function = try spare_brake(@contacts[at], glossary)
  Part { kind: :unidentified_lever(function, @contacts[at].pin.connector), pins: [at] }
}

// Adds the levers that only their grounds or supplies show, beside an identified one. Those wires
// stay in their other parts too, since nothing says which lever each belongs to.
fn Harness.add_further_levers(edit self, glossary: Glossary) {
  proved require @keeps_levers_apart(glossary)
  claim @keeps_levers_apart(glossary)
  claim every wire in @contacts { @hides_no_lever(wire, glossary) }
  claim every part in old @parts { @parts.has(part) }
  claim every part in @parts {
    (old @parts).has(part) or (has_listed_function(part, glossary) and not @has_every_wire(part))
  }

  for index in 0..@connectors.size {
    invariant every wire in @contacts {
      if wire.pin.connector < index { @hides_no_lever(wire, glossary) }
    }

    if @further_lever_on(index, glossary) is some(lever) { @parts.push(lever) }
  }
}

fn Harness.further_lever_on(self, index: Size, glossary: Glossary) -> Part? {
  claim if result is none {
    every wire in @contacts {
      if wire.pin.connector == index { @hides_no_lever(wire, glossary) }
    }
  }

  claim if result is some(lever) {
    lever.is_brake()
      and has_listed_function(lever, glossary)
      and @is_on_one_brake_plug(lever, glossary)
      and not @has_every_wire(lever)
  }

  plug = indexes_where(@contacts, wire => wire.pin.connector == index)
  if not plug.any(at => could_hide_lever(@contacts[at], glossary, @left_out)) { return none }
  function = try @cutoff_short_of_signals(index, glossary)

  is_reported = @parts.any(part => {
    part.is_brake() and not @has_own_wire(part) and part.pins.any(at => plug.has(at))
  })

  if is_reported { return none }
  pins = plug.filter(at => @contacts[at].is_common() and @contacts[at].serves(function.name))
  Part { kind: :unidentified_lever(function, index), pins }
}

// A cutoff that has fewer signals on the connector than grounds that are labeled as its own, or
// than such supplies.
fn Harness.cutoff_short_of_signals(self, index: Size, glossary: Glossary) -> Function? {
  claim if result is none { @has_enough_signals(index, glossary) }
  claim if result is some(function) { is_listed_cutoff(function, glossary) }

  for named in @contacts {
    if named.pin.connector != index { continue }
    term = glossary.term(named.pin.label) else continue
    name = term.function else continue
    if not glossary.is_brake(name) or not glossary.is_common(term.role) { continue }

    function = glossary.functions[name]
    labeled =
      @contacts.count(wire => wire.pin.connector == index and glossary.term(wire.pin.label) == term)
    if labeled > @count_signals(index, function, glossary) { return function }
  }

  none
}

// A cutoff may have several wires of its own, and one of each makes one signal. An optional one
// only counts if they all are.
fn Harness.count_signals(self, index: Size, function: Function, glossary: Glossary) -> Int {
  claim result <= @contacts.count(wire => is_own_wire_on(wire, index, function.name))

  own = function.roles.filter(role => not glossary.is_common(role.name))
  roles = own.filter(role => not role.is_optional or own.all(other => other.is_optional))
  wires = @contacts.filter(wire => {
    wire.pin.connector == index and wire.serves(function.name) and not wire.is_common()
  })

  roles.map(role => wires.count(wire => wire.role() == role.name)).max() else 0
}

// A wire that's never paired could be a lever's, since no terminal bears out its label. A
// cutoff's wire that's left out hides nothing, since its own lever is unmatched.
fn could_hide_lever(wire: Contact, glossary: Glossary, left_out: [Text]) -> Bool {
  claim result == may_hide_lever(wire, glossary, left_out)

  wire.meaning is not :known(_)
    or wire.pin.usage == :spare
    or (wire.is_left_out(left_out) and brake_served(wire, glossary) is none)
}

fn may_serve_brake(wire: Contact, glossary: Glossary, left_out: [Text]) -> Bool {
  claim if may_hide_lever(wire, glossary, left_out) or serves_cutoff(wire, glossary) { result }

  could_hide_lever(wire, glossary, left_out)
    or wire.is_loose()
    or brake_served(wire, glossary) is not none
}

fn brake_served(wire: Contact, glossary: Glossary) -> Function? {
  claim (result is not none) == serves_cutoff(wire, glossary)
  claim if result is some(function) { is_listed_cutoff(function, glossary) }

  :known(job) = wire.meaning else return none
  glossary.functions[try job.functions.first_where(name => glossary.is_brake(name))]
}

fn spare_brake(wire: Contact, glossary: Glossary) -> Function? {
  claim (result is not none) == is_spare_lever(wire, glossary)
  claim if result is some(function) { is_listed_cutoff(function, glossary) }

  if wire.pin.usage != :spare or wire.meaning is :known(_) { return none }
  glossary.brake_named(wire.pin.label)
}

// The terms of the claims above.

// If the connector shows a brake cutoff, it has a cutoff's own wire, or else each of its unknown,
// spare or left-out wires is in one of the levers among `parts`.
pub spec fn Harness.has_its_lever(self, index: Int, parts: [Part], glossary: Glossary) -> Bool {
  every at, wire in @contacts {
    if @shows_cutoff(index, glossary)
        and wire.pin.connector == index
        and may_hide_lever(wire, glossary, @left_out) {
      @has_cutoff_wire_on(index, glossary) or is_in_brake(at, parts)
    }
  }
}

// If the connector is named for a brake cutoff, it has a cutoff's own wire, or else one of the
// levers among `parts` has no pin anywhere else.
pub spec fn Harness.has_its_named_lever(
  self,
  index: Int,
  parts: [Part],
  glossary: Glossary,
) -> Bool {
  if @connectors.get(index) is some(connector) and names_cutoff(connector.name, glossary) {
    @has_cutoff_wire_on(index, glossary) or any part in parts {
      part.is_brake() and every at in part.pins { @contacts.get(at)?.pin.connector == index }
    }
  }
}

spec fn is_spare_lever(wire: Contact, glossary: Glossary) -> Bool {
  wire.pin.usage == :spare
    and wire.meaning is not :known(_)
    and names_cutoff(wire.pin.label, glossary)
}

// The wire's connector has enough signals, or else one of the levers lacks a wire.
pub spec fn Harness.hides_no_lever(self, wire: Contact, glossary: Glossary) -> Bool {
  not may_hide_lever(wire, glossary, @left_out)
    or @has_enough_signals(wire.pin.connector, glossary)
    or any part in @parts { part.is_brake() and not @has_every_wire(part) }
}

// The connector has a cutoff's own wire for each ground that's labeled as that cutoff's, and
// likewise for each supply.
pub spec fn Harness.has_enough_signals(self, index: Int, glossary: Glossary) -> Bool {
  every named in @contacts {
    if named.pin.connector == index
        and glossary.term(named.pin.label) is some(term)
        and term.function is some(name)
        and is_cutoff_function(name, glossary)
        and glossary.is_common(term.role) {
      @contacts.count(wire => is_labeled(wire, index, term, glossary))
        <= @contacts.count(wire => is_own_wire_on(wire, index, name))
    }
  }
}

// The wire is on the connector, and its label by itself means this term.
spec fn is_labeled(wire: Contact, index: Int, term: Term, glossary: Glossary) -> Bool {
  wire.pin.connector == index and glossary.term(wire.pin.label) == term
}

spec fn is_own_wire_on(wire: Contact, index: Int, function: Str) -> Bool {
  wire.pin.connector == index and wire.serves(function) and not wire.is_common()
}

spec fn may_hide_lever(wire: Contact, glossary: Glossary, left_out: [Text]) -> Bool {
  wire.meaning is not :known(_)
    or wire.pin.usage == :spare
    or (serves_only(wire, left_out) and not serves_cutoff(wire, glossary))
}

pub spec fn Harness.shows_cutoff(self, index: Int, glossary: Glossary) -> Bool {
  (@connectors.get(index) is some(connector) and names_cutoff(connector.name, glossary))
    or any wire in @contacts {
      wire.pin.connector == index and serves_cutoff(wire, glossary)
    }
}

pub spec fn Harness.has_cutoff_wire_on(self, index: Int, glossary: Glossary) -> Bool {
  any wire in @contacts {
    wire.pin.connector == index and is_cutoff_wire(wire, glossary)
  }
}

pub spec fn is_in_brake(at: Size, parts: [Part]) -> Bool {
  any part in parts { part.is_brake() and part.pins.has(at) }
}

spec fn Harness.keeps_levers_apart(self, glossary: Glossary) -> Bool {
  every part in @parts {
    if part.is_brake() { @is_on_one_brake_plug(part, glossary) }
  }
}

spec fn Harness.is_on_one_brake_plug(self, part: Part, glossary: Glossary) -> Bool {
  every a in part.pins {
    every b in part.pins {
      if @is_on_brake_plug(a, glossary) and @is_on_brake_plug(b, glossary) {
        @plug_of(a) == @plug_of(b)
      }
    }
  }
}

spec fn Harness.is_on_brake_plug(self, at: Size, glossary: Glossary) -> Bool {
  @plug_of(at) is some(index)
    and @connectors.get(index) is some(connector)
    and names_cutoff(connector.name, glossary)
}

spec fn is_listed_cutoff(function: Function, glossary: Glossary) -> Bool {
  function.importance == :brake_cutoff and glossary.functions.get(function.name) == function
}
