// Gathers one side's pins into whole functions.
import ./glossary { Function, Glossary, Term, is_cutoff_function, names_cutoff }
import ./indexes { indexes_where }
import ./labels {
  Contact, follows_connector, follows_label, identify, is_cutoff_wire, serves_cutoff, serves_only,
}
import ./sheet { Connector, Sheet, is_same_pin }

part gathering

// One instance of a function, such as the left brake lever, or else a common wire on its own.
// `pins` are indexes into the harness's contacts. Only an unidentified lever has pins that don't
// serve its function. It may even have no pins, so `shown_by` is the connector that shows it.
pub data Part { function: Function?, pins: List<Size>, shown_by: Size? = none }

// `left_out` names the functions that this job does without. Their parts are gathered as usual.
pub type Harness {
  pub readonly connectors: List<Connector>,
  pub readonly contacts: List<Contact>,
  pub readonly parts: List<Part>,
  pub readonly left_out: List<Text>,
}
  claim every contact in @contacts { contact.pin.connector < @connectors.size }
  claim every i, a in @contacts {
    every j, b in @contacts {
      if is_same_pin(a.pin, b.pin) { i == j }
    }
  }

pub type Side = bicycle | controller

pub fn Part.is_brake(self) -> Bool { @function?.importance == :brake_cutoff }

pub fn Part.is_left_out(self, left_out: [Text]) -> Bool {
  @function is some(function) and left_out.has(function.name)
}

spec fn is_listed_cutoff(function: Function, glossary: Glossary) -> Bool {
  function.importance == :brake_cutoff and glossary.functions.get(function.name) == function
}

pub spec fn Harness.shows_cutoff(self, index: Int, glossary: Glossary) -> Bool {
  (@connectors.get(index) is some(connector) and names_cutoff(connector.name, glossary))
    or any wire in @contacts {
      wire.pin.connector == index and serves_cutoff(wire, glossary)
    }
}

pub spec fn Harness.has_cutoff_wire_on(self, index: Int, glossary: Glossary) -> Bool {
  any wire in @contacts {
    wire.pin.connector == index and is_cutoff_wire(wire, glossary)
  }
}

spec fn may_hide_lever(wire: Contact, glossary: Glossary, left_out: [Text]) -> Bool {
  wire.meaning is not :known(_)
    or wire.pin.usage == :spare
    or (serves_only(wire, left_out) and not serves_cutoff(wire, glossary))
}

// If the connector shows a brake cutoff, it has a cutoff's own wire, or else each of its unknown,
// spare or left-out wires is in one of the levers among `parts`.
pub spec fn Harness.has_its_lever(self, index: Int, parts: [Part], glossary: Glossary) -> Bool {
  every at, wire in @contacts {
    if @shows_cutoff(index, glossary)
        and wire.pin.connector == index
        and may_hide_lever(wire, glossary, @left_out) {
      @has_cutoff_wire_on(index, glossary) or is_in_brake(at, parts)
    }
  }
}

// If the connector is named for a brake cutoff, it has a cutoff's own wire, or else one of the
// levers among `parts` has no pin anywhere else.
pub spec fn Harness.has_its_named_lever(
  self,
  index: Int,
  parts: [Part],
  glossary: Glossary,
) -> Bool {
  if @connectors.get(index) is some(connector) and names_cutoff(connector.name, glossary) {
    @has_cutoff_wire_on(index, glossary) or any part in parts {
      part.is_brake() and every at in part.pins { @contacts.get(at)?.pin.connector == index }
    }
  }
}

// The wire is on the connector, and its label by itself means this term.
spec fn is_labeled(wire: Contact, index: Int, term: Term, glossary: Glossary) -> Bool {
  wire.pin.connector == index and glossary.term(wire.pin.label) == term
}

spec fn is_own_wire_on(wire: Contact, index: Int, function: Str) -> Bool {
  wire.pin.connector == index and wire.serves(function) and not wire.is_common()
}

// The connector has a cutoff's own wire for each ground that's labeled as that cutoff's, and
// likewise for each supply.
pub spec fn Harness.has_enough_signals(self, index: Int, glossary: Glossary) -> Bool {
  every named in @contacts {
    if named.pin.connector == index
        and glossary.term(named.pin.label) is some(term)
        and term.function is some(name)
        and is_cutoff_function(name, glossary)
        and glossary.is_common(term.role) {
      @contacts.count(wire => is_labeled(wire, index, term, glossary))
        <= @contacts.count(wire => is_own_wire_on(wire, index, name))
    }
  }
}

// The wire's connector has enough signals, or else one of the levers lacks a wire.
pub spec fn Harness.hides_no_lever(self, wire: Contact, glossary: Glossary) -> Bool {
  not may_hide_lever(wire, glossary, @left_out)
    or @has_enough_signals(wire.pin.connector, glossary)
    or any part in @parts { part.is_brake() and not @has_every_wire(part) }
}

spec fn is_spare_lever(wire: Contact, glossary: Glossary) -> Bool {
  wire.pin.usage == :spare
    and wire.meaning is not :known(_)
    and names_cutoff(wire.pin.label, glossary)
}

// It has just the sheet's pins, each with the meaning that the glossary gives it.
pub spec fn Harness.is_reading_of(self, sheet: Sheet, glossary: Glossary) -> Bool {
  @connectors == sheet.connectors
    and @contacts.size == sheet.pins.size
    and every at, contact in @contacts {
      contact.pin == sheet.pins[at]
        and follows_label(contact, glossary)
        and follows_connector(contact, sheet, glossary)
    }
}

pub spec fn is_in_brake(at: Size, parts: [Part]) -> Bool {
  any part in parts { part.is_brake() and part.pins.has(at) }
}

pub spec fn has_listed_function(part: Part, glossary: Glossary) -> Bool {
  function = part.function else return true
  glossary.functions.get(function.name) == function
}

spec fn Harness.keeps_levers_apart(self, glossary: Glossary) -> Bool {
  every part in @parts {
    if part.is_brake() { @is_on_one_brake_plug(part, glossary) }
  }
}

spec fn Harness.is_on_one_brake_plug(self, part: Part, glossary: Glossary) -> Bool {
  every a in part.pins {
    every b in part.pins {
      if @is_on_brake_plug(a, glossary) and @is_on_brake_plug(b, glossary) {
        @plug_of(a) == @plug_of(b)
      }
    }
  }
}

spec fn Harness.is_on_brake_plug(self, at: Size, glossary: Glossary) -> Bool {
  @plug_of(at) is some(index)
    and @connectors.get(index) is some(connector)
    and names_cutoff(connector.name, glossary)
}

spec fn Harness.plug_of(self, at: Size) -> Size? { @contacts.get(at)?.pin.connector }

pub fn Harness.new(side: Side, sheet: Sheet, glossary: Glossary, left_out: [Text] = []) -> Harness {
  claim result.is_reading_of(sheet, glossary) and result.left_out == left_out

  // A part that could be wired has no pin of another function's, such as one named by --without.
  claim every part in result.parts {
    if result.has_every_wire(part) { result.has_only_its_pins(part) }
  }

  // The verdict looks for brakes among the parts, so each of a cutoff's pins has to be in one.
  claim every at, contact in result.contacts {
    if serves_cutoff(contact, glossary) { is_in_brake(at, result.parts) }
  }

  // So does any other function's, apart from a spare repeat, or it could be wired without one of
  // its wires. On the bicycle, a cutoff's common wire may be in an unidentified lever instead.
  claim every _, function in glossary.functions {
    if side == :controller or function.importance != :brake_cutoff {
      result.gathers(function, result.parts)
    }
  }

  claim every part in result.parts { has_listed_function(part, glossary) }
  claim if side == :controller {
    every part in result.parts { result.repeats_no_wire(part.pins) }
  }

  // An unknown wire is never paired, so a lever that has one keeps the result from being complete.
  claim if side == :bicycle {
    every index in 0..result.connectors.size { result.has_its_lever(index, result.parts, glossary) }
  }

  // So does a lever that has no wire of its own.
  claim if side == :bicycle {
    every index in 0..result.connectors.size {
      result.has_its_named_lever(index, result.parts, glossary)
    }
  }

  claim if side == :bicycle {
    every at, wire in result.contacts {
      if is_spare_lever(wire, glossary) { is_in_brake(at, result.parts) }
    }
  }

  claim if side == :bicycle {
    every wire in result.contacts { result.hides_no_lever(wire, glossary) }
  }

  // Two connectors that are named for brakes are never one lever.
  claim if side == :bicycle { result.keeps_levers_apart(glossary) }

  contacts = identify(sheet, glossary)
  var harness = Harness { connectors: sheet.connectors, contacts, parts: [], left_out }
  if side == :bicycle { harness.parts = harness.unidentified_levers(glossary) }
  in_levers = Set.of(harness.parts.flat_map(lever => lever.pins))
  brake_plugs = indexes_where(sheet.connectors, plug => glossary.brake_named(plug.name) is not none)
  for name, function in glossary.functions {
    invariant harness.contacts == contacts
    invariant every part in harness.parts {
      if harness.has_every_wire(part) { harness.has_only_its_pins(part) }
    }

    invariant every part in harness.parts { has_listed_function(part, glossary) }
    invariant if side == :controller {
      every part in harness.parts { harness.repeats_no_wire(part.pins) }
    }

    invariant if side == :bicycle { harness.keeps_levers_apart(glossary) }
    invariant every done, each in glossary.functions {
      if side == :controller or each.importance != :brake_cutoff {
        _rest.has(done) or harness.gathers(each, harness.parts)
      }
    }

    invariant every at in 0..contacts.size {
      if in_levers.has(at) { is_in_brake(at, harness.parts) }
    }

    invariant every at, contact in contacts {
      if contact.meaning is :known(job) {
        every each in job.functions {
          if is_cutoff_function(each, glossary) and not _rest.has(each) {
            is_in_brake(at, harness.parts)
          }
        }
      }
    }

    var serving = harness.pins_to_gather(function)

    // An unidentified lever's ground may serve a throttle on its plug, but never another lever.
    if glossary.is_brake(name) { serving.retain(at => not in_levers.has(at)) }
    lever_plugs = if side == :bicycle and glossary.is_brake(name) { brake_plugs } else { [] }
    harness.parts += harness.parts_of(function, serving, lever_plugs)
  }

  for at, contact in contacts {
    invariant if side == :bicycle { harness.keeps_levers_apart(glossary) }

    if contact.is_loose() and not in_levers.has(at) {
      harness.parts.push(Part { function: none, pins: [at] })
    }
  }

  if side == :bicycle { harness.add_further_levers(glossary) }
  spec unsorted = harness
  harness.parts.sort_by(part => first_row(part, contacts))
  prove if side == :bicycle { harness.keeps_levers_apart(glossary) } by {
    levers_stay_apart(unsorted, harness, glossary)
  }

  harness
}

proof fn levers_stay_apart(before: Harness, after: Harness, glossary: Glossary) {
  require before.keeps_levers_apart(glossary)
  require after.connectors == before.connectors, after.contacts == before.contacts
  require every part in after.parts { before.parts.has(part) }
  claim after.keeps_levers_apart(glossary)
}

// Where the part starts on the sheet. A lever with no pins starts where its connector does.
fn first_row(part: Part, contacts: [Contact]) -> Size {
  part.pins.first()
    else contacts.find_where(contact => contact.pin.connector == part.shown_by)
    else panic("a connector has a pin")
}

// The levers on connectors that show a brake cutoff, but not which wire is its own. None has a
// cutoff's own wire, so none can ever be wired.
fn Harness.unidentified_levers(self, glossary: Glossary) -> List<Part> {
  claim every index in 0..@connectors.size { @has_its_lever(index, result, glossary) }
  claim every index in 0..@connectors.size { @has_its_named_lever(index, result, glossary) }
  claim every at, wire in @contacts {
    if is_spare_lever(wire, glossary) { is_in_brake(at, result) }
  }

  claim every lever in result { lever.is_brake() and has_listed_function(lever, glossary) }
  claim every lever in result { @is_on_one_brake_plug(lever, glossary) }

  claim every lever in result { not @has_every_wire(lever) }

  var levers = List<Part>()
  for index in 0..@connectors.size {
    invariant every done in 0..index { @has_its_named_lever(done, levers, glossary) }
    invariant every at, wire in @contacts {
      if wire.pin.connector < index and is_spare_lever(wire, glossary) { is_in_brake(at, levers) }
    }

    levers += @unidentified_levers_on(index, glossary)
  }

  levers
}

fn Harness.unidentified_levers_on(self, index: Size, glossary: Glossary) -> List<Part> {
  claim @has_its_lever(index, result, glossary)
  claim @has_its_named_lever(index, result, glossary)
  claim every at, wire in @contacts {
    if wire.pin.connector == index and is_spare_lever(wire, glossary) { is_in_brake(at, result) }
  }

  claim every lever in result { lever.is_brake() and has_listed_function(lever, glossary) }
  claim every lever in result { @is_on_one_brake_plug(lever, glossary) }

  claim every lever in result { not @has_every_wire(lever) }

  pins = indexes_where(@contacts, wire => {
    wire.pin.connector == index and may_serve_brake(wire, glossary, @left_out)
  })

  wires = pins.map(at => @contacts[at])
  prove every at, wire in @contacts {
    if wire.pin.connector == index and may_serve_brake(wire, glossary, @left_out) {
      pins.has(at) and wires.has(wire)
    }
  }

  prove every wire in @contacts {
    if wire.pin.connector == index
        and (may_hide_lever(wire, glossary, @left_out) or serves_cutoff(wire, glossary)) {
      wires.has(wire)
    }
  }

  function = unidentified_brake(@connectors[index], wires, glossary, @left_out)
    else return pins.filter_map(at => @spare_lever(at, glossary))
  [Part { function, pins, shown_by: index }]
}

// A spare wire whose label is a brake's name shows a lever, even on another lever's plug.
fn Harness.spare_lever(self, at: Size, glossary: Glossary) -> Part? {
  Part { function: try spare_brake(@contacts[at], glossary), pins: [at] }
}

fn spare_brake(wire: Contact, glossary: Glossary) -> Function? {
  claim (result is not none) == is_spare_lever(wire, glossary)
  claim if result is some(function) { is_listed_cutoff(function, glossary) }

  if wire.pin.usage != :spare or wire.meaning is :known(_) { return none }
  glossary.brake_named(wire.pin.label)
}

fn brake_served(wire: Contact, glossary: Glossary) -> Function? {
  claim (result is not none) == serves_cutoff(wire, glossary)
  claim if result is some(function) { is_listed_cutoff(function, glossary) }

  :known(job) = wire.meaning else return none
  glossary.functions[try job.functions.first_where(name => glossary.is_brake(name))]
}

// A wire that's never paired could be a lever's, since no terminal bears out its label. A
// cutoff's wire that's left out hides nothing, since its own lever is unmatched.
fn could_hide_lever(wire: Contact, glossary: Glossary, left_out: [Text]) -> Bool {
  claim result == may_hide_lever(wire, glossary, left_out)

  wire.meaning is not :known(_)
    or wire.pin.usage == :spare
    or (wire.is_left_out(left_out) and brake_served(wire, glossary) is none)
}

fn may_serve_brake(wire: Contact, glossary: Glossary, left_out: [Text]) -> Bool {
  claim if may_hide_lever(wire, glossary, left_out) or serves_cutoff(wire, glossary) { result }

  could_hide_lever(wire, glossary, left_out)
    or wire.is_loose()
    or brake_served(wire, glossary) is not none
}

// `wires` are those of the connector's that may serve a brake.
fn unidentified_brake(
  connector: Connector,
  wires: [Contact],
  glossary: Glossary,
  left_out: [Text],
) -> Function? {
  claim if result is some(function) { is_listed_cutoff(function, glossary) }
  claim if result is none and not any wire in wires { is_cutoff_wire(wire, glossary) } {
    not names_cutoff(connector.name, glossary)
      and not ((any wire in wires { may_hide_lever(wire, glossary, left_out) })
        and any wire in wires { serves_cutoff(wire, glossary) })
  }

  has_own_wire =
    wires.any(wire => not wire.is_common() and brake_served(wire, glossary) is not none)
  if has_own_wire { return none }
  if glossary.brake_named(connector.name) is some(function) { return function }

  // A plug of another name may only carry the ground or the supply of a lever that's elsewhere.
  if not wires.any(wire => could_hide_lever(wire, glossary, left_out)) { return none }
  wires.filter_map(wire => spare_brake(wire, glossary)).first()
    else wires.filter_map(wire => brake_served(wire, glossary)).first()
}

// Adds the levers that only their grounds or supplies show, beside an identified one. Those wires
// stay in their other parts too, since nothing says which lever each belongs to.
fn Harness.add_further_levers(edit self, glossary: Glossary) {
  proved require @keeps_levers_apart(glossary)
  claim @keeps_levers_apart(glossary)
  claim every wire in @contacts { @hides_no_lever(wire, glossary) }
  claim every part in old @parts { @parts.has(part) }
  claim every part in @parts {
    (old @parts).has(part) or (has_listed_function(part, glossary) and not @has_every_wire(part))
  }

  for index in 0..@connectors.size {
    invariant every wire in @contacts {
      if wire.pin.connector < index { @hides_no_lever(wire, glossary) }
    }

    if @further_lever_on(index, glossary) is some(lever) { @parts.push(lever) }
  }
}

fn Harness.further_lever_on(self, index: Size, glossary: Glossary) -> Part? {
  claim if result is none {
    every wire in @contacts {
      if wire.pin.connector == index { @hides_no_lever(wire, glossary) }
    }
  }

  claim if result is some(lever) {
    lever.is_brake()
      and has_listed_function(lever, glossary)
      and @is_on_one_brake_plug(lever, glossary)
      and not @has_every_wire(lever)
  }

  plug = indexes_where(@contacts, wire => wire.pin.connector == index)
  if not plug.any(at => could_hide_lever(@contacts[at], glossary, @left_out)) { return none }
  function = try @cutoff_short_of_signals(index, glossary)

  is_reported = @parts.any(part => {
    part.is_brake() and not @has_own_wire(part) and part.pins.any(at => plug.has(at))
  })

  if is_reported { return none }
  pins = plug.filter(at => @contacts[at].is_common() and @contacts[at].serves(function.name))
  Part { function, pins, shown_by: index }
}

// A cutoff that has fewer signals on the connector than grounds that are labeled as its own, or
// than such supplies.
fn Harness.cutoff_short_of_signals(self, index: Size, glossary: Glossary) -> Function? {
  claim if result is none { @has_enough_signals(index, glossary) }
  claim if result is some(function) { is_listed_cutoff(function, glossary) }

  for named in @contacts {
    if named.pin.connector != index { continue }
    term = glossary.term(named.pin.label) else continue
    name = term.function else continue
    if not glossary.is_brake(name) or not glossary.is_common(term.role) { continue }

    function = glossary.functions[name]
    labeled =
      @contacts.count(wire => wire.pin.connector == index and glossary.term(wire.pin.label) == term)
    if labeled > @count_signals(index, function, glossary) { return function }
  }

  none
}

// A cutoff may have several wires of its own, and one of each makes one signal. An optional one
// only counts if they all are.
fn Harness.count_signals(self, index: Size, function: Function, glossary: Glossary) -> Int {
  claim result <= @contacts.count(wire => is_own_wire_on(wire, index, function.name))

  own = function.roles.filter(role => not glossary.is_common(role.name))
  roles = own.filter(role => not role.is_optional or own.all(other => other.is_optional))
  wires = @contacts.filter(wire => {
    wire.pin.connector == index and wire.serves(function.name) and not wire.is_common()
  })

  roles.map(role => wires.count(wire => wire.role() == role.name)).max() else 0
}

// The wires that the glossary says the part needs, and that the sheet doesn't show.
pub fn Harness.missing_roles(self, part: Part) -> List<Text> {
  function = part.function else return []

  // An unidentified lever may hold another function's spare wires.
  found = part.pins.filter(at => @contacts[at].is_common() or @contacts[at].serves(function.name))
  function.roles
    .filter(role => not role.is_optional and not found.any(at => @contacts[at].role() == role.name))
    .map(role => role.name)
}

// The part has a pin for each wire of its function that isn't optional. A lever also needs one that
// isn't common, since a common wire may go to any function's terminal.
pub spec fn Harness.has_every_wire(self, part: Part) -> Bool {
  function = part.function else return true
  (not part.is_brake() or any at in part.pins { @is_own_wire_at(at, function) })
    and every role in function.roles {
      role.is_optional or any at in part.pins {
        @contacts.get(at)?.meaning is some(:known(job))
          and job.role == role.name
          and (job.is_common or job.functions.has(function.name))
      }
    }
}

spec fn Harness.is_own_wire_at(self, at: Size, function: Function) -> Bool {
  @contacts.get(at)?.meaning is some(:known(job))
    and not job.is_common
    and job.functions.has(function.name)
}

pub fn Harness.is_whole(self, part: Part) -> Bool {
  claim result == @has_every_wire(part)

  @missing_roles(part).is_empty() and (@has_own_wire(part) or not part.is_brake())
}

fn Harness.has_own_wire(self, part: Part) -> Bool {
  function = part.function else return false
  part.pins.any(at => not @contacts[at].is_common() and @contacts[at].serves(function.name))
}

pub fn Harness.connector_of(self, at: Size) -> read Connector {
  @connectors[@contacts[at].pin.connector]
}

// Whether the pin is on a connector with an unidentified one, and so may be part of a function that
// nobody has named yet.
pub fn Harness.is_beside_unidentified(self, at: Size) -> Bool {
  connector = @contacts[at].pin.connector
  @contacts.any(other => other.pin.connector == connector and other.is_unidentified())
}

// The first part that has the pin. A part that's left out comes after any that's kept.
pub fn Harness.owner_of(self, pin: Size) -> Size? {
  @parts.find_where(part => part.pins.has(pin) and not part.is_left_out(@left_out))
    else @parts.find_where(part => part.pins.has(pin))
}

// The indexes of the parts that have this function.
pub fn Harness.parts_with(self, function: Str) -> List<Size> {
  indexes_where(@parts, part => part.function?.name == function)
}

// Names a pin as in "throttle:2".
pub fn Harness.place(self, at: Size) -> Text {
  "{@connector_of(at).name}:{@contacts[at].pin.position}"
}

// Names a part as in "brake (left lever)".
pub fn Harness.part_name(self, part: Part) -> Text {
  var names = List<Text>()
  if part.shown_by is some(connector) { names.push(@connectors[connector].name) }
  for at in part.pins { names.push_unique(@connector_of(at).name) }

  title =
    part.function?.name else @contacts[part.pins[0]].role() else panic("a part's pins have jobs")
  if names == [title] { title } else { "{title} ({names.join(", ")})" }
}
