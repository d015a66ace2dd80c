// One side of a job: its pins, what each one does, and the parts that they make up. labels.stet
// says what each pin does, gathering.stet makes the parts, and levers.stet adds the levers that
// the bicycle's sheet shows without their signals.
import ./glossary { Function, Glossary, Term, is_cutoff_function, names_cutoff }
import ./indexes { indexes_where }
import ./labels {
  Contact, follows_connector, follows_label, identify, is_cutoff_wire, serves_cutoff, serves_only,
}
import ./sheet { Connector, Sheet, is_same_pin }

part gathering, levers

pub type PartKind =
  // One instance of a function, such as the left brake lever. Each of its pins serves the function.
  | instance(Function)
  // A common wire that serves no function. It's the part's only pin.
  | loose_wire
  // A lever that the plug shows, but whose signal isn't identified, so it can never be wired. Its
  // pins are the wires that might be its own, and there may be none. See levers.stet.
  | unidentified_lever(Function, plug: Size)

// `pins` are indexes into the harness's contacts.
pub data Part { kind: PartKind, pins: List<Size> }

// `left_out` names the functions that this job does without. Their parts are gathered as usual.
pub type Harness {
  pub readonly connectors: List<Connector>,
  pub readonly contacts: List<Contact>,
  pub readonly parts: List<Part>,
  pub readonly left_out: List<Text>,
}
  claim every contact in @contacts { contact.pin.connector < @connectors.size }
  claim every i, a in @contacts {
    every j, b in @contacts {
      if is_same_pin(a.pin, b.pin) { i == j }
    }
  }

pub fn Part.function(self) -> read Function? {
  // Other claims call this, so a slip here could leave them saying nothing.
  claim (result is none) == (@kind is :loose_wire)
  claim if @kind is :instance(own) | :unidentified_lever(own, _) { result == own }

  match @kind {
    :instance(function) | :unidentified_lever(function, _) => function
    :loose_wire => none
  }
}

pub fn Part.is_brake(self) -> Bool { @function()?.importance == :brake_cutoff }

pub fn Part.is_left_out(self, left_out: [Text]) -> Bool {
  @function() is some(function) and left_out.has(function.name)
}

// It has just the sheet's pins, each with the meaning that the glossary gives it.
pub spec fn Harness.is_reading_of(self, sheet: Sheet, glossary: Glossary) -> Bool {
  @connectors == sheet.connectors
    and @contacts.size == sheet.pins.size
    and every at, contact in @contacts {
      contact.pin == sheet.pins[at]
        and follows_label(contact, glossary)
        and follows_connector(contact, sheet, glossary)
    }
}

// What holds of the parts on both sides.
pub spec fn Harness.has_sound_parts(self, glossary: Glossary) -> Bool {
  // A part that could be wired has no pin of another function's, such as one named by --without.
  (every part in @parts {
    if @has_every_wire(part) { @has_only_its_pins(part) }
  })
    and (every part in @parts { has_listed_function(part, glossary) })
    // The verdict looks for brakes among the parts, so each of a cutoff's pins has to be in one.
    and every at, contact in @contacts {
      if serves_cutoff(contact, glossary) { is_in_brake(at, @parts) }
    }
}

pub spec fn has_listed_function(part: Part, glossary: Glossary) -> Bool {
  function = part.function() else return true
  glossary.functions.get(function.name) == function
}

spec fn Harness.plug_of(self, at: Size) -> Size? { @contacts.get(at)?.pin.connector }

pub fn Harness.of_controller(sheet: Sheet, glossary: Glossary, left_out: [Text] = []) -> Harness {
  claim result.is_reading_of(sheet, glossary) and result.left_out == left_out
  claim result.has_sound_parts(glossary)
  claim every _, function in glossary.functions { result.gathers(function, result.parts) }
  claim every part in result.parts { result.repeats_no_wire(part.pins) }

  var harness = Harness.without_parts(sheet, glossary, left_out)
  harness.parts = harness.gathered_parts(glossary, in_levers: Set(), brake_plugs: [])
  harness.sort_parts()
  harness
}

// Unlike the controller, the bicycle may show a lever without identifying its signal.
pub fn Harness.of_bicycle(sheet: Sheet, glossary: Glossary, left_out: [Text] = []) -> Harness {
  claim result.is_reading_of(sheet, glossary) and result.left_out == left_out
  claim result.has_sound_parts(glossary)

  // No function could be wired without one of its wires. A cutoff's common wire may be in an
  // unidentified lever instead.
  claim every _, function in glossary.functions {
    if function.importance != :brake_cutoff { result.gathers(function, result.parts) }
  }

  // An unknown wire is never paired, so a lever that has one keeps the result from being complete.
  claim every index in 0..result.connectors.size {
    result.has_its_lever(index, result.parts, glossary)
  }

  // So does a lever that has no wire of its own.
  claim every index in 0..result.connectors.size {
    result.has_its_named_lever(index, result.parts, glossary)
  }

  claim every at, wire in result.contacts {
    if is_spare_lever(wire, glossary) { is_in_brake(at, result.parts) }
  }

  claim every wire in result.contacts { result.hides_no_lever(wire, glossary) }

  // Two connectors that are named for brakes are never one lever.
  claim result.keeps_levers_apart(glossary)

  var harness = Harness.without_parts(sheet, glossary, left_out)
  levers = harness.levers_without_signals(glossary)
  in_levers = Set.of(levers.flat_map(lever => lever.pins))
  brake_plugs = indexes_where(sheet.connectors, plug => glossary.brake_named(plug.name) is not none)
  harness.parts = levers + harness.gathered_parts(glossary, in_levers, brake_plugs)
  prove every at in 0..harness.contacts.size {
    if in_levers.has(at) { is_in_brake(at, harness.parts) }
  }

  prove every at, contact in harness.contacts {
    if serves_cutoff(contact, glossary) { is_in_brake(at, harness.parts) }
  }

  harness.add_further_levers(in_levers, glossary)
  prove harness.has_sound_parts(glossary)
  spec unsorted = harness
  harness.sort_parts()
  proof order_is_ignored(unsorted, harness, glossary)

  harness
}

fn Harness.without_parts(sheet: Sheet, glossary: Glossary, left_out: [Text]) -> Harness {
  Harness { connectors: sheet.connectors, contacts: identify(sheet, glossary), parts: [], left_out }
}

fn Harness.sort_parts(edit self) { @parts.sort_by(part => first_row(part, @contacts)) }

proof fn order_is_ignored(before: Harness, after: Harness, glossary: Glossary) {
  require after.connectors == before.connectors, after.contacts == before.contacts
  require after.left_out == before.left_out
  require every part in after.parts { before.parts.has(part) }
  require every part in before.parts { after.parts.has(part) }
  claim if before.keeps_levers_apart(glossary) { after.keeps_levers_apart(glossary) }
  claim if before.has_sound_parts(glossary) { after.has_sound_parts(glossary) }
  claim every wire in before.contacts {
    if before.hides_no_lever(wire, glossary) { after.hides_no_lever(wire, glossary) }
  }
}

// Where the part starts on the sheet. A lever with no pins starts where its plug does.
fn first_row(part: Part, contacts: [Contact]) -> Size {
  if part.pins.first() is some(first) { return first }
  :unidentified_lever(_, plug) = part.kind else panic("any other part has a pin")
  contacts.find_where(contact => contact.pin.connector == plug) else panic("a plug has a pin")
}

// The wires that the glossary says the part needs, and that the sheet doesn't show.
pub fn Harness.missing_roles(self, part: Part) -> List<Text> {
  function = part.function() else return []

  // An unidentified lever may hold another function's spare wires.
  found = part.pins.filter(at => @contacts[at].is_common() or @contacts[at].serves(function.name))
  function.roles
    .filter(role => not role.is_optional and not found.any(at => @contacts[at].role() == role.name))
    .map(role => role.name)
}

// The part has a pin for each wire of its function that isn't optional. A lever also needs one that
// isn't common, since a common wire may go to any function's terminal.
pub spec fn Harness.has_every_wire(self, part: Part) -> Bool {
  function = part.function() else return true
  (not part.is_brake() or any at in part.pins { @is_own_wire_at(at, function) })
    and every role in function.roles {
      role.is_optional or any at in part.pins {
        @contacts.get(at)?.meaning is some(:known(job))
          and job.role == role.name
          and (job.is_common or job.functions.has(function.name))
      }
    }
}

spec fn Harness.is_own_wire_at(self, at: Size, function: Function) -> Bool {
  @contacts.get(at)?.meaning is some(:known(job))
    and not job.is_common
    and job.functions.has(function.name)
}

pub fn Harness.is_whole(self, part: Part) -> Bool {
  claim result == @has_every_wire(part)

  @missing_roles(part).is_empty() and (@has_own_wire(part) or not part.is_brake())
}

fn Harness.has_own_wire(self, part: Part) -> Bool {
  function = part.function() else return false
  part.pins.any(at => not @contacts[at].is_common() and @contacts[at].serves(function.name))
}

pub fn Harness.connector_of(self, at: Size) -> read Connector {
  @connectors[@contacts[at].pin.connector]
}

// Whether the pin is on a connector with an unidentified one, and so may be part of a function that
// nobody has named yet.
pub fn Harness.is_beside_unidentified(self, at: Size) -> Bool {
  connector = @contacts[at].pin.connector
  @contacts.any(other => other.pin.connector == connector and other.is_unidentified())
}

// The first part that has the pin. A part that's left out comes after any that's kept.
pub fn Harness.owner_of(self, pin: Size) -> Size? {
  @parts.find_where(part => part.pins.has(pin) and not part.is_left_out(@left_out))
    else @parts.find_where(part => part.pins.has(pin))
}

// The indexes of the parts that have this function.
pub fn Harness.parts_with(self, function: Str) -> List<Size> {
  indexes_where(@parts, part => part.function()?.name == function)
}

// Names a pin as in "throttle:2".
pub fn Harness.place(self, at: Size) -> Text {
  "{@connector_of(at).name}:{@contacts[at].pin.position}"
}

// Names a part as in "brake (left lever)".
pub fn Harness.part_name(self, part: Part) -> Text {
  var names = List<Text>()
  if part.kind is :unidentified_lever(_, plug) { names.push(@connectors[plug].name) }
  for at in part.pins { names.push_unique(@connector_of(at).name) }

  title: Str = match part.kind {
    :instance(function) | :unidentified_lever(function, _) => function.name
    :loose_wire => @contacts[part.pins[0]].role() else panic("a loose wire has a job")
  }

  if names == [title] { title } else { "{title} ({names.join(", ")})" }
}
