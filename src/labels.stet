// Reads one side's labels with the glossary, and says what each pin does.
import ./glossary { Glossary, Term, is_cutoff_function, lists_wire }
import ./indexes { indexes_where }
import ./sheet { Connector, Pin, Sheet }

// What a pin does. Only a common wire, such as a plug's one ground, can serve several functions or
// none.
pub data Job { role: Text, is_common: Bool, functions: List<Text> }

// An unclear label is a general word, such as "signal", on a connector that doesn't settle it.
pub type Meaning = known(Job) | not_in_glossary | unclear

pub data Contact { pin: Pin, meaning: Meaning }

pub fn Contact.role(self) -> Str? {
  if @meaning is :known(job) { job.role } else { none }
}

pub fn Contact.is_common(self) -> Bool { @meaning is :known(job) and job.is_common }

// A common wire that serves no function.
pub fn Contact.is_loose(self) -> Bool {
  @meaning is :known(job) and job.is_common and job.functions.is_empty()
}

pub fn Contact.serves(self, function: Str) -> Bool {
  @meaning is :known(job) and job.functions.any(name => name == function)
}

pub fn Contact.is_unidentified(self) -> Bool { @meaning is not :known(_) and @pin.usage != :spare }

// The pin serves only functions that are left out.
pub fn Contact.is_left_out(self, left_out: [Text]) -> Bool {
  claim result == serves_only(self, left_out)

  @meaning is :known(job)
    and not job.functions.is_empty()
    and job.functions.all(name => left_out.has(name))
}

// The pin serves one or more of these functions, and no other.
pub spec fn serves_only(contact: Contact, functions: [Text]) -> Bool {
  contact.meaning is :known(job)
    and job.functions.size > 0
    and every name in job.functions { functions.has(name) }
}

pub spec fn serves_cutoff(contact: Contact, glossary: Glossary) -> Bool {
  contact.meaning is :known(job)
    and any name in job.functions { is_cutoff_function(name, glossary) }
}

pub spec fn is_cutoff_wire(wire: Contact, glossary: Glossary) -> Bool {
  wire.meaning is :known(job)
    and not job.is_common
    and any name in job.functions { is_cutoff_function(name, glossary) }
}

// Returns a contact for each of the sheet's pins, in the same order.
pub fn identify(sheet: Sheet, glossary: Glossary) -> List<Contact> {
  claim result.size == sheet.pins.size
  claim every at, contact in result { contact.pin == sheet.pins[at] }
  claim every contact in result { follows_label(contact, glossary) }
  claim every contact in result { follows_connector(contact, sheet, glossary) }

  var contacts = sheet.pins.map(pin => Contact { pin, meaning: :not_in_glossary })
  for index, connector in sheet.connectors {
    invariant every contact in contacts {
      is_read_unless(contact.pin.connector >= index, contact, sheet, glossary)
    }

    pins = indexes_where(sheet.pins, pin => pin.connector == index)
    terms = pins.map(at => glossary.term(sheet.pins[at].label))
    carried = functions_carried(connector, terms, glossary)
    for at, term in terms {
      invariant every row, contact in contacts {
        is_read_unless(
          contact.pin.connector > index or pins[at..].has(row),
          contact,
          sheet,
          glossary,
        )
      }

      if term is some(known) {
        contacts[pins[at]].meaning = meaning(known, terms, carried, glossary)
      }
    }
  }

  contacts
}

// A connector carries the function that it's named for, and any that its pins' labels name.
fn functions_carried(connector: Connector, terms: [Term?], glossary: Glossary) -> List<Text> {
  claim if glossary.function_named(connector.name) is some(name) { result.has(name) }

  var names = List<Text>()
  if glossary.function_named(connector.name) is some(name) { names.push(name) }
  for term in terms {
    if term is some(Term { function: some(name), .. }) { names.push_unique(name) }
  }

  names
}

// `terms` are those of all the pins on the same connector, including this one.
fn meaning(term: Term, terms: [Term?], carried: [Text], glossary: Glossary) -> Meaning {
  proved require if term.function is some(name) { lists_wire(glossary.functions, name, term.role) }
  claim follows_term(result, term, glossary)
  claim if result is :known(job) and term.function is none {
    every name in carried {
      if lists_wire(glossary.functions, name, term.role) {
        job.functions.has(name) or terms.has(Term { function: name, role: term.role })
      }
    }
  }

  role = term.role
  is_common = glossary.is_common(role)
  if term.function is some(name) { return :known(Job { role, is_common, functions: [name] }) }

  functions = carried.filter(name => {
    glossary.functions[name].has_role(role) and not terms.has(Term { function: name, role })
  })

  is_clear = is_common or (functions.size == 1 and terms.count(other => other == term) == 1)
  if is_clear { :known(Job { role, is_common, functions }) } else { :unclear }
}

pub spec fn follows_label(contact: Contact, glossary: Glossary) -> Bool {
  term = glossary.term(contact.pin.label) else return contact.meaning == :not_in_glossary
  follows_term(contact.meaning, term, glossary)
}

// The job is the wire that the label means, in functions that have that wire. If the label names a
// function, it's that one's alone.
spec fn follows_term(meaning: Meaning, term: Term, glossary: Glossary) -> Bool {
  :known(job) = meaning else return term.function is none
  job.role == term.role
    and job.is_common == glossary.is_common(term.role)
    and (job.is_common or job.functions.size == 1)
    and (every name in job.functions { lists_wire(glossary.functions, name, job.role) })
    and (term.function is none or term.function is some(name) and job.functions == [name])
}

// A general word serves the function that its connector is named for, unless another of the
// connector's pins is that wire by name.
pub spec fn follows_connector(contact: Contact, sheet: Sheet, glossary: Glossary) -> Bool {
  :known(job) = contact.meaning else return true
  some(Term { function: none, role }) = glossary.term(contact.pin.label) else return true
  connector = sheet.connectors.get(contact.pin.connector) else return false
  name = glossary.function_named(connector.name) else return true
  not lists_wire(glossary.functions, name, role)
    or job.functions.has(name)
    or any other in sheet.pins {
      other.connector == contact.pin.connector
        and glossary.term(other.label) == Term { function: name, role }
    }
}

spec fn is_read_unless(
  is_waiting: Bool,
  contact: Contact,
  sheet: Sheet,
  glossary: Glossary,
) -> Bool {
  (is_waiting and contact.meaning == :not_in_glossary)
    or (follows_label(contact, glossary) and follows_connector(contact, sheet, glossary))
}
