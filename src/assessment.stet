// Takes a job from its sheets to its verdict. The claims here speak of the sheets' rows and not of
// parts, so they hold however the pins are gathered and paired.
import ./glossary { Glossary, Term, lists_wire }
import ./harness { Harness, is_cutoff, names_cutoff, serves_cutoff }
import ./pairing
import ./sheet { Pin, Sheet }
import ./verdict { Verdict }
import ./wiring { Wiring }

pub data Assessment { wiring: Wiring, verdict: Verdict }

spec fn is_paired(wiring: Wiring, wire: Int) -> Bool {
  any link in wiring.links { link.wire == wire }
}

// The label is one of a brake cutoff's wires, or else is a cutoff's name.
spec fn label_shows_cutoff(pin: Pin, glossary: Glossary) -> Bool {
  term = glossary.term(pin.label) else return names_cutoff(pin.label, glossary)
  term.function is some(name) and is_cutoff(name, glossary)
}

// The pin's connector is named for a brake cutoff, and its label is unknown or is a general word
// for one of that cutoff's wires.
spec fn connector_shows_cutoff(pin: Pin, side: Sheet, glossary: Glossary) -> Bool {
  connector = side.connectors.get(pin.connector) else return false
  name = glossary.function_named(connector.name) else return false
  term = glossary.term(pin.label) else return is_cutoff(name, glossary)
  is_cutoff(name, glossary)
    and term.function is none
    and lists_wire(glossary.functions, name, term.role)
}

// Both labels mean the same wire. Unless it's a common one, they don't name different functions.
spec fn labels_agree(wire: Pin, terminal: Pin, glossary: Glossary) -> Bool {
  glossary.term(wire.label) is some(a)
    and glossary.term(terminal.label) is some(b)
    and a.role == b.role
    and (glossary.is_common(a.role)
      or a.function is none
      or b.function is none
      or a.function == b.function)
}

pub fn assess(bike: Sheet, controller: Sheet, glossary: Glossary) -> Assessment {
  // The wiring's pins are the sheets' rows, so none is dropped or changed on the way.
  claim result.wiring.bike.is_reading_of(bike, glossary)
  claim result.wiring.controller.is_reading_of(controller, glossary)

  // Every pair rests on its labels, and so never on color alone.
  claim every link in result.wiring.links {
    labels_agree(bike.pins[link.wire], controller.pins[link.terminal], glossary)
  }

  // Each wire of each lever is paired, even if it's marked spare.
  claim if result.verdict.is_complete() {
    every at, wire in result.wiring.bike.contacts {
      if serves_cutoff(wire, glossary) { is_paired(result.wiring, at) }
    }
  }

  claim if result.verdict.is_complete() {
    every at, pin in bike.pins {
      if label_shows_cutoff(pin, glossary) { is_paired(result.wiring, at) }
    }
  }

  // A connector that's named for a lever has a cutoff's wire paired, though it may have spares too.
  claim if result.verdict.is_complete() {
    every pin in bike.pins {
      if connector_shows_cutoff(pin, bike, glossary) {
        any at, wire in result.wiring.bike.contacts {
          wire.pin.connector == pin.connector
            and serves_cutoff(wire, glossary)
            and is_paired(result.wiring, at)
        }
      }
    }
  }

  wiring =
    pairing.pair(Harness(:bicycle, bike, glossary), Harness(:controller, controller, glossary))
  Assessment { wiring, verdict: verdict.judge(wiring) }
}
