// Decides whether a wiring may be called complete. It looks only at the sheets and the links, and
// trusts nothing about how the search chose them.
import ./harness { Harness, Part }
import ./indexes { indexes_below, indexes_where }
import ./wiring { Link, Wiring }

// What's still open. Parts, wires and terminals are indexes into their own side's lists.
pub data Verdict {
  lacks_brake: Bool,
  unwired_brakes: List<Size>,
  unused_brake_inputs: List<Size>,
  unfed_requirements: List<Size>,
  lost_parts: List<Size>,
  leftover_wires: List<Size>,
  unidentified_terminals: List<Size>,
  unmeasured_links: List<Link>,
}

pub fn Verdict.is_complete(self) -> Bool {
  not @lacks_brake
    and @unwired_brakes.is_empty()
    and @unused_brake_inputs.is_empty()
    and @unfed_requirements.is_empty()
    and @lost_parts.is_empty()
    and @leftover_wires.is_empty()
    and @unidentified_terminals.is_empty()
    and @unmeasured_links.is_empty()
}

spec fn is_cutoff_part(part: Part) -> Bool {
  part.function() is some(function) and function.importance == :brake_cutoff
}

// The part has no pin of its own that's waiting to be paired.
pub spec fn is_all_spare_or_common(side: Harness, part: Part) -> Bool {
  every at in part.pins {
    side.contacts.get(at) is some(contact)
      and (contact.pin.usage == :spare or contact.meaning is :known(job) and job.is_common)
  }
}

pub fn judge(wiring: Wiring) -> Verdict {
  // The bicycle has a brake cutoff, and each wire of each one is paired, even if it's marked spare.
  claim if result.is_complete() {
    any part in wiring.bike.parts { is_cutoff_part(part) }
  }

  claim if result.is_complete() {
    every part in wiring.bike.parts {
      if is_cutoff_part(part) {
        every wire in part.pins {
          any link in wiring.links { link.wire == wire }
        }
      }
    }
  }

  // No cutoff lacks a wire that it needs.
  claim if result.is_complete() {
    every part in wiring.bike.parts {
      if is_cutoff_part(part) { wiring.bike.has_every_wire(part) }
    }
  }

  // Each of the controller's brake inputs has a pin of its own paired, or all of them spare, unless
  // it's left out.
  claim if result.is_complete() {
    every part in wiring.controller.parts {
      if is_cutoff_part(part) and not part.is_left_out(wiring.controller.left_out) {
        (any terminal in part.pins {
          wiring.controller.contacts.get(terminal) is some(contact)
            and not contact.is_common()
            and any link in wiring.links { link.terminal == terminal }
        }) or is_all_spare_or_common(wiring.controller, part)
      }
    }
  }

  // And unless they're spare or left out, one of the bicycle's levers is wired to that very input.
  claim if result.is_complete() {
    every at, part in wiring.controller.parts {
      if is_cutoff_part(part) and not part.is_left_out(wiring.controller.left_out) {
        (any link in wiring.links { link.offer == at })
          or is_all_spare_or_common(wiring.controller, part)
      }
    }
  }

  // No wire is left over unless it's spare or left out, so none can be a brake's that was
  // mislabeled.
  claim if result.is_complete() {
    every at, wire in wiring.bike.contacts {
      wire.pin.usage == :spare
        or wire.is_left_out(wiring.bike.left_out)
        or any link in wiring.links { link.wire == at }
    }
  }

  // No pair rests on a guess.
  claim if result.is_complete() {
    every link in wiring.links {
      [
        wiring.bike.contacts[link.wire].pin.signal,
        wiring.controller.contacts[link.terminal].pin.signal,
      ].all(end => end.volts is not none and end.direction != :unknown)
    }
  }

  (bike, controller) = (wiring.bike, wiring.controller)
  unwired_brakes = indexes_below(bike.parts.size, at => {
    bike.parts[at].is_brake() and not is_fully_wired(wiring, at)
  })

  // Stated here, this is proved without looking at the verdict's other lists.
  prove every at, part in bike.parts {
    if is_cutoff_part(part) { unwired_brakes.has(at) or bike.has_every_wire(part) }
  }

  Verdict {
    lacks_brake: not bike.parts.any(part => part.is_brake()),
    unwired_brakes,
    unused_brake_inputs: indexes_below(controller.parts.size, at => {
      controller.parts[at].is_brake()
        and not is_offer_wired(wiring, at)
        and not is_given_up(controller, at)
    }),
    unfed_requirements: indexes_below(
      controller.parts.size,
      at => is_unfed_requirement(wiring, at),
    ),
    lost_parts: indexes_below(bike.parts.size, at => {
      not bike.parts[at].is_brake() and not is_fully_wired(wiring, at) and not is_given_up(bike, at)
    }),
    leftover_wires: indexes_below(bike.contacts.size, at => {
      not wiring.is_wire_used(at)
        and bike.contacts[at].pin.usage != :spare
        and not bike.contacts[at].is_left_out(bike.left_out)
    }),
    unidentified_terminals: indexes_where(
      controller.contacts,
      contact => contact.is_unidentified(),
    ),
    unmeasured_links: wiring.links.filter(link => not wiring.is_measured(link.wire, link.terminal)),
  }
}

fn is_fully_wired(wiring: Wiring, at: Size) -> Bool {
  claim if result { wiring.bike.has_every_wire(wiring.bike.parts[at]) }

  part = wiring.bike.parts[at]
  wiring.bike.is_whole(part)
    and part.pins.all(wire => wiring.links.any(link => link.part == at and link.wire == wire))
}

// A ground or a supply that's lent to another function doesn't make one of the controller's parts
// work.
fn is_offer_wired(wiring: Wiring, at: Size) -> Bool {
  wiring.is_offer_used(at) and wiring.controller.parts[at].pins.any(terminal => {
    not wiring.controller.contacts[terminal].is_common() and wiring.is_terminal_used(terminal)
  })
}

// Marking only a supply or a ground as spare doesn't give up the function that it belongs to.
fn is_given_up(side: Harness, part: Size) -> Bool {
  if side.parts[part].is_left_out(side.left_out) { return true }

  pins = side.parts[part].pins
  pins.any(at => side.contacts[at].pin.usage == :spare)
    and pins.all(at => side.contacts[at].pin.usage == :spare or side.contacts[at].is_common())
}

// Whether this part of the controller's has a required function that gets nothing anywhere.
fn is_unfed_requirement(wiring: Wiring, at: Size) -> Bool {
  function = wiring.controller.parts[at].function() else return false
  function.importance == :required
    and not is_given_up(wiring.controller, at)
    and not wiring.controller.parts_with(function.name).any(offer => wiring.is_offer_used(offer))
}
