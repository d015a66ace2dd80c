// Says what has to be done to each of the bicycle's plugs. A plug is one of the bicycle's
// connectors, and a socket is one of the controller's.
import ./sheet { are_mates, are_misfits, is_same_position }
import ./wiring { Wiring }

// A wire that has to move to the position that faces this terminal.
pub data Move { wire: Size, terminal: Size }

// `removals` are unpaired wires that would touch a terminal if they stayed in the plug.
pub data Repinning { moves: List<Move>, removals: List<Size> }

// `is_straight` says whether an adapter that joins each position to the same one would do.
pub type Fit =
  | unused
  | direct(socket: Size)
  | repin(socket: Size, Repinning)
  | unknown_housing(socket: Size, Repinning)
  | other_housing(socket: Size, is_straight: Bool)
  | spliced(sockets: List<Size>, other_plugs: List<Size>)
  | converted(sockets: List<Size>, other_plugs: List<Size>)

const no_steps = Repinning { moves: [], removals: [] }

// Where a wire is once the steps are done, or none if it's been taken out.
spec fn position_after(wiring: Wiring, steps: Repinning, wire: Size) -> Text? {
  if steps.removals.has(wire) { return none }
  contact = match steps.moves.last_where(move => move.wire == wire) {
    some(move) => wiring.controller.contacts.get(move.terminal)
    none => wiring.bike.contacts.get(wire)
  }

  contact?.pin.position_key
}

// With the steps done and the plug pushed in, a wire touches a terminal if and only if they're
// paired, and neither the plug nor the socket has a pair anywhere else.
spec fn makes_just_its_links(wiring: Wiring, plug: Int, socket: Int, steps: Repinning) -> Bool {
  every w, wire in wiring.bike.contacts {
    every t, terminal in wiring.controller.contacts {
      if wire.pin.connector == plug or terminal.pin.connector == socket {
        (any link in wiring.links { link.wire == w and link.terminal == t })
          == (wire.pin.connector == plug
            and terminal.pin.connector == socket
            and position_after(wiring, steps, w) is some(position)
            and is_same_position(position, terminal.pin.position_key))
      }
    }
  }
}

// The steps are all on this plug, and leave no two of its wires in one position.
spec fn can_be_done(wiring: Wiring, plug: Int, steps: Repinning) -> Bool {
  every v, first in wiring.bike.contacts {
    if first.pin.connector != plug {
      position_after(wiring, steps, v) == first.pin.position_key
    } else {
      every w, second in wiring.bike.contacts {
        if second.pin.connector == plug
            and position_after(wiring, steps, v) is some(a)
            and position_after(wiring, steps, w) is some(b)
            and is_same_position(a, b) {
          v == w
        }
      }
    }
  }
}

pub fn fit(wiring: Wiring, plug: Size) -> Fit {
  // The housings mate, and each wire touches a terminal if and only if it's paired with it.
  claim if result is :direct(socket) {
    are_mates(wiring.bike.connectors[plug], wiring.controller.connectors[socket])
  }

  claim if result is :direct(socket) { makes_just_its_links(wiring, plug, socket, no_steps) }

  // The same is true of a plug once it's repinned.
  claim if result is :repin(socket, _) {
    are_mates(wiring.bike.connectors[plug], wiring.controller.connectors[socket])
  }

  claim if result is :repin(socket, steps) | :unknown_housing(socket, steps) {
    makes_just_its_links(wiring, plug, socket, steps) and can_be_done(wiring, plug, steps)
  }

  // A straight adapter is said to do just if it makes the plug's links and no others. Housings that
  // are known not to mate are never left to be compared by eye.
  claim if result is :other_housing(socket, is_straight) {
    is_straight == makes_just_its_links(wiring, plug, socket, no_steps)
  }

  claim if result is :unknown_housing(socket, _) {
    not are_misfits(wiring.bike.connectors[plug], wiring.controller.connectors[socket])
  }

  // A plug with a converted wire is never said to fit, and no other is said to have a converter.
  claim (result is :converted(_, _)) == any link in wiring.links {
    wiring.bike.contacts[link.wire].pin.connector == plug and link.converter is not none
  }

  // A plug is unused only if it has no pair, and spliced only if repinning couldn't do.
  claim (result is :unused)
    == every link in wiring.links { wiring.bike.contacts[link.wire].pin.connector != plug }
  claim if result is :spliced(_, _) {
    every socket: Size { not is_one_to_one(wiring, plug, socket) }
  }

  (wires, terminals) = (wiring.bike.contacts[..], wiring.controller.contacts[..])
  own = wiring.links.filter(link => wires[link.wire].pin.connector == plug)
  sockets = Set.of(own.map(link => terminals[link.terminal].pin.connector)).keys().sorted()
  socket = sockets.first() else return :unused
  others = wiring.links
    .filter(link => sockets.has(terminals[link.terminal].pin.connector))
    .map(link => wires[link.wire].pin.connector)
    .filter(other => other != plug)
  other_plugs = Set.of(others).keys().sorted()
  if own.any(link => link.converter is not none) { return :converted(sockets, other_plugs) }

  mates = wiring.bike.connectors[plug].mates_with(wiring.controller.connectors[socket])
  if mates == true and touches_only_its_pairs(wiring, plug, socket) { return :direct(socket) }

  has_splice = own.any(a => own.any(b => (a.wire == b.wire) != (a.terminal == b.terminal)))
  if sockets.size > 1 or not others.is_empty() or has_splice {
    prove every each in sockets {
      any link in own { terminals[link.terminal].pin.connector == each }
    }

    prove every only: Size {
      if is_one_to_one(wiring, plug, only) {
        every each in sockets { each == only }
      }
    }

    prove if sockets.size > 1 { sockets[0] != sockets[1] }
    prove if is_one_to_one(wiring, plug, socket) { others.is_empty() and not has_splice }
    return :spliced(sockets, other_plugs)
  }

  steps = repinning(wiring, plug, socket)
  match mates {
    some(true) => :repin(socket, steps)
    some(false) => :other_housing(socket, steps == no_steps)
    none => :unknown_housing(socket, steps)
  }
}

fn touches_only_its_pairs(wiring: Wiring, plug: Size, socket: Size) -> Bool {
  claim if result { makes_just_its_links(wiring, plug, socket, no_steps) }

  for w, wire in wiring.bike.contacts {
    for t, terminal in wiring.controller.contacts {
      (is_in_plug, is_in_socket) = (wire.pin.connector == plug, terminal.pin.connector == socket)
      if not is_in_plug and not is_in_socket { continue }
      touches = is_in_plug and is_in_socket and wire.pin.faces(terminal.pin)
      if touches != wiring.is_joined(w, t) { return false }
    }
  }

  true
}

// The plug and the socket are paired only with each other, and one pin to one pin.
spec fn is_one_to_one(wiring: Wiring, plug: Int, socket: Int) -> Bool {
  every a in wiring.links {
    is_in_plug = wiring.bike.contacts[a.wire].pin.connector == plug
    is_in_plug == (wiring.controller.contacts[a.terminal].pin.connector == socket)
      and every b in wiring.links {
        if is_in_plug { (a.wire == b.wire) == (a.terminal == b.terminal) }
      }
  }
}

// A paired wire ends at its terminal's position. Any other comes out, or stays where it faces
// nothing.
spec fn is_placed(wiring: Wiring, socket: Int, steps: Repinning, wire: Size) -> Bool {
  position = position_after(wiring, steps, wire)
    else return every link in wiring.links { link.wire != wire }
  (any link in wiring.links {
    link.wire == wire
      and is_same_position(position, wiring.controller.contacts[link.terminal].pin.position_key)
  })
    or ((every link in wiring.links { link.wire != wire })
      and wiring.bike.contacts.get(wire)?.pin.position_key == position
      and every terminal in wiring.controller.contacts {
        terminal.pin.connector != socket
          or not is_same_position(position, terminal.pin.position_key)
      })
}

fn repinning(wiring: Wiring, plug: Size, socket: Size) -> Repinning {
  proved require is_one_to_one(wiring, plug, socket)
  claim makes_just_its_links(wiring, plug, socket, result)
  claim can_be_done(wiring, plug, result)
  claim if makes_just_its_links(wiring, plug, socket, no_steps) { result == no_steps }

  terminals = wiring.controller.contacts[..]
  var moves = List<Move>(), removals = List<Size>()
  for wire, contact in wiring.bike.contacts {
    invariant every move in moves {
      move.wire < wire and wiring.bike.contacts[move.wire].pin.connector == plug
    }

    invariant every out in removals {
      out < wire and wiring.bike.contacts[out].pin.connector == plug
    }

    invariant every done in 0..wire {
      if wiring.bike.contacts[done].pin.connector == plug {
        is_placed(wiring, socket, Repinning { moves, removals }, done)
      }
    }

    pin = contact.pin
    if pin.connector != plug { continue }
    if wiring.links.first_where(each => each.wire == wire) is some(link) {
      if not pin.faces(terminals[link.terminal].pin) {
        moves.push(Move { wire, terminal: link.terminal })
      }
    } else if terminals.any(
      terminal => terminal.pin.connector == socket and pin.faces(terminal.pin)
    ) {
      removals.push(wire)
    }
  }

  Repinning { moves, removals }
}
