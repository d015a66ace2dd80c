// Says what has to be done to each of the bicycle's plugs. A plug is one of the bicycle's
// connectors, and a socket is one of the controller's.
import ./harness { indexes_where }
import ./sheet { are_mates, is_same_position }
import ./wiring { Wiring }

// A wire that has to move to the position that faces this terminal.
pub data Move { wire: Size, terminal: Size }

// `removals` are unpaired wires that would touch a terminal if they stayed in the plug.
pub data Repinning { moves: List<Move>, removals: List<Size> }

pub type Fit =
  | unused
  | direct(socket: Size)
  | repin(socket: Size, Repinning)
  | unknown_housing(socket: Size, Repinning)
  | other_housing(socket: Size)
  | spliced(sockets: List<Size>, other_plugs: List<Size>)

spec fn makes_just_its_links(wiring: Wiring, plug: Int, socket: Int) -> Bool {
  every w, wire in wiring.bike.contacts {
    every t, terminal in wiring.controller.contacts {
      if wire.pin.connector == plug or terminal.pin.connector == socket {
        (any link in wiring.links { link.wire == w and link.terminal == t })
          == (wire.pin.connector == plug
            and terminal.pin.connector == socket
            and is_same_position(wire.pin.position, terminal.pin.position))
      }
    }
  }
}

pub fn fit(wiring: Wiring, plug: Size) -> Fit {
  // The housings mate, and each wire touches a terminal if and only if it's paired with it.
  claim if result is :direct(socket) {
    are_mates(wiring.bike.connectors[plug], wiring.controller.connectors[socket])
  }

  claim if result is :direct(socket) { makes_just_its_links(wiring, plug, socket) }

  (wires, terminals) = (wiring.bike.contacts[..], wiring.controller.contacts[..])
  own = wiring.links.filter(link => wires[link.wire].pin.connector == plug)
  sockets = Set.of(own.map(link => terminals[link.terminal].pin.connector)).keys().sorted()
  socket = sockets.first() else return :unused
  mates = wiring.bike.connectors[plug].mates_with(wiring.controller.connectors[socket])
  if mates == true and touches_only_its_pairs(wiring, plug, socket) { return :direct(socket) }

  others = wiring.links
    .filter(link => sockets.has(terminals[link.terminal].pin.connector))
    .map(link => wires[link.wire].pin.connector)
    .filter(other => other != plug)
  has_splice = own.any(a => own.any(b => (a.wire == b.wire) != (a.terminal == b.terminal)))
  if sockets.size > 1 or not others.is_empty() or has_splice {
    return :spliced(sockets, Set.of(others).keys().sorted())
  }

  match mates {
    some(true) => :repin(socket, repinning(wiring, plug, socket))
    some(false) => :other_housing(socket)
    none => :unknown_housing(socket, repinning(wiring, plug, socket))
  }
}

fn touches_only_its_pairs(wiring: Wiring, plug: Size, socket: Size) -> Bool {
  claim if result { makes_just_its_links(wiring, plug, socket) }

  for w, wire in wiring.bike.contacts {
    for t, terminal in wiring.controller.contacts {
      (is_in_plug, is_in_socket) = (wire.pin.connector == plug, terminal.pin.connector == socket)
      if not is_in_plug and not is_in_socket { continue }
      touches = is_in_plug and is_in_socket and wire.pin.faces(terminal.pin)
      if touches != wiring.is_joined(w, t) { return false }
    }
  }

  true
}

fn repinning(wiring: Wiring, plug: Size, socket: Size) -> Repinning {
  terminals = wiring.controller.contacts[..]
  var moves = List<Move>(), removals = List<Size>()
  for wire in indexes_where(wiring.bike.contacts, contact => contact.pin.connector == plug) {
    pin = wiring.bike.contacts[wire].pin
    if wiring.links.first_where(each => each.wire == wire) is some(link) {
      if not pin.faces(terminals[link.terminal].pin) {
        moves.push(Move { wire, terminal: link.terminal })
      }
    } else if terminals.any(
      terminal => terminal.pin.connector == socket and pin.faces(terminal.pin)
    ) {
      removals.push(wire)
    }
  }

  Repinning { moves, removals }
}
