// The connections between the bicycle and the controller. The rules about them are claims on
// Wiring, so no search, however it's written, can break one.
import ./drawer { Converter }
import ./glossary { Term }
import ./harness { Harness }
import ./labels { Contact }
import ./signal { Signal }

// Joins a bicycle's wire to a controller's terminal. `part` is the bicycle's part that needs it,
// and `offer` is the controller's part that it's paired with, unless the wire is on its own. Parts
// that have a wire in common each have a link for it, and share its converter, which is an index
// into the drawer.
pub data Link { wire: Size, terminal: Size, part: Size, offer: Size?, converter: Size? = none }

// What the mechanic connects. Several links can be one pair.
data Pair { wire: Size, terminal: Size }

fn Link.pair(self) -> Pair { Pair { wire: @wire, terminal: @terminal } }

// Keeps the first link of each pair.
pub fn one_per_pair(links: [Link]) -> List<Link> {
  claim result.all_distinct(link => link.pair())
  claim every kept in result { links.has(kept) }
  claim every link in links {
    any kept in result { kept.pair() == link.pair() }
  }

  var firsts = List<Link>(), seen = Set<Pair>()
  for link in links {
    invariant every pair: Pair {
      seen.has(pair) == any first in firsts { first.pair() == pair }
    }

    if seen.add(link.pair()) { firsts.push(link) }
  }

  firsts
}

// Why two pins can't be joined, whatever else is.
pub type Mismatch = other_job | spare | electrical(signal.Conflict) | unsuitable_converter

// Why a link that's made rules out a new one. In the last two cases, splices would join the link
// that's made to the one that the case holds.
pub type Clash =
  | wire_in_use         // They have the same wire, which isn't shareable.
  | terminal_in_use     // They have the same terminal, which isn't shareable.
  | fed_by_converter    // A converter feeds the pin that they'd share.
  | second_converter    // They're the same pair, which has room for only one converter.
  | unsafe_splice       // The pins at their other ends have incompatible ranges.
  | unsafe_chain(Link)  // Some of the two links' pins are incompatible.
  | two_outputs(Link)   // The two links' terminals are different outputs of the controller's.

pub type Obstacle = mismatch(Mismatch) | clash(Clash, Link) | converter_used_up

pub type Wiring {
  pub readonly bike: Frozen<Harness>,
  pub readonly controller: Frozen<Harness>,
  pub readonly drawer: Frozen<List<Converter>>,
  pub readonly links: List<Link> = [],
}
  claim every link in @links {
    link.wire < @bike.contacts.size
      and link.terminal < @controller.contacts.size
      and (link.converter is none or link.converter is some(at) and at < @drawer.size)
      and is_sound_pair(
        @bike.contacts[link.wire],
        @controller.contacts[link.terminal],
        converter_in(@drawer, link),
      )
  }

  // A wire goes to two terminals only if it's shareable, and never joins two different outputs, or
  // an output to a pin that can't take its range.
  claim every a in @links {
    every b in @links {
      if a.wire == b.wire and a.terminal != b.terminal {
        is_sound_splice(@bike.contacts, a.wire, @controller.contacts, a.terminal, b.terminal)
      }
    }
  }

  // The same goes for a terminal.
  claim every a in @links {
    every b in @links {
      if a.terminal == b.terminal and a.wire != b.wire {
        is_sound_splice(@controller.contacts, a.terminal, @bike.contacts, a.wire, b.wire)
      }
    }
  }

  // Nor does any chain of splices join two pins whose known ranges are incompatible, or bring a
  // converter a range that it doesn't accept.
  claim every chain: [Link] {
    if is_chain(chain, @links) {
      are_safe_together(@bike, @controller, @drawer, chain[0], chain[chain.size - 1])
    }
  }

  // Nor does one join two of the controller's outputs, whatever their ranges, common wires aside.
  claim every chain: [Link] {
    if is_chain(chain, @links) {
      not are_two_outputs(@controller, chain[0].terminal, chain[chain.size - 1].terminal)
    }
  }

  // The pin that a converter feeds takes nothing else, and a pair has only one converter.
  claim every a in @links {
    every b in @links {
      if takes_fed_pin(@bike, @controller, a, b) {
        a.pair() == b.pair() and a.converter == b.converter
      }
    }
  }

  // However pairs are counted, no more have a converter than there are of it in the drawer.
  claim every at, converter in @drawer.value {
    every chosen: [Link] {
      if are_pairs_via(at, chosen, @links) { chosen.size <= converter.count }
    }
  }

// `b` goes to the pin that the converter of `a` feeds.
spec fn takes_fed_pin(bike: Harness, controller: Harness, a: Link, b: Link) -> Bool {
  a.converter is not none
    and ((a.wire == b.wire and bike.contacts.get(a.wire)?.pin.signal.direction == :input)
      or (a.terminal == b.terminal
        and controller.contacts.get(a.terminal)?.pin.signal.direction == :input))
}

// The chosen links all have this converter, and are all for different pairs.
spec fn are_pairs_via(converter: Int, chosen: [Link], links: [Link]) -> Bool {
  chosen.all_distinct(link => link.pair())
    and every link in chosen { links.has(link) and link.converter == converter }
}

// Each of the chain's links has a pin in common with the one before it.
spec fn is_chain(chain: [Link], links: [Link]) -> Bool {
  not chain.is_empty()
    and (every link in chain { links.has(link) })
    and every at in 1..chain.size { share_a_pin(chain[at - 1], chain[at]) }
}

spec fn share_a_pin(a: Link, b: Link) -> Bool { a.wire == b.wire or a.terminal == b.terminal }

spec fn are_two_outputs(controller: Harness, a: Size, b: Size) -> Bool {
  a != b and is_output_at(controller, a) and is_output_at(controller, b)
}

spec fn is_output_at(controller: Harness, at: Size) -> Bool {
  controller.contacts.get(at) is some(terminal)
    and terminal.pin.signal.direction is :output | :both
    and not terminal.is_common()
}

// Each end of one link is safe with each end of the other.
spec fn are_safe_together(
  bike: Harness,
  controller: Harness,
  drawer: [Converter],
  a: Link,
  b: Link,
) -> Bool {
  (a_via, b_via) = (converter_in(drawer, a), converter_in(drawer, b))
  (a_wire, a_terminal) = (end_at(bike, a.wire, a_via), end_at(controller, a.terminal, a_via))
  (b_wire, b_terminal) = (end_at(bike, b.wire, b_via), end_at(controller, b.terminal, b_via))
  are_safe_ends(a_wire, b_wire)
    and are_safe_ends(a_wire, b_terminal)
    and are_safe_ends(b_wire, a_terminal)
    and are_safe_ends(a_terminal, b_terminal)
    and accepts(a_via, b_wire)
    and accepts(a_via, b_terminal)
}

// Any pin but an input may put its whole range on the converter.
spec fn accepts(via: Converter?, end: Signal?) -> Bool {
  (some(converter), some(Signal { direction, volts: some(range) })) = (via, end) else return true
  direction == :input
    or (converter.accepts.low <= range.low and range.high <= converter.accepts.high)
}

spec fn converter_in(drawer: [Converter], link: Link) -> Converter? {
  drawer.get(try link.converter)
}

// What's on a link's conductor at this pin. It ends at a converter, and not at the pin that's fed.
spec fn end_at(side: Harness, pin: Int, via: Converter?) -> Signal? {
  own = (try side.contacts.get(pin)).pin.signal
  converter = via else return own
  if own.direction == :input { Signal { ..own, volts: converter.accepts } } else { own }
}

spec fn are_safe_ends(a: Signal?, b: Signal?) -> Bool {
  a is some(first) and b is some(second) and signal.are_safe_together(first, second)
}

// The glossary gives both pins the same job, neither is spare, and neither can harm the other,
// directly or through the converter.
pub spec fn is_sound_pair(wire: Contact, terminal: Contact, via: Converter?) -> Bool {
  wire.meaning is :known(a)
    and terminal.meaning is :known(b)
    and a.role == b.role
    and (a.is_common or any name in a.functions { b.functions.has(name) })
    and wire.pin.usage != :spare
    and terminal.pin.usage != :spare
    and match via {
      none => signal.is_harmless(wire.pin.signal, terminal.pin.signal)
      some(converter) => not a.is_common
        and (any name in a.functions { converter.wires.has(Term { function: name, role: a.role }) })
        and (is_sound_conversion(wire.pin.signal, converter, terminal.pin.signal)
          or is_sound_conversion(terminal.pin.signal, converter, wire.pin.signal))
    }
}

// Both pins are measured, and the converter is safe with each, though they aren't with each other.
spec fn is_sound_conversion(from: Signal, converter: Converter, to: Signal) -> Bool {
  from.direction == :output
    and to.direction == :input
    and from.volts is some(given)
    and to.volts is some(accepted)
    and converter.accepts.low <= given.low
    and given.high <= converter.accepts.high
    and accepted.low <= converter.gives.low
    and converter.gives.high <= accepted.high
    and signal.overdrives(from, to)
}

spec fn is_sound_splice(near: [Contact], hub: Int, far: [Contact], a: Int, b: Int) -> Bool {
  near.get(hub) is some(middle)
    and far.get(a) is some(first)
    and far.get(b) is some(second)
    and middle.pin.usage == :shareable
    and not signal.are_rival_outputs(first.pin.signal, second.pin.signal)
    and not signal.spills(first.pin.signal, second.pin.signal)
}

pub spec fn Wiring.has_sides_of(self, other: Wiring) -> Bool {
  identical(@bike, other.bike)
    and identical(@controller, other.controller)
    and identical(@drawer, other.drawer)
}

pub fn Wiring.new(
  take bike: Harness,
  take controller: Harness,
  take drawer: List<Converter> = [],
) -> Wiring {
  Wiring { bike: Frozen.of(bike), controller: Frozen.of(controller), drawer: Frozen.of(drawer) }
}

pub fn mismatch(wire: Contact, terminal: Contact, converter: read Converter?) -> Mismatch? {
  claim if result is none { is_sound_pair(wire, terminal, converter) }

  (:known(a), :known(b)) = (wire.meaning, terminal.meaning) else return :other_job
  if a.role != b.role { return :other_job }
  if not a.is_common and not a.functions.any(name => b.functions.has(name)) { return :other_job }
  if wire.pin.usage == :spare or terminal.pin.usage == :spare { return :spare }

  (near, far) = (wire.pin.signal, terminal.pin.signal)
  conflict = signal.conflict(near, far)
  fitted = converter else return :electrical(try conflict)
  suits = conflict == :voltages
    and not a.is_common
    and a.functions.any(name => fitted.is_for(name, a.role))
    and (fitted.can_feed(near, far) or fitted.can_feed(far, near))
  if suits { none } else { :unsuitable_converter }
}

// Why two links can't have the pin or pins that they have in common.
fn Wiring.clash(self, a: Link, b: Link) -> Clash? {
  (wires, terminals) = (@bike.contacts[..], @controller.contacts[..])
  if a.wire == b.wire and a.terminal != b.terminal {
    wire = wires[a.wire]
    if wire.pin.usage != :shareable { return :wire_in_use }
    if a.converts_into(wire) or b.converts_into(wire) { return :fed_by_converter }
    if not signal.can_splice(@end(a, terminals[a.terminal]), @end(b, terminals[b.terminal])) {
      return :unsafe_splice
    }
  }

  if a.terminal == b.terminal and a.wire != b.wire {
    terminal = terminals[a.terminal]
    if terminal.pin.usage != :shareable { return :terminal_in_use }
    if a.converts_into(terminal) or b.converts_into(terminal) { return :fed_by_converter }
    if not signal.can_splice(@end(a, wires[a.wire]), @end(b, wires[b.wire])) {
      return :unsafe_splice
    }
  }

  if a.pair() == b.pair() and a.converter != b.converter { return :second_converter }

  none
}

// Whether the link has a converter that feeds this one of its two pins.
pub fn Link.converts_into(self, contact: Contact) -> Bool {
  @converter is not none and contact.pin.signal.direction == :input
}

pub fn Wiring.converter_of(self, link: Link) -> read Converter? { @drawer[try link.converter] }

// To whatever shares its output, a converter's input takes the place of the pin that it feeds.
fn Wiring.end(self, link: Link, contact: Contact) -> Signal {
  if link.converts_into(contact) {
    Signal { direction: :input, volts: @converter_of(link)?.accepts }
  } else {
    contact.pin.signal
  }
}

// Adds the link, or else returns what's in its way.
pub fn Wiring.connect(edit self, link: Link) -> Obstacle? {
  claim @links == if result is none { old @links + [link] } else { old @links }
  claim @has_sides_of(old self)
  claim if result is some(:clash(_, other)) { @links.has(other) }

  (wire, terminal) = (@bike.contacts[link.wire], @controller.contacts[link.terminal])
  if mismatch(wire, terminal, @converter_of(link)) is some(reason) { return :mismatch(reason) }
  if link.converter is some(at) and pairs_via(at, @links + [link]).size > @drawer[at].count {
    return :converter_used_up
  }

  for other in @links {
    if link.touches(other) and @clash(link, other) is some(reason) { return :clash(reason, other) }
  }

  net = @net_of(link)
  if @find_unsafe_chain(net, link) is some(obstacle) { return obstacle }

  // A chain lies wholly inside the net, or else it was there before.
  prove every chain: [Link] {
    if is_chain(chain, @links + [link]) {
      is_chain(chain, @links) or (net.has(chain[0]) and net.has(chain[chain.size - 1]))
    }
  } by {
    chain_stays_in_net(chain, @links + [link], net)
  }

  // Pairs that have the link's converter are among those that were just counted.
  if link.converter is some(at) {
    proof pairs_are_counted(at, @links + [link])
  }

  @links.push(link)
  none
}

fn pairs_via(converter: Size, links: [Link]) -> List<Link> {
  one_per_pair(links.filter(link => link.converter == converter))
}

proof fn pairs_are_counted(converter: Size, links: [Link]) {
  claim every chosen: [Link] {
    if are_pairs_via(converter, chosen, links) { chosen.size <= pairs_via(converter, links).size }
  } by {
    pigeonhole(chosen, link => link.pair(), pairs_via(converter, links).map(link => link.pair()))
  }
}

// No link outside the net shares a pin with one inside it.
spec fn is_closed(net: [Link], links: [Link]) -> Bool {
  every a in net {
    every b in links {
      if share_a_pin(a, b) { net.has(b) }
    }
  }
}

proof fn chain_stays_in_net(chain: [Link], links: [Link], net: [Link]) {
  require is_chain(chain, links), is_closed(net, links)
  claim every link in chain { net.has(link) == net.has(chain[0]) }

  if chain.size > 1 { chain_stays_in_net(chain[..chain.size - 1], links, net) }
}

// The link, and all those that would be one conductor with it.
fn Wiring.net_of(self, link: Link) -> List<Link> {
  claim result.has(link) and is_closed(result, @links)
  claim every each in result { each == link or @links.has(each) }

  var net = List<Link>(), waiting: List<Link> = [link], outside = copy @links
  while waiting.pop() is some(next) {
    invariant net.has(link) or waiting.has(link)
    invariant every each in @links { net.has(each) or waiting.has(each) or outside.has(each) }
    invariant every each in net + waiting + outside { each == link or @links.has(each) }
    invariant every a in net {
      every b in outside { not share_a_pin(a, b) }
    }

    net.push(next)
    waiting += outside.filter(other => other.touches(next))
    outside.retain(other => not other.touches(next))
  }

  net
}

fn Link.touches(self, other: Link) -> Bool { @wire == other.wire or @terminal == other.terminal }

spec fn Wiring.feeds_a_pin_if_converted(self, link: Link) -> Bool {
  link.converter is none or takes_fed_pin(@bike, @controller, link, link)
}

// `added` is the net's one link that isn't made yet, so it's never the one to be moved.
fn Wiring.find_unsafe_chain(self, net: [Link], added: Link) -> Obstacle? {
  proved require every link in net { @feeds_a_pin_if_converted(link) }
  claim if result is some(:clash(_, other)) { net.has(other) and other != added }
  claim if result is none {
    every a in net {
      every b in net {
        (a == added and b == added) or are_safe_together(@bike, @controller, @drawer, a, b)
      }
    }
  }

  claim if result is none {
    every a in net {
      every b in net { not are_two_outputs(@controller, a.terminal, b.terminal) }
    }
  }

  for at, other in net {
    invariant every done in net[..at] {
      done == added
        or every a in net { not are_two_outputs(@controller, a.terminal, done.terminal) }
    }

    if other != added and net.first_where(each => not @can_chain(each, other)) is some(end) {
      cause: Clash = if @are_at_two_outputs(end, other) {
        :two_outputs(end)
      } else {
        :unsafe_chain(end)
      }

      return :clash(cause, other)
    }
  }

  none
}

// On one conductor, each wire is in effect paired with each terminal, and spliced to each wire.
fn Wiring.can_chain(self, a: Link, b: Link) -> Bool {
  proved require @feeds_a_pin_if_converted(a), @feeds_a_pin_if_converted(b)
  claim if result {
    are_safe_together(@bike, @controller, @drawer, a, b)
      and are_safe_together(@bike, @controller, @drawer, b, a)
      and not are_two_outputs(@controller, a.terminal, b.terminal)
  }

  (wires, terminals) = (@bike.contacts[..], @controller.contacts[..])
  (a_wire, a_terminal) = (@end(a, wires[a.wire]), @end(a, terminals[a.terminal]))
  (b_wire, b_terminal) = (@end(b, wires[b.wire]), @end(b, terminals[b.terminal]))
  signal.can_splice(a_wire, b_wire)
    and signal.can_splice(a_terminal, b_terminal)
    and signal.conflict(a_wire, b_terminal) is none
    and signal.conflict(b_wire, a_terminal) is none
    and not @are_at_two_outputs(a, b)
}

fn Wiring.are_at_two_outputs(self, a: Link, b: Link) -> Bool {
  a.terminal != b.terminal and @is_own_output(a.terminal) and @is_own_output(b.terminal)
}

// Whether the controller may drive the terminal, and it isn't a common one such as a supply.
pub fn Wiring.is_own_output(self, terminal: Size) -> Bool {
  contact = @controller.contacts[terminal]
  contact.pin.signal.direction is :output | :both and not contact.is_common()
}

// The same two sides and drawer with just these links, or none if one of them is refused.
pub fn Wiring.with_links(self, links: [Link]) -> Wiring? {
  claim if result is some(other) { other.links == links and other.has_sides_of(self) }

  var other = Wiring { bike: @bike, controller: @controller, drawer: @drawer }
  for link in links {
    if other.connect(link) is not none { return none }
  }

  other
}

pub fn Wiring.disconnect(edit self, part: Size) {
  claim every link in @links { link.part != part and (old @links).has(link) }
  claim every link in old @links { link.part == part or @links.has(link) }
  claim @has_sides_of(old self)

  @links.retain(link => link.part != part)
}

// A link for each converter that has to be fitted, in the order of the bicycle's parts and wires.
pub fn Wiring.converted_links(self) -> List<Link> {
  claim every link in result { @links.has(link) and link.converter is not none }
  claim every link in @links {
    link.converter is none or any listed in result {
      listed.pair() == link.pair() and listed.converter == link.converter
    }
  }

  claim every at, converter in @drawer.value {
    result.count(link => link.converter == at) <= converter.count
  }

  converted = @links.filter(link => link.converter is not none)
  listed = one_per_pair(converted.sorted_by(link => (link.part, link.wire)))
  proof stays_within_counts(self, listed)

  listed
}

proof fn stays_within_counts(wiring: Wiring, listed: [Link]) {
  require listed.all_distinct(link => link.pair()), every link in listed { wiring.links.has(link) }
  claim every at, converter in wiring.drawer.value {
    listed.count(link => link.converter == at) <= converter.count
  } by {
    spec chosen = listed.filter(link => link.converter == at)
    prove are_pairs_via(at, chosen, wiring.links)
  }
}

pub fn Wiring.is_wired(self, part: Size) -> Bool { @links.any(link => link.part == part) }

pub fn Wiring.is_offer_used(self, offer: Size) -> Bool { @links.any(link => link.offer == offer) }

pub fn Wiring.is_joined(self, wire: Size, terminal: Size) -> Bool {
  @links.any(link => link.wire == wire and link.terminal == terminal)
}

pub fn Wiring.is_wire_used(self, wire: Size) -> Bool { @links.any(link => link.wire == wire) }

pub fn Wiring.is_terminal_used(self, terminal: Size) -> Bool {
  @links.any(link => link.terminal == terminal)
}

// Whether both pins' directions and voltages are known. Until they are, a link between them is only
// a proposal.
pub fn Wiring.is_measured(self, wire: Size, terminal: Size) -> Bool {
  @bike.contacts[wire].pin.signal.is_measured()
    and @controller.contacts[terminal].pin.signal.is_measured()
}
