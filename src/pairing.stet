// Chooses a controller's part, called an offer, for each of the bicycle's parts, and a terminal
// for each wire. A part is wired whole or not at all.
import ./drawer { Converter }
import ./harness { Harness, Part }
import ./indexes { indexes_where }
import ./wiring { Link, Wiring, mismatch }

// Each stage's parts are wired before the next stage's, and may move later but are never dropped.
type Stage = brake_cutoffs | required_functions | other_functions | single_wires

// The best matches are made first, so that a poor one doesn't take a good one's terminal. Only the
// last round splices wires, or takes a common wire from outside the offer.
table Round   | needs_measured: Bool | needs_lined_up: Bool {
  ideal       | true                 | true
  measured    | true                 | false
  lined_up    | false                | true
  plain       | false                | false
  last_resort | false                | false
}

// The link's wire is in a part that lacks no wire and isn't left out, and its offer has the same
// function. Only a common wire goes to a terminal outside that offer.
pub spec fn joins_like_parts(bike: Harness, controller: Harness, link: Link) -> Bool {
  bike.parts.get(link.part) is some(part)
    and part.pins.has(link.wire)
    and bike.has_every_wire(part)
    and not part.is_left_out(bike.left_out)
    and is_offer_for(controller, part, link.offer)
    and (bike.contacts.get(link.wire) is some(wire) and wire.is_common()
      or is_in_offer(controller, link.terminal, link.offer))
}

spec fn is_offer_for(controller: Harness, part: Part, offer: Size?) -> Bool {
  function = part.function() else return offer is none
  offer is some(at)
    and controller.parts.get(at) is some(other)
    and other.function()?.name == function.name
}

spec fn is_in_offer(controller: Harness, terminal: Size, offer: Size?) -> Bool {
  offer is some(at) and controller.parts.get(at) is some(part) and part.pins.has(terminal)
}

// Each of the part's wires has a link for this offer.
pub spec fn is_wired_whole(wiring: Wiring, part: Size, offer: Size?) -> Bool {
  wiring.bike.parts.get(part) is some(whole)
    and every wire in whole.pins { has_link(wiring.links, wire, part, offer) }
}

spec fn has_link(links: [Link], wire: Size, part: Size, offer: Size?) -> Bool {
  any link in links {
    link.wire == wire and link.part == part and link.offer == offer
  }
}

spec fn may_be_wired(bike: Harness, part: Size) -> Bool {
  bike.parts.get(part) is some(whole)
    and bike.has_every_wire(whole)
    and not whole.is_left_out(bike.left_out)
}

// Only a part that a search is in the middle of connecting is half wired.
spec fn is_whole_except(wiring: Wiring, moving: [Size]) -> Bool {
  every link in wiring.links {
    joins_like_parts(wiring.bike, wiring.controller, link)
      and (moving.has(link.part) or is_wired_whole(wiring, link.part, link.offer))
  }
}

// The parts in `moving` have lost no link, and have gained none but those in `added`.
spec fn leaves_alone(before: Wiring, after: Wiring, moving: [Size], added: [Link]) -> Bool {
  after.has_sides_of(before)
    and (every link in before.links {
      if moving.has(link.part) { after.links.has(link) }
    })
    and every link in after.links {
      if moving.has(link.part) { before.links.has(link) or added.has(link) }
    }
}

spec fn adds_to(before: Wiring, after: Wiring) -> Bool {
  after.has_sides_of(before) and after.links.starts_with(before.links)
}

// Makes the pairs that need no converter. The drawer is kept for `fit_converters`.
pub fn pair(
  take bike: Harness,
  take controller: Harness,
  take drawer: List<Converter> = [],
) -> Wiring {
  claim result.bike == bike and result.controller == controller and result.drawer.value == drawer

  // A function is wired whole or not at all, and so is each further offer that it feeds.
  claim every link in result.links { is_wired_whole(result, link.part, link.offer) }
  claim every link in result.links { joins_like_parts(result.bike, result.controller, link) }

  var wiring = Wiring(bike, controller, drawer)
  var tried = List<Size>()
  for stage in Stage.all {
    parts = indexes_where(bike.parts, part => stage_of(bike, part) == stage)
    var has_placed = false
    for round in Round.all {
      if place_waiting(edit wiring, parts, round) { has_placed = true }
    }

    // Wiring a part may have moved others, and so made room for one that was left unwired.
    tried += parts
    while has_placed { has_placed = place_waiting(edit wiring, tried, :last_resort) }
  }

  while return_borrowed(wiring, kept: 0) is some(better) { wiring = better }
  feed_unused_offers(edit wiring)
  wiring
}

// Tries each function that `pair` left unwired with the drawer's converters, and moves no link.
pub fn fit_converters(edit wiring: Wiring) {
  proved require is_whole_except(wiring, [])
  claim is_whole_except(wiring, []) and adds_to(old wiring, wiring)

  if wiring.drawer.is_empty() { return }

  kept = wiring.links.size
  for stage in [Stage.required_functions, :other_functions] {
    parts = indexes_where(wiring.bike.parts, part => stage_of(wiring.bike, part) == stage)
    for part in parts {
      if not wiring.is_wired(part) and convert_part(wiring, part) is some(after) { wiring = after }
    }
  }

  while return_borrowed(wiring, kept) is some(better) { wiring = better }
}

// Returns the wiring with the whole part added, at the offer that takes the fewest converters.
fn convert_part(wiring: Wiring, part: Size) -> Wiring? {
  proved require is_whole_except(wiring, []), may_be_wired(wiring.bike, part)
  claim if result is some(after) { is_whole_except(after, []) and adds_to(wiring, after) }

  offers = offers_for(wiring, part).sorted_by(offer => count_mismatches(wiring, part, offer))
  for offer in offers {
    if convert_at_offer(copy wiring, part, offer) is some(after) { return after }
  }

  none
}

// How many of the part's wires, common ones aside, can't go directly to the offer.
fn count_mismatches(wiring: Wiring, part: Size, offer: Size?) -> Int {
  wiring.bike.parts[part].pins.count(wire => {
    from = wiring.bike.contacts[wire]
    not from.is_common() and offered_terminals(wiring, wire, offer).all(terminal => {
      mismatch(from, wiring.controller.contacts[terminal], none) is not none
    })
  })
}

fn convert_at_offer(take wiring: Wiring, part: Size, offer: Size?) -> Wiring? {
  proved require is_whole_except(wiring, []), may_be_wired(wiring.bike, part)
  proved require is_offer_for(wiring.controller, wiring.bike.parts[part], offer)
  claim if result is some(after) { is_whole_except(after, []) and adds_to(old wiring, after) }

  wires = copy wiring.bike.parts[part].pins
  for at, wire in wires {
    invariant every link in wiring.links {
      joins_like_parts(wiring.bike, wiring.controller, link)
        and ((old wiring).links.has(link) or (link.part == part and link.offer == offer))
    }

    invariant every done in 0..at { has_link(wiring.links, wires[done], part, offer) }

    links = terminals_for(wiring, wire, offer).map(terminal => Link { wire, terminal, part, offer })
    if not connect_or_convert(edit wiring, links) { return none }
  }

  wiring
}

// Makes one of the links directly if it can, and else by the first converter that will do.
fn connect_or_convert(edit wiring: Wiring, links: [Link]) -> Bool {
  claim wiring.has_sides_of(old wiring)
  claim if result {
    wiring.links.last() is some(made)
      and wiring.links == old wiring.links + [made]
      and any link in links { made == Link { ..link, converter: made.converter } }
  }

  for link in links {
    if wiring.connect(link) is none { return true }
  }

  for converter in 0..wiring.drawer.size {
    for link in links {
      if wiring.connect(Link { ..link, converter }) is none { return true }
    }
  }

  false
}

// Returns none for a part that mustn't be wired.
fn stage_of(bike: Harness, part: Part) -> Stage? {
  match part.kind {
    :unidentified_lever(_, _) => none
    :loose_wire => if bike.is_beside_unidentified(part.pins[0]) { none } else { :single_wires }
    :instance(_) if part.is_left_out(bike.left_out) or not bike.is_whole(part) => none
    :instance(function) => match function.importance {
      :brake_cutoff => :brake_cutoffs
      :required => :required_functions
      :ordinary => :other_functions
    }
  }
}

// Returns true if it wired another part.
fn place_waiting(edit wiring: Wiring, parts: [Size], round: Round) -> Bool {
  proved require is_whole_except(wiring, []),
    every part in parts { may_be_wired(wiring.bike, part) }
  claim is_whole_except(wiring, []) and wiring.has_sides_of(old wiring)

  var has_placed = false
  for part in parts {
    var search = Search { round }
    if not wiring.is_wired(part) and search.place(edit wiring, part) { has_placed = true }
  }

  has_placed
}

// A part may have borrowed a terminal whose owner then had to borrow another. This returns the
// wiring with one such owner back on its own terminal, and so with fewer terminals borrowed. The
// first `kept` links stay as they are.
fn return_borrowed(wiring: Wiring, kept: Size) -> Wiring? {
  proved require is_whole_except(wiring, []), kept <= wiring.links.size
  claim if result is some(better) { is_whole_except(better, []) and better.has_sides_of(wiring) }
  claim if result is some(better) { better.links.starts_with(wiring.links[..kept]) }

  borrowed = wiring.links.filter(link => is_borrowed(wiring, link))
  terminals = wiring.controller.contacts[..]
  for owner in borrowed {
    for own in pins_of(wiring, owner.offer) {
      if terminals[own].role() != terminals[owner.terminal].role() { continue }
      better = exchange(wiring, owner, own) else continue
      if better.links[..kept] != wiring.links[..kept] { continue }
      if better.links.count(link => is_borrowed(better, link)) < borrowed.size { return better }
    }
  }

  none
}

fn is_borrowed(wiring: Wiring, link: Link) -> Bool {
  not pins_of(wiring, link.offer).has(link.terminal)
}

// Moves the owner's wire to `own`, and any wire that's there to the terminal that the owner leaves.
fn exchange(wiring: Wiring, owner: Link, own: Size) -> Wiring? {
  proved require is_whole_except(wiring, [])
  claim if result is some(after) { is_whole_except(after, []) and after.has_sides_of(wiring) }

  links =
    wiring.links.map(link => Link { ..link, terminal: terminal_after(wiring, link, owner, own) })
  wiring.with_links(links)
}

fn terminal_after(wiring: Wiring, link: Link, owner: Link, own: Size) -> Size {
  if not wiring.bike.contacts[link.wire].is_common() { return link.terminal }
  if link.wire == owner.wire and link.terminal == owner.terminal { return own }
  if link.terminal == own { owner.terminal } else { link.terminal }
}

// A part whose wires are shareable can serve a second offer, as one lever can two brake inputs.
// The exception is an offer where a wire, common ones aside, would go to an output or a two-way
// terminal.
fn feed_unused_offers(edit wiring: Wiring) {
  proved require is_whole_except(wiring, [])
  claim is_whole_except(wiring, []) and wiring.has_sides_of(old wiring)

  var search = Search { round: :last_resort }
  for part in 0..wiring.bike.parts.size {
    if not wiring.is_wired(part) { continue }
    for offer in offers_for(wiring, part) {
      if offer is some(at) and not wiring.is_offer_used(at) and not uses_output(wiring, part, at) {
        _ = search.connect_part(edit wiring, part, offer, may_displace: false)
      }
    }
  }
}

// Whether one of the part's wires, common ones aside, would go to an output at this offer. The
// wiring only refuses to join two outputs. This also keeps a wire that's at an input already, such
// as a lever's signal, from being spliced to a first output that nothing needs.
fn uses_output(wiring: Wiring, part: Size, offer: Size) -> Bool {
  wiring.bike.parts[part].pins.any(wire => {
    offered_terminals(wiring, wire, offer).any(terminal => wiring.is_own_output(terminal))
  })
}

// A search tries every chain of moves until it has made this many. After that it fights over each
// terminal only once, which takes polynomial time, but can miss an answer if outputs with different
// ranges compete for a shareable input.
const exhaustive_moves = 1_000

// One search for room for a part. It may move other parts, as in finding an augmenting path.
type Search {
  round: Round,
  moving: List<Size> = [],
  move_count: Int = 0,
  contested: Set<Size> = Set(),
}

// This and the next two methods leave the wiring as it was unless they return true.
fn Search.place(edit self, edit wiring: Wiring, part: Size) -> Bool {
  proved require is_whole_except(wiring, @moving),
    may_be_wired(wiring.bike, part),
    not @moving.has(part)
  claim @moving == old @moving
  claim is_whole_except(wiring, @moving) and leaves_alone(old wiring, wiring, @moving, [])

  offers = offers_for(wiring, part)
  for may_displace in [false, true] {
    for offer in offers {
      if @connect_part(edit wiring, part, offer, may_displace) { return true }
    }
  }

  false
}

fn Search.connect_part(
  edit self,
  edit wiring: Wiring,
  part: Size,
  offer: Size?,
  may_displace: Bool,
) -> Bool {
  proved require is_whole_except(wiring, @moving),
    may_be_wired(wiring.bike, part),
    not @moving.has(part)
  proved require is_offer_for(wiring.controller, wiring.bike.parts[part], offer)
  claim @moving == old @moving
  claim is_whole_except(wiring, @moving) and leaves_alone(old wiring, wiring, @moving, [])

  before = copy wiring
  @moving.push(part)
  var is_connected = true
  for at, wire in before.bike.parts[part].pins {
    invariant is_connected and @moving == old @moving + [part]
    invariant is_whole_except(wiring, @moving) and leaves_alone(before, wiring, old @moving, [])
    invariant every link in before.links {
      if link.part == part { wiring.links.has(link) }
    }

    invariant every link in wiring.links {
      if link.part == part { link.offer == offer or before.links.has(link) }
    }

    invariant every done in 0..at {
      has_link(wiring.links, before.bike.parts[part].pins[done], part, offer)
    }

    links = terminals_for(wiring, wire, offer)
      .map(terminal => Link { wire, terminal, part, offer })
      .filter(link => @round.allows(wiring, link))
    is_connected = @connect_one_of(edit wiring, links, may_displace)
    if not is_connected { break }
  }

  _ = @moving.pop()
  if not is_connected { wiring = before }
  is_connected
}

fn Search.connect_one_of(
  edit self,
  edit wiring: Wiring,
  links: [Link],
  may_displace: Bool,
) -> Bool {
  proved require is_whole_except(wiring, @moving)
  proved require every link in links {
    @moving.has(link.part) and joins_like_parts(wiring.bike, wiring.controller, link)
  }

  claim @moving == old @moving
  claim is_whole_except(wiring, @moving) and leaves_alone(old wiring, wiring, @moving, links)
  claim if result {
    any link in links { wiring.links.has(link) }
  }

  for link in links {
    if wiring.connect(link) is none { return true }
  }

  if not may_displace { return false }
  for link in links {
    if @contested.has(link.terminal) { continue }
    before = copy wiring
    if @displace(edit wiring, link) { return true }
    wiring = before
  }

  false
}

// Makes the link by moving the parts that are in its way. If that fails, the caller has to restore
// the wiring.
fn Search.displace(edit self, edit wiring: Wiring, link: Link) -> Bool {
  proved require is_whole_except(wiring, @moving)
  proved require @moving.has(link.part), joins_like_parts(wiring.bike, wiring.controller, link)
  claim @moving == old @moving
  claim if result {
    is_whole_except(wiring, @moving)
      and leaves_alone(old wiring, wiring, @moving, [link])
      and wiring.links.has(link)
  }

  var displaced = List<Size>()
  while wiring.connect(link) is some(obstacle) {
    invariant is_whole_except(wiring, @moving) and leaves_alone(old wiring, wiring, @moving, [])
    invariant every part in displaced { may_be_wired(wiring.bike, part) and not @moving.has(part) }

    :clash(_, other) = obstacle else return false
    if @moving.has(other.part) { return false }
    spec before = wiring
    wiring.disconnect(other.part)

    // A part is taken off whole, so the others keep all their links.
    prove every each in wiring.links {
      if is_wired_whole(before, each.part, each.offer) {
        is_wired_whole(wiring, each.part, each.offer)
      }
    }

    displaced.push(other.part)
  }

  @move_count += 1
  if @move_count > exhaustive_moves { @contested.add(link.terminal) }
  for part in displaced {
    // Each displaced part is placed whole, and the parts that are waiting on it keep their links.
    invariant is_whole_except(wiring, @moving) and leaves_alone(old wiring, wiring, @moving, [link])

    if not @place(edit wiring, part) { return false }
  }

  true
}

// The offers with the part's function, with the best first.
pub fn offers_for(wiring: Wiring, part: Size) -> List<Size?> {
  claim every offer in result {
    is_offer_for(wiring.controller, wiring.bike.parts[part], offer)
  }

  function = wiring.bike.parts[part].function() else return [none]
  offers = wiring.controller.parts_with(function.name)
  ranked = offers.map(offer => (offer_rank(wiring, part, offer), offer))
  ranked.sorted().map(rank => some(rank.1))
}

// An unused offer is best, then one whose pairs are measured, and then one that lines up.
fn offer_rank(wiring: Wiring, part: Size, offer: Size) -> (Bool, Bool, Bool) {
  pairs = wiring.bike.parts[part].pins.flat_map(wire => {
    offered_terminals(wiring, wire, offer).map(terminal => (wire, terminal))
  })

  (
    wiring.is_offer_used(offer),
    not pairs.all(((wire, terminal)) => wiring.is_measured(wire, terminal)),
    not pairs.all(((wire, terminal)) => lines_up(wiring, wire, terminal)),
  )
}

// Where a terminal is, from the best place to take one from to the worst.
type Source = own_offer | already_joined | same_plug | unwanted | shareable | wanted

// The terminals that could do the wire's job, with the best first. A common wire, such as a ground,
// can go to any terminal of its kind, and any other only to the offer's.
pub fn terminals_for(wiring: Wiring, wire: Size, offer: Size?) -> List<Size> {
  claim wiring.bike.contacts[wire].is_common()
    or every terminal in result { is_in_offer(wiring.controller, terminal, offer) }

  from = wiring.bike.contacts[wire]
  terminals = wiring.controller.contacts
  candidates = if from.is_common() {
    indexes_where(terminals, to => to.role() == from.role())
  } else {
    offered_terminals(wiring, wire, offer)
  }

  ranked = candidates.map(
    at => (
      Int(source(wiring, wire, at, offer)),
      needs_splice(wiring, wire, at),
      not wiring.is_measured(wire, at),
      not lines_up(wiring, wire, at),
      not from.pin.faces(terminals[at].pin),
      at,
    )
  )
  ranked.sorted().map(rank => rank.5)
}

// The offer's terminals for the wire's job.
fn offered_terminals(wiring: Wiring, wire: Size, offer: Size?) -> List<Size> {
  role = wiring.bike.contacts[wire].role()
  pins_of(wiring, offer).filter(at => wiring.controller.contacts[at].role() == role)
}

fn lines_up(wiring: Wiring, wire: Size, terminal: Size) -> Bool {
  wiring.bike.contacts[wire].pin.faces(wiring.controller.contacts[terminal].pin)
    and wiring.bike.connector_of(wire).mates_with(wiring.controller.connector_of(terminal)) == true
}

fn pins_of(wiring: Wiring, offer: Size?) -> [Size] {
  if offer is some(at) { wiring.controller.parts[at].pins } else { [] }
}

fn source(wiring: Wiring, wire: Size, terminal: Size, offer: Size?) -> Source {
  if pins_of(wiring, offer).has(terminal) { return :own_offer }
  if wiring.is_joined(wire, terminal) { return :already_joined }

  (from, to) = (wiring.bike.contacts[wire], wiring.controller.contacts[terminal])
  is_same_plug = wiring.links.any(link => {
    wiring.bike.contacts[link.wire].pin.connector == from.pin.connector
      and wiring.controller.contacts[link.terminal].pin.connector == to.pin.connector
  })

  if is_same_plug { return :same_plug }

  is_wanted = wiring.is_terminal_used(terminal) or wiring.bike.parts.any(part => {
    part.function() is some(function)
      and to.serves(function.name)
      and not part.is_left_out(wiring.bike.left_out)
  })

  if not is_wanted { :unwanted } else if to.pin.usage == :shareable { :shareable } else { :wanted }
}

// Whether joining the two would add to a shareable pin that's already in use.
fn needs_splice(wiring: Wiring, wire: Size, terminal: Size) -> Bool {
  is_wire_shared = wiring.bike.contacts[wire].pin.usage == :shareable and wiring.is_wire_used(wire)
  is_terminal_shared = wiring.controller.contacts[terminal].pin.usage == :shareable
    and wiring.is_terminal_used(terminal)
  (is_wire_shared or is_terminal_shared) and not wiring.is_joined(wire, terminal)
}

fn Round.allows(self, wiring: Wiring, link: Link) -> Bool {
  if self == :last_resort { return true }

  Link { wire, terminal, offer, .. } = link
  pins_of(wiring, offer).has(terminal)
    and not needs_splice(wiring, wire, terminal)
    and (not @needs_measured or wiring.is_measured(wire, terminal))
    and (not @needs_lined_up or lines_up(wiring, wire, terminal))
}
