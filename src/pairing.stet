// Chooses a controller's part, called an offer, for each of the bicycle's parts, and a terminal
// for each wire. A part is wired whole or not at all.
import ./harness { Harness, Part, indexes_where }
import ./wiring { Link, Wiring }

// Each stage's parts are wired before the next stage's, and may move later but are never dropped.
type Stage = brake_cutoffs | required_functions | other_functions

// The best matches are made first, so that a poor one doesn't take a good one's terminal.
table Round | needs_measured: Bool | needs_lined_up: Bool {
  ideal     | true                 | true
  measured  | true                 | false
  lined_up  | false                | true
  any_match | false                | false
}

pub fn pair(take bike: Harness, take controller: Harness) -> Wiring {
  var wiring = Wiring(bike, controller)
  for stage in Stage.all {
    parts = indexes_where(bike.parts, part => stage_of(bike, part) == stage)
    for round in Round.all {
      for part in parts {
        var search = Search { round }
        if not wiring.is_wired(part) { _ = search.place(edit wiring, part) }
      }
    }
  }

  wiring
}

// Returns none for a part that mustn't be wired.
fn stage_of(bike: Harness, part: Part) -> Stage? {
  if not bike.is_whole(part) { return none }
  match (try part.function).importance {
    :brake_cutoff => :brake_cutoffs
    :required => :required_functions
    :ordinary => :other_functions
  }
}

// One search for room for a part. It may move other parts, as in finding an augmenting path. Each
// terminal is fought over only once, so the search takes polynomial time.
type Search { round: Round, moving: List<Size> = [], contested: Set<Size> = Set() }

// This and the next two methods leave the wiring as it was unless they return true.
fn Search.place(edit self, edit wiring: Wiring, part: Size) -> Bool {
  offers = offers_for(wiring, part)
  for may_displace in [false, true] {
    for offer in offers {
      if @connect_part(edit wiring, part, offer, may_displace) { return true }
    }
  }

  false
}

fn Search.connect_part(
  edit self,
  edit wiring: Wiring,
  part: Size,
  offer: Size?,
  may_displace: Bool,
) -> Bool {
  before = copy wiring
  @moving.push(part)
  var is_connected = true
  for wire in before.bike.parts[part].pins {
    links = terminals_for(wiring, wire, offer)
      .filter(terminal => @round.allows(wiring, wire, terminal))
      .map(terminal => Link { wire, terminal, part, offer })
    is_connected = @connect_one_of(edit wiring, links, may_displace)
    if not is_connected { break }
  }

  _ = @moving.pop()
  if not is_connected { wiring = before }
  is_connected
}

fn Search.connect_one_of(
  edit self,
  edit wiring: Wiring,
  links: [Link],
  may_displace: Bool,
) -> Bool {
  for link in links {
    if wiring.connect(link) is none { return true }
  }

  if not may_displace { return false }
  for link in links {
    if @contested.has(link.terminal) { continue }
    before = copy wiring
    if @displace(edit wiring, link) { return true }
    wiring = before
  }

  false
}

// Makes the link by moving the parts that are in its way. If that fails, the caller has to restore
// the wiring.
fn Search.displace(edit self, edit wiring: Wiring, link: Link) -> Bool {
  var displaced = List<Size>()
  while wiring.connect(link) is some(obstacle) {
    :clash(_, other) = obstacle else return false
    if @moving.has(other.part) { return false }
    wiring.disconnect(other.part)
    displaced.push(other.part)
  }

  @contested.add(link.terminal)
  for part in displaced {
    if not @place(edit wiring, part) { return false }
  }

  true
}

// The offers with the part's function, with the unused ones first.
pub fn offers_for(wiring: Wiring, part: Size) -> List<Size?> {
  function = wiring.bike.parts[part].function else return [none]
  offers = wiring.controller.parts_with(function.name)
  offers.sorted_by(offer => wiring.is_offer_used(offer)).map(offer => some(offer))
}

// The offer's terminals that do the wire's job.
pub fn terminals_for(wiring: Wiring, wire: Size, offer: Size?) -> List<Size> {
  own = wiring.controller.parts[offer else return []].pins
  own.filter(at => wiring.controller.contacts[at].role() == wiring.bike.contacts[wire].role())
}

fn Round.allows(self, wiring: Wiring, wire: Size, terminal: Size) -> Bool {
  (from, to) = (wiring.bike.contacts[wire].pin, wiring.controller.contacts[terminal].pin)
  if @needs_measured and not (from.signal.is_measured() and to.signal.is_measured()) {
    return false
  }

  not @needs_lined_up
    or (from.faces(to)
      and wiring.bike.connector_of(wire).mates_with(wiring.controller.connector_of(terminal))
        == true)
}
