// What a pin carries electrically, and when two pins must not be joined.

pub type Volts = Decimal(3)

// For an output, the voltages that it can give. For an input, those that it accepts.
pub data Range { low: Volts, high: Volts } where low <= high

// A direction is seen from the pin's own side, so a throttle's signal is an output on the bicycle
// and an input on the controller.
pub table Direction | words: Str {
  input             | "an input"
  output            | "an output"
  both              | "two-way"
  ground            | "a ground"
  unknown           | "of unknown direction"
}

pub data Signal { direction: Direction, volts: Range? }

pub type Conflict = directions | voltages

// Which of two joined pins sets the voltage for the other.
type Flow = forward | backward | both_ways | either_way | impossible

table flow(first: Direction, second: Direction) -> Flow {
  :ground  | :ground or :unknown => :both_ways
  :unknown | :ground             => :both_ways
  :ground  | _                   => :impossible
  _        | :ground             => :impossible
  :input   | :input              => :impossible
  :output  | :output             => :impossible
  :output  | _                   => :forward
  _        | :input              => :forward
  :input   | _                   => :backward
  _        | :output             => :backward
  :both    | :both               => :both_ways
  _        | _                   => :either_way
}

pub fn Range.is_within(self, other: Range) -> Bool { other.low <= @low and @high <= other.high }

fn Range.overlaps(self, other: Range) -> Bool { @low <= other.high and other.low <= @high }

pub fn Range.text(self) -> Text {
  (low, high) = (@low.text().without_trailing_zeros(), @high.text().without_trailing_zeros())
  if @low == @high { "{low} V" } else if @low < 0 { "{low} to {high} V" } else { "{low}-{high} V" }
}

// As in "0-5 V in", with a question mark for what isn't known.
pub fn Signal.text(self) -> Text {
  volts = @volts.map(range => range.text()) else "? V"
  match @direction {
    :input => "{volts} in"
    :output => "{volts} out"
    :both => "{volts} two-way"
    :ground => "ground"
    :unknown => "{volts} ?"
  }
}

pub fn Signal.is_measured(self) -> Bool { @direction != :unknown and @volts is not none }

// Whether `giver` is known to put a voltage on `taker` that is outside `taker`'s range.
pub spec fn overdrives(giver: Signal, taker: Signal) -> Bool {
  (giver.direction == :output
      or taker.direction == :input
      or (giver.direction == :both and taker.direction == :both))
    and giver.volts is some(given)
    and taker.volts is some(accepted)
    and (given.low < accepted.low or given.high > accepted.high)
}

// The harms of joining two pins, stated without the table above.
pub spec fn is_harmless(a: Signal, b: Signal) -> Bool {
  not overdrives(a, b)
    and not overdrives(b, a)
    and not (a.volts is some(x) and b.volts is some(y) and (x.high < y.low or y.high < x.low))
    and not (a.direction == :output and b.direction == :output)
    and not (a.direction == :input and b.direction == :input)
    and not (a.direction == :ground and b.direction is :input | :output | :both)
    and not (b.direction == :ground and a.direction is :input | :output | :both)
}

// Returns why two pins can't be joined. What hasn't been measured yet is no conflict.
pub fn conflict(a: Signal, b: Signal) -> Conflict? {
  claim if result is none { is_harmless(a, b) }

  // An output is never refused by an input that accepts all that it gives.
  claim if a.direction == :output and b.direction == :input and not overdrives(a, b) {
    result is none
  }

  claim if b.direction == :output and a.direction == :input and not overdrives(b, a) {
    result is none
  }

  way = flow(a.direction, b.direction)
  if way == :impossible { return :directions }
  (first, second) = (try a.volts, try b.volts)
  is_compatible = match way {
    :forward => first.is_within(second)
    :backward => second.is_within(first)
    :both_ways => first == second
    :either_way => first.is_within(second) or second.is_within(first)
    :impossible => false
  }

  if is_compatible { none } else { :voltages }
}

// Whether both are outputs, and are known to have different ranges.
pub spec fn are_rival_outputs(a: Signal, b: Signal) -> Bool {
  a.direction == :output
    and b.direction == :output
    and a.volts is some(x)
    and b.volts is some(y)
    and x != y
}

// Whether `giver` is an output that's known to go beyond the range of a pin that's spliced to it.
pub spec fn spills(giver: Signal, other: Signal) -> Bool {
  giver.direction == :output and overdrives(giver, other)
}

// The harms of being on one conductor, however many splices lie between the two pins.
pub spec fn are_safe_together(a: Signal, b: Signal) -> Bool {
  not spills(a, b)
    and not spills(b, a)
    and not (a.volts is some(x) and b.volts is some(y) and (x.high < y.low or y.high < x.low))
}

// Pins that are spliced to one shareable pin are joined to each other too. Two inputs only need
// a voltage that both accept, but two outputs may only be joined if they work over the same range.
pub fn can_splice(a: Signal, b: Signal) -> Bool {
  claim if result { not are_rival_outputs(a, b) and are_safe_together(a, b) }

  (some(first), some(second)) = (a.volts, b.volts) else return true
  first.overlaps(second)
    and (a.direction == :input or first.is_within(second))
    and (b.direction == :input or second.is_within(first))
}
