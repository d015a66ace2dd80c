fn carrying(direction: Direction, low: Volts, high: Volts) -> Signal {
  require low <= high

  Signal { direction, volts: Range { low, high } }
}

test "an output has to stay within the input's range" {
  input = carrying(:input, 0, 5)
  expect conflict(carrying(:output, 0.8, 4.2), input) is none
  expect conflict(carrying(:output, 0, 5), input) is none
  expect conflict(carrying(:output, 0, 5.001), input) == :voltages
  expect conflict(carrying(:output, -0.001, 5), input) == :voltages
  expect conflict(carrying(:output, 12, 12), input) == :voltages
}

test "two-way pins need the same range" {
  expect conflict(carrying(:both, 0, 5), carrying(:both, 0, 5)) is none
  expect conflict(carrying(:both, 0, 3.3), carrying(:both, 0, 5)) == :voltages
}

test "a ground joins only a ground" {
  ground = carrying(:ground, 0, 0)
  expect conflict(ground, ground) is none
  expect conflict(ground, carrying(each(:input, :output, :both), 0, 5)) == :directions
  expect conflict(ground, carrying(:unknown, 0, 5)) == :voltages
}

test "what is known can rule a pair out before the rest is measured" {
  unmeasured = Signal { direction: :output, volts: none }
  expect conflict(unmeasured, carrying(:input, 0, 5)) is none
  expect conflict(unmeasured, carrying(:output, 0, 5)) == :directions
  expect conflict(carrying(:unknown, 0, 12), carrying(:input, 0, 5)) == :voltages
  expect conflict(carrying(:unknown, 0, 12), carrying(:unknown, 0, 5)) is none
  expect conflict(carrying(:unknown, 4, 12), carrying(:unknown, 0, 5)) == :voltages
}

test "it doesn't matter which side a pin is on" (a: Signal, b: Signal) {
  expect conflict(a, b) == conflict(b, a)
  expect can_splice(a, b) == can_splice(b, a)
}

test "spliced outputs need the same range, and spliced inputs don't" {
  expect can_splice(carrying(:output, 0, 5), carrying(:output, 0, 5))
  expect not can_splice(carrying(:output, 0, 5), carrying(:output, 0, 12))
  expect can_splice(carrying(:input, 4, 6), carrying(:input, 3, 24))
}

test "a range prints without needless zeros" {
  expect Range { low: 0.8, high: 4.2 }.text() == "0.8-4.2 V"
  expect Range { low: 50, high: 50 }.text() == "50 V"
  expect Range { low: -5, high: 5 }.text() == "-5 to 5 V"
}
