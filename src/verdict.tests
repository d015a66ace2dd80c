import ./pairing
import ./samples { bike_side, bike_throttle, brake, controller_side, controller_throttle }

const lever = brake("L", "out", "0-5")
const input = brake("A", "in", "0-5")

fn verdict_on(bike: Str, controller: Str, without: [Text] = []) -> Verdict {
  judge(pairing.pair(bike_side(bike, without), controller_side(controller, without)))
}

fn is_complete(bike: Str, controller: Str, without: [Text] = []) -> Bool {
  verdict_on(bike, controller, without).is_complete()
}

test "it's complete when every wire is paired and measured, though the controller can do more" {
  expect is_complete(lever + bike_throttle, input + controller_throttle)
  expect is_complete(lever, input + controller_throttle)
}

test "it isn't complete while a lever is unmatched, even one that's marked spare" {
  second = each(brake("R", "out", "0-5"), brake("R", "out", "0-5", "spare"), "R,1,brake,out,0-5")
  verdict = verdict_on(lever + second, input)
  expect verdict.unwired_brakes == [1] and not verdict.is_complete()
}

test "it isn't complete if neither sheet has a brake cutoff" {
  verdict = verdict_on(bike_throttle, controller_throttle)
  expect verdict.lacks_brake and not verdict.is_complete()
}

test "an unused brake input has to be marked spare" {
  verdict = verdict_on(lever, input + "H,1,高刹,in,12-60")
  expect verdict.unused_brake_inputs == [1] and not verdict.is_complete()
  expect is_complete(lever, input + "H,1,高刹,in,12-60,spare")
  expect not is_complete(lever, input + brake("B", "in", "0-5") + "B,3,5V,out,5,spare")
}

test "a lever is matched without the input's optional supply" {
  expect is_complete(lever, input + "A,3,5V,out,5")
}

test "a spare supply loses a lever that it serves, but not one that only shares its plug" {
  throttle = "L,3,throttle signal,out,1-4,spare\n"
  expect verdict_on(lever + throttle + "L,4,5V,in,5,spare", input).unwired_brakes == [0]
  expect is_complete(lever + throttle + "L,4,throttle 5V,in,5,spare", input)
}

test "a plug with a lever's ground is a lever itself once it has a spare or unknown wire" {
  spread = "L,1,brake,out,0-5\nX,1,brake GND,ground\n"
  expect is_complete(spread, input)
  extra = each("X,2,mystery", "X,2,mystery,,,spare", "X,2,speed,in,0-5,spare")
  expect verdict_on(spread + extra, input).unwired_brakes == [0, 1]
}

test "a name that only contains a brake's shows no lever" {
  expect is_complete(lever + "right brake 2,1,,,,spare", input)
}

test "a lost feature, or an unknown pin, has to be marked spare" {
  row = each("X,1,speed,in,0-5", "X,1,mystery,,")
  expect not is_complete(lever + row, input) and is_complete("{lever}{row},spare", input)
  expect not is_complete(lever, input + "X,1,mystery")
    and is_complete(lever, input + "X,1,mystery,,,spare")
}

test "a required function that the bicycle lacks has to be marked spare" {
  verdict = verdict_on(lever, input + "K,1,电门锁,in,36-60")
  expect verdict.unfed_requirements == [1] and not verdict.is_complete()
  expect is_complete(lever, input + "K,1,电门锁,in,36-60,spare")
  expect is_complete(
    lever + "K,1,ignition,out,48",
    input + "K,1,电门锁,in,36-60\nJ,1,电门锁,in,36-60",
  )
}

test "it isn't complete while a paired pin is unmeasured" {
  expect not is_complete(each(brake("L", "out", "?"), brake("L", "?", "0-5")), input)
  expect not is_complete(lever, brake("A", "in", "?"))
  expect is_complete(lever, input + "R,1,reverse signal,?,?")
}

test "a brake input with only its ground listed has to be marked spare too" {
  expect not is_complete(lever, input + "B,1,brake GND,ground")
  expect is_complete(lever, input + "B,1,brake GND,ground,,spare")
}

test "a second lever or brake input on the same plug counts too" {
  expect not is_complete(lever + "L,3,brake,out,0-5,{each("", "spare")}", input)
  expect not is_complete(lever, input + "A,3,brake,in,0-5")
  expect is_complete(lever, input + "A,3,brake,in,0-5,spare")
  expect is_complete(lever + "L,3,brake,out,0-5", input + "A,3,brake,in,0-5")
}

test "leaving a function out settles its wires, and its terminals even if it's required" {
  (wire, terminal) = ("K,1,ignition,out,48", "K,1,锁线,in,12")
  (bike, controller) = each(
    (lever + wire, input + terminal),
    (lever + wire, copy input),
    (copy lever, input + terminal),
  )
  expect not is_complete(bike, controller)
  expect is_complete(bike, controller, ["key switch"])
}

test "leaving a cutoff out settles an unused input, but never a lever" {
  inputs = input + "H,1,高刹,in,12-60"
  expect is_complete(lever, inputs, ["high brake"])

  second = each("R,1,高刹,out,48", "R,1,高刹,out,48,spare", "high brake,1,odd,out,48,spare")
  verdict = verdict_on(lever + second, inputs, ["high brake"])
  expect verdict.unwired_brakes == [1] and not verdict.is_complete()
}

test "a lever that's spread over plugs is still one lever when it's left out" {
  expect verdict_on("L,1,brake,out,0-5\nX,1,brake GND,ground", input, ["brake"]).unwired_brakes
    == [0]
}

test "a left-out wire beside only a cutoff's common wire could be a lever's, as a spare one could" {
  (bike, controller) =
    (lever + "X,1,brake 5V,in,5\nX,2,speed,out,0-5", input + "Y,1,5V,out,5\nY,2,speed,in,0-5")
  expect is_complete(bike, controller)
  expect verdict_on(bike + ",spare", controller).unwired_brakes == [1]
  expect verdict_on(bike, controller, ["speedometer"]).unwired_brakes == [1]

  // Beside a lever's own wire, it hides nothing.
  expect is_complete(lever + "L,3,speed,out,0-5", input, ["speedometer"])
}

test "a shared wire is still left over if the function that's kept isn't wired" {
  plug = "X,1,reverse sig\nX,2,throttle sig\nX,3,5V\nX,4,GND"
  expect verdict_on(plug, input, ["reverse"]).leftover_wires == [1, 2, 3]
}
