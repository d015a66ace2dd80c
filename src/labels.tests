import ./samples { bike_side }

test "a general word that could mean several things, or nothing, is unclear" {
  rows = each(
    "X,1,signal\nX,2,GND",
    "X,1,signal\nX,2,throttle GND\nX,3,brake GND",
    "throttle,1,signal\nthrottle,2,sig",
  )
  expect bike_side(rows).contacts[0].meaning == :unclear
  expect bike_side("X,1,mystery").contacts[0].meaning == :not_in_glossary
}
