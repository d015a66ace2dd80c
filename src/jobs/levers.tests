// Which levers the bicycle's sheet shows, and that a job is incomplete until each one is wired.
import server/scenarios
import ../main { reported }
import ../samples { glossary_text }
import ./runner { brake_input, left_lever, run_job }

const left_lever_wired = """
  Connections (bicycle -> controller)
    brake  left brake:1 signal  0 V out  ->  刹车:1 信号  0-5 V in
           left brake:2 GND     ground   ->  刹车:2 地线  ground

  Plugs that fit directly
    left brake -> 刹车
  """

// A plug that shows a lever, but not its signal

test "a lever with no labels is unmatched, though it's marked spare" with scenarios {
  plug = "right brake,1,,?,?,spare,SM-2,male,yellow\nright brake,2,,?,?,spare,,,black"
  expect run_job(left_lever + plug, brake_input) == reported(1, """
    Result: INCOMPLETE
      Unmatched brake cutoff on the bicycle: brake (right brake)

    {left_lever_wired}

    Plugs to leave unconnected
      right brake

    Features that will be lost
      brake (right brake), A BRAKE CUTOFF
        no signal or ground wire was found for this brake

    Bicycle wires left over
      right brake:1 (yellow): it's marked spare
      right brake:2 (black): it's marked spare

    """)
}

test "a lever with unclear labels is unmatched, though it's marked spare" with scenarios {
  plug = "右刹车,1,信号,输出,0,不接,SM-2,公\n右刹车,2,信号,输出,0,不接"
  expect run_job(left_lever + plug, brake_input) == reported(1, """
    Result: INCOMPLETE
      Unmatched brake cutoff on the bicycle: brake (右刹车)

    {left_lever_wired}

    Plugs to leave unconnected
      右刹车

    Features that will be lost
      brake (右刹车), A BRAKE CUTOFF
        no signal or ground wire was found for this brake

    Bicycle wires left over
      右刹车:1 信号: it's marked spare
      右刹车:2 信号: it's marked spare

    """)
}

test "a lever with unknown labels is unmatched, and its wires are to be identified" with scenarios {
  plug = "right brake,1,sw1,out,0,,SM-2,male\nright brake,2,sw2,ground"
  expect run_job(left_lever + plug, brake_input) == reported(1, """
    Result: INCOMPLETE
      Unmatched brake cutoff on the bicycle: brake (right brake)
      Wires left over, and not marked spare: 2

    {left_lever_wired}

    Plugs to leave unconnected
      right brake

    Features that will be lost
      brake (right brake), A BRAKE CUTOFF
        no signal or ground wire was found for this brake

    Still to measure or identify
      bicycle right brake:1 sw1: function
      bicycle right brake:2 sw2: function

    Bicycle wires left over
      right brake:1 sw1: its label isn't in the glossary
      right brake:2 sw2: its label isn't in the glossary

    """)
}

test "an unidentified lever's supply isn't paired, or taken for another lever's" with scenarios {
  plug = """
    right brake,1,5V,in,4-6,,SM-3,male
    right brake,2,sw1,out,0-5,spare
    right brake,3,sw2,ground,,spare
    """
  terminals = brake_input + "aux,1,5V,out,5,,SM-1,female"
  expect run_job(left_lever + plug, terminals) == reported(1, """
    Result: INCOMPLETE
      Unmatched brake cutoff on the bicycle: brake (right brake)
      Wires left over, and not marked spare: 1

    {left_lever_wired}

    Plugs to leave unconnected
      right brake

    Features that will be lost
      brake (right brake), A BRAKE CUTOFF
        no signal or ground wire was found for this brake

    Bicycle wires left over
      right brake:1 5V: no signal or ground wire was found for this brake
      right brake:2 sw1: it's marked spare
      right brake:3 sw2: it's marked spare

    Controller terminals left over
      aux:1 5V: no wire goes to it

    """)
}

test "a lever is unmatched though its spare wires' labels are another function's" with scenarios {
  plug = "right brake,1,B+,out,0,spare\nright brake,2,B-,ground,,spare"
  result = run_job(left_lever + plug, brake_input)
  expect result.exit_code == 1
  expect result.stdout.contains("Unmatched brake cutoff on the bicycle: brake (right brake)\n")
}

test "a lever that only its supply's label shows is unmatched" with scenarios {
  plug = """
    J5,1,right brake 5V,in,4-6
    J5,2,sw1,out,0-5,spare
    J5,3,sw2,ground,,spare
    """
  result = run_job(left_lever + plug, brake_input + "aux,1,5V,out,5")
  expect result.exit_code == 1
  expect result.stdout.contains("Unmatched brake cutoff on the bicycle: brake (J5)\n")
  expect result.stdout.contains("Plugs to leave unconnected\n  J5\n")
}

test "a brake's plug that lists only a supply is an unmatched lever" with scenarios {
  plug = "right brake,1,5V,in,5,,SM-1,male"
  terminals = brake_input + "aux,1,5V,out,5,,SM-1,female"
  expect run_job(left_lever + plug, terminals) == reported(1, """
    Result: INCOMPLETE
      Unmatched brake cutoff on the bicycle: brake (right brake)
      Wires left over, and not marked spare: 1

    {left_lever_wired}

    Plugs to leave unconnected
      right brake

    Features that will be lost
      brake (right brake), A BRAKE CUTOFF
        no signal or ground wire was found for this brake

    Bicycle wires left over
      right brake:1 5V: no signal or ground wire was found for this brake

    Controller terminals left over
      aux:1 5V: no wire goes to it

    """)
}

test "a brake's plug with only a headlight's wires is an unmatched lever too" with scenarios {
  plug = "right brake,1,headlight+,in,48,,SM-2,male\nright brake,2,headlight-,ground"
  socket = "大灯,1,正极,out,48,,SM-2,female\n大灯,2,负极,ground"
  expect run_job(left_lever + plug, brake_input + socket) == reported(1, """
    Result: INCOMPLETE
      Unmatched brake cutoff on the bicycle: brake (right brake)

    Connections (bicycle -> controller)
      brake      left brake:1 signal       0 V out  ->  刹车:1 信号  0-5 V in
                 left brake:2 GND          ground   ->  刹车:2 地线  ground
      headlight  right brake:1 headlight+  48 V in  ->  大灯:1 正极  48 V out
                 right brake:2 headlight-  ground   ->  大灯:2 负极  ground

    Plugs that fit directly
      left brake -> 刹车
      right brake -> 大灯

    Features that will be lost
      brake (right brake), A BRAKE CUTOFF
        no signal or ground wire was found for this brake

    """)
}

test "any other unknown plug may be marked spare" with scenarios {
  plug = "horn,1,,?,?,spare,SM-2,male,yellow\nhorn,2,,?,?,spare,,,black"
  expect run_job(left_lever + plug, brake_input) == reported(0, """
    Result: complete

    {left_lever_wired}

    Plugs to leave unconnected
      horn

    Bicycle wires left over
      horn:1 (yellow): it's marked spare
      horn:2 (black): it's marked spare

    """)
}

// A second lever on an identified one's plug

test "an identified lever may have an extra spare wire" with scenarios {
  lever = left_lever.replace("SM-2", "SM-3") + "left brake,3,lamp,?,?,spare\n"
  expect run_job(lever, brake_input.replace("SM-2", "SM-3")) == reported(0, """
    Result: complete

    {left_lever_wired}

    Bicycle wires left over
      left brake:3 lamp: it's marked spare

    """)
}

test "a spare wire that names a second lever is unmatched, on the first one's plug too"
    with scenarios {
  levers = left_lever.replace("SM-2", "SM-3") + "left brake,3,right brake,out,0,spare\n"
  expect run_job(levers, brake_input.replace("SM-2", "SM-3")) == reported(1, """
    Result: INCOMPLETE
      Unmatched brake cutoff on the bicycle: brake (left brake)

    {left_lever_wired}

    Features that will be lost
      brake (left brake), A BRAKE CUTOFF
        no signal or ground wire was found for this brake

    Bicycle wires left over
      left brake:3 right brake: it's marked spare

    """)
}

test "a second lever's ground shows it on the first one's plug, though its signal is spare"
    with scenarios {
  wires = """
    bar,1,left brake signal,out,0-5
    bar,2,left brake GND,ground
    bar,3,,out,0-5,spare
    bar,4,right brake GND,ground
    """
  terminals = """
    刹车,1,信号,in,0-5
    刹车,2,地线,ground
    aux,1,GND,ground
    """
  expect run_job(wires, terminals) == reported(1, """
    Result: INCOMPLETE
      Unmatched brake cutoff on the bicycle: brake (bar)

    Connections (bicycle -> controller)
      brake  bar:1 left brake signal  0-5 V out  ->  刹车:1 信号  0-5 V in
             bar:2 left brake GND     ground     ->  刹车:2 地线  ground
             bar:4 right brake GND    ground     ->  aux:1 GND    ground

    Plugs that need an adapter or a splice
      bar -> 刹车, aux: wire it pin by pin

    Features that will be lost
      brake (bar), A BRAKE CUTOFF
        no signal wire was found for this brake

    Bicycle wires left over
      bar:3: it's marked spare

    """)
}

test "two labeled levers pass on one plug, beside a spare wire with a quoted label" with scenarios {
  wires = """
    bar,1,left brake signal,out,0-5
    bar,2,left brake GND,ground
    bar,3,right brake signal,out,0-5
    bar,4,right brake GND,ground
    bar,5,"lamp, 2"" lens",in,6,spare
    """
  terminals = """
    刹车,1,信号,in,0-5,shareable
    刹车,2,地线,ground,,shareable
    """
  expect run_job(wires, terminals) == reported(0, """
    Result: complete

    Connections (bicycle -> controller)
      brake  bar:1 left brake signal   0-5 V out  ->  刹车:1 信号  0-5 V in
             bar:2 left brake GND      ground     ->  刹车:2 地线  ground
             bar:4 right brake GND     ground     ->  刹车:2 地线  ground
      brake  bar:2 left brake GND      ground     ->  刹车:2 地线  ground
             bar:3 right brake signal  0-5 V out  ->  刹车:1 信号  0-5 V in
             bar:4 right brake GND     ground     ->  刹车:2 地线  ground

    Plugs that need an adapter or a splice
      bar -> 刹车: wire it pin by pin

    Bicycle wires left over
      bar:5 lamp, 2" lens: it's marked spare

    """)
}

test "levers that are shown in all three ways are listed in the sheet's order" with scenarios {
  wires = """
    bar,1,left brake signal,out,0-5
    bar,2,left brake GND,ground
    bar,3,right brake GND,ground
    bar,4,,out,0-5,spare
    高电平刹车,1,speed,in,0-12
    J5,1,brake signal,out,0-5
    J5,2,GND,ground
    J5,3,right brake,out,0-5,spare
    """
  terminals = """
    刹车,1,信号,in,0-5,shareable
    刹车,2,地线,ground,,shareable
    S,1,speed,out,0-12
    """
  expect run_job(wires, terminals) == reported(1, """
    Result: INCOMPLETE
      Unmatched brake cutoff on the bicycle: brake (bar); high brake (高电平刹车); brake (J5)

    Connections (bicycle -> controller)
      brake        bar:1 left brake signal  0-5 V out  ->  刹车:1 信号  0-5 V in
                   bar:2 left brake GND     ground     ->  刹车:2 地线  ground
                   bar:3 right brake GND    ground     ->  刹车:2 地线  ground
      speedometer  高电平刹车:1 speed       0-12 V in  ->  S:1 speed    0-12 V out
      brake        J5:1 brake signal        0-5 V out  ->  刹车:1 信号  0-5 V in
                   J5:2 GND                 ground     ->  刹车:2 地线  ground

    Plugs that need an adapter or a splice
      bar -> 刹车: wire it pin by pin, along with J5
      J5 -> 刹车: wire it pin by pin, along with bar

    Plugs to compare by eye, since a type or a gender isn't given
      高电平刹车 -> S

    Features that will be lost
      brake (bar), A BRAKE CUTOFF
        no signal wire was found for this brake
      high brake (高电平刹车), A BRAKE CUTOFF
        no signal wire was found for this high brake
      brake (J5), A BRAKE CUTOFF
        no signal or ground wire was found for this brake

    Bicycle wires left over
      bar:4: it's marked spare
      J5:3 right brake: it's marked spare

    """)
}

// A lever that's spread over plugs

test "a lever's ground may be on a plug that isn't named for a brake" with scenarios {
  plugs = "left brake,1,signal,out,0,,SM-1,male\nbullet,1,brake GND,ground,,,SM-1,male"
  expect run_job(plugs, brake_input) == reported(0, """
    Result: complete

    Connections (bicycle -> controller)
      brake  left brake:1 signal  0 V out  ->  刹车:1 信号  0-5 V in
             bullet:1 brake GND   ground   ->  刹车:2 地线  ground

    Plugs that need an adapter or a splice
      left brake -> 刹车: wire it pin by pin, along with bullet
      bullet -> 刹车: wire it pin by pin, along with left brake

    """)
}

test "a ground on one brake's plug doesn't complete another's lever" with scenarios {
  plugs = "left brake,1,signal,out,0,,SM-1,male\nright brake,1,GND,ground,,,SM-1,male"
  expect run_job(plugs, brake_input) == reported(1, """
    Result: INCOMPLETE
      Unmatched brake cutoff on the bicycle: brake (left brake); brake (right brake)
      Unmatched brake cutoff on the controller: brake (刹车)
      Wires left over, and not marked spare: 2

    Plugs to leave unconnected
      left brake
      right brake

    Features that will be lost
      brake (left brake), A BRAKE CUTOFF
        no ground wire was found for this brake
      brake (right brake), A BRAKE CUTOFF
        no signal wire was found for this brake

    Bicycle wires left over
      left brake:1 signal: no ground wire was found for this brake
      right brake:1 GND: no signal wire was found for this brake

    Controller terminals left over
      刹车:1 信号: the bicycle's brake (left brake) can't be wired
      刹车:2 地线: the bicycle's brake (left brake) can't be wired

    """)
}

test "two brakes' plugs that each have half a lever stay apart" with scenarios {
  wires =
    "left brake,1,brake feed,in,0-12,,SM-2,male\nright brake,2,brake return,out,0-12,,SM-2,male"
  terminals = "cutoff,1,brake feed,out,12,,SM-2,female\ncutoff,2,brake return,in,0-12"
  terms = """
    function,wire,labels,kind
    brake,,left brake|right brake,brake cutoff
    brake,feed,,
    brake,return,,
    """
  expect run_job(wires, terminals, terms) == reported(1, """
    Result: INCOMPLETE
      Unmatched brake cutoff on the bicycle: brake (left brake); brake (right brake)
      Unmatched brake cutoff on the controller: brake (cutoff)
      Wires left over, and not marked spare: 2

    Plugs to leave unconnected
      left brake
      right brake

    Features that will be lost
      brake (left brake), A BRAKE CUTOFF
        no return wire was found for this brake
      brake (right brake), A BRAKE CUTOFF
        no feed wire was found for this brake

    Bicycle wires left over
      left brake:1 brake feed: no return wire was found for this brake
      right brake:2 brake return: no feed wire was found for this brake

    Controller terminals left over
      cutoff:1 brake feed: the bicycle's brake (left brake) can't be wired
      cutoff:2 brake return: the bicycle's brake (left brake) can't be wired

    """)
}

// A lever with only common wires

const optional_signal_glossary = glossary_text.replace("低刹,,", "低刹,optional,")
const spare_input = brake_input.replace("0-5,", "0-5,spare")

test "an unidentified lever isn't wired even if it has every wire that it needs" with scenarios {
  plug = "right brake,1,GND,ground\nright brake,2,,?,?,{each("", "spare")}"
  result = run_job(left_lever + plug, brake_input + "aux,1,GND,ground", optional_signal_glossary)
  expect result.exit_code == 1
  expect result.stdout.contains("Unmatched brake cutoff on the bicycle: brake (right brake)\n")
  expect result.stdout.contains("Plugs to leave unconnected\n  right brake\n")
}

test "a lever isn't matched by its ground alone" with scenarios {
  result = run_job("left brake,2,GND,ground", spare_input, optional_signal_glossary)
  expect result.exit_code == 1
  expect result.stdout.contains("Unmatched brake cutoff on the bicycle: brake (left brake)\n")
}

test "a lever isn't matched with another function's input, even if signals are common"
    with scenarios {
  terms = glossary_text.replace("信号线,,", "信号线,common,")
  terminals = spare_input + "倒车,1,信号,in,0-5"
  result = run_job(left_lever, terminals, terms)
  expect result.exit_code == 1
  expect result.stdout.contains(
    "left brake:1 signal: only common wires were found for this brake\n"
  )
}
