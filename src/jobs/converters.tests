// Jobs with --converters.
import server/scenarios
import ../main { refusal, reported }
import ../samples { drawer_headings, glossary_text, glossary_with_horn }
import ./runner { run_job }

const lever = "left brake,1,signal,out,0-5,,SM-2,male\nleft brake,2,GND,ground\n"
const input = "brake,1,signal,in,0-5,,SM-2,female\nbrake,2,GND,ground\n"

test "a headlight is kept by the first converter that suits" with scenarios {
  wires = """
    headlight,1,+,in,5.5-7,,SM-2,male
    headlight,2,-,ground
    """
  terminals = """
    大灯,1,正极,out,39-54.6,,SM-2,female
    大灯,2,负极,ground
    """
  drawer = """
    converter,for,accepts,gives,count
    narrow input,headlight +,39-54.599,6,1
    loose output,headlight +,20-72,6-7.001,1
    sold out,headlight +,20-72,6,0
    horn only,horn +,20-72,6,1
    6 V step-down,horn +|大灯正极,39-54.6,5.5-7,1
    later row,headlight +,20-72,6,9
    """
  result = run_job(lever + wires, input + terminals, glossary_with_horn, drawer)
  expect result == reported(0, """
    Result: complete

    Connections (bicycle -> controller)
      brake      left brake:1 signal  0-5 V out   ->  brake:1 signal  0-5 V in
                 left brake:2 GND     ground      ->  brake:2 GND     ground
      headlight  headlight:1 +        5.5-7 V in  ->  大灯:1 正极     39-54.6 V out  via 6 V step-down
                 headlight:2 -        ground      ->  大灯:2 负极     ground

    Converters to fit
      6 V step-down: input from controller 大灯:1, output to bicycle headlight:1

    Plugs that fit directly
      left brake -> brake

    Plugs that need an adapter or a splice
      headlight -> 大灯: wire it pin by pin
        don't plug it straight in, since that would bypass a converter

    """)
}

test "a converter may be for a bicycle's output, and never for an unmeasured pin" with scenarios {
  wires = """
    throttle,1,5V,in,4-5.5,,SM-3,male
    throttle,2,signal,out,0.8-4.2
    throttle,3,GND,ground
    horn,1,+,in,9-15,,SM-2,male
    horn,2,-,ground
    headlight,1,+,in,12-80,,SM-2,male
    headlight,2,-,ground
    """
  terminals = """
    转把,1,5V,out,5,,DJ-3,female
    转把,2,地线,ground
    转把,3,信号,in,0-3.3
    喇叭,1,正极,out,?,,SM-2,female
    喇叭,2,负极,ground
    大灯,1,正极,out,39-54.6,,SM-2,female
    大灯,2,负极,ground
    """
  drawer = """
    数量,转换器,输入电压,输出电压,用于,备注
    1,分压板,0-5,0-3.3,转把信号,top drawer
    2,降压模块,20-72,12,大灯正极|喇叭正极,
    """
  result = run_job(lever + wires, input + terminals, glossary_with_horn, drawer)
  expect result == reported(1, """
    Result: INCOMPLETE
      Pairs to measure before connecting: 1

    Connections (bicycle -> controller)
      brake      left brake:1 signal  0-5 V out      ->  brake:1 signal  0-5 V in
                 left brake:2 GND     ground         ->  brake:2 GND     ground
      throttle   throttle:1 5V        4-5.5 V in     ->  转把:1 5V       5 V out
                 throttle:2 signal    0.8-4.2 V out  ->  转把:3 信号     0-3.3 V in     via 分压板
                 throttle:3 GND       ground         ->  转把:2 地线     ground
      horn       horn:1 +             9-15 V in      ->  喇叭:1 正极     ? V out        MEASURE FIRST
                 horn:2 -             ground         ->  喇叭:2 负极     ground
      headlight  headlight:1 +        12-80 V in     ->  大灯:1 正极     39-54.6 V out
                 headlight:2 -        ground         ->  大灯:2 负极     ground

    Converters to fit
      分压板: input from bicycle throttle:2, output to controller 转把:3

    Plugs that fit directly
      left brake -> brake
      horn (MEASURE FIRST) -> 喇叭
      headlight -> 大灯

    Plugs that need an adapter or a splice
      throttle -> 转把: wire it pin by pin
        don't plug it straight in, since that would bypass a converter

    Still to measure or identify
      controller 喇叭:1 正极: voltage

    """)
}

test "required functions get converters first, and then the sheet's order decides" with scenarios {
  wires = """
    horn,1,+,in,9-15,,SM-2,male
    horn,2,-,ground
    headlight,1,+,in,9-15,,SM-2,male
    headlight,2,-,ground
    ignition,1,signal,out,39-54.6,,SM-1,male
    """
  terminals = """
    headlight,1,+,out,39-54.6,,SM-2,female
    headlight,2,-,ground
    horn,1,+,out,39-54.6,,SM-2,female
    horn,2,-,ground
    ignition,1,signal,in,10-14,,SM-1,female
    """
  drawer = """
    converter,for,accepts,gives,count
    12 V step-down,headlight +|horn +|ignition signal,20-72,12,2
    """
  result = run_job(lever + wires, input + terminals, glossary_with_horn, drawer)
  expect result == reported(1, """
    Result: INCOMPLETE
      Not wired, and not marked spare: headlight
      Wires left over, and not marked spare: 2

    Connections (bicycle -> controller)
      brake       left brake:1 signal  0-5 V out      ->  brake:1 signal     0-5 V in
                  left brake:2 GND     ground         ->  brake:2 GND        ground
      horn        horn:1 +             9-15 V in      ->  horn:1 +           39-54.6 V out  via 12 V step-down
                  horn:2 -             ground         ->  horn:2 -           ground
      key switch  ignition:1 signal    39-54.6 V out  ->  ignition:1 signal  10-14 V in     via 12 V step-down

    Converters to fit
      12 V step-down: input from controller horn:1, output to bicycle horn:1
      12 V step-down: input from bicycle ignition:1, output to controller ignition:1

    Plugs that fit directly
      left brake -> brake

    Plugs that need an adapter or a splice
      horn -> horn: wire it pin by pin
        don't plug it straight in, since that would bypass a converter
      ignition -> ignition: wire it pin by pin
        don't plug it straight in, since that would bypass a converter

    Plugs to leave unconnected
      headlight

    Features that will be lost
      headlight
        headlight:1: the voltages are incompatible: it's 9-15 V in, and the controller's headlight:1 is 39-54.6 V out

    Bicycle wires left over
      headlight:1 +: the voltages are incompatible: it's 9-15 V in, and the controller's headlight:1 is 39-54.6 V out
      headlight:2 -: it's held back, since the same function's headlight:1 can't be paired

    Controller terminals left over
      headlight:1 +: the bicycle's headlight can't be wired
      headlight:2 -: the bicycle's headlight can't be wired

    """)
}

test "a function that can't be wired whole uses no converter" with scenarios {
  wires = """
    hall,1,5V,in,4.5-24,,DJ-5,male
    hall,2,GND,ground
    hall,3,HA,out,0-5
    hall,4,HB,out,0-5
    hall,5,HC,out,0-5
    throttle,1,5V,in,4-5.5,,SM-3,male
    throttle,2,signal,out,0.8-4.2
    throttle,3,GND,ground
    """
  terminals = """
    hall,1,5V,out,5,,DJ-5,female
    hall,2,GND,ground
    hall,3,HA,in,0-3.3
    hall,4,HB,in,0-3.3
    hall,5,HC,in,0-3.3
    throttle,1,5V,out,5
    throttle,2,signal,in,0-3.3
    throttle,3,GND,ground
    """
  drawer = """
    converter,for,accepts,gives,count
    divider,HA|HB|HC|throttle signal,0-5,0-3.3,2
    """
  expect run_job(lever + wires, input + terminals, drawer: drawer) == reported(1, """
    Result: INCOMPLETE
      Required by the controller, but not wired: hall sensors (hall)
      Not wired, and not marked spare: hall sensors (hall)
      Wires left over, and not marked spare: 5

    Connections (bicycle -> controller)
      brake     left brake:1 signal  0-5 V out      ->  brake:1 signal     0-5 V in
                left brake:2 GND     ground         ->  brake:2 GND        ground
      throttle  throttle:1 5V        4-5.5 V in     ->  throttle:1 5V      5 V out
                throttle:2 signal    0.8-4.2 V out  ->  throttle:2 signal  0-3.3 V in  via divider
                throttle:3 GND       ground         ->  throttle:3 GND     ground

    Converters to fit
      divider: input from bicycle throttle:2, output to controller throttle:2

    Plugs that fit directly
      left brake -> brake

    Plugs that need an adapter or a splice
      throttle -> throttle: wire it pin by pin
        don't plug it straight in, since that would bypass a converter

    Plugs to leave unconnected
      hall

    Features that will be lost
      hall sensors (hall)
        hall:3: the voltages are incompatible: it's 0-5 V out, and the controller's hall:3 is 0-3.3 V in
        hall:4: the voltages are incompatible: it's 0-5 V out, and the controller's hall:4 is 0-3.3 V in
        hall:5: the voltages are incompatible: it's 0-5 V out, and the controller's hall:5 is 0-3.3 V in

    Bicycle wires left over
      hall:1 5V: it's held back, since the same function's hall:3 and hall:4 and hall:5 can't be paired
      hall:2 GND: it's held back, since the same function's hall:3 and hall:4 and hall:5 can't be paired
      hall:3 HA: the voltages are incompatible: it's 0-5 V out, and the controller's hall:3 is 0-3.3 V in
      hall:4 HB: the voltages are incompatible: it's 0-5 V out, and the controller's hall:4 is 0-3.3 V in
      hall:5 HC: the voltages are incompatible: it's 0-5 V out, and the controller's hall:5 is 0-3.3 V in

    Controller terminals left over
      hall:1 5V: the bicycle's hall sensors (hall) can't be wired
      hall:2 GND: the bicycle's hall sensors (hall) can't be wired
      hall:3 HA: the bicycle's hall sensors (hall) can't be wired
      hall:4 HB: the bicycle's hall sensors (hall) can't be wired
      hall:5 HC: the bicycle's hall sensors (hall) can't be wired

    """)
}

test "a shareable output may go to a converter and to another lamp" with scenarios {
  wires = """
    small lamp,1,headlight +,in,5.5-7,,SM-2,male
    small lamp,2,headlight -,ground
    big lamp,1,headlight +,in,12-80,,SM-2,male
    big lamp,2,headlight -,ground
    """
  terminals = """
    headlight,1,+,out,39-54.6,shareable,SM-2,female
    headlight,2,-,ground,,shareable
    """
  drawer = """
    converter,for,accepts,gives,count
    6 V step-down,headlight +,20-72,6,2
    """
  expect run_job(lever + wires, input + terminals, drawer: drawer) == reported(0, """
    Result: complete

    Connections (bicycle -> controller)
      brake      left brake:1 signal       0-5 V out   ->  brake:1 signal  0-5 V in
                 left brake:2 GND          ground      ->  brake:2 GND     ground
      headlight  small lamp:1 headlight +  5.5-7 V in  ->  headlight:1 +   39-54.6 V out  via 6 V step-down
                 small lamp:2 headlight -  ground      ->  headlight:2 -   ground
      headlight  big lamp:1 headlight +    12-80 V in  ->  headlight:1 +   39-54.6 V out
                 big lamp:2 headlight -    ground      ->  headlight:2 -   ground

    Converters to fit
      6 V step-down: input from controller headlight:1, output to bicycle small lamp:1

    Plugs that fit directly
      left brake -> brake

    Plugs that need an adapter or a splice
      small lamp -> headlight: wire it pin by pin, along with big lamp
        don't plug it straight in, since that would bypass a converter
      big lamp -> headlight: wire it pin by pin, along with small lamp

    """)
}

test "a converter doesn't feed a pin that's in use, or another converter" with scenarios {
  wires = """
    bar switch,1,reverse signal,out,0-12,,SM-2,male
    bar switch,2,reverse GND,ground
    foot switch,1,reverse signal,out,0-5,,SM-2,male
    foot switch,2,reverse GND,ground
    headlight,1,+,in,5.5-7,,SM-2,male
    headlight,2,-,ground
    """
  terminals = """
    reverse,1,signal,in,0-5,shareable,SM-2,female
    reverse,2,GND,ground,,shareable
    headlight,1,+,out,39-54.6,,SM-2,female
    headlight,2,-,ground
    """
  drawer = """
    converter,for,accepts,gives,count
    divider,reverse signal,0-12,0-5,1
    48 to 12,headlight +,20-72,12,1
    12 to 6,headlight +,9-15,6,1
    """
  expect run_job(lever + wires, input + terminals, drawer: drawer) == reported(1, """
    Result: INCOMPLETE
      Not wired, and not marked spare: reverse (bar switch); headlight
      Wires left over, and not marked spare: 4

    Connections (bicycle -> controller)
      brake    left brake:1 signal           0-5 V out  ->  brake:1 signal    0-5 V in
               left brake:2 GND              ground     ->  brake:2 GND       ground
      reverse  foot switch:1 reverse signal  0-5 V out  ->  reverse:1 signal  0-5 V in
               foot switch:2 reverse GND     ground     ->  reverse:2 GND     ground

    Plugs that fit directly
      left brake -> brake
      foot switch -> reverse

    Plugs to leave unconnected
      bar switch
      headlight

    Features that will be lost
      reverse (bar switch)
        bar switch:1: the voltages are incompatible: it's 0-12 V out, and the controller's reverse:1 is 0-5 V in
      headlight
        headlight:1: the voltages are incompatible: it's 5.5-7 V in, and the controller's headlight:1 is 39-54.6 V out

    Bicycle wires left over
      bar switch:1 reverse signal: the voltages are incompatible: it's 0-12 V out, and the controller's reverse:1 is 0-5 V in
      bar switch:2 reverse GND: it's held back, since the same function's bar switch:1 can't be paired
      headlight:1 +: the voltages are incompatible: it's 5.5-7 V in, and the controller's headlight:1 is 39-54.6 V out
      headlight:2 -: it's held back, since the same function's headlight:1 can't be paired

    Controller terminals left over
      headlight:1 +: the bicycle's headlight can't be wired
      headlight:2 -: the bicycle's headlight can't be wired

    """)
}

test "a drawer with a converter for a brake's wire is refused" with scenarios {
  wires = """
    headlight,1,+,in,5.5-7,,SM-2,male
    headlight,2,-,ground
    """
  terminals = """
    headlight,1,+,out,39-54.6,,SM-2,female
    headlight,2,-,ground
    """
  drawer = """
    converter,for,accepts,gives,count
    6 V step-down,headlight +,20-72,6,1
    divider,reverse signal|left brake signal,0-12,0-5,1
    """
  expect run_job(lever + wires, input + terminals, drawer: drawer) == refusal(
    `drawer.csv:3: "left brake signal" is a brake cutoff's wire, which takes no converter`
  )
}

test "a wire can't share a pin that a converter feeds" with scenarios {
  wires = """
    left brake,1,signal,out,0-5
    left brake,2,GND,ground
    G1,1,low gear,out,0-12
    G1,2,high gear,out,0-5
    G2,1,low gear,out,0-5
    G2,2,high gear,out,0-12
    """
  terminals = """
    刹车,1,信号,in,0-5
    刹车,2,地线,ground
    gears,1,low gear,in,0-5,shareable
    gears,2,high gear,in,0-5,shareable
    """
  terms = glossary_text + "gears,,,\ngears,low,low gear,\ngears,high,high gear,\n"
  drawer = drawer_headings + "divider,low gear|high gear,0-12,0-5,2"
  expect run_job(wires, terminals, terms, drawer) == reported(1, """
    Result: INCOMPLETE
      Not wired, and not marked spare: gears (G2)
      Wires left over, and not marked spare: 2

    Connections (bicycle -> controller)
      brake  left brake:1 signal  0-5 V out   ->  刹车:1 信号        0-5 V in
             left brake:2 GND     ground      ->  刹车:2 地线        ground
      gears  G1:1 low gear        0-12 V out  ->  gears:1 low gear   0-5 V in  via divider
             G1:2 high gear       0-5 V out   ->  gears:2 high gear  0-5 V in

    Converters to fit
      divider: input from bicycle G1:1, output to controller gears:1

    Plugs that need an adapter or a splice
      G1 -> gears: wire it pin by pin
        don't plug it straight in, since that would bypass a converter

    Plugs to compare by eye, since a type or a gender isn't given
      left brake -> 刹车

    Plugs to leave unconnected
      G2

    Features that will be lost
      gears (G2)
        G2:1: sharing the controller's gears:1 would join it to G1:1, whose voltage differs
        G2:2: the voltages are incompatible: it's 0-12 V out, and the controller's gears:2 is 0-5 V in

    Bicycle wires left over
      G2:1 low gear: sharing the controller's gears:1 would join it to G1:1, whose voltage differs
      G2:2 high gear: the voltages are incompatible: it's 0-12 V out, and the controller's gears:2 is 0-5 V in

    """)
}
