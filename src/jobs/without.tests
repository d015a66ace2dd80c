// Jobs with --without.
import server/scenarios
import ../main { refusal, reported }
import ../samples { drawer_headings, glossary_with_horn }
import ./runner { run_job }

test "a job is complete without a function that's left out" with scenarios {
  wires = """
    left brake,1,signal,out,0-5,,SM-2,male
    left brake,2,GND,ground
    headlight,1,+,in,5.5-7,,SM-2,male
    headlight,2,-,ground
    """
  terminals = """
    brake,1,signal,in,0-5,,SM-2,female
    brake,2,GND,ground
    大灯,1,正极,out,39-54.6,,SM-2,female
    大灯,2,负极,ground
    """
  expect run_job(wires, terminals, options: "--without headlight") == reported(0, """
    Result: complete

    Connections (bicycle -> controller)
      brake  left brake:1 signal  0-5 V out  ->  brake:1 signal  0-5 V in
             left brake:2 GND     ground     ->  brake:2 GND     ground

    Plugs that fit directly
      left brake -> brake

    Plugs to leave unconnected
      headlight

    Features that will be lost
      headlight
        it's left out by --without

    Bicycle wires left over
      headlight:1 +: it's left out by --without
      headlight:2 -: it's left out by --without

    Controller terminals left over
      大灯:1 正极: it's left out by --without
      大灯:2 负极: it's left out by --without

    """)
}

test "leaving out a cutoff that only the controller has settles its input" with scenarios {
  wires = """
    left brake,1,signal,out,0-5,,SM-2,male
    left brake,2,GND,ground
    PAS,1,5V,in,4-5.5,,SM-3,male
    PAS,2,signal,out,?
    PAS,3,GND,ground
    """
  terminals = """
    brake,1,signal,in,0-5,,SM-2,female
    brake,2,GND,ground
    高电平刹车,1,信号,in,12-60,,SM-1,female
    助力,1,5V,out,5,,SM-3,female
    助力,2,信号,in,0-5
    助力,3,地线,ground
    """
  expect run_job(wires, terminals, options: "--without 高电平刹车 --without pas")
    == reported(0, """
      Result: complete

      Connections (bicycle -> controller)
        brake  left brake:1 signal  0-5 V out  ->  brake:1 signal  0-5 V in
               left brake:2 GND     ground     ->  brake:2 GND     ground

      Plugs that fit directly
        left brake -> brake

      Plugs to leave unconnected
        PAS

      Features that will be lost
        pedal assist (PAS)
          it's left out by --without

      Bicycle wires left over
        PAS:1 5V: it's left out by --without
        PAS:2 signal: it's left out by --without
        PAS:3 GND: it's left out by --without

      Controller terminals left over
        高电平刹车:1 信号: it's left out by --without
        助力:1 5V: it's left out by --without
        助力:2 信号: it's left out by --without
        助力:3 地线: it's left out by --without

      """)
}

test "a required function may be left out" with scenarios {
  wires = """
    left brake,1,signal,out,0-5,,SM-2,male
    left brake,2,GND,ground
    motor hall,1,hall 5V,in,4.5-24,,SM-5,male
    motor hall,2,hall GND,ground
    motor hall,3,HA,out,0-12
    motor hall,4,HB,out,0-12
    motor hall,5,HC,out,0-12
    """
  terminals = """
    brake,1,signal,in,0-5,,SM-2,female
    brake,2,GND,ground
    hall,1,5V,out,5,,SM-5,female
    hall,2,GND,ground
    hall,3,HA,in,0-5
    hall,4,HB,in,0-5
    hall,5,HC,in,0-5
    """
  expect run_job(wires, terminals, options: "--without 'hall sensors'") == reported(0, """
    Result: complete

    Connections (bicycle -> controller)
      brake  left brake:1 signal  0-5 V out  ->  brake:1 signal  0-5 V in
             left brake:2 GND     ground     ->  brake:2 GND     ground

    Plugs that fit directly
      left brake -> brake

    Plugs to leave unconnected
      motor hall

    Features that will be lost
      hall sensors (motor hall)
        it's left out by --without

    Bicycle wires left over
      motor hall:1 hall 5V: it's left out by --without
      motor hall:2 hall GND: it's left out by --without
      motor hall:3 HA: it's left out by --without
      motor hall:4 HB: it's left out by --without
      motor hall:5 HC: it's left out by --without

    Controller terminals left over
      hall:1 5V: it's left out by --without
      hall:2 GND: it's left out by --without
      hall:3 HA: it's left out by --without
      hall:4 HB: it's left out by --without
      hall:5 HC: it's left out by --without

    """)
}

test "a plug's one ground still serves the function that's kept" with scenarios {
  wires = """
    left brake,1,signal,out,0-5,,SM-2,male
    left brake,2,GND,ground
    grip,1,throttle 5V,in,4-5.5,,SM-4,male
    grip,2,throttle signal,out,0.8-4.2
    grip,3,GND,ground
    grip,4,reverse signal,out,0-5
    """
  terminals = """
    brake,1,signal,in,0-5,,SM-2,female
    brake,2,GND,ground
    J2,1,throttle 5V,out,5,,SM-4,female
    J2,2,throttle signal,in,0-5
    J2,3,GND,ground
    J2,4,reverse signal,in,0-5
    """
  expect run_job(wires, terminals, options: "--without reverse") == reported(0, """
    Result: complete

    Connections (bicycle -> controller)
      brake     left brake:1 signal     0-5 V out      ->  brake:1 signal        0-5 V in
                left brake:2 GND        ground         ->  brake:2 GND           ground
      throttle  grip:1 throttle 5V      4-5.5 V in     ->  J2:1 throttle 5V      5 V out
                grip:2 throttle signal  0.8-4.2 V out  ->  J2:2 throttle signal  0-5 V in
                grip:3 GND              ground         ->  J2:3 GND              ground

    Plugs that fit directly
      left brake -> brake

    Plugs that need repinning
      grip -> J2
        take out grip:4 reverse signal and insulate it

    Features that will be lost
      reverse (grip)
        it's left out by --without

    Bicycle wires left over
      grip:4 reverse signal: it's left out by --without

    Controller terminals left over
      J2:4 reverse signal: it's left out by --without

    """)
}

test "a left-out function's supply may be borrowed" with scenarios {
  wires = """
    throttle,1,5V,in,4-5.5,,SM-3,male
    throttle,2,signal,out,0.8-4.2
    throttle,3,GND,ground
    left brake,1,signal,out,0-5,,SM-2,male
    left brake,2,GND,ground
    PAS,1,5V,in,4-5.5,,SM-3,male
    PAS,2,signal,out,0-5
    PAS,3,GND,ground
    """
  terminals = """
    转把,1,5V,out,3.3,,SM-3,female
    转把,2,信号,in,0-5
    转把,3,地线,ground
    brake,1,signal,in,0-5,,SM-2,female
    brake,2,GND,ground
    助力,1,5V,out,5,,SM-3,female
    助力,2,信号,in,0-5
    助力,3,地线,ground
    """
  expect run_job(wires, terminals, options: "--without 助力") == reported(0, """
    Result: complete

    Connections (bicycle -> controller)
      throttle  throttle:1 5V        4-5.5 V in     ->  助力:1 5V       5 V out
                throttle:2 signal    0.8-4.2 V out  ->  转把:2 信号     0-5 V in
                throttle:3 GND       ground         ->  转把:3 地线     ground
      brake     left brake:1 signal  0-5 V out      ->  brake:1 signal  0-5 V in
                left brake:2 GND     ground         ->  brake:2 GND     ground

    Plugs that fit directly
      left brake -> brake

    Plugs that need an adapter or a splice
      throttle -> 转把, 助力: wire it pin by pin

    Plugs to leave unconnected
      PAS

    Features that will be lost
      pedal assist (PAS)
        it's left out by --without

    Bicycle wires left over
      PAS:1 5V: it's left out by --without
      PAS:2 signal: it's left out by --without
      PAS:3 GND: it's left out by --without

    Controller terminals left over
      转把:1 5V: the bicycle's throttle is wired without it
      助力:2 信号: it's left out by --without
      助力:3 地线: it's left out by --without

    """)
}

test "a function that's left out takes no converter" with scenarios {
  wires = """
    left brake,1,signal,out,0-5,,SM-2,male
    left brake,2,GND,ground
    headlight,1,+,in,5.5-7,,SM-2,male
    headlight,2,-,ground
    horn,1,+,in,5-7,,SM-2,male
    horn,2,-,ground
    """
  terminals = """
    brake,1,signal,in,0-5,,SM-2,female
    brake,2,GND,ground
    大灯,1,正极,out,39-54.6,,SM-2,female
    大灯,2,负极,ground
    喇叭,1,正极,out,39-54.6,,SM-2,female
    喇叭,2,负极,ground
    """
  drawer = drawer_headings + "6 V step-down,headlight +|horn +,20-72,6,1"
  result = run_job(wires, terminals, glossary_with_horn, drawer, options: "--without 大灯")
  expect result == reported(0, """
    Result: complete

    Connections (bicycle -> controller)
      brake  left brake:1 signal  0-5 V out  ->  brake:1 signal  0-5 V in
             left brake:2 GND     ground     ->  brake:2 GND     ground
      horn   horn:1 +             5-7 V in   ->  喇叭:1 正极     39-54.6 V out  via 6 V step-down
             horn:2 -             ground     ->  喇叭:2 负极     ground

    Converters to fit
      6 V step-down: input from controller 喇叭:1, output to bicycle horn:1

    Plugs that fit directly
      left brake -> brake

    Plugs that need an adapter or a splice
      horn -> 喇叭: wire it pin by pin
        don't plug it straight in, since that would bypass a converter

    Plugs to leave unconnected
      headlight

    Features that will be lost
      headlight
        it's left out by --without

    Bicycle wires left over
      headlight:1 +: it's left out by --without
      headlight:2 -: it's left out by --without

    Controller terminals left over
      大灯:1 正极: it's left out by --without
      大灯:2 负极: it's left out by --without

    """)
}

test "naming a function twice, or one that neither sheet has, is harmless" with scenarios {
  wires = """
    left brake,1,signal,out,0-5,,SM-2,male
    left brake,2,GND,ground
    headlight,1,+,in,5.5-7,,SM-2,male
    headlight,2,-,ground,,spare
    aux,1,X,?,?,,SM-1,male
    """
  terminals = """
    brake,1,signal,in,0-5,,SM-2,female
    brake,2,GND,ground
    大灯,1,正极,out,39-54.6,,SM-2,female
    大灯,2,负极,ground
    """
  result = run_job(
    wires,
    terminals,
    glossary_with_horn,
    options: "--without headlight --without 'HEAD LIGHT' --without horn",
  )
  expect result == reported(1, """
    Result: INCOMPLETE
      Wires left over, and not marked spare: 1

    Connections (bicycle -> controller)
      brake  left brake:1 signal  0-5 V out  ->  brake:1 signal  0-5 V in
             left brake:2 GND     ground     ->  brake:2 GND     ground

    Plugs that fit directly
      left brake -> brake

    Plugs to leave unconnected
      headlight
      aux

    Features that will be lost
      headlight
        it's left out by --without

    Still to measure or identify
      bicycle aux:1 X: function, direction, voltage

    Bicycle wires left over
      headlight:1 +: it's left out by --without
      headlight:2 -: it's marked spare
      aux:1 X: its label isn't in the glossary

    Controller terminals left over
      大灯:1 正极: it's left out by --without
      大灯:2 负极: it's left out by --without

    """)
}

test "a wire's label isn't a function's name, and is refused" with scenarios {
  wires = """
    left brake,1,signal,out,0-5,,SM-2,male
    left brake,2,GND,ground
    headlight,1,+,in,5.5-7,,SM-2,male
    headlight,2,-,ground
    """
  terminals = """
    brake,1,signal,in,0-5,,SM-2,female
    brake,2,GND,ground
    大灯,1,正极,out,39-54.6,,SM-2,female
    大灯,2,负极,ground
    """
  result = run_job(wires, terminals, options: "--without headlight --without 'headlight +'")
  expect result == refusal(`--without: "headlight +" isn't a function's name in the glossary`)
}

test "a lever that's left out is unwired and lost, and the job isn't complete" with scenarios {
  wires = """
    left brake,1,signal,out,0-5,,SM-2,male
    left brake,2,GND,ground
    headlight,1,+,in,5.5-7,,SM-2,male
    headlight,2,-,ground
    """
  terminals = """
    brake,1,signal,in,0-5,,SM-2,female
    brake,2,GND,ground
    大灯,1,正极,out,39-54.6,,SM-2,female
    大灯,2,负极,ground
    """
  result = run_job(wires, terminals, options: "--without 刹车 --without headlight")
  expect result == reported(1, """
    Result: INCOMPLETE
      Unmatched brake cutoff on the bicycle: brake (left brake)

    Plugs to leave unconnected
      left brake
      headlight

    Features that will be lost
      brake (left brake), A BRAKE CUTOFF
        it's left out by --without
      headlight
        it's left out by --without

    Bicycle wires left over
      left brake:1 signal: it's left out by --without
      left brake:2 GND: it's left out by --without
      headlight:1 +: it's left out by --without
      headlight:2 -: it's left out by --without

    Controller terminals left over
      brake:1 signal: it's left out by --without
      brake:2 GND: it's left out by --without
      大灯:1 正极: it's left out by --without
      大灯:2 负极: it's left out by --without

    """)
}
