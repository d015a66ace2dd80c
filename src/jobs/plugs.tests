// What the report says to do with each plug.
import server/scenarios
import ../main { reported }
import ../samples { glossary_text }
import ./runner { brake_input, left_lever, run_job }

test "a lever's ground doesn't push the battery's off its own terminal" with scenarios {
  terms = glossary_text.replace("battery,negative,", "battery,ground,")
  wires = "battery,1,B+,out,48,,XT60,f\nbattery,2,B-,ground\nreverse,1,sig,out,0,spare"
  terminals = """
    电源,1,B+,in,36-60,,XT60,m
    电源,2,B-,ground
    刹车,1,信号,in,0-5
    倒车,2,GND,ground
    """
  result = run_job(left_lever + wires, terminals, terms)
  expect result.exit_code == 0
  expect result.stdout.contains("Plugs that fit directly\n  battery -> 电源\n")
}

test "a straight adapter that would reverse the battery is warned of" with scenarios {
  plug = "battery,1,+,out,39-54.6,,XT60,female,red\nbattery,2,-,ground,,,,,black"
  socket = "电源,1,负极,ground,,,XT90,male,黑\n电源,2,正极,in,36-60,,,,红"
  expect run_job(left_lever + plug, brake_input + socket) == reported(0, """
    Result: complete

    Connections (bicycle -> controller)
      brake    left brake:1 signal  0 V out        ->  刹车:1 信号       0-5 V in
               left brake:2 GND     ground         ->  刹车:2 地线       ground
      battery  battery:1 + (red)    39-54.6 V out  ->  电源:2 正极 (红)  36-60 V in
               battery:2 - (black)  ground         ->  电源:1 负极 (黑)  ground

    Plugs that fit directly
      left brake -> 刹车

    Plugs that need an adapter or a splice
      battery -> 电源: XT60 female doesn't mate with XT90 male
        a straight adapter would be wrong, so wire it as the connections show

    """)
}

const throttle_with_gauge = """
  throttle,1,5V,in,4-5.5,,SM-4,male
  throttle,2,signal,out,0.8-4.2
  throttle,3,GND,ground
  throttle,4,gauge,in,36-60,spare
  """

test "a straight adapter is wrong if an unpaired wire would reach a terminal" with scenarios {
  socket = """
    转把,1,5V,out,5,,DJ-4,female
    转把,2,信号,in,0-5
    转把,3,地线,ground
    转把,4,速度信号,out,0-12
    """
  expect run_job(left_lever + throttle_with_gauge, brake_input + socket) == reported(0, """
    Result: complete

    Connections (bicycle -> controller)
      brake     left brake:1 signal  0 V out        ->  刹车:1 信号  0-5 V in
                left brake:2 GND     ground         ->  刹车:2 地线  ground
      throttle  throttle:1 5V        4-5.5 V in     ->  转把:1 5V    5 V out
                throttle:2 signal    0.8-4.2 V out  ->  转把:2 信号  0-5 V in
                throttle:3 GND       ground         ->  转把:3 地线  ground

    Plugs that fit directly
      left brake -> 刹车

    Plugs that need an adapter or a splice
      throttle -> 转把: SM-4 male doesn't mate with DJ-4 female
        a straight adapter would be wrong, so wire it as the connections show

    Bicycle wires left over
      throttle:4 gauge: it's marked spare

    Controller terminals left over
      转把:4 速度信号: the bicycle's sheet shows no speedometer

    """)
}

test "a straight adapter will do if an unpaired wire faces nothing, and 01 is 1" with scenarios {
  socket = "转把,01,5V,out,5,,DJ-3,female\n转把,02,信号,in,0-5\n转把,03,地线,ground"
  expect run_job(left_lever + throttle_with_gauge, brake_input + socket) == reported(0, """
    Result: complete

    Connections (bicycle -> controller)
      brake     left brake:1 signal  0 V out        ->  刹车:1 信号   0-5 V in
                left brake:2 GND     ground         ->  刹车:2 地线   ground
      throttle  throttle:1 5V        4-5.5 V in     ->  转把:01 5V    5 V out
                throttle:2 signal    0.8-4.2 V out  ->  转把:02 信号  0-5 V in
                throttle:3 GND       ground         ->  转把:03 地线  ground

    Plugs that fit directly
      left brake -> 刹车

    Plugs that need an adapter or a splice
      throttle -> 转把: SM-4 male doesn't mate with DJ-3 female

    Bicycle wires left over
      throttle:4 gauge: it's marked spare

    """)
}

test "a straight adapter is wrong for a combined plug whose lever is wired alone" with scenarios {
  plug = """
    main,1,throttle 5V,in,4-5.5,spare,J-4,male
    main,2,GND,ground
    main,3,throttle signal,out,0.8-4.2,spare
    main,4,brake signal,out,0
    """
  expect run_job(plug, brake_input) == reported(0, """
    Result: complete

    Connections (bicycle -> controller)
      brake  main:2 GND           ground   ->  刹车:2 地线  ground
             main:4 brake signal  0 V out  ->  刹车:1 信号  0-5 V in

    Plugs that need an adapter or a splice
      main -> 刹车: J-4 male doesn't mate with SM-2 female
        a straight adapter would be wrong, so wire it as the connections show

    Features that will be lost
      throttle (main)
        the controller's sheet shows no throttle

    Bicycle wires left over
      main:1 throttle 5V: it's marked spare
      main:3 throttle signal: it's marked spare

    """)
}
