// Jobs with shareable pins, and the splices that they may and may not have.
import server/scenarios
import ../main { reported }
import ./runner { run_job }

test "a shareable motor is wired to only the first of two sets of phases" with scenarios {
  wires = """
    left brake,1,signal,out,0-5
    left brake,2,GND,ground
    motor,1,U,in,0-60,shareable
    motor,2,V,in,0-60,shareable
    motor,3,W,in,0-60,shareable
    """
  terminals = """
    刹车,1,信号,in,0-5
    刹车,2,地线,ground
    M1,1,motor U,out,0-54.6
    M1,2,motor V,out,0-54.6
    M1,3,motor W,out,0-54.6
    M2,1,motor U,out,0-54.6
    M2,2,motor V,out,0-54.6
    M2,3,motor W,out,0-54.6
    """
  expect run_job(wires, terminals) == reported(0, """
    Result: complete

    Connections (bicycle -> controller)
      brake  left brake:1 signal  0-5 V out  ->  刹车:1 信号   0-5 V in
             left brake:2 GND     ground     ->  刹车:2 地线   ground
      motor  motor:1 U            0-60 V in  ->  M1:1 motor U  0-54.6 V out
             motor:2 V            0-60 V in  ->  M1:2 motor V  0-54.6 V out
             motor:3 W            0-60 V in  ->  M1:3 motor W  0-54.6 V out

    Plugs to compare by eye, since a type or a gender isn't given
      left brake -> 刹车
      motor -> M1

    Controller terminals left over
      M2:1 motor U: the bicycle's motor is wired without it
      M2:2 motor V: the bicycle's motor is wired without it
      M2:3 motor W: the bicycle's motor is wired without it

    """)
}

test "a shareable lever feeds two inputs, but a shareable headlight takes one socket"
    with scenarios {
  wires = """
    left brake,1,signal,out,0-5,shareable
    left brake,2,GND,ground,,shareable
    left brake,3,5V,in,5,shareable
    headlight,1,+,in,6,shareable
    headlight,2,-,ground,,shareable
    """
  terminals = """
    K1,1,brake signal,in,0-5
    K1,2,GND,ground
    K1,3,5V,out,5
    K2,1,brake signal,in,0-5
    K2,2,GND,ground
    K2,3,5V,out,5
    大灯,1,+,out,6
    大灯,2,-,ground
    前灯,1,+,out,6
    前灯,2,-,ground
    """
  expect run_job(wires, terminals) == reported(0, """
    Result: complete

    Connections (bicycle -> controller)
      brake      left brake:1 signal  0-5 V out  ->  K1:1 brake signal  0-5 V in
                 left brake:1 signal  0-5 V out  ->  K2:1 brake signal  0-5 V in
                 left brake:2 GND     ground     ->  K1:2 GND           ground
                 left brake:2 GND     ground     ->  K2:2 GND           ground
                 left brake:3 5V      5 V in     ->  K1:3 5V            5 V out
                 left brake:3 5V      5 V in     ->  K2:3 5V            5 V out
      headlight  headlight:1 +        6 V in     ->  大灯:1 +           6 V out
                 headlight:2 -        ground     ->  大灯:2 -           ground

    Plugs that need an adapter or a splice
      left brake -> K1, K2: wire it pin by pin

    Plugs to compare by eye, since a type or a gender isn't given
      headlight -> 大灯

    Controller terminals left over
      前灯:1 +: the bicycle's headlight is wired without it
      前灯:2 -: the bicycle's headlight is wired without it

    """)
}

test "a two-way brake input stays unfed, and one wire doesn't join two lamp sockets"
    with scenarios {
  wires = """
    left brake,1,signal,out,0-5,shareable
    left brake,2,GND,ground,,shareable
    lamps,1,headlight +,in,6,shareable
    lamps,2,headlight -,ground
    lamps,3,headlight -,ground
    """
  terminals = """
    刹车,1,信号,in,0-5
    刹车,2,地线,ground
    K2,1,brake signal,both,0-5
    K2,2,GND,ground
    A,1,headlight +,out,6
    A,2,headlight -,ground
    B,1,headlight +,out,6
    B,2,headlight -,ground
    """
  expect run_job(wires, terminals) == reported(1, """
    Result: INCOMPLETE
      Unmatched brake cutoff on the controller: brake (K2)
      Not wired, and not marked spare: headlight (lamps)
      Wires left over, and not marked spare: 1

    Connections (bicycle -> controller)
      brake      left brake:1 signal  0-5 V out  ->  刹车:1 信号      0-5 V in
                 left brake:2 GND     ground     ->  刹车:2 地线      ground
      headlight  lamps:1 headlight +  6 V in     ->  A:1 headlight +  6 V out
                 lamps:2 headlight -  ground     ->  A:2 headlight -  ground

    Plugs to compare by eye, since a type or a gender isn't given
      left brake -> 刹车
      lamps -> A

    Features that will be lost
      headlight (lamps)
        lamps:1: it would join two of the controller's outputs, B:1 and A:1

    Bicycle wires left over
      lamps:3 headlight -: it's held back, since the same function's lamps:1 can't be paired

    Controller terminals left over
      K2:1 brake signal: the bicycle's brake is wired without it
      K2:2 GND: the bicycle's brake is wired without it
      B:1 headlight +: the bicycle's headlight (lamps) can't be wired
      B:2 headlight -: the bicycle's headlight (lamps) can't be wired

    """)
}

test "a pin that can't be shared names the wire that's in its way" with scenarios {
  wires = """
    J1,1,high brake signal,out,?,shareable
    J2,1,high brake signal,out,48
    J3,1,high brake signal,out,12
    J4,1,GND,ground
    J5,1,GND,ground
    """
  terminals = """
    A,1,高刹,in,12-60,shareable
    aux,1,GND,ground
    """
  expect run_job(wires, terminals) == reported(1, """
    Result: INCOMPLETE
      Unmatched brake cutoff on the bicycle: high brake (J3)
      Not wired, and not marked spare: ground (J5)
      Wires left over, and not marked spare: 2
      Pairs to measure before connecting: 1

    Connections (bicycle -> controller)
      high brake   J1:1 high brake signal  ? V out   ->  A:1 高刹   12-60 V in  MEASURE FIRST
      high brake   J2:1 high brake signal  48 V out  ->  A:1 高刹   12-60 V in
      single wire  J4:1 GND                ground    ->  aux:1 GND  ground

    Plugs that need an adapter or a splice
      J1 (MEASURE FIRST) -> A: wire it pin by pin, along with J2
      J2 -> A: wire it pin by pin, along with J1

    Plugs to compare by eye, since a type or a gender isn't given
      J4 -> aux

    Plugs to leave unconnected
      J3
      J5

    Features that will be lost
      high brake (J3), A BRAKE CUTOFF
        J3:1: sharing the controller's A:1 would join it to J2:1, whose voltage differs

    Still to measure or identify
      bicycle J1:1 high brake signal: voltage

    Bicycle wires left over
      J3:1 high brake signal: sharing the controller's A:1 would join it to J2:1, whose voltage differs
      J5:1 GND: the controller's aux:1 is needed for J4:1, and isn't shareable

    """)
}
