// Jobs with shareable pins, and the splices that they may and may not have.
import server/scenarios
import ./runner { reported, run_job }

test "a shareable motor is wired to only the first of two sets of phases" with scenarios {
  wires = """
    left brake,1,signal,out,0-5
    left brake,2,GND,ground
    motor,1,U,in,0-60,shareable
    motor,2,V,in,0-60,shareable
    motor,3,W,in,0-60,shareable
    """
  terminals = """
    刹车,1,信号,in,0-5
    刹车,2,地线,ground
    M1,1,motor U,out,0-54.6
    M1,2,motor V,out,0-54.6
    M1,3,motor W,out,0-54.6
    M2,1,motor U,out,0-54.6
    M2,2,motor V,out,0-54.6
    M2,3,motor W,out,0-54.6
    """
  expect run_job(wires, terminals) == reported(0, """
    Result: complete

    Connections (bicycle -> controller)
      brake  left brake:1 signal  0-5 V out  ->  刹车:1 信号   0-5 V in
             left brake:2 GND     ground     ->  刹车:2 地线   ground
      motor  motor:1 U            0-60 V in  ->  M1:1 motor U  0-54.6 V out
             motor:2 V            0-60 V in  ->  M1:2 motor V  0-54.6 V out
             motor:3 W            0-60 V in  ->  M1:3 motor W  0-54.6 V out

    Plugs to compare by eye, since a type or a gender isn't given
      left brake -> 刹车
      motor -> M1

    Controller terminals left over
      M2:1 motor U: the bicycle's motor is wired without it
      M2:2 motor V: the bicycle's motor is wired without it
      M2:3 motor W: the bicycle's motor is wired without it

    """)
}

test "a shareable lever feeds two inputs, but a shareable headlight takes one socket"
    with scenarios {
  wires = """
    left brake,1,signal,out,0-5,shareable
    left brake,2,GND,ground,,shareable
    left brake,3,5V,in,5,shareable
    headlight,1,+,in,6,shareable
    headlight,2,-,ground,,shareable
    """
  terminals = """
    K1,1,brake signal,in,0-5
    K1,2,GND,ground
    K1,3,5V,out,5
    K2,1,brake signal,in,0-5
    K2,2,GND,ground
    K2,3,5V,out,5
    大灯,1,+,out,6
    大灯,2,-,ground
    前灯,1,+,out,6
    前灯,2,-,ground
    """
  expect run_job(wires, terminals) == reported(0, """
    Result: complete

    Connections (bicycle -> controller)
      brake      left brake:1 signal  0-5 V out  ->  K1:1 brake signal  0-5 V in
                 left brake:1 signal  0-5 V out  ->  K2:1 brake signal  0-5 V in
                 left brake:2 GND     ground     ->  K1:2 GND           ground
                 left brake:2 GND     ground     ->  K2:2 GND           ground
                 left brake:3 5V      5 V in     ->  K1:3 5V            5 V out
                 left brake:3 5V      5 V in     ->  K2:3 5V            5 V out
      headlight  headlight:1 +        6 V in     ->  大灯:1 +           6 V out
                 headlight:2 -        ground     ->  大灯:2 -           ground

    Plugs that need an adapter or a splice
      left brake -> K1, K2: wire it pin by pin

    Plugs to compare by eye, since a type or a gender isn't given
      headlight -> 大灯

    Controller terminals left over
      前灯:1 +: the bicycle's headlight is wired without it
      前灯:2 -: the bicycle's headlight is wired without it

    """)
}
