// What a spare mark gives up, and what it leaves wired.
import server/scenarios
import ../main { reported }
import ../samples { glossary_text }
import ./runner { brake_input, left_lever, run_job }

test "a spare temperature wire loses the Hall sensors, unless it's a function of its own"
    with scenarios {
  signals = "hall,1,HA,out,0-5\nhall,2,HB,out,0-5\nhall,3,HC,out,0-5\n"
  wires = left_lever + signals + "hall,4,GND,ground\nhall,5,5V,in,5\nhall,6,T,out,0-5,spare"
  terminals = brake_input + signals.replace("out", "in") + "hall,4,GND,ground\nhall,5,5V,out,5"
  together = run_job(wires, terminals, glossary_text + "hall sensors,temperature,T,optional")
  expect together.exit_code == 1
  expect together.stdout.contains("Not wired, and not marked spare: hall sensors (hall)\n")

  apart = run_job(wires, terminals, glossary_text + "temperature,,,\ntemperature,signal,T,")
  expect apart.exit_code == 0
}

test "a spare second B+ doesn't lose the battery, but a second headlight is still lost"
    with scenarios {
  wires = """
    left brake,1,signal,out,0-5
    left brake,2,GND,ground
    battery,1,B+,out,48
    battery,2,B-,ground
    battery,3,B+,out,48,spare
    headlight,1,+,in,6
    headlight,2,-,ground
    前灯,1,+,in,6,spare
    前灯,2,-,ground,,spare
    """
  terminals = """
    刹车,1,信号,in,0-5
    刹车,2,地线,ground
    电源,1,B+,in,36-60
    电源,2,B-,ground
    大灯,1,+,out,6
    大灯,2,-,ground
    """
  expect run_job(wires, terminals) == reported(0, """
    Result: complete

    Connections (bicycle -> controller)
      brake      left brake:1 signal  0-5 V out  ->  刹车:1 信号  0-5 V in
                 left brake:2 GND     ground     ->  刹车:2 地线  ground
      battery    battery:1 B+         48 V out   ->  电源:1 B+    36-60 V in
                 battery:2 B-         ground     ->  电源:2 B-    ground
      headlight  headlight:1 +        6 V in     ->  大灯:1 +     6 V out
                 headlight:2 -        ground     ->  大灯:2 -     ground

    Plugs to compare by eye, since a type or a gender isn't given
      left brake -> 刹车
      battery -> 电源
      headlight -> 大灯

    Plugs to leave unconnected
      前灯

    Features that will be lost
      headlight (前灯)
        前灯:1: it's marked spare
        前灯:2: it's marked spare

    Bicycle wires left over
      battery:3 B+: it's marked spare
      前灯:1 +: it's marked spare
      前灯:2 -: it's marked spare

    """)
}

test "a spare lead doesn't keep the controller's battery terminals apart" with scenarios {
  wires = """
    left brake,1,signal,out,0-5
    left brake,2,GND,ground
    battery,1,B+,out,48
    battery,2,B-,ground
    """
  terminals = """
    刹车,1,信号,in,0-5
    刹车,2,地线,ground
    T1,1,B+,in,36-60
    T2,1,B-,ground
    alarm,1,B+,out,36-60,spare
    """
  expect run_job(wires, terminals) == reported(0, """
    Result: complete

    Connections (bicycle -> controller)
      brake    left brake:1 signal  0-5 V out  ->  刹车:1 信号  0-5 V in
               left brake:2 GND     ground     ->  刹车:2 地线  ground
      battery  battery:1 B+         48 V out   ->  T1:1 B+      36-60 V in
               battery:2 B-         ground     ->  T2:1 B-      ground

    Plugs that need an adapter or a splice
      battery -> T1, T2: wire it pin by pin

    Plugs to compare by eye, since a type or a gender isn't given
      left brake -> 刹车

    Controller terminals left over
      alarm:1 B+: it's marked spare

    """)
}

test "a spare lead doesn't keep the battery's rings apart, but a spare lever is unmatched"
    with scenarios {
  wires = """
    bar,1,left brake signal,out,0-5
    bar,2,GND,ground
    bar,3,right brake signal,out,0-5,spare
    R1,1,B+,out,48
    R2,1,B-,ground
    charger,1,B+,out,48,spare
    """
  terminals = """
    刹车,1,信号,in,0-5
    刹车,2,地线,ground
    电源,1,B+,in,36-60
    电源,2,B-,ground
    """
  expect run_job(wires, terminals) == reported(1, """
    Result: INCOMPLETE
      Unmatched brake cutoff on the bicycle: brake (bar)

    Connections (bicycle -> controller)
      brake    bar:1 left brake signal  0-5 V out  ->  刹车:1 信号  0-5 V in
               bar:2 GND                ground     ->  刹车:2 地线  ground
      battery  R1:1 B+                  48 V out   ->  电源:1 B+    36-60 V in
               R2:1 B-                  ground     ->  电源:2 B-    ground

    Plugs that need an adapter or a splice
      R1 -> 电源: wire it pin by pin, along with R2
      R2 -> 电源: wire it pin by pin, along with R1

    Plugs to compare by eye, since a type or a gender isn't given
      bar -> 刹车

    Plugs to leave unconnected
      charger

    Features that will be lost
      brake (bar), A BRAKE CUTOFF
        bar:3: it's marked spare

    Bicycle wires left over
      bar:3 right brake signal: it's marked spare
      charger:1 B+: it's marked spare

    """)
}

test "a plug with a spare B+ and a B-, and a B+ on a ring, are one battery" with scenarios {
  wires = """
    left brake,1,signal,out,0-5
    left brake,2,GND,ground
    battery,1,B+,out,48,spare
    battery,2,B-,ground
    ring,1,B+,out,48
    """
  terminals = """
    刹车,1,信号,in,0-5
    刹车,2,地线,ground
    电源,1,B+,in,36-60
    电源,2,B-,ground
    """
  expect run_job(wires, terminals) == reported(0, """
    Result: complete

    Connections (bicycle -> controller)
      brake    left brake:1 signal  0-5 V out  ->  刹车:1 信号  0-5 V in
               left brake:2 GND     ground     ->  刹车:2 地线  ground
      battery  battery:2 B-         ground     ->  电源:2 B-    ground
               ring:1 B+            48 V out   ->  电源:1 B+    36-60 V in

    Plugs that need an adapter or a splice
      battery -> 电源: wire it pin by pin, along with ring
      ring -> 电源: wire it pin by pin, along with battery

    Plugs to compare by eye, since a type or a gender isn't given
      left brake -> 刹车

    Bicycle wires left over
      battery:1 B+: it's marked spare

    """)
}

test "a spare lead's plug is still listed as lost if it has a ground too" with scenarios {
  wires = """
    left brake,1,signal,out,0-5
    left brake,2,GND,ground
    throttle,1,5V,in,4-6
    throttle,2,signal,out,1-4
    throttle,3,GND,ground
    tap,1,throttle signal,out,1-4,spare
    tap,2,GND,ground,,spare
    """
  terminals = """
    刹车,1,信号,in,0-5
    刹车,2,地线,ground
    转把,1,5V,out,5
    转把,2,信号,in,0-5
    转把,3,地线,ground
    """
  expect run_job(wires, terminals) == reported(0, """
    Result: complete

    Connections (bicycle -> controller)
      brake     left brake:1 signal  0-5 V out  ->  刹车:1 信号  0-5 V in
                left brake:2 GND     ground     ->  刹车:2 地线  ground
      throttle  throttle:1 5V        4-6 V in   ->  转把:1 5V    5 V out
                throttle:2 signal    1-4 V out  ->  转把:2 信号  0-5 V in
                throttle:3 GND       ground     ->  转把:3 地线  ground

    Plugs to compare by eye, since a type or a gender isn't given
      left brake -> 刹车
      throttle -> 转把

    Plugs to leave unconnected
      tap

    Features that will be lost
      throttle (tap)
        no +5V or signal wire was found for this throttle

    Bicycle wires left over
      tap:1 throttle signal: it's marked spare
      tap:2 GND: it's marked spare

    """)
}
