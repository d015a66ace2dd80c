Result: INCOMPLETE
  Not wired, and not marked spare: headlight
  Wires left over, and not marked spare: 3
  Pairs to measure before connecting: 1

Connections (bicycle -> controller)
  battery       battery:1 + (red)              39-54.6 V out  ->  电源:1 正极 (红)        36-60 V in
                battery:2 - (black)            ground         ->  电源:2 负极 (黑)        ground
  motor         motor:1 U (yellow)             0-60 V in      ->  电机:1 A相 (黄)         0-54.6 V out
                motor:2 V (green)              0-60 V in      ->  电机:2 B相 (绿)         0-54.6 V out
                motor:3 W (blue)               0-60 V in      ->  电机:3 C相 (蓝)         0-54.6 V out
  hall sensors  hall:1 +5V (red)               4.5-24 V in    ->  霍尔:1 霍尔电源 (红)    5 V out
                hall:2 GND (black)             ground         ->  霍尔:2 地线 (黑)        ground
                hall:3 HA (yellow)             0-5 V out      ->  霍尔:3 霍尔A (黄)       0-5 V in
                hall:4 HB (green)              0-5 V out      ->  霍尔:4 霍尔B (绿)       0-5 V in
                hall:5 HC (blue)               0-5 V out      ->  霍尔:5 霍尔C (蓝)       0-5 V in
  key switch    key:1 ignition (orange)        39-54.6 V out  ->  电门锁:1 锁线 (红)      36-60 V in
  throttle      throttle:1 +5V (red)           4-5.5 V in     ->  转把:1 转把电源 (红)    4.3 V out
                throttle:2 signal (green)      0.8-4.2 V out  ->  转把:3 信号 (白)        0-5 V in
                throttle:3 GND (black)         ground         ->  转把:2 地线 (黑)        ground
  brake         left brake:1 signal (yellow)   0-5 V out      ->  低电平刹车:1 信号 (白)  0-5 V in
                left brake:2 GND (black)       ground         ->  低电平刹车:2 地线 (黑)  ground
  brake         right brake:1 signal (yellow)  0-5 V out      ->  低电平刹车:1 信号 (白)  0-5 V in
                right brake:2 GND (black)      ground         ->  低电平刹车:2 地线 (黑)  ground
  pedal assist  PAS:1 +5V (red)                4-5.5 V in     ->  助力:1 5V (红)          5 V out
                PAS:2 signal (blue)            ? V out        ->  助力:2 信号 (绿)        0-5 V in      MEASURE FIRST
                PAS:3 GND (black)              ground         ->  助力:3 地线 (黑)        ground

Plugs that fit directly
  battery -> 电源
  key -> 电门锁
  PAS (MEASURE FIRST) -> 助力

Plugs that need repinning
  hall -> 霍尔
    take out hall:6 T (white) and insulate it
  throttle -> 转把
    move throttle:2 signal (green) to position 3
    move throttle:3 GND (black) to position 2

Plugs that need an adapter or a splice
  motor -> 电机: bullet-3 male doesn't mate with ring-3
  left brake -> 低电平刹车: wire it pin by pin, along with right brake
  right brake -> 低电平刹车: wire it pin by pin, along with left brake

Plugs to leave unconnected
  headlight

Features that will be lost
  headlight
    headlight:1: the voltages are incompatible: it's 5.5-7 V in, and the controller's 大灯:1 is 39-54.6 V out

Still to measure or identify
  bicycle hall:6 T (white): function, direction, voltage
  bicycle PAS:2 signal (blue): voltage

Bicycle wires left over
  hall:6 T (white): its label isn't in the glossary
  headlight:1 + (red): the voltages are incompatible: it's 5.5-7 V in, and the controller's 大灯:1 is 39-54.6 V out
  headlight:2 - (black): it's held back, since the same function's headlight:1 can't be paired

Controller terminals left over
  霍尔:6 速度信号 (白): the bicycle's sheet shows no speedometer
  高电平刹车:1 高刹 (紫): it's marked spare
  大灯:1 正极 (红): the bicycle's headlight can't be wired
  大灯:2 负极 (黑): the bicycle's headlight can't be wired
