function,wire,labels,kind,note
,ground,GND|地|地线,common,A row with no function gives general words for a wire.
,+5V,5V|5伏,common,
,signal,sig|信号|信号线,,
,positive,+|正|正极,,
,negative,-|负|负极,,
,A,U|A相|U相,,
,B,V|B相|V相,,
,C,W|C相|W相,,
brake,,left brake|right brake|low brake|刹车|左刹车|右刹车|低电平刹车,brake cutoff,A row with no wire gives a function's names.
brake,signal,brake|刹车断电|低刹,,
brake,ground,,,
brake,+5V,,optional,Only a Hall-effect lever has it.
high brake,,高电平刹车,brake cutoff,
high brake,signal,high brake|高电平刹车|高刹,,
battery,,电池|电源,required,
battery,positive,B+|BAT+,,
battery,negative,B-|BAT-,,
motor,,phase|电机|相线,required,
motor,A,,,
motor,B,,,
motor,C,,,
hall sensors,,hall|霍尔,required,
hall sensors,+5V,霍尔电源,,
hall sensors,ground,,,
hall sensors,A,HA,,
hall sensors,B,HB,,
hall sensors,C,HC,,
key switch,,ignition|电门锁,required,
key switch,signal,key switch|ignition|电门锁|锁线,,
throttle,,转把|油门,,
throttle,+5V,转把电源,,
throttle,signal,,,
throttle,ground,,,
pedal assist,,PAS|助力,,
pedal assist,+5V,助力电源,,
pedal assist,signal,,,
pedal assist,ground,,,
headlight,,大灯|前灯,,
headlight,positive,,,
headlight,negative,,,
speedometer,,仪表,,
speedometer,signal,speed|速度信号,,
reverse,,倒车,,
reverse,signal,,,
reverse,ground,,,
