connector,plug,gender,pin,label,color,direction,volts,use
battery,XT60,female,1,+,red,out,39-54.6,
battery,,,2,-,black,ground,,
motor,bullet-3,male,1,U,yellow,in,0-60,
motor,,,2,V,green,in,0-60,
motor,,,3,W,blue,in,0-60,
hall,DJ7061,male,1,+5V,red,in,4.5-24,
hall,,,2,GND,black,ground,,
hall,,,3,HA,yellow,out,0-5,
hall,,,4,HB,green,out,0-5,
hall,,,5,HC,blue,out,0-5,
hall,,,6,T,white,?,?,spare
key,SM-1,male,1,ignition,orange,out,39-54.6,
throttle,SM-3,male,1,+5V,red,in,4-5.5,
throttle,,,2,signal,green,out,0.8-4.2,
throttle,,,3,GND,black,ground,,
left brake,SM-2,male,1,signal,yellow,out,0-5,
left brake,,,2,GND,black,ground,,
right brake,SM-2,male,1,signal,yellow,out,0-5,
right brake,,,2,GND,black,ground,,
PAS,SM-3,male,1,+5V,red,in,4-5.5,
PAS,,,2,signal,blue,out,0-5,
PAS,,,3,GND,black,ground,,
headlight,SM-2,male,1,+,red,in,5.5-7,
headlight,,,2,-,black,ground,,
