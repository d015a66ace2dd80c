接头,插头型号,公母,针脚,标签,颜色,方向,电压,用法
电源,XT60,公,1,正极,红,输入,36-60,
电源,,,2,负极,黑,地,,
电机,ring-3,,1,A相,黄,输出,0-54.6,
电机,,,2,B相,绿,输出,0-54.6,
电机,,,3,C相,蓝,输出,0-54.6,
霍尔,DJ7061,母,1,霍尔电源,红,输出,5,
霍尔,,,2,地线,黑,地,,
霍尔,,,3,霍尔A,黄,输入,0-5,
霍尔,,,4,霍尔B,绿,输入,0-5,
霍尔,,,5,霍尔C,蓝,输入,0-5,
霍尔,,,6,速度信号,白,输出,0-12,
电门锁,SM-1,母,1,锁线,红,输入,36-60,
转把,SM-3,母,1,转把电源,红,输出,4.3,
转把,,,2,地线,黑,地,,
转把,,,3,信号,白,输入,0-5,
低电平刹车,SM-2,母,1,信号,白,输入,0-5,可共用
低电平刹车,,,2,地线,黑,地,,可共用
高电平刹车,SM-1,母,1,高刹,紫,输入,12-60,不接
助力,SM-3,母,1,5V,红,输出,5,
助力,,,2,信号,绿,输入,0-5,
助力,,,3,地线,黑,地,,
大灯,SM-2,母,1,正极,红,输出,39-54.6,
大灯,,,2,负极,黑,地,,
