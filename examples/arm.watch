# name     address  type  hertz  counter
base       0x1004   f64   50     0x1000
shoulder   0x100c   f64   50     0x1000
speed      0x1034   f32   100
current    0x2004   i16   1000
tool_z     0x3014   f64   25     0x3000
gripper    0x4011   u8    10
