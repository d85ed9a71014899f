// Watch lists of the real controller's variables, for tests to share and to join.

pub const arm_list = """
  # Two joints and the gripper
  base      0x1004  f64  50  0x1000
  shoulder  0x100c  f64  50  0x1000
  gripper   0x4011  u8   12.5
  """

pub const current = "current 0x2004 i16 1000\n"
pub const two_fast = current + "speed 0x1034 f32 1000\n"
pub const two_angles = "base 0x1004 f64 10 0x1000\nshoulder 0x100c f64 10 0x1000\n"
pub const three_angles = two_angles + "elbow 0x1014 f64 10 0x1000\n"
pub const uptime = "uptime 0x4004 u64 10 0x4000\n"
pub const gripper = "gripper 0x4011 u8 100\n"
