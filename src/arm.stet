// The simulated machine: a six-joint arm that moves parts from one place to another, for ever.
// Angles are in degrees, and lengths in millimeters.

pub const joint_count = 6
type Pose = [F64; joint_count]

// The robot's program. Each move goes from the pose above it to its own.
pub table Move | pose: Pose                             | is_gripping: Bool {
  reach        | [-45.0, 20.0, -60.0, 0.0, 40.0, 10.0]  | false
  descend      | [-45.0, 45.0, -85.0, 0.0, 40.0, 10.0]  | false
  lift         | [-45.0, 10.0, -45.0, 15.0, 35.0, 10.0] | true
  carry        | [60.0, 15.0, -50.0, 30.0, 35.0, 90.0]  | true
  place        | [60.0, 40.0, -70.0, 30.0, 30.0, 90.0]  | true
  retreat      | [30.0, 5.0, -35.0, 10.0, 30.0, 45.0]   | false
}

const move_micros = 500_000

// Each joint follows its target like a spring, with a little too little damping to settle cleanly.
const stiffness = 900.0
const damping = 18.0

pub data Joint { angle: F64, speed: F64 = 0.0, acceleration: F64 = 0.0 }

pub type Arm { pub readonly joints: List<Joint>, moved_at: Size = 0 }

pub fn Arm.new() -> Arm {
  Arm { joints: Move.retreat.pose.map(angle => Joint { angle }) }
}

pub fn Arm.move(self) -> Move { Move.all[@moved_at / move_micros % Move.all.size] }

pub fn Arm.parts_placed(self) -> Size { (@moved_at / move_micros + 1) / Move.all.size }

// Moves the joints on to a time in microseconds, which should be a few milliseconds after the last.
pub fn Arm.advance_to(edit self, micros: Size) {
  seconds = F64(micros - @moved_at) / 1e6
  @moved_at = micros
  to = @move()
  from = Move.all[(Int(to) + Move.all.size - 1) % Move.all.size]
  progress = eased(F64(micros % move_micros) / F64(move_micros))
  for index, edit joint in @joints {
    target = from.pose[index] + (to.pose[index] - from.pose[index]) * progress
    joint.acceleration = stiffness * (target - joint.angle) - damping * joint.speed
    joint.speed += joint.acceleration * seconds
    joint.angle += joint.speed * seconds
  }
}

// Starts and stops smoothly, as t goes from 0 to 1.
fn eased(t: F64) -> F64 { t * t * (3.0 - 2.0 * t) }

// Returns the tool's x, y and z.
pub fn Arm.tool_position(self) -> [F64; 3] {
  base = @joints[0].angle.to_radians()
  shoulder = @joints[1].angle.to_radians()
  elbow = shoulder - @joints[2].angle.to_radians()
  reach = 450.0 * shoulder.sin() + 400.0 * elbow.sin()
  [reach * base.cos(), reach * base.sin(), 350.0 + 450.0 * shoulder.cos() + 400.0 * elbow.cos()]
}

// Returns the milliamps that a joint's motor needs to accelerate it and to overcome friction.
pub fn Joint.current(self) -> F64 { 1.5 * @acceleration + 4.0 * @speed }
