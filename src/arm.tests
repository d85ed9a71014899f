test "the arm is near each pose as its move ends, and places a part in each round" {
  var arm = Arm.new()
  for millis in 1..6000 {
    arm.advance_to(millis * 1000)
    if millis % 500 == 499 {
      expect every index, joint in arm.joints { (joint.angle - arm.move().pose[index]).abs() < 2.0 }
    }
  }

  expect arm.move() == :retreat and arm.parts_placed() == 2
}
