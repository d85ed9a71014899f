// Where the simulated controller keeps its variables, as its linker would report it.
import ./arm { joint_count }
import ./memory { Address }
import ./value { Kind }

// Each task publishes one block, which is an update counter followed by `words` words of values.
// The periods aren't whole ticks, since the controller's clock isn't the debug port's.
pub table Task | block: Address | words: Size | period_micros: Size {
  servo        | 0x1000         | 18          | 3_930
  drives       | 0x2000         | 3           | 970
  tool         | 0x3000         | 6           | 7_870
  program      | 0x4000         | 4           | 9_830
}

// A symbol is an array of `count` values, `offset` bytes after its task's counter ends.
pub table Symbol | task: Task | offset: Size | kind: Kind | count: Size | meaning: Str {
  angle          | :servo     | 0            | :f64       | joint_count | "degrees"
  speed          | :servo     | 48           | :f32       | joint_count | "degrees a second"
  current        | :drives    | 0            | :i16       | joint_count | "milliamps"
  position       | :tool      | 0            | :f64       | 3           | "millimeters"
  uptime         | :program   | 0            | :u64       | 1           | "nanoseconds"
  parts          | :program   | 8            | :u32       | 1           | "parts placed"
  step           | :program   | 12           | :u8        | 1           | "the move that's being made"
  gripper        | :program   | 13           | :u8        | 1           | "1 if it's closed"
}

pub fn Symbol.address(self, index: Size) -> Address {
  require index < @count

  Address(@task.block + memory.word_bytes + @offset + index * @kind.bytes)
}
