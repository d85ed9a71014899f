// The simulated robot controller. Its tasks publish their variables a word at a time, so a reader
// can catch one halfway. Other modules can let its time pass and look at its memory, and no more.
import random
import ./arm { Arm }
import ./memory { Word, word_bytes }
import ./symbols { Symbol, Task }

const store_micros = 12   // The time from one of a task's stores to the next
const jitter_micros = 60  // How late a task may start
const noise_milliamps = 120

// A task's progress in publishing `image`. An update is a store that makes the counter odd, one for
// each word, and one that makes the counter even again.
type Writer { task: Task, image: List<u8>, stores_done: Size = 0, next_at: Size, cycles: Size = 0 }

pub type Controller {
  pub readonly micros: Size = 0,
  words: List<u32>,
  arm: Arm,
  writers: List<Writer>,  // in order of `next_at`
  rng: random.Rng,
}

// Returns a controller that has just published its starting state. The seed picks its noise.
pub fn Controller.new(seed: u64) -> Controller {
  var controller = Controller {
    words: List.filled(memory.size_in_words, u32(0)),
    arm: Arm.new(),
    writers: Task.all.map(task => Writer {
      task,
      image: List.filled(task.words * word_bytes, u8(0)),
      next_at: 0,
    }),
    rng: random.new(seed),
  }

  while controller.writers.any(writer => writer.cycles == 0) { controller.store_next() }
  controller
}

pub fn Controller.word(self, word: Word) -> u32 { @words[word] }

// Lets time pass. What the controller does doesn't depend on how its time is cut into calls.
pub fn Controller.run_until(edit self, micros: Size) {
  require micros >= @micros
  claim @micros == micros

  while @writers[0].next_at <= micros { @store_next() }
  @micros = micros
}

// Makes the one store that's due first.
fn Controller.store_next(edit self) {
  edit writer = @writers[0]
  task = writer.task
  counter = task.block / word_bytes
  store = writer.stores_done
  if store == 0 {
    run_task(task, writer.next_at, edit @arm, edit @rng, edit writer.image)
  }

  if 1 <= store <= task.words {
    @words[counter + store] = writer.image.load_le32((store - 1) * word_bytes)
  } else {
    @words[counter] +%= 1
  }

  if store <= task.words {
    writer.stores_done += 1
    writer.next_at += store_micros
  } else {
    writer.stores_done = 0
    writer.cycles += 1
    writer.next_at = writer.cycles * task.period_micros + @rng.below(jitter_micros)
  }

  for at in 1..@writers.size {
    if @writers[at - 1].next_at <= @writers[at].next_at { break }
    @writers.swap(at - 1, at)
  }
}

// Does one cycle of a task's work, and leaves the values that it will publish in `image`.
fn run_task(task: Task, micros: Size, edit arm: Arm, edit rng: random.Rng, edit image: [u8]) {
  match task {
    :servo => {
      arm.advance_to(micros)
      for index, joint in arm.joints {
        put(edit image, :angle, index, joint.angle.bits())
        put(edit image, :speed, index, F32(joint.speed).bits())
      }
    }
    :drives => for index, joint in arm.joints {
      sensed = joint.current() + F64(rng.between(-noise_milliamps, noise_milliamps))

      // A current sensor saturates at the ends of its range.
      put(edit image, :current, index, u64.wrap(sensed.to_int_clamped(-32_768, 32_767)))
    }
    :tool => for axis, length in arm.tool_position() {
      put(edit image, :position, axis, length.bits())
    }
    :program => {
      put(edit image, :uptime, 0, u64(micros) * 1000)
      put(edit image, :parts, 0, u64(arm.parts_placed()))
      put(edit image, :step, 0, u64(Int(arm.move())))
      put(edit image, :gripper, 0, u64(Int(arm.move().is_gripping)))
    }
  }
}

inline fn put(edit image: [u8], symbol: Symbol, index: Size, bits: u64) {
  size = symbol.kind.bytes
  at = symbol.offset + index * size
  image[at..at + size].copy_from(bits.le_bytes()[..size])
}
