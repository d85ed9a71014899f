// Drives the debug port a tick at a time, and turns the words that come back into readings.
part proofs/sampler

import ./debug_port { DebugPort, Link, Packet, words_in }
import ./rate { Tick, period_end }
import ./read { Member, Read, has_variable, words_of, words_of_all }
import ./schedule { Schedule }
import ./transcript { Transcript }
import ./value { Level }
import ./watch_list { Variable }
import ./witness { Stamp }

// A variable's value in a tick, or none if that was discarded. `index` is its place in the watch
// list. Once a variable has a value in one of its periods, it gets no more readings in that period.
// It has a stamp just if it's kept and lies in more than one word.
pub data Reading { index: Size, tick: Tick, level: Level?, stamp: Stamp? = none }

pub type Sampler {
  pub readonly now: Tick = 0,  // the next tick to run
  pub readonly words_carried: Size = 0,
  pub readonly packet: Packet,
  planned: List<Read>,
  schedule: Schedule,
  due_at: List<Tick>,              // when each variable is next owed a sample
  started: Deque<Size> = Deque(),  // the reads that `fetched` has words for, in order
  fetched: List<u32> = [],
  fetched_at: List<Tick> = [],
  pub readonly variables: ProofOnly<List<Variable>>,
  pub readonly given: ProofOnly<List<Reading>> = proof_only([]),  // every reading so far
  pub readonly transcript: ProofOnly<Transcript> =
    proof_only(Transcript { words: [], ticks: [], values: [] }),
}
  claim every read in @planned { read.is_for(@variables) }
  claim @transcript.ends_with(@fetched, @fetched_at)
  claim every tick in @transcript.ticks { tick < @now }
  claim every earlier, tick in @fetched_at {
    tick <= @now and every later in earlier..@fetched_at.size { tick <= @fetched_at[later] }
  }
  // The words that are held, and those still to be sent, are those of the reads that have started.
  claim @transcript.words[@transcript.words.size - @fetched.size..] + @schedule.unsent(@planned)
    == words_of_all(@planned, @started.items())
  // No read is held once it has finished.
  claim @started.is_empty() or not @schedule.unsent(@planned).is_empty()

// Whether the port really carried this reading, and of the variable that it's for.
pub spec fn Reading.is_true(self, variables: [Variable], transcript: Transcript) -> Bool {
  variables.get(@index) is some(variable) and transcript.shows(variable, @tick, @level)
}

pub fn Sampler.new(take planned: List<Read>, variables: [Variable], link: Link) -> Sampler {
  proved require every read in planned { read.is_for(variables) }
  claim result.packet.link == link
  claim result.variables == variables and result.now == 0 and result.given.is_empty()

  Sampler {
    packet: Packet.new(link),
    schedule: Schedule.new(planned, link),
    planned,
    due_at: List.filled(variables.size, Tick(0)),
    variables: proof_only(variables),
  }
}

// Returns the earliest tick that a reading that's still to come can be dated by.
pub fn Sampler.earliest_to_come(self) -> Tick { @fetched_at.first() else @now }

// Runs one tick, and appends the readings of the reads that finish in it.
pub fn Sampler.tick(edit self, edit readings: List<Reading>) {
  // A tick uses the port once, and within its allowance.
  claim DebugPort.transfer.calls.size == 1
  claim before DebugPort.transfer(bursts, _) {
    debug_port.carried(bursts, old @packet.link) <= old @packet.link.allowance
  }

  // The summary's count of words is what the port really carried.
  claim every DebugPort.transfer(bursts, _) returned _ {
    @words_carried == old @words_carried + debug_port.carried(bursts, @packet.link)
  }

  claim @packet.link == old @packet.link
  claim @variables == old @variables and @now == old @now + 1

  // The transcript gains just the words that the port was asked for, in this tick.
  claim every DebugPort.transfer(bursts, _) returned _ {
    @transcript.words == old @transcript.words + words_in(bursts)
      and @transcript.ticks == old @transcript.ticks + words_in(bursts).map(_ => Int(old @now))
  }

  // It gains just the values that the port gave for them.
  claim every DebugPort.transfer(_, words) returned _ {
    @transcript.values == old @transcript.values + words[old @fetched.size..]
  }

  claim (old @transcript.values).is_prefix_of(@transcript.values)

  // Each new reading is its own variable's words, and is kept only if its counter was even and the
  // same on both sides of them. That holds however the read was merged, split or made again.
  claim (old readings).is_prefix_of(readings)
  claim @given == old @given + readings[old readings.size..]
  claim every at in old readings.size..readings.size {
    readings[at].is_true(@variables, @transcript) and readings[at].tick < @now
  }

  // No reading is dated before the tick that was promised for it, and that never goes back.
  claim every at in old readings.size..readings.size {
    readings[at].tick >= (old self).earliest_to_come()
  }

  claim @earliest_to_come() >= (old self).earliest_to_come()

  spec earliest = @earliest_to_come()
  @packet.clear()
  padding = @schedule.fill(@now, @planned, edit @packet, edit @started)
  prove padding == 0 or @fetched.is_empty()
  DebugPort.transfer(@packet.bursts, edit @fetched)
  @transcript = proof_only(
    Transcript {
      words: @transcript.words + words_in(@packet.bursts),
      ticks: @transcript.ticks + words_in(@packet.bursts).map(_ => Int(@now)),
      values: @transcript.values + @fetched[@fetched_at.size..],
    }
  )

  @fetched_at.grow_to(@fetched.size, @now)
  @words_carried += @packet.used

  spec start = @transcript.words.size - @fetched.size
  spec unsent = @schedule.unsent(@planned)
  var delivered: Int = padding
  while @started.first() is some(index)
      and delivered + @planned[index].words.size <= @fetched.size {
    invariant 0 <= delivered <= @fetched.size and @schedule.unsent(@planned) == unsent
    invariant @transcript.words[start + delivered..] + unsent
      == words_of_all(@planned, @started.items())
    invariant every at in old readings.size..readings.size {
      readings[at].is_true(@variables, @transcript) and readings[at].tick <= @now
    }

    invariant every at in old readings.size..readings.size { readings[at].tick >= earliest }

    read = @planned[index]
    end = delivered + read.words.size
    prove words_of_all(@planned, @started.items())
      == words_of(@planned, index) + words_of_all(@planned, @started.items()[1..])
    prove @transcript.words[start + delivered..start + end] == words_of(@planned, index)
    spec earlier = readings.size
    (words, ticks) = (@fetched[delivered..end], @fetched_at[delivered..end])
    has_discarded = deliver(read, words, ticks, edit @due_at, edit readings)
    prove every at in earlier..readings.size {
      readings[at].is_true(@variables, @transcript) and readings[at].tick <= @now
    } by {
      delivery_is_true(readings[at], read, words, ticks, @variables, @transcript, start + delivered)
    }

    if has_discarded {
      @schedule.note_discarded(index, period_end(read.rate, @now))
    } else {
      @schedule.note_kept(index)
    }

    delivered = end
    @started.pop_front()
  }

  prove if @started.first() is some(index) {
    words_of_all(@planned, @started.items())
      == words_of(@planned, index) + words_of_all(@planned, @started.items()[1..])
  }

  prove @started.is_empty() or not unsent.is_empty()
  @fetched.remove_range(0, delivered)
  @fetched_at.remove_range(0, delivered)
  @given = proof_only(@given + readings[old readings.size..])
  @now += 1
}

// Hands out the values of a finished read, given its words and the tick that each came in. Returns
// whether any was discarded.
fn deliver(
  read: Read,
  words: [u32],
  ticks: [Tick],
  edit due_at: [Tick],
  edit readings: List<Reading>,
) -> Bool {
  claim (old readings).is_prefix_of(readings)
  claim every at in old readings.size..readings.size {
    any member in read.members { readings[at].is_of(member, words, ticks) }
  }

  var has_discarded = false
  for member in read.members {
    tick = ticks[member.at]
    if tick < due_at[member.index] { continue }
    bits = member.value(words)
    level = bits.map(kept => member.variable.kind.level(kept))
    stamp = stamp_for(member.variable, bits, words[0])
    readings.push(Reading { index: member.index, tick, level, stamp })
    if level is none {
      has_discarded = true
    } else {
      due_at[member.index] = period_end(member.variable.rate, tick)
    }
  }

  has_discarded
}

// A level wouldn't do for the bytes, since two NaNs of an f32 can have the same one.
fn stamp_for(variable: Variable, bits: u64?, count: u32) -> Stamp? {
  if variable.first_word() == variable.last_word() { return none }
  Stamp { bytes: variable.kind.own_bytes(try bits), count }
}

// Whether this is the member's reading, from its read's words and their ticks.
spec fn Reading.is_of(self, member: Member, words: [u32], ticks: [Tick]) -> Bool {
  end = member.at + member.variable.word_count()
  if @index != member.index or ticks.get(member.at) != @tick or words.is_empty() { return false }
  if member.variable.counter is not none
      and (words[0] != words[words.size - 1] or words[0] % 2 == 1) {
    return @level is none
  }

  end <= words.size
    and @level == member.variable.kind.level(member.variable.bits_in(words[member.at..end]))
}
