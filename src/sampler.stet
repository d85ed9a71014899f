// Drives the debug port a tick at a time, and turns the words that come back into readings.
import ./debug_port { DebugPort, Link, Packet }
import ./plan
import ./rate { Tick, period_end }
import ./read { Read }
import ./schedule { Schedule }
import ./value { Level }
import ./watch_list { Variable }

// A variable's value in a tick, or none if that was discarded. `index` is its place in the watch
// list. Once a variable has a value in one of its periods, it gets no more readings in that period.
pub data Reading { index: Size, tick: Tick, level: Level? }

pub type Sampler {
  pub readonly now: Tick = 0,  // the next tick to run
  pub readonly words_carried: Size = 0,
  pub readonly packet: Packet,
  planned: List<Read>,
  schedule: Schedule,
  due_at: List<Tick>,              // when each variable is next owed a sample
  started: Deque<Size> = Deque(),  // the reads that `fetched` has words for, in order
  fetched: List<u32> = [],
  fetched_at: List<Tick> = [],
}

pub fn Sampler.new(variables: [Variable], link: Link) -> Sampler {
  claim result.packet.link == link

  planned = plan.plan(variables, link)
  Sampler {
    packet: Packet.new(link),
    schedule: Schedule.new(planned, link),
    planned,
    due_at: List.filled(variables.size, Tick(0)),
  }
}

// Runs one tick, and appends the readings of the reads that finish in it.
pub fn Sampler.tick(edit self, edit readings: List<Reading>) {
  // A tick uses the port once, and within its allowance.
  claim DebugPort.transfer.calls.size == 1
  claim before DebugPort.transfer(bursts, _) {
    debug_port.carried(bursts, old @packet.link) <= old @packet.link.allowance
  }

  claim @packet.link == old @packet.link

  @packet.clear()
  @schedule.fill(@now, @planned, edit @packet, edit @started)
  DebugPort.transfer(@packet.bursts, edit @fetched)
  @fetched_at.grow_to(@fetched.size, @now)
  @words_carried += @packet.used

  var delivered = 0
  while @started.first() is some(read) and delivered + @planned[read].words.size <= @fetched.size {
    @deliver(read, delivered, edit readings)
    delivered += @planned[read].words.size
    @started.pop_front()
  }

  @fetched.remove_range(0, delivered)
  @fetched_at.remove_range(0, delivered)
  @now += 1
}

// Hands out the values of a finished read, whose words begin at `from` in `fetched`.
fn Sampler.deliver(edit self, index: Size, from: Size, edit readings: List<Reading>) {
  read = @planned[index]
  words = @fetched[from..from + read.words.size]
  var has_discarded = false
  for member in read.members {
    tick = @fetched_at[from + member.at]
    if tick < @due_at[member.index] { continue }
    level = member.value(words).map(bits => member.variable.kind.level(bits))
    readings.push(Reading { index: member.index, tick, level })
    if level is none {
      has_discarded = true
    } else {
      @due_at[member.index] = period_end(member.variable.rate, tick)
    }
  }

  if has_discarded {
    @schedule.retry(index, period_end(read.rate, @now))
  } else {
    @schedule.cancel_retry(index)
  }
}
