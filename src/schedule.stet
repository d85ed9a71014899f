// Decides which reads go in each tick's packet.
//
// Each read is made once in each of its periods, earliest deadline first. One that doesn't fit goes
// on at the start of the next tick, ahead of the others, since a pause would invite an update. One
// that's overdue keeps its deadline, so it can't starve, but it follows the nonstop reads if the
// port has room for them all.
//
// Retries take turns when no other read can start. One that's running out of time may be rushed
// ahead of a read that's due later.
//
// A lone read that keeps being discarded begins late in its tick, behind words that are only
// padding. src/late_start.stet says when and why.
import ./debug_port { Link, Packet, words_in }
import ./fit { Reserve }
import ./late_start { LateStart }
import ./load
import ./rate { Tick, every_tick, period_end }
import ./read as reads { Read, words_of, words_of_all }
import ./urgency { is_nonstop, is_urgent }

// A read's place in the plan, and when it's released or due.
type Timer { at: Tick, read: Size }

fn is_sooner(a: Timer, b: Timer) -> Bool { a.at < b.at or (a.at == b.at and a.read < b.read) }

// `retry_until` is the tick at which a retry stops being of use.
type Job { cost: Size, can_retry: Bool, retry_until: Tick = 0, is_in_retries: Bool = false }

type Attempt {
  read: Size,
  is_retry: Bool,
  paid_off_at: Tick? = none,  // only for a rushed retry
  words_sent: Size = 0,
  sampled_at: Tick = 0,  // the tick that its first value is sent in, once that has been
}

pub type Schedule {
  is_crowded: Bool,          // whether the port may be too slow for the plan
  puts_nonstop_first: Bool,  // whether there are such reads, and the others all fit between them
  reserve: Reserve,          // empty if the port is too crowded to keep one
  idle_words: Int,           // in a thousand seconds
  jobs: List<Job>,
  waiting: Heap<Timer> = Heap(),  // by the start of their next period
  ready: Heap<Timer> = Heap(),    // by deadline
  ready_words: Size = 0,          // the cost of the reads that are ready
  retries: List<Size> = [],       // in the order they were asked for
  paid_off_at: Tick = 0,          // when the retries that were rushed are paid for
  unfinished: Attempt? = none,
  late_start: LateStart,
}
  claim if @unfinished is some(attempt) { attempt.words_sent > 0 }

// The words that are still to be sent, of a read that has started.
pub spec fn Schedule.unsent(self, planned: [Read]) -> [Int] {
  attempt = @unfinished else return []
  words = words_of(planned, attempt.read)
  words[min(attempt.words_sent, words.size)..]
}

pub fn Schedule.new(planned: [Read], link: Link) -> Schedule {
  claim result.unsent(planned).is_empty()

  is_crowded = load.is_crowded(planned, link)
  puts_nonstop_first = load.has_room(planned, link) and planned.any(read => is_nonstop(read.rate))
  reserve = Reserve.new(if puts_nonstop_first or not is_crowded { planned } else { [] }, link)
  idle_words = load.idle_words(planned, link)
  late_start = LateStart.new(planned, link)
  var schedule = Schedule {
    is_crowded,
    puts_nonstop_first,
    reserve,
    idle_words,
    late_start,
    jobs: [],
  }

  for index, read in planned {
    can_retry = schedule.reserve.fits_ever(read.words)
    schedule.jobs.push(Job { cost: reads.cost(read.words, link.setup), can_retry })
    schedule.waiting.push(Timer { at: 0, read: index }, is_sooner)
  }

  schedule
}

// Fills this tick's empty packet, and appends each read that starts in it to `started`. The words
// of one read follow those of the one before, from one packet to the next. Returns how many words
// of padding the packet begins with.
pub fn Schedule.fill(
  edit self,
  tick: Tick,
  planned: [Read],
  edit packet: Packet,
  edit started: Deque<Size>,
) -> Size {
  claim packet.link == old packet.link

  // Padding never comes in the middle of a read.
  claim result <= words_in(packet.bursts).size
  claim result == 0 or (old self).unsent(planned).is_empty()

  // The packet goes on with the read that was cut short, and then has the words of those that
  // started. None is skipped, repeated or out of order, in a first try or in a retry.
  claim (old started).items().is_prefix_of(started.items())
  claim words_in(packet.bursts)[result..] + @unsent(planned)
    == words_in(old packet.bursts)
      + (old self).unsent(planned)
      + words_of_all(planned, started.items()[old started.size..])

  spec owed = words_in(packet.bursts) + @unsent(planned)
  @release(tick, planned)
  @drop_late_retries(tick)
  var has_only_urgent = true
  if @late_start is :on {
    // Each packet has just one try, since only a try that begins a packet can be put off.
    is_new_try = @unfinished is none
    _ = @send_next(tick, planned, has_only_urgent, edit packet, edit started)
    return if is_new_try { packet.pad_start() } else { 0 }
  }

  loop {
    invariant (old started).items().is_prefix_of(started.items())
    invariant words_in(packet.bursts) + @unsent(planned)
      == owed + words_of_all(planned, started.items()[old started.size..])

    finished = @send_next(tick, planned, has_only_urgent, edit packet, edit started) else return 0
    if finished.is_retry or not is_urgent(planned[finished.read].rate) { has_only_urgent = false }
  }
}

// Adds as much of the next attempt as fits to the packet, and returns it if that finishes it.
// This and its two helpers are inline, since calling them slows a rehearsal by a twentieth.
inline fn Schedule.send_next(
  edit self,
  tick: Tick,
  planned: [Read],
  has_only_urgent: Bool,
  edit packet: Packet,
  edit started: Deque<Size>,
) -> Attempt? {
  claim packet.link == old packet.link
  claim (old started).items().is_prefix_of(started.items())
  claim words_in(packet.bursts) + @unsent(planned)
    == words_in(old packet.bursts)
      + (old self).unsent(planned)
      + words_of_all(planned, started.items()[old started.size..])

  spec owed = words_in(packet.bursts) + @unsent(planned)
  var attempt = @unfinished else try @choose(tick, planned, has_only_urgent, packet)
  read = planned[attempt.read]
  if read.members.all(member => member.at >= attempt.words_sent) { attempt.sampled_at = tick }
  if attempt.words_sent == 0 {
    if not packet.add(read.words[0]) { return none }
    attempt.words_sent = 1
    @dequeue(attempt)
    started.push_back(attempt.read)
  }

  spec words = words_of(planned, attempt.read)
  while attempt.words_sent < read.words.size {
    invariant words_in(packet.bursts) + words[min(attempt.words_sent, words.size)..]
      == owed + words_of_all(planned, started.items()[old started.size..])

    if not packet.add(read.words[attempt.words_sent]) {
      @unfinished = attempt
      return none
    }

    attempt.words_sent += 1
  }

  @unfinished = none
  if not attempt.is_retry { @await_next_period(attempt, tick, planned) }
  attempt
}

// A read that ends in a later period than its values are from still owes that one a sample. On a
// crowded port it goes without, since catching up would take the others' turns.
inline fn Schedule.await_next_period(edit self, finished: Attempt, tick: Tick, planned: [Read]) {
  served = if @is_crowded { tick } else { finished.sampled_at }
  start = period_end(planned[finished.read].rate, served)
  @waiting.push(Timer { at: start, read: finished.read }, is_sooner)
  @release(tick, planned)
}

// Takes note that a read had a value discarded. It's made again if there's room before `until`.
pub fn Schedule.note_discarded(edit self, read: Size, until: Tick) {
  @late_start = @late_start.after_discarded()
  edit job = @jobs[read]

  // The queue is searched in every tick, so it's no place for a read that would never leave it.
  if not job.can_retry { return }
  job.retry_until = until
  if not job.is_in_retries { @retries.push(read) }
  job.is_in_retries = true
}

// Takes note that a read had no value discarded, so any retry that's waiting for it is of no use.
pub fn Schedule.note_kept(edit self, read: Size) {
  @late_start = @late_start.after_kept()
  @jobs[read].retry_until = 0
}

// Makes ready the reads whose periods have begun.
fn Schedule.release(edit self, tick: Tick, planned: [Read]) {
  while @waiting.peek() is some(next) and next.at <= tick {
    (start, read) = (next.at, next.read)
    @waiting.pop(is_sooner)
    end = period_end(planned[read].rate, start)

    // On a crowded port, every read runs late by about the same time. Aiming for the middle of the
    // period gives slow ones some slack to land in it anyway, though they may still take the loss.
    deadline = if @is_crowded { (start + end) / 2 } else { end }
    is_first = @puts_nonstop_first and is_nonstop(planned[read].rate)
    @ready_words += @jobs[read].cost
    @ready.push(Timer { at: if is_first { 0 } else { deadline }, read }, is_sooner)
  }
}

// Returns the attempt that should start next, and leaves it in its queue. `has_only_urgent` says
// whether the packet has nothing but the first tries of urgent reads.
inline fn Schedule.choose(
  self,
  tick: Tick,
  planned: [Read],
  has_only_urgent: Bool,
  packet: Packet,
) -> Attempt? {
  claim if result is some(attempt) { attempt.words_sent == 0 }

  next = try @next_attempt(tick, planned, packet)

  // A read that can get no better chance than this has to start, whatever it delays. If it waits
  // for the next tick, the rest of this one is free for any that ends in it.
  may_wait = not has_only_urgent and not next.is_retry
  if may_wait and not @reserve.fits_first_try(@jobs[next.read].cost, packet) {
    return @next_within(packet.room())
  }

  next
}

// Returns the attempt whose turn it is.
fn Schedule.next_attempt(self, tick: Tick, planned: [Read], packet: Packet) -> Attempt? {
  claim if result is some(attempt) { attempt.words_sent == 0 }

  if @ready.peek() is some(next) {
    return @rush(next.at, tick, planned, packet) else Attempt { read: next.read, is_retry: false }
  }

  // A retry that doesn't fit now keeps its place, and doesn't hold up the others.
  read = try @retries.first_where(read => @reserve.fits_retry(planned[read].words, packet, tick))
  @rush(@jobs[read].retry_until, tick, planned, packet) else Attempt { read, is_retry: true }
}

// Returns the attempt whose turn it is, of those that cost no more than `room`.
fn Schedule.next_within(self, room: Int) -> Attempt? {
  claim if result is some(attempt) { attempt.words_sent == 0 }

  short = @ready.unordered().filter(timer => @jobs[timer.read].cost <= room)
  if short.min_by(timer => (timer.at, timer.read)) is some(next) {
    return Attempt { read: next.read, is_retry: false }
  }

  Attempt { read: try @retries.first_where(read => @jobs[read].cost <= room), is_retry: true }
}

// Returns a retry that should go ahead of a read that's due at `deadline`, if there is one.
//
// It has to be in the second half of its period, and due sooner. Rushed retries are paid for with
// half of the port's idle words, and can't go ahead of a read that's due before they're paid off.
// So even a value that's always discarded leaves the others time for their own retries.
fn Schedule.rush(self, deadline: Tick, tick: Tick, planned: [Read], packet: Packet) -> Attempt? {
  claim if result is some(attempt) { attempt.words_sent == 0 }

  if @is_crowded or @idle_words <= 0 { return none }
  var rushed: Attempt? = none, soonest = deadline, queued = @ready_words
  for index in @retries {
    (read, until) = (planned[index], @jobs[index].retry_until)
    queued += @jobs[index].cost
    if until >= soonest or until - tick > every_tick.ceil_div(2 * read.rate) { continue }

    // If its turn will come in time, it delays only a read that has two of its periods to spare.
    room_in_time = packet.room() + (until - tick - 1) * (packet.link.allowance - @reserve.words)
    if queued <= room_in_time and (deadline - until) * read.rate < 2 * every_tick { continue }

    price = (2 * @reserve.cost_of(read) * every_tick).ceil_div(@idle_words)
    paid_off_at = max(@paid_off_at, tick) + price
    if paid_off_at < deadline and @reserve.fits_retry(read.words, packet, tick) {
      rushed = Attempt { read: index, is_retry: true, paid_off_at }
      soonest = until
    }
  }

  rushed
}

fn Schedule.drop_late_retries(edit self, tick: Tick) {
  for read in @retries { @jobs[read].is_in_retries = tick < @jobs[read].retry_until }
  @retries.retain(read => @jobs[read].is_in_retries)
}

fn Schedule.dequeue(edit self, attempt: Attempt) {
  if attempt.is_retry {
    @retries.retain(read => read != attempt.read)
    @jobs[attempt.read].is_in_retries = false
    @paid_off_at = attempt.paid_off_at else @paid_off_at
  } else {
    // It's nearly always the first, which is much quicker to remove.
    if @ready.peek()?.read == attempt.read {
      @ready.pop(is_sooner)
    } else {
      @ready.retain(timer => timer.read != attempt.read, is_sooner)
    }

    @ready_words -= @jobs[attempt.read].cost
  }
}
