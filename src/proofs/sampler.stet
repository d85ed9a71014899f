// The lemma behind the sampler's claim on its readings.
part of sampler

// A reading from a read's words is true, if those are the transcript's words from `from` on.
proof fn delivery_is_true(
  reading: Reading,
  read: Read,
  words: [u32],
  ticks: [Tick],
  variables: [Variable],
  transcript: Transcript,
  from: Int,
) {
  require read.is_for(variables)
    and any member in read.members { reading.is_of(member, words, ticks) }
  require words.size == read.words.size and ticks.size == words.size
  require 0 <= from and from + words.size <= transcript.words.size
  require transcript.values.size == transcript.words.size
    and transcript.ticks.size == transcript.words.size
  require transcript.words[from..from + words.size] == read.words.map(word => Int(word))
  require transcript.values[from..from + words.size] == words
  require every at, tick in ticks { transcript.ticks[from + at] == tick }
  claim reading.is_true(variables, transcript) and transcript.ticks.has(reading.tick)

  if read.members.first_where(member => reading.is_of(member, words, ticks)) is some(member) {
    prove has_variable(
      transcript.words,
      member.variable,
      from,
      from + member.at,
      from + words.size - 1,
    )
  }
}
