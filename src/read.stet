// A read: words that are fetched together, and the variables that they hold.
//
// If any of those has an update counter, the counter is both the first word and the last.
part proofs/read

import ./debug_port { Link }
import ./memory { Word, word_bytes }
import ./rate { Rate }
import ./watch_list { Variable }

// `index` is the variable's place in the watch list, and `at` is its first word's in the read.
pub data Member { index: Size, variable: Variable, at: Size }

pub data Read { rate: Rate, words: List<Word>, members: List<Member> }
  where not words.is_empty(), members.all(member => is_covered(member, words))

pub fn Read.has_counter(self) -> Bool {
  @members.any(member => member.variable.counter is not none)
}

// Whether each member is the variable that has its place in this watch list.
pub spec fn Read.is_for(self, variables: [Variable]) -> Bool {
  every member in @members { variables.get(member.index) == member.variable }
}

// The words that a read in the plan fetches.
pub spec fn words_of(planned: [Read], index: Int) -> [Int] {
  read = planned.get(index) else return []
  read.words.map(word => Int(word))
}

// The words that these reads fetch, one read after another.
pub spec fn words_of_all(planned: [Read], indexes: [Size]) -> [Int] {
  indexes.flat_map(index => words_of(planned, index))
}

// Whether the words from `at` on are the variable's. If it has a counter, that has to be the word
// at `before` and the one at `after`, with all of the variable between them.
pub spec fn has_variable(
  words: [Int],
  variable: Variable,
  before: Int,
  at: Int,
  after: Int,
) -> Bool {
  end = at + variable.word_count()
  0 <= before <= at
    and end - 1 <= after < words.size
    and every position in at..end {
      words[position] == variable.address / word_bytes + position - at
    }
    and if variable.counter is some(counter) {
      before < at and end <= after and words[before] == counter and words[after] == counter
    }
}

// Whether the read fetches all of the member, between two looks at its counter if it has one.
fn is_covered(member: Member, words: [Word]) -> Bool {
  claim result
    == has_variable(words.map(word => Int(word)), member.variable, 0, member.at, words.size - 1)

  first = member.variable.first_word()
  end = member.at + member.variable.last_word() - first + 1
  if end > words.size { return false }
  for at in member.at..end {
    if words[at] != first + at - member.at { return false }
  }

  counter = member.variable.counter else return true
  0 < member.at and end < words.size and words[0] == counter and words[words.size - 1] == counter
}

// Returns the words to fetch for `data`, which is in ascending order. It reads straight through a
// gap if that costs no more than starting a new burst, unless the read would take more ticks. On a
// port that pays a setup in each tick anyway, those would only leave more time for an update.
pub fn route(counter: Word?, data: [Word], link: Link) -> List<Word> {
  through = route_by(counter, data, link.setup)
  if cost(through, link.setup) <= link.allowance { return through }
  direct = route_by(counter, data, 0)
  if ticks_for(direct, link) < ticks_for(through, link) { direct } else { through }
}

// Reads through the gaps of up to `longest_gap` words.
fn route_by(counter: Word?, data: [Word], longest_gap: Size) -> List<Word> {
  var words = List<Word>()
  if counter is some(before) { words.push(before) }
  for word in data { go_to(edit words, word, longest_gap) }
  if counter is some(after) { go_to(edit words, after, longest_gap) }
  words
}

fn go_to(edit words: List<Word>, word: Word, longest_gap: Size) {
  if words.last() is some(last) and word - last - 1 <= longest_gap {
    for between in last + 1..word { words.push(between) }
  }

  words.push(word)
}

// Returns how many ticks these words take, if they have the port to themselves.
fn ticks_for(words: [Word], link: Link) -> Size {
  var ticks = 0, sent = 0
  while sent < words.size {
    sent += fitting(words[sent..], link.allowance, link.setup)
    ticks += 1
  }

  ticks
}

// Each word takes one of the allowance, and a setup too unless it follows on from the one before.
pub spec fn price(words: [Word], setup: Size) -> Int {
  claim result >= if words.is_empty() { 0 } else { setup + 1 }

  last = words.last() else return 0
  earlier = words[..words.size - 1]
  follows_on = earlier.last() is some(before) and before + 1 == last
  price(earlier, setup) + if follows_on { 1 } else { setup + 1 }
}

// Whether these words can be cut in two parts that each cost no more than `room`.
pub spec fn has_cut(words: [Word], room: Int, setup: Size) -> Bool {
  any cut in 0..=words.size {
    price(words[..cut], setup) <= room and price(words[cut..], setup) <= room
  }
}

// Returns how much of the allowance these words take, if they're fetched in one tick.
pub fn cost(words: [Word], setup: Size) -> Size {
  claim result == price(words, setup)

  var total = words.size
  for at in 0..words.size {
    invariant total == price(words[..at], setup) + words.size - at

    if starts_burst(words, at) { total += setup }
  }

  total
}

// Returns how many of these words can be fetched with `room` of the allowance.
pub fn fitting(words: [Word], room: Int, setup: Size) -> Size {
  claim result <= words.size
  claim result == 0 or price(words[..result], setup) <= room
  claim result == words.size or price(words[..result + 1], setup) > room

  var total = 0
  for at in 0..words.size {
    invariant total == price(words[..at], setup) and (at == 0 or total <= room)

    total += if starts_burst(words, at) { setup + 1 } else { 1 }
    if total > room { return at }
  }

  words.size
}

// Returns how much of the next tick these words take, if they start with `room` left in this one.
pub fn spill(words: [Word], room: Int, setup: Size) -> Size {
  cost(words[fitting(words, room, setup)..], setup)
}

// Tries only the longest first part that fits, since no other cut leaves a cheaper second part.
pub fn fits_in_two(words: [Word], room: Int, setup: Size) -> Bool {
  claim result == has_cut(words, room, setup)

  proof longest_is_best(words, room, setup, fitting(words, room, setup))
  spill(words, room, setup) <= room
}

fn starts_burst(words: [Word], at: Size) -> Bool { at == 0 or words[at - 1] + 1 != words[at] }

// Takes the member's value from the words that its read fetched, and puts it in the low bytes of
// the result. Returns none if the value may have been caught halfway through an update.
pub fn Member.value(self, fetched: [u32]) -> u64? {
  require not fetched.is_empty()

  // A value is discarded just when its counter changed during the read, or showed an update.
  claim (result is none)
    == (@variable.counter is not none
      and (fetched[0] != fetched[fetched.size - 1] or fetched[0] % 2 == 1))

  // A value that's kept is made of the member's own words, and no others.
  claim if result is some(bits) {
    @at + @variable.word_count() <= fetched.size
      and bits == @variable.bits_in(fetched[@at..@at + @variable.word_count()])
  }

  if @variable.counter is not none and not is_undisturbed(fetched[0], fetched[fetched.size - 1]) {
    return none
  }

  skipped = 8 * (@variable.address % word_bytes)
  more_words = @variable.last_word() - @variable.first_word()
  var bits = u64(fetched[@at]) >> skipped
  if more_words >= 1 { bits |= u64(fetched[@at + 1]) << (32 - skipped) }
  if more_words == 2 { bits |= u64(fetched[@at + 2]) <<% (64 - skipped) }
  bits
}

fn is_undisturbed(before: u32, after: u32) -> Bool { before == after and (before & 1) == 0 }
