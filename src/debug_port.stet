// The debug port, which is the scope's only way to the controller. It has no way to write or halt.
import ./memory { Word }

// The limit is a word each microsecond, which is as fine as the simulation's clock goes.
pub type Allowance = Int where 1 <= it <= 1000, "has to be from 1 to 1000"

// The port carries `allowance` words in a tick, and starting a burst takes `setup` of them.
pub data Link { allowance: Allowance, setup: Size } where setup < allowance

// A read of consecutive words.
pub data Burst { first: Word, count: Size }

pub port DebugPort {
  // Spends one tick reading the bursts in order, and appends their words. The controller runs on
  // between one word and the next.
  transfer(bursts: [Burst], edit words: List<u32>)
    claim (old words).is_prefix_of(words) and words.size == old words.size + words_in(bursts).size
}

// The words that the port carries for these bursts.
pub spec fn carried(bursts: [Burst], link: Link) -> Int {
  bursts.sum(burst => link.setup + burst.count)
}

// The words that these bursts read, in order.
pub spec fn words_in(bursts: [Burst]) -> [Int] {
  bursts.flat_map(burst => range_list(burst.first, burst.first + burst.count))
}

// One tick's bursts.
pub type Packet {
  pub readonly link: Link,
  pub readonly bursts: List<Burst>,
  pub readonly used: Size,
}
  claim @used == carried(@bursts, @link) and @used <= @link.allowance
  claim every burst in @bursts { burst.first + burst.count <= memory.size_in_words }

pub fn Packet.new(link: Link) -> Packet { Packet { link, bursts: [], used: 0 } }

pub fn Packet.room(self) -> Int { @link.allowance - @used }

pub fn Packet.clear(edit self) {
  @bursts.clear()
  @used = 0
}

// Adds a word to read, as part of the last burst if it follows on. Returns false if it doesn't fit.
pub fn Packet.add(edit self, word: Word) -> Bool {
  claim @link == old @link
  claim if (old self).room() > @link.setup { result }
  claim if result {
    @bursts.last() is some(last) and last.first + last.count - 1 == word
  }

  claim if result { words_in(@bursts) == words_in(old @bursts) + [Int(word)] }
  claim if not result { @bursts == old @bursts }

  if @bursts.last() is some(last) and last.first + last.count == word {
    if @room() < 1 { return false }
    @bursts[@bursts.size - 1].count += 1
    @used += 1
  } else {
    if @room() < @link.setup + 1 { return false }
    @bursts.push(Burst { first: word, count: 1 })
    @used += @link.setup + 1
  }

  true
}

// Puts off the packet's words until the end of the tick, by beginning its first burst with those
// that lie before them. Returns how many it added.
pub fn Packet.pad_start(edit self) -> Size {
  claim @link == old @link
  claim words_in(@bursts).size == result + words_in(old @bursts).size
  claim words_in(@bursts)[result..] == words_in(old @bursts)

  burst = @bursts.first() else return 0
  padding = min(@room(), burst.first)
  @bursts[0] = Burst { first: burst.first - padding, count: burst.count + padding }
  @used += padding
  padding
}
