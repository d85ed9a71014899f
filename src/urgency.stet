// The four senses in which a read can be fast. Each includes the ones after it.
import ./rate { Rate, every_tick }

// 500 Hz or more. A frequent read is due at least in every other tick, so it's in the way of any
// read that takes two. `plan` warns of that, though no room is kept for a read at just 500 Hz.
pub fn is_frequent(rate: Rate) -> Bool { 2 * rate >= every_tick }

// Above 500 Hz. An urgent read has periods of a single tick, so it can't wait for another to
// finish. The schedule keeps room for it in every tick.
pub fn is_urgent(rate: Rate) -> Bool { 2 * rate > every_tick }

// Above 750 Hz. A steady read skips under a quarter of the ticks, which is too few for a long read
// to count on. The planner keeps the slower reads short for its sake.
pub fn is_steady(rate: Rate) -> Bool { 4 * rate > 3 * every_tick }

// 1000 Hz. A nonstop read skips no tick, so its words are never free for another read, and any
// delay costs it a sample.
pub fn is_nonstop(rate: Rate) -> Bool { rate == every_tick }
