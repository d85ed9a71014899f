// Why the best cut of a read is after the longest part that fits.
part of read

proof fn longest_is_best(words: [Word], room: Int, setup: Size, longest: Int) {
  require 0 <= longest <= words.size
  require longest == 0 or price(words[..longest], setup) <= room
  require longest == words.size or price(words[..longest + 1], setup) > room
  claim has_cut(words, room, setup) == (price(words[longest..], setup) <= room)

  // An earlier cut leaves a second part that's no cheaper.
  prove every cut in 0..=longest {
    price(words[longest..], setup) <= price(words[cut..], setup)
  } by {
    end_costs_no_more(words[cut..], setup, longest - cut)
  }

  // A later one has a first part that doesn't fit.
  prove every cut in longest + 1..=words.size { price(words[..cut], setup) > room } by {
    // It begins with the shortest part that doesn't fit, and costs no less than that.
    start_costs_no_more(words[..cut], setup, longest + 1)
  }
}

proof fn start_costs_no_more(words: [Word], setup: Size, cut: Int) {
  require 0 <= cut <= words.size
  decreases words.size
  claim price(words[..cut], setup) <= price(words, setup)

  if cut < words.size { start_costs_no_more(words[..words.size - 1], setup, cut) }
}

proof fn end_costs_no_more(words: [Word], setup: Size, cut: Int) {
  require 0 <= cut <= words.size
  decreases words.size
  claim price(words[cut..], setup) <= price(words, setup)

  if cut < words.size { end_costs_no_more(words[..words.size - 1], setup, cut) }
}
