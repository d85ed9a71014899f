// The shape of the controller's memory: 64 KiB of little-endian 32-bit words.

pub const word_bytes = 4
pub const size_in_words = 16_384
pub const size_in_bytes = size_in_words * word_bytes

// The number of a word. The debug port reads only whole words.
pub type Word = Int where 0 <= it < size_in_words

// The number of a byte, which is what a user writes.
pub type Address = Int where 0 <= it < size_in_bytes

pub fn address_text(address: Address) -> Text { "0x{address.hex(4)}" }
