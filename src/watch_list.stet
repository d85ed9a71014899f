// Reads the list of variables to watch, which has a line for each:
//
//     NAME ADDRESS TYPE HERTZ [COUNTER]    # a comment
import ./memory { Address, Word, word_bytes }
import ./rate as rates { Rate }
import ./value { Kind }

pub data Variable { name: Text, address: Address, kind: Kind, rate: Rate, counter: Word? }
  where address + kind.bytes <= memory.size_in_bytes,
    counter is not none or address % word_bytes + kind.bytes <= word_bytes

pub fn Variable.first_word(self) -> Word { @address / word_bytes }

pub fn Variable.last_word(self) -> Word { (@address + @kind.bytes - 1) / word_bytes }

// How many words the variable lies in.
pub spec fn Variable.word_count(self) -> Int {
  (@address % word_bytes + @kind.bytes).ceil_div(word_bytes)
}

// The 64 bits from the variable's address on, given the contents of the words that it lies in.
pub spec fn Variable.bits_in(self, words: [u32]) -> u64 {
  number =
    Int(words.get(0) else 0) + (Int(words.get(1) else 0) << 32) + (Int(words.get(2) else 0) << 64)
  u64((number >> (8 * (@address % word_bytes))) % (1 << 64))
}

pub table Problem | message: LogLine {
  wrong_fields    | "expected NAME ADDRESS TYPE HERTZ, and then a counter's address if it has one"
  bad_name        | "the name has a control character"
  bad_address     | "the address has to be from 0 to 0xffff, in decimal or after 0x"
  bad_type        | "the type has to be u8, i8, u16, i16, u32, i32, f32, u64, i64 or f64"
  bad_rate        | "the rate has to be from 0.001 to 1000 Hz, with at most three decimal places"
  bad_counter     | "the counter's address has to be a multiple of 4, from 0 to 0xfffc"
  past_the_end    | "the value runs past the end of memory, at 0xffff"
  needs_counter   | "the value lies in more than one word, so it needs its update counter's address"
}

pub data BadLine { number: Int, problem: Problem }

// A line ends with LF, CR LF or a lone CR.
pub fn parse(text: Str) -> List<Variable> {
  var variables = List<Variable>()
  for index, line in text.replace("\r\n", "\n").replace("\r", "\n").lines() {
    (content, _) = line.cut('#')
    if content.is_blank() { continue }
    variable = parse_variable(content.words().list()) catch problem {
      fail BadLine { number: index + 1, problem }
    }

    variables.push(variable)
  }

  variables
}

fn parse_variable(fields: [Str]) -> Variable {
  if not 4 <= fields.size <= 5 { fail Problem.wrong_fields }
  name = fields[0]
  if name.chars.any(char => char.is_unsafe_to_print()) { fail Problem.bad_name }
  address = parse_address(fields[1]) else fail Problem.bad_address
  kind = Kind.from_name(fields[2]) else fail Problem.bad_type
  rate = rates.parse(fields[3]) else fail Problem.bad_rate
  counter: Word? = if fields.size == 5 { parse_counter(fields[4]) } else { none }

  if address + kind.bytes > memory.size_in_bytes { fail Problem.past_the_end }
  if counter is none and address % word_bytes + kind.bytes > word_bytes {
    fail Problem.needs_counter
  }

  Variable { name, address, kind, rate, counter }
}

fn parse_address(text: Str) -> Address? {
  hex = text.strip_prefix("0x") else text.strip_prefix("0X")
  Address.of(try if hex is some(digits) { digits.parse_digits(16) } else { text.parse_digits(10) })
}

fn parse_counter(text: Str) -> Word {
  address = parse_address(text) else fail Problem.bad_counter
  if address % word_bytes != 0 { fail Problem.bad_counter }
  address / word_bytes
}
