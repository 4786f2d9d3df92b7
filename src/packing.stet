// The form in which hospitals' rankings hold doctors' ids. The largest match has 40 million of
// those, which as Texts would leave its closing no room.
import ./state { Code, has_no_repeats }

// Each word holds three characters, as digits in base 40.
type Words = [u16; 11]

// The character that each digit stands for. Spaces fill the places after an id's end. No id
// has the last three, which are there so that different words always read differently.
const alphabet: [u8] = " -0123456789abcdefghijklmnopqrstuvwxyzABC"

// An id in 22 bytes, whatever its length. It's saved as its text.
pub type PackedCode { words: Words }

pub fn PackedCode.new(code: Code) -> PackedCode {
  claim result.code() == code

  PackedCode { words: pack(code) }
}

pub fn PackedCode.code(self) -> Text { unpack(@words) }

pub PackedCode is Shown, FromText {
  fn text(self) -> Text { @code() }
  fn read(text: Str) -> PackedCode? { PackedCode(try Code.of(text)) }
}

fn pack(code: Code) -> Words {
  claim every at in 0..33 { character_at(result, at) == (code.bytes.get(at) else ' ') }

  var words: Words = [0; 11]
  for at in 0..11 {
    invariant every done in 0..at { words[done] == word_at(code, done) }

    words[at] = word_at(code, at)
  }

  words
}

fn word_at(code: Code, at: Int) -> u16 {
  digit_at(code, 3 * at) * 1_600 + digit_at(code, 3 * at + 1) * 40 + digit_at(code, 3 * at + 2)
}

fn digit_at(code: Code, at: Int) -> u16 {
  claim result < 40 and alphabet[result] == (code.bytes.get(at) else ' ')

  byte = code.bytes.get(at) else return 0
  if byte == '-' { return 1 }
  byte - if byte <= '9' { '0' - 2 } else { 'a' - 12 }
}

fn character_at(words: Words, at: Int) -> u8 {
  word = words[at / 3]
  digit = match at % 3 {
    0 => word / 1_600
    1 => word / 40 % 40
    else => word % 40
  }

  alphabet[digit]
}

fn unpack(words: Words) -> Text {
  claim every at in 0..33 { character_at(words, at) == (result.bytes.get(at) else ' ') }
  claim every code: Code {
    if words == pack(code) { result == code }
  }

  var padded: [u8; 33] = [0; 33]
  for at in 0..33 {
    invariant every done in 0..at { padded[done] == character_at(words, done) }

    padded[at] = character_at(words, at)
  }

  padded.trim_end().utf8() else panic("the alphabet is ASCII")
}

// ## For proofs

// A ranking that repeats no packed id has no doctor twice.
pub proof fn has_each_id_once(ranking: [PackedCode]) {
  require has_no_repeats(ranking)
  claim ranking.all_distinct(packed => packed.code())

  prove every one: PackedCode, other: PackedCode {
    if one.code() == other.code() { one == other }
  } by {
    packed_alike(one, other)
  }
}

proof fn packed_alike(one: PackedCode, other: PackedCode) {
  claim if one.code() == other.code() { one == other }

  if one.code() == other.code() {
    prove every at in 0..11 { one.words[at] == other.words[at] } by {
      read_alike(one.words, other.words, at)
    }
  }
}

proof fn read_alike(one: Words, other: Words, at: Int) {
  require 0 <= at < 11
  require every place in 0..33 { character_at(one, place) == character_at(other, place) }
  claim one[at] == other[at]

  prove alphabet.all_distinct(character => character)
  prove character_at(one, 3 * at) == character_at(other, 3 * at)
  prove character_at(one, 3 * at + 1) == character_at(other, 3 * at + 1)
  prove character_at(one, 3 * at + 2) == character_at(other, 3 * at + 2)
}
