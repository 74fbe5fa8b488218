// Reads a string's escapes as JavaScript does. JSON's are among them.
import ./escapes { Number, number_in }
import ./references { Decoded }
import ./script_tokens { Token, break_size }

// Returns what's between the quotes of one of the script's strings.
pub fn decode(script: [u8], string: Token) -> Decoded {
  require string.kind == :string

  end = string.end - 1
  var text = Decoded.new(), at = string.start + 1
  while at < end {
    if script[at] != '\\' {
      text.add([script[at]], at)
      at += 1
    } else if break_size(script[at + 1..end]) is some(size) {
      at += 1 + size
    } else if character_escape(script[at..end]) is some((character, size)) {
      text.add("{character}", at)
      at += size
    } else {
      text.add([letter_escape(script[at + 1])], at)
      at += 2
    }
  }

  text
}

// JavaScript has one letter that JSON lacks.
fn letter_escape(byte: u8) -> u8 {
  if byte == 'v' { 0x0b } else { escapes.script_letter(byte) }
}

// Reads a character that's written as its number, or as a surrogate pair. Also returns the size.
fn character_escape(text: [u8]) -> (Char, Int)? {
  Number { code, size } = try (escapes.script_hex(text) else octal_escape(text))
  if code is 0xd800..=0xdbff
      and escapes.script_hex(text[size..]) is some(low)
      and low.code is 0xdc00..=0xdfff {
    return (try Char.of(0x10000 + (code - 0xd800) * 0x400 + (low.code - 0xdc00)), size + low.size)
  }

  (Char.of(code) else '\u{fffd}', size)
}

const octal_digits = ascii_set("01234567")

// Reads \351. It takes no digit that would make it more than a byte.
fn octal_escape(text: [u8]) -> Number? {
  match text {
    ['\\', '0'..='3', ..] => number_in(text, 1, text.first_items(4).skip(1, octal_digits), radix: 8)
    ['\\', '4'..='7', ..] => number_in(text, 1, text.first_items(3).skip(1, octal_digits), radix: 8)
    else => none
  }
}
