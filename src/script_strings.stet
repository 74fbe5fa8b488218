// Reads a string's escapes as JavaScript does. JSON's are among them.
import ./references { Decoded }
import ./script_tokens { Token, break_size }

// Returns what's between the quotes of one of the script's strings.
pub fn decode(script: [u8], string: Token) -> Decoded {
  require string.kind == :string

  end = string.end - 1
  var text = Decoded.new(), at = string.start + 1
  while at < end {
    if script[at] != '\\' {
      text.add([script[at]], at)
      at += 1
    } else if break_size(script[at + 1..end]) is some(size) {
      at += 1 + size
    } else if character_escape(script[at..end]) is some((character, size)) {
      text.add("{character}", at)
      at += size
    } else {
      text.add([escaped_byte(script[at + 1])], at)
      at += 2
    }
  }

  text
}

table escaped_byte(byte: u8) -> u8 {
  'b'  => 0x08
  't'  => '\t'
  'n'  => '\n'
  'v'  => 0x0b
  'f'  => 0x0c
  'r'  => '\r'
  else => byte
}

// Reads a character that's written as its number, or as a surrogate pair. Also returns the size.
fn character_escape(text: [u8]) -> (Char, Int)? {
  (code, size) = try number_escape(text)
  if code is 0xd800..=0xdbff
      and number_escape(text[size..]) is some((low, low_size))
      and low is 0xdc00..=0xdfff {
    return (try Char.of(0x10000 + (code - 0xd800) * 0x400 + (low - 0xdc00)), size + low_size)
  }

  (Char.of(code) else '\u{fffd}', size)
}

const hex_digits = ascii_set("0123456789abcdefABCDEF")
const octal_digits = ascii_set("01234567")

// Reads \xe9, \u{e9}, \u00e9 or \351.
fn number_escape(text: [u8]) -> (u32, Int)? {
  match text {
    ['\\', 'x', ..] => number_in(text, 2, 4, radix: 16)
    ['\\', 'u', '{', ..] => {
      (code, end) = try number_in(text, 3, text.skip(3, hex_digits), radix: 16)
      if text.get(end) == '}' { (code, end + 1) } else { none }
    }
    ['\\', 'u', ..] => number_in(text, 2, 6, radix: 16)
    ['\\', '0'..='3', ..] => number_in(text, 1, text.first_items(4).skip(1, octal_digits), radix: 8)
    ['\\', '4'..='7', ..] => number_in(text, 1, text.first_items(3).skip(1, octal_digits), radix: 8)
    else => none
  }
}

fn number_in(text: [u8], start: Int, end: Int, radix: Int) -> (u32, Int)? {
  digits = try text.slice(start, end)
  (try u32.of(try digits.parse_digits(radix)), end)
}
