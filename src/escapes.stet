// Reads the one escape that a text begins with, in a URL, markup, a script or CSS. Each function
// returns none if there's no such escape.
//
// Only what references and mentions read alike is here. A reference is decoded exactly as a browser
// would, by its own language's module. A mention is decoded more loosely, as readings.stet says.
import html

// What an escape stands for, and how many bytes it's written with.
pub data Escape { meaning: List<u8>, size: Int }

// An escape that gives a number, which may not be that of any character.
pub data Number { code: u32, size: Int }

// Reads %e9, and returns its byte.
pub fn url_byte(text: [u8]) -> u8? {
  if not text.starts_with("%") { return none }
  digits = try text.slice(1, url_byte_size)
  u8(try digits.parse_digits(16))
}

pub const url_byte_size = 3

// Reads &amp; or &#233;. In an attribute, a name without its semicolon may be just text, as in
// ?a&copy=1.
pub fn markup_entity(text: [u8], in_attribute: Bool) -> Escape? {
  (meaning, size) = try html.parse_reference(try text.strip_prefix("&"), in_attribute)
  Escape { meaning: meaning.into_bytes(), size: 1 + size }
}

// Reads \xe9, \u{e9} or \u00e9.
pub fn script_hex(text: [u8]) -> Number? {
  match text {
    ['\\', 'x', ..] => number_in(text, 2, 4, radix: 16)
    ['\\', 'u', '{', ..] => {
      number = try number_in(text, 3, text.skip(3, hex_digits), radix: 16)
      if text.get(number.size) == '}' { Number { ..number, size: number.size + 1 } } else { none }
    }
    ['\\', 'u', ..] => number_in(text, 2, 6, radix: 16)
    else => none
  }
}

// What a byte stands for after a backslash, in both JavaScript and JSON.
pub table script_letter(byte: u8) -> u8 {
  'b'  => 0x08
  't'  => '\t'
  'n'  => '\n'
  'f'  => 0x0c
  'r'  => '\r'
  else => byte
}

// Reads a backslash and up to six hex digits, but not the space that may end them.
pub fn css_hex(text: [u8]) -> Number? {
  if not text.starts_with(`\`) { return none }
  number_in(text, 1, text.first_items(7).skip(1, hex_digits), radix: 16)
}

const hex_digits = ascii_set("0123456789abcdefABCDEF")

// Reads an escape that ends with its digits, which are at `start..end`.
pub fn number_in(text: [u8], start: Int, end: Int, radix: Int) -> Number? {
  digits = try text.slice(start, end)
  Number { code: try u32.of(try digits.parse_digits(radix)), size: end }
}
