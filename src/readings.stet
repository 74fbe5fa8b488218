// Undoes the escapes in a text whose language isn't known.
import html
import json
import ./references { escaped_byte }

type Language = url | markup | script | css

// Returns what the text means in each language where that isn't just what's written.
pub fn of(text: [u8]) -> List<List<u8>> {
  var found = List<List<u8>>()
  for language in Language.all {
    if text.has(mark_of(language)) { _ = found.push_unique(unescape(language, text)) }
  }

  if text.utf8() is none { found.push(Text.from_latin1(text).into_bytes()) }
  found.retain(reading => reading != text)
  found
}

table mark_of(language: Language) -> u8 {
  :url            => '%'
  :markup         => '&'
  :script or :css => '\\'
}

fn unescape(language: Language, text: [u8]) -> List<u8> {
  var plain = List<u8>(), at = 0
  while at < text.size {
    if text[at] == mark_of(language) and escape_at(language, text[at..]) is some(escape) {
      plain.extend(escape.meaning)
      at += escape.size
    } else {
      plain.push(text[at])
      at += 1
    }
  }

  plain
}

data Escape { meaning: List<u8>, size: Int }

// `text` begins with the language's mark.
fn escape_at(language: Language, text: [u8]) -> Escape? {
  match language {
    :url => Escape { meaning: [try escaped_byte(text)], size: 3 }
    :markup => {
      (meaning, size) = try html.parse_reference(text[1..], false)
      Escape { meaning: meaning.into_bytes(), size: 1 + size }
    }
    :script => script_escape(text) else escaped_punctuation(text)
    :css => css_escape(text) else escaped_punctuation(text)
  }
}

const hex_digits = ascii_set("0123456789abcdefABCDEF")

// Reads \xe9, \u{e9}, \u00e9, \n, or a surrogate pair such as \ud83d\udc96.
fn script_escape(text: [u8]) -> Escape? {
  if text.starts_with(`\x`) { return character(try text.slice(2, 4), 4) }
  if text.starts_with(`\u{`) {
    end = text.skip(3, hex_digits)
    return if text.get(end) == '}' { character(text[3..end], end + 1) } else { none }
  }

  if not text.starts_with(`\u`) { return json_escape(text, 2) }
  character(try text.slice(2, 6), 6) else json_escape(text, 12)
}

fn json_escape(text: [u8], size: Int) -> Escape? {
  written = try (try text.slice(0, size)).utf8()
  Escape { meaning: (try json.unquote("\"{written}\"")).into_bytes(), size }
}

// Reads up to six hex digits, and the one space that may end them.
fn css_escape(text: [u8]) -> Escape? {
  end = text.first_items(7).skip(1, hex_digits)
  character(text[1..end], if text.get(end) == ' ' { end + 1 } else { end })
}

fn escaped_punctuation(text: [u8]) -> Escape? { Escape { meaning: [try text.get(1)], size: 2 } }

fn character(hex: [u8], size: Int) -> Escape? {
  code = try u32.of(try hex.parse_digits(16))
  Escape { meaning: concat(["{try Char.of(code)}"]), size }
}
