// Undoes the escapes in a text whose language isn't known, so that it can be searched for mentions.
//
// Each language is only a guess here, so this reads the escapes that tools usually write, and not
// all that a browser accepts in a reference. Reading more would change which assets get plain
// copies. The differences are these:
// - A script's escapes are JSON's, with \x and \u{…}. So \141 isn't read as octal, and \v is a v.
// - No backslash continues a line, since mentions are searched for a line at a time.
// - A number that's no character is taken for a wrong guess, and left as letters, where a browser
//   would read U+FFFD. Half a surrogate pair is left to JSON's reader.
// - Only a plain space ends a CSS escape, and \0 is a zero byte.
// - An entity is read as in a page's text, where it may lack its semicolon.
import json
import ./escapes { Escape, Number }

type Language = url | markup | script | css

// Returns what the text means in each language where that isn't just what's written.
pub fn of(text: [u8]) -> List<List<u8>> {
  var found = List<List<u8>>()
  for language in Language.all {
    if text.has(mark_of(language)) { _ = found.push_unique(unescape(language, text)) }
  }

  if text.utf8() is none { found.push(Text.from_latin1(text).into_bytes()) }
  found.retain(reading => reading != text)
  found
}

table mark_of(language: Language) -> u8 {
  :url            => '%'
  :markup         => '&'
  :script or :css => '\\'
}

fn unescape(language: Language, text: [u8]) -> List<u8> {
  var plain = List<u8>(), at = 0
  while at < text.size {
    if text[at] == mark_of(language) and escape_at(language, text[at..]) is some(escape) {
      plain.extend(escape.meaning)
      at += escape.size
    } else {
      plain.push(text[at])
      at += 1
    }
  }

  plain
}

// `text` begins with the language's mark.
fn escape_at(language: Language, text: [u8]) -> Escape? {
  match language {
    :url => Escape { meaning: [try escapes.url_byte(text)], size: escapes.url_byte_size }
    :markup => escapes.markup_entity(text, in_attribute: false)
    :script => script_character(text)
      else Escape { meaning: [escapes.script_letter(try text.get(1))], size: 2 }
    :css => css_character(text) else Escape { meaning: [try text.get(1)], size: 2 }
  }
}

fn script_character(text: [u8]) -> Escape? {
  character(try escapes.script_hex(text)) else surrogate_pair(text)
}

// Reads \ud83d\udc96.
fn surrogate_pair(text: [u8]) -> Escape? {
  written = try (try text.slice(0, 12)).utf8()
  Escape { meaning: (try json.unquote("\"{written}\"")).into_bytes(), size: written.size }
}

fn css_character(text: [u8]) -> Escape? {
  var number = try escapes.css_hex(text)
  if text.get(number.size) == ' ' { number.size += 1 }
  character(number)
}

fn character(number: Number) -> Escape? {
  Escape { meaning: concat(["{try Char.of(number.code)}"]), size: number.size }
}
