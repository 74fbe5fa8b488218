// Finds assets' names where they can't be rewritten, as in a script's import or a full URL. Such an
// asset has to stay available under its own name too.
//
// A script can put any folder before a name, so only file names are compared. Finding too many
// costs a spare copy, while finding too few would break the site.
import html
import json
import ./names
import ./naming { Link }
import ./references { decode_name }

// - `tails`: what follows each separator in a name, as logo.png does in `our logo.png`.
// - `longest`: the most bytes that a name can take when each is escaped, as in \u0026.
pub type AssetNames { all: Set<Text>, tails: Set<Text>, longest: Int }

// These are common in prose and in code, and are never part of an escape.
const separators = ascii_set(" (),=+:")

pub fn AssetNames.of(paths: [Text]) -> AssetNames {
  var all = Set<Text>(), tails = Set<Text>(), longest = 0
  for path in paths {
    if not names.is_asset(path) { continue }
    name = names.file_name(path)
    all.add(name)
    longest = max(longest, 6 * name.size)
    for at, byte in name.bytes {
      if separators.has(byte) { tails.add(name[at + 1..]) }
    }
  }

  AssetNames { all, tails, longest }
}

// Returns the names that are in the file at `path`, other than in its `links`.
pub fn AssetNames.mentioned_in(self, path: Str, bytes: [u8], links: [Link]) -> Set<Text> {
  rewritten = Set.of(links.map(link => link.at))
  var found = Set<Text>(), at = 0
  while bytes[at..].find('.') is some(distance) {
    dot = at + distance
    at = bytes.skip(dot + 1, word_bytes)
    if rewritten.has(dot) or not ends_asset_name(bytes, dot, at) { continue }

    // A file's own name is usually just the title in its first comment.
    ends_url = bytes.get(at) is some('"' | '\'' | '`' | '\\' | '?' | '#' | ')')
    for name in @ending(bytes[..at]) {
      if ends_url or name != names.file_name(path) { found.add(name) }
    }
  }

  found
}

const word_bytes = ascii_set_where(c => c is 'a'..='z' | 'A'..='Z' | '0'..='9' | '-' | '_')

// Whether `dot..end` is an asset's extension, with no other after it as there is in app.js.map.
fn ends_asset_name(bytes: [u8], dot: Size, end: Size) -> Bool {
  goes_on = bytes.get(end) == '.' and bytes.get(end + 1) is some(next) and word_bytes.has(next)
  not goes_on and names.is_asset_extension(bytes[dot + 1..end].utf8_lossy().lower_ascii())
}

// Returns the names that `text` ends with. There may be several, as a name can have spaces in it.
fn AssetNames.ending(self, text: [u8]) -> List<Text> {
  var found = List<Text>()
  for start in reverse max(text.size - @longest, 0)..text.size {
    if text[start] is '/' | '"' | '\n' { break }
    if not may_precede_name(text[..start]) { continue }

    var readings: List<Text> = [decode_name(text[start..])]
    if unescaped(text[start..]) is some(url) { readings.push(decode_name(url)) }
    found.append(readings.filter(name => @all.has(name)))

    // Decoding is slow, so stop as soon as no longer name could end this way.
    follows_separator = start > 0 and separators.has(text[start - 1])
    if follows_separator and not readings.any(tail => @tails.has(tail)) { break }
  }

  found
}

// Undoes the escapes of a string, as in caf\u00e9.png, or of markup, as in q&amp;a.png. Returns
// none if it has neither kind.
fn unescaped(written: [u8]) -> Text? {
  if written.has('\\') {
    return json.unquote("\"{(try written.utf8()).replace(`\'`, "'")}\"")
  }

  if written.has('&') { html.unescape(try written.utf8()) } else { none }
}

// 2F is the end of an escaped slash, as in %2F or \u002F.
fn may_precede_name(text: [u8]) -> Bool {
  last = text.last() else return true
  (last != '.' and not word_bytes.has(last)) or text.last_items(2).equals_no_case_ascii("2f")
}
