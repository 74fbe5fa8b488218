// Finds assets' names where they can't be rewritten, as in a script's fetch or a full URL. Such an
// asset has to stay available under its own name too.
//
// A script can put any folder before a name, so only file names are compared. Finding too many
// costs a spare copy, while finding too few would break the site.
import system
import ./readings
import ./names
import ./naming { Link }

// `all` lists the names by their keys. `tails` has what follows each byte of a key that isn't in a
// word, as `png` and `logo.png` do in `our logo.png`.
pub type AssetNames { all: Map<List<u8>, Set<List<u8>>>, tails: Set<List<u8>> }

// A query writes a space as +, but a name may have a + of its own. A key has a space for both.
fn key_of(name: [u8]) -> List<u8> { name.replace("+", " ") }

// Whether the text mentions a name that has the same key. A written + may stand for a space in the
// name, but a written space never stands for a +.
fn may_stand_for(written: [u8], name: [u8]) -> Bool {
  for at, byte in written {
    if byte == ' ' and name[at] == '+' { return false }
  }

  true
}

const word_bytes = ascii_set_where(c => c is 'a'..='z' | 'A'..='Z' | '0'..='9' | '-' | '_')

pub fn AssetNames.of(paths: [Text]) -> AssetNames {
  var all = Map<List<u8>, Set<List<u8>>>(), tails = Set<List<u8>>()
  for path in paths {
    if not names.is_asset(path) { continue }
    name = system.encode_file_name(names.file_name(path)) else panic("it came from a listing")
    key = key_of(name)
    all.get_or_insert(key, Set()).add(name)
    for at, byte in key {
      if not word_bytes.has(byte) { tails.add(key[at + 1..]) }
    }
  }

  AssetNames { all, tails }
}

// No name or escape runs past one of these, so what's between them can be decoded by itself.
const piece_ends = ascii_set("/\"\n")

// As for a URL in markup in a script's string.
const most_layers = 3

// Returns the names that are in the file at `path`, other than in its `links`.
pub fn AssetNames.mentioned_in(self, path: Str, bytes: [u8], links: [Link]) -> Set<Text> {
  // With its extension joined to its stem, a link names nothing, even as a.css.js would a.css.
  var text = copy bytes
  for link in links {
    text[link.at] = '_'
    if bytes[link.at..].starts_with(`\.`) { text[link.at + 1] = '_' }
  }

  var search = Search { assets: self, own_name: names.file_name(path) }, start = 0
  while start < text.size {
    end = if text[start..].find_in(piece_ends) is some(last) { start + last + 1 } else { text.size }
    search.read(text[start..end], most_layers)
    start = end
  }

  take search.found
}

type Search { assets: read AssetNames, own_name: Str, found: Set<Text> = Set() }

// Searches the text as it's written, and under that many layers of escapes.
fn Search.read(edit self, text: [u8], layers: Size) {
  @read_plainly(text)
  if layers == 0 { return }
  for reading in readings.of(text) { @read(reading, layers - 1) }
}

fn Search.read_plainly(edit self, text: [u8]) {
  var at = 0
  while text[at..].find('.') is some(distance) {
    after_dot = at + distance + 1
    at = text.skip(after_dot, word_bytes)
    if not @assets.tails.has(text[after_dot..at]) { continue }  // Most dots begin no extension.
    if has_extension_at(text, at) { continue }                  // app.js.map doesn't name app.js.

    // A file's own name is usually just the title in its first comment.
    ends_url = text.get(at) is some('"' | '\'' | '`' | '\\' | '?' | '#' | ')')
    for name in @assets.ending(text[..at]) {
      if ends_url or name != @own_name { @found.add(name) }
    }
  }
}

fn has_extension_at(text: [u8], at: Size) -> Bool {
  text.get(at) == '.' and text.get(at + 1) is some(next) and word_bytes.has(next)
}

// Returns the names that `text` ends with. There may be several, as a name can have spaces in it.
fn AssetNames.ending(self, text: [u8]) -> List<Text> {
  var found = List<Text>()
  for start in reverse 0..text.size {
    before = text.get(start - 1)
    if before is some(byte) and word_bytes.has(byte) { continue }

    tail = text[start..]
    key = key_of(tail)
    if before != '.' and @all.get(key) is some(alike) {
      for name in alike {
        if may_stand_for(tail, name) { found.push(system.decode_file_name(name)) }
      }
    }

    if not @tails.has(key) { break }
  }

  found
}
