// Finds assets' names where they can't be rewritten, as in a script's fetch or a full URL. Such an
// asset has to stay available under its own name too.
//
// A script can put any folder before a name, so only file names are compared. Finding too many
// costs a spare copy, while finding too few would break the site.
import system
import ./escapes
import ./names
import ./naming { Link }

// `tails` has what follows each byte of a name that isn't in a word, as `png` and `logo.png` do in
// `our logo.png`.
pub type AssetNames { all: Set<List<u8>>, tails: Set<List<u8>> }

const word_bytes = ascii_set_where(c => c is 'a'..='z' | 'A'..='Z' | '0'..='9' | '-' | '_')

pub fn AssetNames.of(paths: [Text]) -> AssetNames {
  var all = Set<List<u8>>(), tails = Set<List<u8>>()
  for path in paths {
    if not names.is_asset(path) { continue }
    name = system.encode_file_name(names.file_name(path)) else panic("it came from a listing")
    all.add(name)
    for at, byte in name {
      if not word_bytes.has(byte) { tails.add(name[at + 1..]) }
    }
  }

  AssetNames { all, tails }
}

// No name or escape runs past one of these, so what's between them can be decoded by itself.
const piece_ends = ascii_set("/\"\n")

// As for a URL in markup in a script's string.
const most_layers = 3

// Returns the names that are in the file at `path`, other than in its `links`.
pub fn AssetNames.mentioned_in(self, path: Str, bytes: [u8], links: [Link]) -> Set<Text> {
  // With its extension joined to its stem, a link names nothing, even as a.css.js would a.css.
  var text = copy bytes
  for link in links {
    text[link.at] = '_'
    if bytes[link.at..].starts_with(`\.`) { text[link.at + 1] = '_' }
  }

  var search = Search { assets: self, own_name: names.file_name(path) }, start = 0
  while start < text.size {
    end = if text[start..].find_in(piece_ends) is some(last) { start + last + 1 } else { text.size }
    search.read(text[start..end], most_layers)
    start = end
  }

  take search.found
}

type Search { assets: read AssetNames, own_name: Str, found: Set<Text> = Set() }

// Searches the text as it's written, and under that many layers of escapes.
fn Search.read(edit self, text: [u8], layers: Size) {
  @read_plainly(text)
  if layers == 0 { return }
  for reading in escapes.readings(text) { @read(reading, layers - 1) }
}

fn Search.read_plainly(edit self, text: [u8]) {
  var at = 0
  while text[at..].find('.') is some(distance) {
    at = text.skip(at + distance + 1, word_bytes)
    if has_extension_at(text, at) { continue }  // app.js.map doesn't name app.js.

    // A file's own name is usually just the title in its first comment.
    ends_url = text.get(at) is some('"' | '\'' | '`' | '\\' | '?' | '#' | ')')
    for name in @assets.ending(text[..at]) {
      if ends_url or name != @own_name { @found.add(name) }
    }
  }
}

fn has_extension_at(text: [u8], at: Size) -> Bool {
  text.get(at) == '.' and text.get(at + 1) is some(next) and word_bytes.has(next)
}

// Returns the names that `text` ends with. There may be several, as a name can have spaces in it.
fn AssetNames.ending(self, text: [u8]) -> List<Text> {
  var found = List<Text>()
  for start in reverse 0..text.size {
    before = text.get(start - 1)
    if before is some(byte) and word_bytes.has(byte) { continue }

    tail = text[start..]
    if before != '.' and @all.has(tail) { found.push(system.decode_file_name(tail)) }
    if not @tails.has(tail) { break }
  }

  found
}
