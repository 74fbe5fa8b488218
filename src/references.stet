// A URL that was found in a file, and where a browser would take it.
import system
import ./escapes
import ./names

// Part of a file with its escapes decoded. Each byte remembers the offset that it came from, so
// that a stamp can be put into the file without respelling anything around it.
pub type Decoded { pub readonly bytes: List<u8> = [], pub readonly offsets: List<Size> = [] }

pub fn Decoded.new() -> Decoded { Decoded {} }

// Adds what the byte or the escape at `offset` stands for.
pub fn Decoded.add(edit self, bytes: [u8], offset: Size) {
  @bytes.extend(bytes)
  @offsets.grow_by(bytes.size, offset)
}

pub fn Decoded.append(edit self, next: Decoded) {
  @bytes.extend(next.bytes)
  @offsets.extend(next.offsets)
}

// - `at` is where the URL begins in its file, and `stamp_at` is where its path's last dot does.
// - `may_be_page` is false where a browser needs a picture, a stylesheet or the like.
// - `integrity` lists the hashes that a browser will accept for the file.
// - `is_map_key` marks a key in an import map, which a renamed file's URL would no longer match.
pub data Reference {
  url: List<u8>,
  at: Size,
  stamp_at: Size?,
  may_be_page: Bool = false,
  integrity: Text = "",
  is_map_key: Bool = false,
}

// Reads `start..end` as a URL, without the spaces that a browser drops. It's none if that's blank.
pub fn Decoded.reference_in(self, start: Size, end: Size) -> Reference? {
  first = start + try @bytes[start..end].find_where(byte => byte > ' ')
  last = start + try @bytes[start..end].find_last_where(byte => byte > ' ')
  var url = Decoded.new()
  for at in first..=last {
    if @bytes[at] is not '\t' | '\n' | '\r' { url.add([@bytes[at]], @offsets[at]) }
  }

  stamp_at = last_dot(path_part(url.bytes)).map(dot => url.offsets[dot])
  Reference { at: url.offsets[0], stamp_at, url: url.bytes }
}

pub fn Decoded.reference(self) -> Reference? { @reference_in(0, @bytes.size) }

// For a reference that was found in a part of a file, such as a style attribute.
pub fn Reference.moved(take self, to_file: fn(Size) -> Size) -> Reference {
  Reference { ..self, at: to_file(@at), stamp_at: @stamp_at.map(at => to_file(at)) }
}

const path_end = ascii_set("?#")

fn path_part(url: [u8]) -> [u8] { url[..url.find_in(path_end) else url.size] }

fn last_dot(path: [u8]) -> Size? {
  for at in reverse 0..path.size {
    if path[at] == '.' or path[at..].starts_with("%2e") or path[at..].starts_with("%2E") {
      return at
    }
  }

  none
}

// A local path starts at the top of the site. A folder's ends in a slash, but the top's is empty.
pub type Location = local(Text) | elsewhere

// Whether the URL is only a query or a fragment, and so names no file.
pub fn Reference.has_no_path(self) -> Bool { path_part(@url).is_empty() }

// Returns where `url` leads from here.
pub fn Location.follow(self, url: [u8]) -> Location {
  :local(base) = self else return :elsewhere
  path = path_part(url).replace(`\`, "/")
  if has_scheme(path) or path.starts_with("//") { return :elsewhere }
  if path.is_empty() { return self }

  var segments = List<Text>(), is_folder = false
  if not path.starts_with("/") and names.folder_of(base) is some(folder) {
    for name in folder.split('/') { segments.push(name) }
  }

  for written in path.split('/') {
    name = decode_name(written)
    is_folder = name is "" | "." | ".."
    match name {
      "." => {}
      ".." => _ = segments.pop()  // At the top, a browser stays there.
      else => segments.push(name)
    }
  }

  segments.retain(name => not name.is_empty())  // Servers read a//b as a/b.
  if is_folder { segments.push("") }
  :local(segments.join("/"))
}

// Returns where URLs start under a <base> that has this one. Browsers ignore two schemes there.
pub fn Location.with_base(self, written: [u8]) -> Location {
  url = written.trim()
  lower = url.lower_ascii()
  if lower.starts_with("data:") or lower.starts_with("javascript:") { self } else { @follow(url) }
}

const scheme_bytes = ascii_set_where(c => c is 'a'..='z' | 'A'..='Z' | '0'..='9' | '+' | '-' | '.')

fn has_scheme(url: [u8]) -> Bool {
  url.get(url.skip(0, scheme_bytes)) == ':' and url[0].is_letter()
}

// Decodes one segment of a URL's path to a file's name. A stray % stands for itself, and %2F stays
// as it is, since it doesn't separate names.
fn decode_name(written: [u8]) -> Text {
  var name = List<u8>(), at = 0
  while at < written.size {
    if escapes.url_byte(written[at..]) is some(byte) and byte != '/' {
      name.push(byte)
      at += escapes.url_byte_size
    } else {
      name.push(written[at])
      at += 1
    }
  }

  system.decode_file_name(name)
}
