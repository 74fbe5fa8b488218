// Tells which files hold text, and so may ask for an asset by name, and gets that text out.
import gzip
import ./names

// Whether a file's name is enough to say that it holds text, though that may be compressed.
pub fn is_named_as_text(path: Str) -> Bool {
  claim result or names.syntax_of(path) is :opaque

  match names.extension(path) {
    "js" | "mjs" | "cjs" | "json" | "webmanifest" | "xml" | "xsl" | "rss" | "atom" => true
    "php" | "shtml" | "vtt" | "m3u8" | "gltf" | "svgz" => true
    "gz" => is_named_as_text(path.cut_last('.').0)
    else => names.syntax_of(path) is not :opaque
  }
}

// Any other file is judged by this many of its first bytes, as git does.
pub const sample_size = 8000

pub fn looks_like_text(sample: [u8]) -> Bool { is_utf16(sample) or not sample.has(0) }

pub fn is_utf16(bytes: [u8]) -> Bool { bytes.be16(0) is some(0xfeff | 0xfffe) }

// Undoes compression and UTF-16. A file that isn't compressed as its name says is read as it is.
pub fn text_of(path: Str, bytes: [u8]) -> List<u8> {
  text: List<u8> = match names.extension(path) {
    "gz" | "svgz" => gzip.decompress(bytes) catch _ { copy bytes }
    else => copy bytes
  }

  if not is_utf16(text) { return text }

  is_big_endian = text[0] == 0xfe
  units = text.chunks(2).filter_map(pair => if is_big_endian { pair.be16(0) } else { pair.le16(0) })
  Text.from_utf16(units).into_bytes()
}
