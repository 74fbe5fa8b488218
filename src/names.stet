// What a file's name says about it, and the stamp: the checksum that goes into an asset's name.
import codec
import sha256

// Sixteen hex digits: the first 64 bits of a SHA-256.
pub type Stamp = Text where it.size == 16

// A whole SHA-256, in hex.
pub type Digest = Text where it.size == 64

pub fn digest_of(hash: [u8; 32]) -> Digest { codec.hex(hash) }
pub fn stamp_of(digest: Digest) -> Stamp { digest[..16] }

pub spec fn sha256_in_hex(bytes: [u8]) -> Digest {
  opaque

  codec.hex_of(sha256.sha256_of(bytes))
}

// How a file's references are written. Those in an `opaque` file are never rewritten.
pub type Syntax = html | xml | css | script | opaque

pub fn file_name(path: Str) -> Str {
  (before, after) = path.cut_last('/')
  after else before
}

// Returns none for a file at the top of the site.
pub fn folder_of(path: Str) -> Str? {
  (folder, name) = path.cut_last('/')
  if name is none { none } else { folder }
}

pub fn is_version_control(path: Str) -> Bool { file_name(path) is ".git" | ".hg" | ".svn" }

// In lower case. A name such as `.css` is a hidden file with no extension.
pub fn extension(path: Str) -> Text {
  (stem, after) = file_name(path).cut_last('.')
  if after is some(ending) and not stem.is_empty() { ending.lower_ascii() } else { "" }
}

pub fn syntax_of(path: Str) -> Syntax {
  match extension(path) {
    "html" | "htm" => :html
    "svg" | "xhtml" => :xml
    "css" => :css
    "js" | "mjs" => :script
    else => :opaque
  }
}

pub fn is_asset(path: Str) -> Bool { is_asset_extension(extension(path)) }

// Assets are listed, and not the rest, because renaming a file that we don't know, such as
// robots.txt or donate.php, would break whatever asks for it by name.
pub fn is_asset_extension(ending: Str) -> Bool {
  match ending {
    "css" | "js" | "mjs" | "cjs" | "wasm" => true
    "png" | "apng" | "jpg" | "jpeg" | "gif" | "webp" | "avif" | "jxl" | "bmp" => true
    "jpe" | "jfif" | "pjpeg" | "pjp" | "heic" | "heif" => true
    "svg" | "svgz" | "ico" | "cur" => true
    "woff" | "woff2" | "ttf" | "otf" | "ttc" | "eot" => true
    "mp3" | "m4a" | "aac" | "ogg" | "oga" | "opus" | "weba" | "wav" | "flac" => true
    "mp4" | "m4v" | "mov" | "webm" | "ogv" | "vtt" => true
    else => false
  }
}

// The stamp goes before the extension, and the folder stays, so relative references still work.
pub fn stamped(path: Str, stamp: Stamp) -> Text {
  (stem, some(ending)) = path.cut_last('.') else panic("an asset has an extension")
  "{stem}.{stamp}.{ending}"
}

// Undoes `stamped`. Returns none for a name with too few dots to have come from it.
pub fn unstamped(name: Str) -> Text? {
  (stamped_stem, some(ending)) = name.cut_last('.') else return none
  (stem, some(_)) = stamped_stem.cut_last('.') else return none
  "{stem}.{ending}"
}

// The claims about names all call `stamped`, so this says that it can't lose the stamp.
pub proof fn a_name_shows_its_stamp(path: Str, stamp: Stamp) {
  require stamped(path, stamp) returns _

  spec start = path.cut_last('.').0.size + 1
  claim stamped(path, stamp).bytes.slice(start, start + 16) == stamp.bytes
}
