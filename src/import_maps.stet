// Finds the URLs in a <script type="importmap">.
import json
import ./references { Decoded, Reference }
import ./script_strings
import ./script_tokens { Tokens }
import ./scripts { module_reference }

// Returns the addresses of files, and the keys that renaming would defeat, in order. A browser
// ignores a map that isn't JSON.
pub fn references_in(map: [u8]) -> List<Reference> {
  options = json.Options { allow_duplicates: true, keep_deeper_raw: true }
  _ = json.parse_with(map.utf8_lossy(), options) catch _ { return [] }

  // That parser gives no offsets, so the map is read again as JavaScript.
  var tokens = Tokens.new(map), found = List<Reference>()
  var path = List<Text>(), key = ""  // `path` has the key of each object that's open.
  while tokens.token.kind != :end {
    token = tokens.token
    tokens.advance()
    match map[token.start] {
      '{' => path.push(replace(edit key, ""))
      '[' => path.push("[]")
      '}' | ']' => _ = path.pop()
      '"' => {
        text = script_strings.decode(map, token)
        if tokens.accept(":") {
          key = text.bytes.utf8_lossy()
          if key_url(path, text) is some(url) { found.push(Reference { ..url, is_map_key: true }) }
        } else if address_url(path, text) is some(url) {
          found.push(url)
        }
      }
      else => {}
    }
  }

  found
}

fn key_url(path: [Text], key: Decoded) -> Reference? {
  match path {
    ["", "imports" | "integrity"] | ["", "scopes", _] => module_reference(key)
    ["", "scopes"] if not key.bytes.ends_with("/") => key.reference()  // It's never a bare name.
    else => none
  }
}

fn address_url(path: [Text], address: Decoded) -> Reference? {
  is_address = path is ["", "imports"] | ["", "scopes", _] and path.last() != "[]"
  if is_address and not address.bytes.ends_with("/") { module_reference(address) } else { none }
}
