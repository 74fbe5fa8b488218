// Tells which paths the author's --skip patterns leave out of the site.
import ./linking { matches_any }

// A file is skipped if a pattern matches it, or any folder that it's in.
pub fn skips_file(patterns: [Text], path: Str) -> Bool {
  for at, byte in path.bytes {
    if byte != '/' { continue }
    if matches_any(patterns, path[..at]) or matches_any(patterns, path[..at + 1]) { return true }
  }

  matches_any(patterns, path)
}

// Whether all that the folder could ever hold is skipped, so that it needn't be looked into.
pub fn skips_folder(patterns: [Text], path: Str) -> Bool { skips_file(patterns, "{path}/") }
