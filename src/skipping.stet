// Tells which paths the author's --skip patterns leave out of the site.
import ./linking { matches_any }

// Whether a pattern matches the file, or a folder that it's in, with or without its final slash.
pub spec fn is_skipped(patterns: [Text], path: Str) -> Bool {
  matches_any(patterns, path) or any slash, byte in path.bytes {
    byte == '/'
      and (matches_any(patterns, path[..slash]) or matches_any(patterns, path[..slash + 1]))
  }
}

pub fn skips_file(patterns: [Text], path: Str) -> Bool {
  claim result == is_skipped(patterns, path)
  claim if patterns.is_empty() { not result }

  for at, byte in path.bytes {
    if byte != '/' { continue }
    if matches_any(patterns, path[..at]) or matches_any(patterns, path[..at + 1]) { return true }
  }

  matches_any(patterns, path)
}

// Whether all that the folder could ever hold is skipped, so that it needn't be looked into.
pub fn skips_folder(patterns: [Text], path: Str) -> Bool {
  claim if patterns.is_empty() { not result }

  skips_file(patterns, "{path}/")
}

// Returns the rest of a pattern that begins with the site's own path, as a shell's completion does.
pub fn without_site_path(pattern: Str, site_path: Str) -> Text? {
  folder = site_path.trim_prefix("./").trim_suffix("/")
  try pattern.trim_prefix("./").strip_prefix("{folder}/")
}
