// Tells which paths the author's --skip patterns leave out of the site, and which are mistakes.
import io
import ./names { is_version_control }
import ./patterns { matches_any, without_site_path }
import ./problems { Problem, Stopped }

// Whether a pattern matches the file, or a folder that it's in, with or without its final slash.
pub spec fn is_skipped(patterns: [Text], path: Str) -> Bool {
  matches_any(patterns, path) or any slash, byte in path.bytes {
    byte == '/'
      and (matches_any(patterns, path[..slash]) or matches_any(patterns, path[..slash + 1]))
  }
}

pub fn skips_file(patterns: [Text], path: Str) -> Bool {
  claim result == is_skipped(patterns, path)
  claim if patterns.is_empty() { not result }

  for at, byte in path.bytes {
    if byte != '/' { continue }
    if matches_any(patterns, path[..at]) or matches_any(patterns, path[..at + 1]) { return true }
  }

  matches_any(patterns, path)
}

// Whether all that the folder could ever hold is skipped, so that it needn't be looked into.
pub fn skips_folder(patterns: [Text], path: Str) -> Bool {
  claim if patterns.is_empty() { not result }

  skips_file(patterns, "{path}/")
}

// A link may stand for a folder, and isn't followed to find out.
pub fn skips_entry(patterns: [Text], entry: io.Entry) -> Bool {
  skips_file(patterns, entry.name)
    or (entry.stat.kind is :folder | :link and skips_folder(patterns, entry.name))
}

// Fails for each pattern that would skip something only without the site's own path at its front.
// Each is judged by itself, so this also looks into the folders that the others skip.
pub fn fail_if_skips_miss(site: io.Folder, site_path: Str, patterns: [Text]) {
  if patterns.all(pattern => without_site_path(pattern, site_path) is none) { return }

  // A folder that can't be listed is for `list_files` to report, unless it's skipped.
  entries = site.walk(enter: path => not is_version_control(path), on_failure: (_, _) => {})
  found = patterns.filter_map(pattern => {
    rest = try without_site_path(pattern, site_path)
    if skips_any(pattern, entries) or not skips_any(rest, entries) { return none }
    Problem { path: pattern, reason: :skip_misses(rest) }
  })

  if not found.is_empty() { fail Stopped { problems: found } }
}

fn skips_any(pattern: Text, entries: [io.Entry]) -> Bool {
  entries.any(entry => skips_entry([pattern], entry))
}
