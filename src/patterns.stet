// The patterns that --route, --keep and --skip take.
import glob

// - `routes`: paths that the server answers without a file.
// - `kept`: assets to publish under their own names too.
// - `skipped`: files and folders to leave out.
pub data Patterns { routes: List<Text> = [], kept: List<Text> = [], skipped: List<Text> = [] }

// A pattern covers a whole path from the top of the site. Its `?` matches any one character, and
// its `*` any run of them, slashes included.
pub fn matches_any(patterns: [Text], path: Str) -> Bool {
  patterns.any(pattern => glob.matches_wildcard(without_top(pattern), path))
}

// The top of the site may be written as `/` or as `./`.
fn without_top(pattern: Str) -> Str { pattern.strip_prefix("/") else without_dot(pattern) }

// Returns the rest of a pattern that begins with the site's own path, as a shell's completion does.
// Here a leading `/` is the machine's root, and not the top of the site, so it has to match too.
pub fn without_site_path(pattern: Str, site_path: Str) -> Text? {
  folder = without_dot(site_path).trim_suffix("/")
  try without_dot(pattern).strip_prefix("{folder}/")
}

fn without_dot(path: Str) -> Str { path.trim_prefix("./") }
