// A browser blocks a file that doesn't match the hash in its link's `integrity`, and rewriting
// a stylesheet or a script changes its hash. A page's policy may block an inline one likewise.
import codec
import sha256
import ./linking { local_targets }
import ./names
import ./naming { Named, Source }
import ./policies
import ./problems { Flaw, Problem, Stopped }
import ./referrers { Target }

// Reads the pages as they'll be published. Only files whose bytes we change are checked.
pub fn fail_if_blocked(sources: [Source], files: [Named]) {
  var indexes = Map<Text, Size>(), found = List<Problem>()
  for index, file in files {
    if not sources[index].links().is_empty() { indexes[file.name] = index }
  }

  for index, page in files {
    if names.syntax_of(page.path) is not :html | :xml { continue }

    :document(written) = sources[index].contents else continue
    bytes = page.rewritten else panic("every document is rewritten")
    found.append(policies.blocked_elements(page.path, written.bytes, bytes))
    if not bytes.lower_ascii().contains("integrity") { continue }

    flaws = local_targets(page.path, bytes).filter_map(target => {
      file = files[try indexes.get(target.path)]
      Flaw { at: target.reference.at, reason: try why_blocked(target, file) }
    })

    found.append(problems.with_lines(page.path, bytes, flaws))
  }

  if not found.is_empty() { fail Stopped { problems: found } }
}

fn why_blocked(target: Target, file: Named) -> problems.Reason? {
  bytes = try file.rewritten
  if is_surely_accepted(target.reference.integrity, bytes) { return none }
  :blocked(file.path, "sha256-{codec.base64(sha256.sha256(bytes))}")
}

// A browser passes over SHA-256 if a stronger kind is listed, and we can't check those.
fn is_surely_accepted(integrity: Str, bytes: [u8]) -> Bool {
  var listed = List<List<u8>?>()
  for word in integrity.words() {
    (kind, some(digits)) = word.cut('?').0.cut('-') else continue
    match kind.lower_ascii() {
      "sha384" | "sha512" => return false
      "sha256" => listed.push(codec.from_base64(digits))
      else => {}
    }
  }

  listed.is_empty() or listed.has(concat([sha256.sha256(bytes)]))
}
