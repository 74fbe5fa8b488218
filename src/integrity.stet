// A browser blocks a file that doesn't match the hash in its link's `integrity`, and rewriting a
// stylesheet changes its hash.
import codec
import hashes
import sha256
import ./linking { Target, describe, local_targets }
import ./naming { Named }
import ./problems { Problem, Stopped }

// The weakest is first.
type Algorithm = sha256 | sha384 | sha512

fn Algorithm.digest(self, bytes: [u8]) -> List<u8> {
  match self {
    :sha256 => concat([sha256.sha256(bytes)])
    :sha384 => concat([hashes.sha384(bytes)])
    :sha512 => concat([hashes.sha512(bytes)])
  }
}

// Reads the pages as they'll be published. Files that are only copied aren't checked.
pub fn fail_if_blocked(files: [Named]) {
  var indexes = Map<Text, Size>(), found = List<Problem>()
  for index, file in files { indexes[file.name] = index }
  for page in files {
    bytes = page.rewritten else continue
    if not bytes.lower_ascii().contains("integrity") { continue }

    targets = local_targets(page.path, bytes)
    found.append(describe(targets, page.path, bytes, target => {
      why_blocked(target, files[try indexes.get(target.path)])
    }))
  }

  if not found.is_empty() { fail Stopped { problems: found } }
}

fn why_blocked(target: Target, file: Named) -> problems.Reason? {
  bytes = try file.rewritten
  if accepts(target.reference.integrity, bytes) { return none }
  :blocked(file.path, "sha384-{codec.base64(hashes.sha384(bytes))}")
}

// Only the hashes of the strongest kind that's listed count.
fn accepts(integrity: Str, bytes: [u8]) -> Bool {
  for algorithm in reverse Algorithm.all {
    listed = integrity.words().filter(word => word.cut('-').0.equals_no_case_ascii(algorithm.name))
    if listed.is_empty() { continue }

    digest = algorithm.digest(bytes)
    return listed.any(word => {
      word.cut('?').0.cut('-') is (_, some(digits)) and codec.from_base64(digits) == digest
    })
  }

  true
}
