// A page's Content-Security-Policy may allow a style or a script by its hash, which rewriting
// changes.
import codec
import sha256
import ./names
import ./pages { Policy }
import ./problems { Problem }

// Returns a problem for each element that some policy lists as it's written, but not as published.
pub fn blocked_elements(path: Str, written: [u8], published: [u8]) -> List<Problem> {
  syntax = names.syntax_of(path)
  if written == published or not may_have_policy(written) { return [] }

  before = pages.references_in(written, is_xml: syntax is :xml)
  if before.policies.is_empty() { return [] }

  // A stamp neither makes nor ends an element, so both pages have theirs in the same order.
  after = pages.references_in(published, is_xml: syntax is :xml)
  allowed = before.policies.map(policy => (policy, hashes_in(policy)))
  var found = List<Problem>(), line = 1, counted = 0
  for nth, item in before.inlines {
    line += written[counted..item.at].count(byte => byte == '\n')
    counted = item.at

    old_hash = sha256.sha256(item.text)
    new_hash = sha256.sha256(after.inlines[nth].text)
    is_blocked = allowed.any(((policy, hashes)) => {
      policy.covers(item) and hashes.has(old_hash) and not hashes.has(new_hash)
    })

    if is_blocked {
      hash = "sha256-{codec.base64(new_hash)}"
      found.push(Problem { path, line, reason: :element_blocked(item.element.name, hash) })
    }
  }

  found
}

// Saves reading most pages again. A policy's name may be escaped, and in a srcdoc so may its tag.
fn may_have_policy(page: [u8]) -> Bool {
  lower = page.lower_ascii()
  lower.contains("content-security-policy")
    or (lower.contains("&#") and lower.contains("http-equiv"))
    or lower.contains("srcdoc")
}

const separators = ascii_set(";, \t\n\r\u{c}")

// Returns each 'sha256-…' in any of the policy's directives.
fn hashes_in(policy: Policy) -> Set<List<u8>> {
  Set.of(policy.text.split_in(separators).filter_map(word => {
    (kind, digits) = word.cut('-')
    if not kind.equals_no_case_ascii("'sha256") { return none }
    codec.from_base64(try digits?.strip_suffix("'"))
  }))
}
