// A page's Content-Security-Policy may allow a style or a script by its hash, which rewriting
// changes.
import codec
import sha256
import ./names
import ./pages { Element, Inline, Policy }
import ./problems { Flaw, Problem }

// Returns a problem for each rewritten element that some policy would block.
pub fn blocked_elements(path: Str, written: [u8], published: [u8]) -> List<Problem> {
  syntax = names.syntax_of(path)
  if written == published or not may_have_policy(written) { return [] }

  before = pages.references_in(written, is_xml: syntax is :xml)
  if before.policies.is_empty() { return [] }

  // A stamp neither makes nor ends an element, so both pages have theirs in the same order.
  after = pages.references_in(published, is_xml: syntax is :xml)
  allowed = before.policies.map(policy => (policy, Allowed.by_policy(policy)))
  var flaws = List<Flaw>()
  for nth, item in before.inlines {
    old_hash = sha256.sha256(item.text)
    new_hash = sha256.sha256(after.inlines[nth].text)
    is_blocked = allowed.any(((policy, hashes)) => {
      policy.covers(item) and hashes.blocks(item, old_hash, new_hash)
    })

    if is_blocked {
      hash = "sha256-{codec.base64(new_hash)}"
      flaws.push(Flaw { at: item.at, reason: :element_blocked(item.element.name, hash) })
    }
  }

  problems.with_lines(path, written, flaws)
}

// Saves reading most pages again. A policy's name may be escaped, and in a srcdoc so may its tag.
fn may_have_policy(page: [u8]) -> Bool {
  lower = page.lower_ascii()
  lower.contains("content-security-policy")
    or (lower.contains("&#") and lower.contains("http-equiv"))
    or lower.contains("srcdoc")
}

// The hashes that a policy lists in any directive, and in the one that governs each element.
type Allowed { anywhere: Hashes, for_styles: Hashes, for_scripts: Hashes }

type Hashes = Set<List<u8>>

fn Allowed.by_policy(policy: Policy) -> Allowed {
  Allowed {
    anywhere: hashes_in(policy.text),
    for_styles: hashes_in(governing_directive(policy, :style)),
    for_scripts: hashes_in(governing_directive(policy, :script)),
  }
}

fn Allowed.blocks(self, item: Inline, old_hash: [u8], new_hash: [u8]) -> Bool {
  if old_hash == new_hash { return false }
  if @anywhere.has(old_hash) and not @anywhere.has(new_hash) { return true }

  governing = match item.element {
    :style => @for_styles
    :script => @for_scripts
  }

  not item.has_nonce and not governing.is_empty() and not governing.has(new_hash)
}

// It's empty if there's none.
fn governing_directive(policy: Policy, element: Element) -> Str {
  for name in ["{element.name}-src-elem", "{element.name}-src", "default-src"] {
    for directive in policy.text.split(';') {
      if directive.words().first() is some(word) and word.equals_no_case_ascii(name) {
        return directive
      }
    }
  }

  ""
}

const separators = ascii_set(";, \t\n\r\u{c}")

// Returns each 'sha256-…' in a policy, or in one of its directives.
fn hashes_in(text: Str) -> Hashes {
  Set.of(text.split_in(separators).filter_map(word => {
    (kind, digits) = word.cut('-')
    if not kind.equals_no_case_ascii("'sha256") { return none }
    codec.from_base64(try digits?.strip_suffix("'"))
  }))
}
