// Decodes the text in an attribute, or between XML's tags.
import ./escapes
import ./references { Decoded }

// Decodes the character references, such as `&amp;`, in part of a page.
pub fn unescape(page: [u8], start: Size, end: Size) -> Decoded {
  var decoded = Decoded.new(), at = start
  while at < end {
    if page[at] == '&'
        and escapes.markup_entity(page[at..end], in_attribute: true) is some(entity) {
      decoded.add(entity.meaning, at)
      at += entity.size
    } else {
      decoded.add([page[at]], at)
      at += 1
    }
  }

  decoded
}

// Returns where the next tag begins, other than in a comment or in CDATA.
pub fn xml_text_end(page: [u8], start: Size) -> Size {
  var at = start
  loop {
    at += page[at..].find_or_end('<')
    at = section_end(page, at) else return at
  }
}

// Returns where the comment or the CDATA that begins at `at` ends, if one does begin there.
fn section_end(page: [u8], at: Size) -> Size? {
  (_, after) = if page[at..].strip_prefix("<!--") is some(comment) {
    comment.cut_bytes("-->")
  } else {
    (try page[at..].strip_prefix("<![CDATA[")).cut_bytes("]]>")
  }

  if after is some(rest) { page.size - rest.size } else { page.size }
}

// Leaves out comments, takes CDATA as it is, and decodes the rest.
pub fn xml_text(page: [u8], start: Size, end: Size) -> Decoded {
  var text = Decoded.new(), at = start
  while at < end {
    if section_end(page[..end], at) is some(next) {
      if page[at..next].strip_prefix("<![CDATA[") is some(section) {
        first = next - section.size
        for nth, byte in section.cut_bytes("]]>").0 { text.add([byte], first + nth) }
      }

      at = next
    } else {
      next = at + 1 + page[at + 1..end].find_or_end('<')
      text.append(unescape(page, at, next))
      at = next
    }
  }

  text
}
