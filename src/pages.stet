// Finds the references in HTML, XHTML and SVG, and the elements and policies that they affect.
import html/scan
import ./attributes { meaning_of, refresh_reference, srcset_references }
import ./markup_text { unescape, xml_text, xml_text_end }
import ./references { Decoded, Reference }
import ./referrers { Base, Referrer }
import ./script_kinds
import ./stylesheets

// Each list is in order, and includes what's in the page's frames.
pub data Findings {
  referrer: Referrer = Referrer {},
  inlines: List<Inline> = [],
  policies: List<Policy> = [],
}

// A style, a script or an import map: where its tag begins, and its text as a browser hashes it.
pub data Inline { element: Element, at: Size, text: List<u8>, has_nonce: Bool }

pub type Element = style | script

// A Content-Security-Policy in a <meta>. `first..=last` is the page or the srcdoc that it's in.
pub data Policy { text: Text, first: Size, last: Size }

pub fn Policy.covers(self, item: Inline) -> Bool { @first <= item.at <= @last }

pub fn references_in(page: [u8], is_xml: Bool) -> Findings {
  var reader = Reader { page, is_xml }
  while reader.at < page.size { reader.step() }
  take reader.findings
}

type Reader {
  page: [u8],
  is_xml: Bool,
  at: Size = 0,
  open_svgs: Size = 0,
  open_templates: Size = 0,
  findings: Findings = Findings {},
}

fn Reader.follows_xml_rules(self) -> Bool { @is_xml or @open_svgs > 0 }

fn Reader.step(edit self) {
  if @follows_xml_rules() and @page[@at..].starts_with("<![CDATA[") {
    @at = if @page[@at..].find_bytes("]]>") is some(end) { @at + end } else { @page.size }
  } else if @is_xml and @page[@at..].starts_with("<?xml-stylesheet") {
    @start_tag()
  } else {
    match scan.markup_at(@page, @at) {
      :start_tag => @start_tag()
      :end_tag => @end_tag()
      :empty_end_tag => @at += "</>".size
      :comment => @at = scan.comment(@page, @at).end
      :text => @at = scan.text_end(@page, @at)
    }
  }
}

// `name` is `full_name` without its prefix.
data Tag { full_name: Text, name: Text, attributes: List<scan.Attribute>, is_self_closing: Bool }

// Moves past the tag whose name begins at `start`. Returns none if the page ends inside it.
fn Reader.read_tag(edit self, start: Size) -> Tag? {
  var attributes = List<scan.Attribute>()
  tag = scan.tag(@page, start, edit attributes) else {
    @at = @page.size
    return none
  }

  @at = tag.end
  full_name = @page[start..tag.name_end].utf8_lossy().lower_ascii()
  Tag {
    name: @without_prefix(full_name),
    full_name,
    attributes,
    is_self_closing: tag.is_self_closing,
  }
}

fn Reader.name_of(self, attribute: scan.Attribute) -> Text {
  @without_prefix(@page[attribute.name_start..attribute.name_end].utf8_lossy().lower_ascii())
}

// In XML, a name may have any prefix, as `svg:image` does.
fn Reader.without_prefix(self, name: Str) -> Text {
  if @is_xml and name.cut(':') is (_, some(local)) { local } else { name }
}

fn Reader.end_tag(edit self) {
  tag = @read_tag(@at + 2) else return
  if tag.name == "svg" and @open_svgs > 0 { @open_svgs -= 1 }
  if tag.name == "template" and @open_templates > 0 { @open_templates -= 1 }
}

fn Reader.start_tag(edit self) {
  tag_start = @at
  tag = @read_tag(@at + 1) else return
  for attribute in tag.attributes { @read_attribute(tag, attribute) }

  if tag.is_self_closing and (@follows_xml_rules() or tag.name == "svg") { return }

  start = @at
  match tag.name {
    "svg" => @open_svgs += 1
    "template" => @open_templates += 1
    "style" => {
      @at = scan.raw_text_end(@page, start, tag.full_name)
      @read_style_element(tag, tag_start, start, @at)
    }
    "script" => {
      @at = if @is_xml {
        xml_text_end(@page, start)
      } else {
        scan.raw_text_end(@page, start, "script")
      }

      @read_script_element(tag, tag_start, start, @at)
    }
    // XML has no raw text, and nor does an SVG's title.
    "title" if @follows_xml_rules() => {}
    "textarea" | "title" | "xmp" | "iframe" | "noembed" | "noframes" if not @is_xml => {
      @at = scan.raw_text_end(@page, start, tag.full_name)
    }
    else => {}
  }
}

// In XML this is rougher than `read_script_element`. CDATA's marks mean nothing to the CSS reader,
// so a style that has any is read as it's written, and any other only has its entities decoded.
// That misreads an XML comment, and an entity beside CDATA, as README.md's limits say. `xml_text`
// would read those properly, but would change which URLs are checked and stamped.
fn Reader.read_style_element(edit self, tag: Tag, tag_start: Size, start: Size, end: Size) {
  css = @page[start..end]
  found = if @follows_xml_rules() and not css.contains("<![CDATA[") {
    css_references(unescape(@page, start, end))
  } else {
    stylesheets.references_in(css).map(reference => reference.moved(at => start + at))
  }

  @findings.referrer.references.append(found)
  @add_inline(:style, tag, tag_start, css)
}

// XML's marks would be read as JavaScript's operators, so here they have to be taken out first.
fn Reader.read_script_element(edit self, tag: Tag, tag_start: Size, start: Size, end: Size) {
  kind = script_kinds.kind_of(@find_value(tag, "type"), @value_of(tag, "language")) else return
  if @has_script_file(tag) { return }

  found = if @follows_xml_rules() {
    text = xml_text(@page, start, end)
    kind.references_in(text.bytes).map(reference => reference.moved(at => text.offsets[at]))
  } else {
    kind.references_in(@page[start..end]).map(reference => reference.moved(at => start + at))
  }

  @findings.referrer.references.append(found)
  @add_inline(:script, tag, tag_start, @page[start..end])
}

fn Reader.add_inline(edit self, element: Element, tag: Tag, at: Size, written: [u8]) {
  has_nonce = not @value_of(tag, "nonce").is_empty()
  @findings.inlines.push(Inline { element, at, text: @hashed_text(written), has_nonce })
}

// A browser ignores the text of such a script.
fn Reader.has_script_file(self, tag: Tag) -> Bool {
  tag.attributes.any(attribute => {
    name = @name_of(attribute)
    if @open_svgs > 0 { name is "href" | "xlink:href" } else { name == "src" }
  })
}

// A page's character set isn't read, so what isn't UTF-8 is taken for Latin-1.
fn Reader.hashed_text(self, written: [u8]) -> List<u8> {
  text = scan.normalize_text(written.utf8() else Text.from_latin1(written))
  if @follows_xml_rules() { xml_text(text, 0, text.size).bytes } else { text.into_bytes() }
}

fn Reader.read_attribute(edit self, tag: Tag, attribute: scan.Attribute) {
  meaning = meaning_of(tag.name, @name_of(attribute)) else return
  value = unescape(@page, attribute.value_start, attribute.value_end)
  match meaning {
    :url => if value.reference() is some(found) {
      integrity = @value_of(tag, "integrity")
      @findings.referrer.references.push(Reference {
        ..found,
        may_be_page: @may_use_page(tag),
        integrity,
      })
    }
    :srcset => @findings.referrer.references.append(srcset_references(value))
    :css => @findings.referrer.references.append(css_references(value))
    :page => @read_inner_page(value)
    :base => if @findings.referrer.base is none and @open_templates == 0 and @open_svgs == 0 {
      @findings.referrer.base = Base { url: value.bytes, at: attribute.name_start }
    }
    :meta_content => match @value_of(tag, "http-equiv").lower_ascii() {
      "refresh" => if refresh_reference(value) is some(found) {
        @findings.referrer.references.push(Reference { ..found, may_be_page: true })
      }
      "content-security-policy" => {
        text = value.bytes.utf8_lossy()
        @findings.policies.push(Policy { text, first: 0, last: @page.size - 1 })
      }
      else => {}
    }
  }
}

fn Reader.may_use_page(self, tag: Tag) -> Bool {
  if tag.name != "link" {
    return tag.name is "a" | "area" | "iframe" | "frame" | "embed" | "object"
  }

  kinds = @value_of(tag, "rel").lower_ascii()
  not kinds.words().any(kind => {
    kind is "stylesheet" | "icon" | "apple-touch-icon" | "manifest" | "modulepreload"
  })
}

// It's empty if the tag has no such attribute.
fn Reader.value_of(self, tag: Tag, name: Str) -> Text { @find_value(tag, name) else "" }

fn Reader.find_value(self, tag: Tag, name: Str) -> Text? {
  found = try tag.attributes.first_where(attribute => @name_of(attribute) == name)
  unescape(@page, found.value_start, found.value_end).bytes.utf8_lossy()
}

fn css_references(css: Decoded) -> List<Reference> {
  stylesheets.references_in(css.bytes).map(reference => reference.moved(at => css.offsets[at]))
}

// Reads a frame's srcdoc.
fn Reader.read_inner_page(edit self, page: Decoded) {
  var found = references_in(page.bytes, is_xml: false)
  if found.referrer.has_references() {
    found.referrer.move(page.offsets)
    @findings.referrer.frames.push(take found.referrer)
  }

  for item in found.inlines {
    @findings.inlines.push(Inline { ..item, at: page.offsets[item.at] })
  }

  for policy in found.policies {
    (first, last) = (page.offsets[policy.first], page.offsets[policy.last])
    @findings.policies.push(Policy { ..policy, first, last })
  }
}
