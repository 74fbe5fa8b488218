// Tells which attributes hold URLs, and reads those that have a syntax of their own.
import ./references { Decoded, Reference }

pub type Meaning = url | srcset | css | page | base | meta_content

// Elements are listed because on others, such as a custom one, `src` needn't be a URL.
pub table meaning_of(element: Str, attribute: Str) -> Meaning? {
  "a" or "area" or "link" or "script" or "?xml-stylesheet" | "href" or "xlink:href"    => :url
  "use" or "image" or "feimage" or "pattern" or "textpath" | "href" or "xlink:href"    => :url
  "lineargradient" or "radialgradient" or "filter" or "mpath" | "href" or "xlink:href" => :url
  "img" or "image" or "script" or "iframe" or "frame" or "embed" | "src"               => :url
  "audio" or "video" or "source" or "track" or "input" | "src"                         => :url
  "video"                                   | "poster"                                 => :url
  "object"                                  | "data"                                   => :url
  "body" or "table" or "tr" or "td" or "th" | "background"                             => :url
  "thead" or "tbody" or "tfoot"             | "background"                             => :url
  "img" or "source"                         | "srcset"                                 => :srcset
  "link"                                    | "imagesrcset"                            => :srcset
  "iframe"                                  | "srcdoc"                                 => :page
  "base"                                    | "href"                                   => :base
  "meta"                                    | "content"                                => :meta_content
  _                                         | "style" or "fill" or "stroke"            => :css
  _                                         | "filter" or "mask" or "cursor"           => :css
  _                                         | "clip-path" or "marker-start"            => :css
  _                                         | "marker-mid" or "marker-end"             => :css
  _                                         | _                                        => none
}

const spaces = ascii_set(" \t\n\r\u{c}")
const srcset_separators = ascii_set(", \t\n\r\u{c}")

// Reads `a.png 1x, b.png 2x`. A URL ends only at a space, so it may have commas inside it.
pub fn srcset_references(value: Decoded) -> List<Reference> {
  bytes = value.bytes
  var found = List<Reference>(), at = bytes.skip(0, srcset_separators)
  while at < bytes.size {
    word_end = at + (bytes[at..].find_in(spaces) else (bytes.size - at))
    url_end = at + bytes[at..word_end].trim_chars(",").size
    if value.reference_in(at, url_end) is some(reference) { found.push(reference) }
    at = bytes.skip(url_end + bytes[url_end..].find_or_end(','), srcset_separators)
  }

  found
}

const refresh_delay = ascii_set("0123456789.")

// Reads `5; url='thanks.html'`, in which the `url=` and the quotes are optional.
pub fn refresh_reference(value: Decoded) -> Reference? {
  bytes = value.bytes
  delay_end = bytes.skip(bytes.skip(0, spaces), refresh_delay)
  var at = bytes.skip(delay_end, spaces)
  if bytes.get(at) is some(';' | ',') { at = bytes.skip(at + 1, spaces) }
  if bytes[at..].cut('=') is (label, some(_)) and label.trim().equals_no_case_ascii("url") {
    at = bytes.skip(at + label.size + 1, spaces)
  }

  if bytes.get(at) is some(quote) and quote is '"' | '\'' {
    return value.reference_in(at + 1, at + 1 + bytes[at + 1..].find_or_end(quote))
  }

  value.reference_in(at, bytes.size)
}
