import ./linking { Catalog }
import ./naming { Document }

const stamp = "0123456789abcdef"

// Returns the line and the advised hash of each problem, for a site of this page and a.png.
fn refusals(page: [u8], path: Str = "b.html") -> List<(Int?, Text)> {
  links = Catalog.of(["a.png", "{path}"], []).links_in(path, page)
  sources = [
    Source { path: "a.png", contents: :opaque(stamp.repeat(4)) },
    Source { path, contents: :document(Document { bytes: page, links }) },
  ]

  fail_if_blocked(sources, naming.name_all(sources)) catch failure {
    expect failure.problems.all(problem => problem.path == path)
    return failure.problems.map(problem => (problem.line, last_word(problem.message())))
  }

  []
}

fn last_word(text: Str) -> Text { text.words().last() else panic("it's blank") }
fn hash_for(text: Str) -> Text { "sha256-{codec.base64(sha256.sha256(text))}" }
fn published_hash(text: Str) -> Text { hash_for(text.replace("a.png", "a.{stamp}.png")) }

fn meta(policy: Str) -> Text {
  "<meta http-equiv=\"Content-Security-Policy\" content=\"{policy}\"/>"
}

fn allowing(text: Str) -> Text { meta("style-src '{hash_for(text)}'") }

fn framed(page: Str) -> Text {
  "<iframe srcdoc=\"{page.replace("&", "&amp;").replace("\"", "&quot;")}\"></iframe>"
}

const css = `a{b:url(a.png)}`
const style = "<style>{css}</style>"

// Something in a style, and the text that a browser makes of it.
table Piece | written: Str           | in_html: Str         | in_xml: Str {
  lf        | " \n"                  | " \n"                | " \n"
  cr        | "\r "                  | "\n "                | "\n "
  crlf      | "\r\n"                 | "\n"                 | "\n"
  accent    | "é "                   | "é "                 | "é "
  entity    | "&gt;"                 | "&gt;"               | ">"
  cr_entity | "&#13;"                | "&#13;"              | "\r"
  comment   | "<!-- c -->"           | "<!-- c -->"         | ""
  cdata     | "<![CDATA[&gt;\r\n]]>" | "<![CDATA[&gt;\n]]>" | "&gt;\n"
}

test "a style is hashed as a browser reads it" (before: List<Piece>, after: List<Piece>) {
  (path, around, is_xml) = each(
    ("b.html", "@", false),
    ("b.html", `<iframe srcdoc="@"></iframe>`, false),
    ("b.html", "<svg>@</svg>", true),
    ("b.xhtml", "@", true),
  )

  var written = "", text = ""
  for pieces in [before, after] {
    for piece in pieces {
      written.add(piece.written)
      text.add(if is_xml { piece.in_xml } else { piece.in_html })
    }

    written.add(css)
    text.add(css)
  }

  if around.contains("srcdoc") { written = written.replace("&", "&amp;") }
  body = around.replace("@", "\n<style\nmedia='all'>{written}</style>")
  expect refusals(allowing(text) + body, path) == [(2, published_hash(text))]
  expect refusals(meta("style-src '{published_hash(text)}'") + body, path).is_empty()
}

test "a style in Latin-1 is hashed as UTF-8" {
  page = concat([allowing("é {css}"), "<style>", [0xe9], " {css}</style>"])
  expect refusals(page) == [(1, published_hash("é {css}"))]
}

data Lists { written: Bool, published: Bool }

test "a page is refused just if some policy lacks the new hash" (policies: List<Lists>) {
  var page = ""
  for lists in policies {
    var policy = "style-src '{hash_for("other")}'"
    if lists.written { policy.add(" '{hash_for(css)}'") }
    if lists.published { policy.add(" '{published_hash(css)}'") }
    page.add(meta(policy))
  }

  is_stale = policies.any(lists => not lists.published)
  expect refusals("{page}<style>other</style>{style}").size == Int(is_stale)
}

test "a policy counts however it's spelled, and wherever it is in the page" {
  hash = hash_for(css)
  policy = each(
    "<META CONTENT=\"default-src '{hash}';img-src *\" HTTP-EQUIV=content-security-policy>",
    allowing(css).replace("-Policy", "&#45;Policy"),
    meta("style-src\n&#39;{hash}&apos;"),
    meta("style-src 'SHA256-{codec.base64_url(sha256.sha256(css))}'"),
    meta("style-src '{hash}' {published_hash(css)}"),  // A browser needs the quotes.
  )

  (page, line) = each((policy + style, policy.lines().size), (style + policy, 1))
  expect refusals(page) == [(line, published_hash(css))]
}

test "what isn't a policy, or isn't a style element, stops nothing" {
  page = each(
    "<!-- {allowing(css)} -->{style}",
    allowing(css).replace("Policy", "Policy-Report-Only") + style,
    allowing(css).replace("http-equiv", "name") + style,
    "{allowing("b:url(a.png)")}<p style='b:url(a.png)'>",
  )

  expect refusals(page).is_empty()
}

test "a frame's policy covers that frame and those in it, and nothing else" {
  frame = framed("{allowing(css)}\n{style}\n{framed(style)}")
  expect refusals("{style}\n{frame}\n{framed(style)}{style}")
    == [(3, published_hash(css)), (4, published_hash(css))]
}

const damage = `<>"'\&#;%./ =()-![]`

test "rewriting a damaged page leaves its styles to be compared" (edits: List<(u8, u8)>) {
  var body = concat([`<svg><style><![CDATA[url(a.png)]]><!---->&gt;</style></svg>`, framed(style)])
  for (at, byte) in edits.first_items(4) {
    body.insert(Int(at) % body.size, damage[Int(byte) % damage.size])
  }

  page = concat([allowing(css), style, "\n", body])

  // It's refused already.
  _ = Catalog.of(["a.png"], []).links_in("b.html", page) catch _ { return }
  expect refusals(page).first() == (1, published_hash(css))
}

const code = `import("./a.png")`
const import_map = `{"imports":{"a":"./a.png"}}`

// Each kind of element that's rewritten: its name, its attributes and its text.
const elements: List<(Text, Text, Text)> = [
  ("style", "", css),
  ("script", "", code),
  ("script", "type='module'", code),
  ("script", "type='importmap'", import_map),
]

test "each kind of element is checked, in a page or its frame" {
  (name, attributes, text) = each(elements)
  element = "<script>other</script>\n<{name} {attributes}>{text}</{name}>"
  body = each(element, framed(element))
  expect refusals(meta("{name}-src '{hash_for(text)}'") + body) == [(2, published_hash(text))]
  expect refusals(meta("{name}-src '{published_hash(text)}'") + body).is_empty()
}

test "a script is hashed as a browser reads it" (pieces: List<Piece>) {
  (path, around, is_xml) =
    each(("b.html", "@", false), ("b.html", "<svg>@</svg>", true), ("b.xhtml", "@", true))

  var written = "{code};", text = "{code};"
  for piece in pieces {
    written.add(piece.written)
    text.add(if is_xml { piece.in_xml } else { piece.in_html })
  }

  page = meta("script-src '{hash_for(text)}'") + around.replace("@", "<script>{written}</script>")
  expect refusals(page, path) == [(1, published_hash(text))]
}

type Directive = absent | no_hash | other_hash | written | published

test "every mix of directives is judged by the written hash, and by the one that governs" {
  (name, attributes, text) = each(elements)
  nonce = each("", "nonce=''", "nonce='a'")
  chosen = [each(Directive.all), each(Directive.all), each(Directive.all)]
  other = if name == "style" { "script" } else { "style" }
  for unrelated in Directive.all {
    directives = [
      ("{other}-src", unrelated),
      ("default-src", chosen[2]),
      ("{name}-SRC-elem", chosen[0]),
      ("{name}-src", chosen[1]),
    ]

    policy = directives
      .map(((label, directive)) => match directive {
        :absent => ""
        :no_hash => "{label} 'self' 'sha384-{"A".repeat(64)}'"
        :other_hash => "{label} '{hash_for("other")}'"
        :written => "{label} '{hash_for(text)}'"
        :published => "{label} '{hash_for("other")}' '{published_hash(text)}'"
      })
      .join("; ")

    listed = directives.map(((_, directive)) => directive)
    governing = chosen.first_where(directive => directive != :absent)
    is_refused = (listed.has(:written) and not listed.has(:published))
      or (governing is some(:other_hash | :written) and nonce != "nonce='a'")
    page = "{meta(policy)}<{name} {attributes} {nonce}>{text}</{name}><{name}>same</{name}>"
    expect refusals(page).size == Int(is_refused)
  }
}

test "the first of a repeated directive governs, even if it's empty" {
  stale = "style-src '{hash_for("other")}'"
  expect refusals(meta("{stale};style-src '{published_hash(css)}'") + style).size == 1
  expect refusals(meta("style-src;{stale}") + style).is_empty()
}
