fn mentioned(text: Str, links: [Link] = []) -> List<Text> {
  assets = AssetNames.of(["js/app.js", "js/pay.js", "img/our logo.png", "index.html"])
  assets.mentioned_in("js/app.js", text, links).keys()
}

test "an asset's name is found after any folder" {
  text = each(
    `import "./pay.js"`,
    `load(base + 'pay.js?v=2')`,
    `"https:\/\/a.example\/js\/pay.js"`,
    `js\u002Fpay.js`,
    "pay.js",
  )

  expect mentioned(text) == ["pay.js"]
  expect mentioned(each("'our logo.png'", "/our%20logo.png")) == ["our logo.png"]
}

test "a name is found as JSON, a script or markup would escape it" {
  (written, name) = each(
    (`caf\u00e9.png`, "café.png"),
    (`\u0026\u0020\u0026.png`, "& &.png"),
    (`\ud83d\udc96.png`, "\u{1f496}.png"),
    (`ann\'s.png`, "ann's.png"),
    ("q&amp;a%202.png", "q&a 2.png"),
    ("caf&#233;.png", "café.png"),
  )

  text = "{each("", "https://a.example/")}{written}"
  expect AssetNames.of(["img/{name}"]).mentioned_in("a.json", text, []).keys() == ["{name}"]
}

const name_parts: List<Text> = ["a", " ", "(", ")", ",", "=", "+", ":", "&", "'", "é", "."]

test "any name is found in a sentence, however it's escaped" (parts: List<u8>) {
  name = "x{parts.map(part => name_parts[Int(part) % name_parts.size]).join("")}.png"
  written = each(
    name,
    name.percent_encode(),
    name.replace("&", "&amp;").replace("é", "&eacute;").replace("'", "&#39;"),
    name.replace("&", `\u0026`).replace("é", `\u00e9`).replace("'", `\'`),
  )

  expect AssetNames.of([name]).mentioned_in("a.json", "see ({written}) here", []).keys() == [name]
}

test "a name whose extension is in capitals is found" {
  expect AssetNames.of(["GALA.JPG"]).mentioned_in("a.js", "'GALA.JPG'", []).keys() == ["GALA.JPG"]
}

test "a part of a longer name isn't a mention, and nor is a page" {
  expect mentioned(each("prepay.js", "a.pay.js", "pay.json", "pay.js.map", "index.html", "."))
    .is_empty()
}

test "a reference that's rewritten isn't a mention" {
  expect mentioned("pay.js", [Link { at: 3, target: 1 }]).is_empty()
  expect mentioned("pay.js pay.js", [Link { at: 3, target: 1 }]) == ["pay.js"]
}

test "the start of a rewritten reference isn't a mention, however its dot is written" {
  text = "import './a.css{each(".", `\.`, `\x2e`, "%2E")}js'"
  assets = AssetNames.of(["a.css.js", "a.css", "a.css_.js"])
  expect assets.mentioned_in("b.js", text, [Link { at: 15, target: 0 }]).is_empty()
}

test "a file's own name counts in quotes, but not as a title in a comment" {
  expect mentioned("/* app.js v2 */").is_empty()
  expect mentioned("new Worker('app.js')") == ["app.js"]
}

test "a file's own name counts in a URL, which may lead to another file with that name" {
  text = each(
    `import "../lib/app.js?v=2"`,
    `import "../lib/app.js#main"`,
    `"<script src=\"/lib/app.js\">"`,
    "url(https://a.example/lib/app.js)",
  )

  expect mentioned(text) == ["app.js"]
}

test "a name is found as a bundler, a stylesheet or a query writes it" {
  text = each(`"caf\xE9.png"`, `url(//a.example/caf\e9 .png)`, "?u=a%3Dcaf%C3%A9.png")
  expect AssetNames.of(["café.png"]).mentioned_in("a.js", text, []).keys() == ["café.png"]
}

type Spelling = plain | percent | entity | json | hex | braces | css

fn Spelling.write(self, character: Char) -> Text {
  code = Int(character)
  match self {
    :plain => "{character}"
    :percent => "{character}".bytes.map(byte => "%{Int(byte).hex(2)}").join("")
    :entity => "&#{code};"
    :json => "\\u{code.hex(4)}"
    :hex => "\\x{code.hex(2)}"
    :braces => "\\u\{{code.hex(1)}}"
    :css => "\\{code.hex(1)} "
  }
}

// Escapes the characters that the bits of `chosen` pick, and any that would begin an escape.
fn Spelling.escape(self, text: Str, chosen: u64) -> Text {
  var written = ""
  for nth, character in text.char_list() {
    escaped = @write(character)
    is_escaped = ((chosen >> (nth % 64)) & 1) == 1 or escaped.starts_with("{character}")
    written.add(if is_escaped { escaped } else { "{character}" })
  }

  written
}

test "any character in a name or beside it may be escaped, and then escaped again" (
  parts: List<u8>,
  inner: u64,
  outer: u64,
) {
  name = "x{parts.first_items(9).map(part => name_parts[Int(part) % name_parts.size]).join("")}.png"
  assets = AssetNames.of([name])
  for text in ["src=\"{name}\"", "a\n{name}\nb", "img/{name}?v"] {
    for first in Spelling.all {
      for second in Spelling.all {
        written = second.escape(first.escape(text, inner), outer)
        expect assets.mentioned_in("a.js", written, []).keys() == [name]
      }
    }
  }
}

// As PHP's urlencode and JavaScript's URLSearchParams write it.
fn in_query(text: Str) -> Text { text.percent_encode().replace("%20", "+") }

test "any space in a name may be a +, under or over any other escapes" (
  parts: List<u8>,
  pluses: u64,
  chosen: u64,
) {
  name =
    "x {parts.first_items(9).map(part => name_parts[Int(part) % name_parts.size]).join("")}.png"
  var written = ""
  for nth, character in name.char_list() {
    written.push_char(if character == ' ' and ((pluses >> nth) & 1) == 1 { '+' } else { character })
  }

  var texts = List<Text>()
  for query in [written, in_query(name), in_query(in_query("https://a.example/{name}"))] {
    for spelling in Spelling.all { texts.push(spelling.escape("?f={query}&w=1", chosen)) }
  }

  assets = AssetNames.of([name])
  for text in texts {
    expect assets.mentioned_in("a.html", text, []).keys() == [name]
  }
}

test "a + may be a name's own, but a space never stands for one" {
  assets = AssetNames.of(["a b.png", "a+b.png", "c++ d.png"])
  expect assets.mentioned_in("a.js", "'a+b.png'", []).keys() == ["a b.png", "a+b.png"]
  expect assets.mentioned_in("a.js", each("'a b.png'", "a%20b.png"), []).keys() == ["a b.png"]
  expect assets.mentioned_in("a.js", "c%2B%2B+d.png", []).keys() == ["c++ d.png"]
  expect assets.mentioned_in("a.html", "a+b.png", [Link { at: 3, target: 1 }]).is_empty()
}

test "a name is found in a file that's in Latin-1" {
  text = concat(["'caf", [0xe9], ".png'"])
  expect AssetNames.of(["café.png"]).mentioned_in("a.php", text, []).keys() == ["café.png"]
}
