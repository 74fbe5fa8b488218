fn from_page(url: Str) -> Location { Location.local("news/2027/gala.html").follow(url) }

test "a relative URL starts in its file's folder, and a rooted one at the top" {
  expect from_page("a.png") == :local("news/2027/a.png")
  expect from_page("./x/../../a.png?v=1/2#b.c") == :local("news/a.png")
  expect from_page(each("/a.png", "../../../../a.png", `..\%2e%2E\a.png`)) == :local("a.png")
  expect from_page("/img//a.png") == :local("img/a.png")
  expect from_page("/12:30.png") == :local("12:30.png")
  expect from_page("12:30.png") == :local("news/2027/12:30.png")
  expect from_page(each("#top", "?page=2")) == :local("news/2027/gala.html")
}

test "a folder keeps its slash" {
  expect from_page(each("..", "../", "/news/", "/news/.")) == :local("news/")
  expect from_page(each("/", "../..")) == :local("")
}

test "escapes are decoded once" {
  expect from_page("/caf%C3%A9%20%2541.png") == :local("café %41.png")
  expect from_page("/100%.png") == :local("100%.png")
  expect from_page("/a%2Fb.png") == :local("a%2Fb.png")
  expect Location.local("%41/a.css").follow("b.png") == :local("%41/b.png")
}

test "a URL with a scheme or a host leaves the site" {
  url = each("https://a.example/a.css", "//a.example/a", `\\a.example`, "data:,a", "MAILTO:a@b")
  expect from_page(url) == :elsewhere
  expect Location.elsewhere.follow("/a.png") == :elsewhere
}

fn reference_to(url: [u8]) -> Reference? {
  var decoded = Decoded.new()
  for at, byte in url { decoded.add([byte], at) }
  decoded.reference()
}

test "spaces around a URL, and line breaks in it, are dropped" {
  expect reference_to(" a\n.png?v=1.2 ")
    == Reference { url: copy "a.png?v=1.2".bytes, at: 1, stamp_at: 3 }
  expect reference_to(each("", " \n")) is none
}

const pieces: List<Text> = [
  "a",
  ".",
  "..",
  "/",
  `\`,
  "%2e",
  "%2F",
  "%",
  "2",
  " ",
  "\n",
  "?",
  "#",
  ":",
]

type Piece = Int where 0 <= it < 14

test "a stamped URL leads to the stamped file, however it's spelled" (
  before: List<Piece>,
  after: List<Piece>,
) {
  parts = before.map(piece => pieces[piece]).join("")
  url = "{parts}{each(".", "%2E", "%2\te")}png{after.map(piece => pieces[piece]).join("")}"
  reference = reference_to(url) else panic("it isn't blank")
  here = Location.local("a/b.css")
  if here.follow(reference.url) is :local(path) and names.extension(path) == "png" {
    at = reference.stamp_at else panic("it has no place for a stamp")
    stamp = "0123456789abcdef"
    stamped = reference_to("{url[..at]}.{stamp}{url[at..]}") else panic("it isn't blank")
    expect here.follow(stamped.url) == :local(names.stamped(path, stamp))
  }
}
