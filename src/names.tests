test "styles, scripts, pictures, fonts and media are assets" {
  expect is_asset(each("a.css", "js/app.min.js", "LOGO.PNG", "v1.2/f.woff2", ".hidden.svg"))
}

test "no kind of asset is dropped from the list" {
  endings = each(
    "css js mjs wasm",
    "png apng jpg jpeg gif webp avif jxl bmp svg ico cur",
    "woff woff2 ttf otf eot",
    "mp3 m4a ogg opus wav flac mp4 webm ogv vtt",
  )

  for ending in endings.words() { expect is_asset("a.{ending}") }
}

test "each format that browsers embed is an asset under all of its usual extensions" {
  endings = each(
    "jpg jpeg jpe jfif pjpeg pjp",
    "svg svgz",
    "heic heif",
    "ttf otf ttc",
    "mp4 m4a m4v mov aac",
    "ogg oga ogv opus",
    "webm weba",
    "js mjs cjs",
  )

  for ending in endings.words() { expect is_asset("a.{ending}") }
}

test "pages, and files that are asked for by name, aren't assets" {
  expect not is_asset(each("index.html", "robots.txt", "CNAME", "a.pdf", "a/.css", "a.css/b"))
}

test "a file's extension says how it is read" {
  expect syntax_of("a/INDEX.HTM") == :html
  expect syntax_of("a.svg") == :xml
  expect syntax_of("a.css") == :css
  expect syntax_of(each("a.js", "a.MJS")) == :script
  expect syntax_of("a.cjs") == :opaque
  expect syntax_of("a.css.map") == :opaque
}

expect stamped("v1.2/app.min.JS", "0123456789abcdef") == "v1.2/app.min.0123456789abcdef.JS"

test "a stamp can be taken out again" {
  path = each("a.css", "v1.2/lib.min.JS", "é/a..png", "a.0123456789abcdef.png")
  expect unstamped(stamped(path, "0123456789abcdef")) == path
}
