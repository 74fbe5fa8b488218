test "styles, scripts, pictures, fonts and media are assets" {
  expect is_asset(each("a.css", "js/app.min.js", "LOGO.PNG", "v1.2/f.woff2", ".hidden.svg"))
}

test "pages, and files that are asked for by name, are not" {
  expect not is_asset(each("index.html", "robots.txt", "CNAME", "a.pdf", "a/.css", "a.css/b"))
}

test "a file's extension says how it is read" {
  expect syntax_of("a/INDEX.HTM") == :html
  expect syntax_of("a.svg") == :xml
  expect syntax_of("a.css") == :css
  expect syntax_of("a.css.map") == :opaque
}

expect stamped("v1.2/app.min.JS", "0123456789abcdef") == "v1.2/app.min.0123456789abcdef.JS"
