fn urls_in(css: Str) -> List<Text> {
  references_in(css).map(reference => reference.url.utf8_lossy())
}

test "url() is found with any quotes, case and spacing" {
  expect urls_in(`a{b:url(1.png),URL( "2 .png" ) url('3).png');c:url( 4.png )}`)
    == ["1.png", "2 .png", "3).png", "4.png"]
  expect urls_in(`src: url(f.eot?#iefix) format("eot"), local("F")`) == ["f.eot?#iefix"]
  expect urls_in(`a{b:url(/*.png)} c{d:url(cut.png`) == ["/*.png", "cut.png"]
}

test "@import and image-set() take plain strings" {
  expect urls_in("\u{feff}@import'a.css';@IMPORT /**/ \"b.css\" print;@import url(c.css);")
    == ["a.css", "b.css", "c.css"]
  expect urls_in(`a{b:image-set("1.avif" type("image/avif"), "2.png" 2x);content:"3.png"}`)
    == ["1.avif", "2.png"]
  expect urls_in(`a{b:-webkit-image-set("1.png" 1x);c:src("2.png")}`) == ["1.png", "2.png"]
}

test "what only looks like a reference is passed over" {
  css = each(
    "/* url(a.png) */",
    `a{content:"\" url(a.png)"}`,
    `a{b:my-url(a.png)}`,
    "@namespace svg url(a.png);",
    `a{b:url() url("")}`,
    `a{b:url(a b.png)}`,
    "a\{b:url('a.png\n)}",
    `.a\'b{}`,
  )

  expect urls_in("{css} z\{b:url(real.png)}") == ["real.png"]
}

test "escapes are decoded, and the stamp goes before the whole of one" {
  css = `u\72l(caf\e9 \(1\)\2e png)`
  expect urls_in(css) == ["café(1).png"]
  expect references_in(css)[0].stamp_at == css.find_bytes(`\2e`)
  expect urls_in("url('a\\\r\nb.png')") == ["ab.png"]
  expect urls_in("url(\\{each("0", "d800", "110000")} .png)") == ["\u{fffd}.png"]
}

test "damaged CSS still gives references that are in order" (edits: List<(u8, u8)>, size: u8) {
  var css = copy `@import "a\2e css";/**/b{c:url( d.png ) image-set('e.png' 1x)}`.bytes
  for (at, byte) in edits { css[Int(at) % css.size] = byte }
  css.truncate(size)
  offsets = references_in(css).filter_map(reference => reference.stamp_at)
  expect offsets.is_sorted() and offsets.all(at => at < css.size)
}

table Wrapper | around: Str {
  negated     | "not (@)"
  first       | "(@) and (a: url(no.png))"
  second      | "selector(:is(a)) or /* \{ */ (@)"
  block       | `(--a: {b: url(no.png); c: "{"} @media url(no.png)) and (@)`
}

test "no URL in a supports condition is a reference, and each one around it is" (
  wrappers: List<Wrapper>,
) {
  var condition = "(a: {each("url(no.png)", `URL("no.png")`, `image-set("no.png" 1x)`)})"
  for wrapper in wrappers { condition = wrapper.around.replace("(@)", "({condition})") }
  for rule in [
    `@supports ? { a { b: url(1.png) } }`,
    `@SUPPORTS/**/?{@supports ?{a{b:image-set("1.png" 1x)}}}`,
    `a { @supports ? { b: url(1.png) } }`,
    `@supports ?; a { b: url(1.png) }`,
    `@import url(1.png) supports(?);`,
    `@import "1.png" layer(a) Supports(?) print;`,
    `a { b: if(supports(?): url(1.png); else: none) }`,
  ] {
    expect urls_in("{rule.replace("?", condition)} z\{b:url(2.png)}") == ["1.png", "2.png"]
  }
}

// It has to go on matching the custom property, which is rewritten.
expect urls_in(`@container style(--a: url(1.png)) {}`) == ["1.png"]
