fn urls_in(page: Str, is_xml: Bool = false) -> List<Text> {
  references_in(page, is_xml).referrer.references.map(reference => reference.url.utf8_lossy())
}

test "URL attributes are found with any quotes and case" {
  expect urls_in(`<LINK HREF=a.css><img alt=">" src = 'b.png'><video poster="c.jpg" src="">`)
    == ["a.css", "b.png", "c.jpg"]
  expect urls_in(`<noscript><a href="q&amp;a.html?x&copy=1"></noscript>`) == ["q&a.html?x&copy=1"]
}

test "each attribute that holds a URL is read, but only on its own elements" {
  (attribute, elements) = each(
    ("href", "a area link script use image feImage pattern textPath"),
    ("xlink:href", "a script use image feImage pattern textPath"),
    ("href", "linearGradient radialGradient filter mpath"),
    ("xlink:href", "linearGradient radialGradient filter mpath"),
    ("src", "img script iframe frame embed audio video source track input"),
    ("poster", "video"),
    ("data", "object"),
    ("background", "body table tr td th"),
    ("srcset", "img source"),
    ("imagesrcset", "link"),
  )

  is_xml = each(false, true)
  for element in elements.words() {
    expect urls_in("<{element} {attribute}='a.png'/>", is_xml) == ["a.png"]
  }

  expect urls_in("<my-card {attribute}='a.png'/>", is_xml).is_empty()
}

test "each attribute that holds CSS is read" {
  attributes = "style fill stroke filter mask cursor clip-path marker-start marker-mid marker-end"
  for attribute in attributes.words() {
    expect urls_in("<path {attribute}='url(a.svg#b)'/>") == ["a.svg#b"]
  }
}

test "each candidate in a srcset is found" {
  expect urls_in(`<img srcset=" a.png 1x,b,c.png 2x , d.png, data:,e">`)
    == ["a.png", "b,c.png", "d.png", "data:,e"]
  expect urls_in("<{each("source srcset", "link imagesrcset")}='a.png 1x,b.png 2x'>")
    == ["a.png", "b.png"]
}

test "styles in a page are read as CSS" {
  page = `<style>a{b:url(a&amp;.png)}</style><p style="b:url(&quot;b&#46;png&quot;)">`
  expect urls_in(page) == ["a&amp;.png", "b.png"]
  expect references_in(page, false).referrer.references.map(reference => reference.stamp_at)
    == [page.find_bytes(".png"), page.find_bytes("&#46;")]
}

test "a refresh refers to where it goes" {
  content = each("0;url=./a.html", "1.5, URL = './a.html'", "5; ./a.html")
  expect urls_in("<meta content=\"{content}\" http-equiv=Refresh>") == ["./a.html"]
}

test "what only looks like a reference is passed over" {
  markup = each(
    "<!-- <img src=a.png> -->",
    `<script>write("<img src=a.png>")</script>`,
    "<svg></svg><script/><img src=a.png></script>",
    "<textarea><img src=a.png></textarea>",
    "1 < 2, src=a.png </>",
    "<my-icon src=heart>",
    "<form action=/pay>",
    "<meta name=description content=a.png><meta http-equiv=refresh content=30>",
  )

  expect urls_in("{markup}<img src=real.png src=repeat.png>") == ["real.png"]
}

test "an element that holds only text has no tags in it" {
  element = each("script", "style", "textarea", "title", "xmp", "iframe", "noembed", "noframes")
  expect urls_in("<{element}><img src=a.png></{element}><img src=real.png>") == ["real.png"]
}

test "only the first base with a URL counts" {
  expect references_in("<base target=a><base href=/b/><base href=/c/>", false)
    == Findings { referrer: Referrer { base: Base { url: copy "/b/".bytes, at: 21 } } }
}

test "a base in a template doesn't count" {
  expect references_in("<template><base href=//a.example></template><base href=/b/>", false)
    == Findings { referrer: Referrer { base: Base { url: copy "/b/".bytes, at: 50 } } }
}

test "a frame's own markup is read, with its own base" {
  page = `<iframe srcdoc="<img src=&quot;a.png&quot;>" src=b.html></iframe>`
  targets = references_in(page, false).referrer.targets_from("c.html")
  expect targets.map(target => target.reference.url.utf8_lossy()) == ["a.png", "b.html"]
  expect targets[0].reference.stamp_at == page.find_bytes(".png")

  framed = references_in(`<iframe srcdoc="<base href=//a.example><img src=a.png>">`, false)
  expect framed.referrer.base is none
  [frame] = framed.referrer.frames else panic("there's one frame")
  expect frame.base?.url.utf8_lossy() == "//a.example" and frame.references.size == 1
}

test "SVG follows XML's rules, in a page or on its own" {
  svg = """
    <svg><title/><style/><use xlink:href="a.svg#b"/><![CDATA[ > <image href="no.png"/> ]]>
    <style><![CDATA[ @import "c.css"; ]]></style><style>@import &quot;d.css&quot;;</style>
    <path fill="url(e.svg#f)"/></svg>
    """

  expect urls_in(svg, each(false, true)) == ["a.svg#b", "c.css", "d.css", "e.svg#f"]
}

// This is one of README.md's limits.
test "a style in XML keeps its comments, and its entities too if it has any CDATA" {
  expect urls_in("<style><!-- a\{b:url(a.png)} --></style>", true) == ["a.png"]
  expect urls_in("<style><![CDATA[]]>a\{b:url(q&amp;a.png)}</style>", true) == ["q&amp;a.png"]
}

test "XML may have a stylesheet before it, and prefixes on its names" {
  svg = """
    <?xml-stylesheet href="a.css"?><s:svg><s:title>A</s:title>
    <s:style>@import "b.css";</s:style><s:image x:href="c.png"/></s:svg>
    """

  expect urls_in(svg, true) == ["a.css", "b.css", "c.png"]
}

test "an inline script is read just if a browser would take it for JavaScript" {
  script = `<script @>import("./a.js?b&amp;c")</script>`
  for attributes in [
    "",
    "type",
    "type=' Module '",
    "type=text/javascript",
    "TYPE=Application/X-ECMAScript",
    "language=JavaScript1.2",
    "type='' language=vbscript",
    "nomodule",
  ] {
    expect urls_in(script.replace("@", attributes)) == ["./a.js?b&amp;c"]
  }

  for attributes in [
    "type=text/plain", "type=application/ld+json", "type=text/babel", "type=' '", "type=javascript",
    "type='text/javascript;charset=utf-8'", "language=vbscript", "src",
  ] {
    expect urls_in(script.replace("@", attributes)).is_empty()
  }
}

test "an event attribute isn't read, and nor is the text of a script that has a file" {
  page = each(
    `<a href=b.js onclick="@">`,
    "<script src=b.js>@</script>",
    "<svg><script xlink:href='b.js'>@</script></svg>",
  )

  expect urls_in(page.replace("@", "import('./a.js')"), each(false, true)) == ["b.js"]
}

test "a script's bad syntax ends with its element" {
  page = "<script>{each("`", "/*", "'", "import")}</script><script>import './a.js'</script>"
  expect urls_in("{page}<img src='b.png'/>", each(false, true)) == ["./a.js", "b.png"]
}

test "a script in SVG or XHTML may have entities, comments and CDATA" {
  svg = """
    <svg><script>a &lt; import(&quot;./a&#46;js&quot;)<!--
    import("./no.js") -->//<![CDATA[
    "<image href='no.png'/>&quot;"; import("./b.js")]]>; import("./c.js")</script></svg>
    """

  found = references_in(svg, each(false, true)).referrer.references
  expect found.size == 3
  for nth, dot in ["&#46;", `.js")]]>`, `.js")</`] {
    expect found[nth].stamp_at == svg.find_bytes(dot)
  }
}

test "a damaged page still gives references that are in order" (edits: List<(u8, u8)>, size: u8) {
  var page = concat([
    `<!--a--></><img srcset="a.png 1x,b.png" style='c:url(d&#46;png)'><svg><![CDATA[]]>`,
    `<style>@import "e.css"</style></svg><meta http-equiv=refresh content="0;url='f.html'">`,
  ])

  for (at, byte) in edits { page[Int(at) % page.size] = byte }
  page.truncate(size)
  found = references_in(page, each(false, true)).referrer.references
  offsets = found.filter_map(reference => reference.stamp_at)
  expect offsets.is_sorted() and offsets.all(at => at < page.size)
}
