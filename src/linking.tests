import ./references { Location }

const paths: List<Text> = [
  "a.png", "css/a.png", "give/index.html", "thanks.html", "report.pdf", "b.png.html",
]

fn catalog() -> Catalog { Catalog.of(paths, ["/api/*"]) }

fn assets_in(path: Str, text: Str) -> List<Text> {
  catalog().links_in(path, text).map(link => paths[link.target])
}

fn reported(site: Catalog, path: Str, page: Str) -> List<Text> {
  _ = site.links_in(path, page) catch e { return e.problems.map(problem => problem.message()) }
  []
}

test "a reference is followed from its own file, or from the page's base" {
  expect assets_in("css/a.css", "url(a.png) url(../a.png)") == ["css/a.png", "a.png"]
  expect assets_in("b.html", "<a href=#top><base href=css/><img src=a.png><a href=#top>")
    == ["css/a.png"]
  expect assets_in("b.html", "<base href=//cdn.example><img src=/a.png>").is_empty()
  expect assets_in("b.html", `<iframe srcdoc="<base href=//a.example><img src=a.png>">`).is_empty()
  expect assets_in("b.html", "<base href=' css/ '><img src=a.png>") == ["css/a.png"]
}

test "pages, other files, routes and other sites are left as they are" {
  url = each("give", "give/", "thanks", "thanks.html", "report.pdf", "api/v1/qr.png", "//b/c.png")
  expect assets_in("b.html", "<a href='{url}'>").is_empty()
}

test "a folder is answered by any of its index pages" {
  index = each("index.html", "index.htm", "index.php")
  site = Catalog.of(["{index}", "give/{index}"], [])
  expect site.links_in("b.html", "<a href=/><a href=give><a href=give/>").is_empty()
}

test "an import is followed from its script, and needs its very file or a route" {
  expect assets_in("css/b.js", `import "./a.png"; import "/a.png"`) == ["css/a.png", "a.png"]
  for url in ["./report.pdf", "/api/a.js", "//a.example/a.js"] {
    expect assets_in("b.mjs", "import '{url}'").is_empty()
  }

  for url in ["./a", "./thanks", "./give", "./give/"] {
    expect assets_in("b.mjs", "import '{url}'") fails Stopped { .. }
  }
}

test "each kind of document is read by its own rules" {
  markup = `<title/><image href="a.png"/>`  // In HTML, that title never ends.
  expect assets_in(each("b.svg", "b.xhtml"), markup) == ["a.png"]
  expect assets_in(each("b.html", "b.htm"), "<img src=css/a.png>{markup}") == ["css/a.png"]
}

test "a reference that no file, page or route answers is refused" {
  url = each("b.png", "A.png", "a.png/", "css", "css/", "/", "thanks/", "old.html", "api")
  expect assets_in("b.html", "<a href='{url}'>") fails Stopped { .. }
}

test "every missing file is reported, with its line" {
  expect reported(catalog(), "css/a.css", "url(x.png)\nurl(a.png)\n\nurl(../y.png?2)") == [
    `css/a.css:1: refers to "x.png", but the site has nothing at /css/x.png`,
    `css/a.css:4: refers to "../y.png?2", but the site has nothing at /y.png`,
  ]
}

test "the problems of a page and of its frames are reported in the order of their lines" {
  page = "<img src=x.png>\n<iframe srcdoc='<img src=y.png>'></iframe>\n<img src=z.png>"
  expect reported(catalog(), "b.html", page) == [
    `b.html:1: refers to "x.png", but the site has nothing at /x.png`,
    `b.html:2: refers to "y.png", but the site has nothing at /y.png`,
    `b.html:3: refers to "z.png", but the site has nothing at /z.png`,
  ]
}

test "a page in UTF-16 is refused" {
  expect catalog().links_in("b.html", [0xff, 0xfe, '<', 0]) fails Stopped { .. }
  expect catalog().links_in("b.css", [0xfe, 0xff, 0, 'a']) fails Stopped { .. }
}

const samples: List<Text> = [
  `<img srcset="a.png 1x,css/a%2Epng" src=' a&#46;png?v=1.2'><a href=thanks.html title=a.png>`,
  `<p style="b:url(&quot;\61\2e png&quot;)"><style>b{c:url(a\.png)}/* url(a.png) */</style>`,
  `<svg><style>b{c:url(&#97;&period;png)}</style><use href="a.png#b.c"/><![CDATA[a.png]]></svg>`,
  `<base href=css/><iframe srcdoc="&lt;img src=a&amp;#46;png>"></iframe>`,
  `<meta http-equiv=refresh content="1.5;url='./a.png'"><script>"a.png"</script>`,
  `import{a}from"./\x61\u002epng";<script>new URL('css/a\56png?b.c',import.meta.url)</script>`,
  `<svg><script>import(&quot;./a\&#46;png");<![CDATA[import"/a]]>.png"</script></svg>`,
  `<script type=importmap>{"imports":{"a":".\/a\u002epng"},"scopes":{"/":{"a":"/a.png"}}}</script>`,
]

const damage = `<>"'\&#;%./ =()a`

test "each stamp leads a reference to the stamped file, and disturbs no other" (
  edits: List<(u8, u8)>,
  edit_count: u8,
) {
  stamp = "0123456789abcdef"
  site = Catalog.of(paths, ["*"])
  for sample in samples {
    var bytes = copy sample.bytes
    for (at, byte) in edits.first_items(edit_count % 4) {
      bytes.insert(Int(at) % bytes.size, damage[Int(byte) % damage.size])
    }

    for path in ["b.html", "b.svg", "b.css", "b.js"] {
      var stamped = copy bytes
      if local_targets(path, bytes).any(target => target.reference.is_map_key) {
        expect site.links_in(path, bytes) fails Stopped { .. }
        continue
      }

      for link in reverse site.links_in(path, bytes) {
        stamped = concat([stamped[..link.at], ".{stamp}", stamped[link.at..]])
      }

      expected = local_targets(path, bytes).map(target => match target.path {
        "a.png" => "a.{stamp}.png"
        "css/a.png" => "css/a.{stamp}.png"
        else => target.path
      })

      expect local_targets(path, stamped).map(target => target.path) == expected
    }
  }
}

expect samples.map(sample => assets_in("b.html", sample).size) == [3, 2, 2, 1, 1, 1, 2, 2]

test "a gallery's folder doesn't hide that its picture is missing" {
  site = Catalog.of(["gala.jpg/index.html"], [])
  expect site.links_in("b.html", "<img src=gala.jpg>") fails Stopped { .. }
}

test "a page answers under another name only where a browser could use a page" {
  (url, file) = each(
    ("x", "x.html"),
    ("x.bin", "x.bin.html"),
    ("x/", "x/index.htm"),
    ("x.js", "x.js/index.html"),
  )

  site = Catalog.of(["{file}"], [])
  for markup in [
    "<a href='@'>",
    "<area href='@'>",
    "<iframe src='@'>",
    "<frame src='@'>",
    "<embed src='@'>",
    "<object data='@'>",
    "<link rel=canonical href='@'>",
    "<meta http-equiv=refresh content='0;@'>",
  ] {
    expect site.links_in("b.html", markup.replace("@", url)).is_empty()
  }

  for markup in [
    "<img src='@'>",
    "<img srcset='@ 2x'>",
    "<script src='@'>",
    "<video poster='@'>",
    "<source src='@'>",
    "<link rel='alternate StyleSheet' href='@'>",
    "<link href='@' rel=icon>",
    "<p style='a:url(@)'>",
    "<style>a\{b:url(@)}</style>",
    "<td background='@'>",
    "<image href='@'>",
    "<script>import './@'</script>",
  ] {
    expect site.links_in("b.html", markup.replace("@", url)) fails Stopped { .. }

    // A program may answer with anything.
    expect Catalog.of(["x/index.php"], []).links_in("b.html", markup.replace("@", "x/")).is_empty()
  }
}

test "a shape may be a part of a page" {
  expect assets_in("thanks.html", "<use href=/thanks#a fill=url(/thanks#b)>").is_empty()
}

test "an empty frame has no references" {
  expect assets_in("b.html", "<iframe srcdoc=''></iframe><img src=a.png>") == ["a.png"]
}

test "a missing file isn't overlooked in a frame that has a base" {
  page = `<iframe srcdoc="<base href=/><img src=gone.png>">`
  expect assets_in("b.html", page) fails Stopped { .. }
}

test "a missing file isn't overlooked after a base that browsers ignore" {
  expect assets_in("b.html", "<base href='javascript:;'><img src=gone.png>") fails Stopped { .. }
}

test "a missing file isn't overlooked in a refresh with no semicolon" {
  refresh = "<meta http-equiv=refresh content='0 ./thanks.html'>"
  expect assets_in("give/b.html", refresh) fails Stopped { .. }
}

// At each @, a browser reads ./a.png as css/a.png.
const surroundings: List<(Text, Text)> = [
  ("css/b.html", "@"),
  ("css/b.html", "<base href='javascript:;'><base href='/'>@"),
  ("css/b.html", "<base href=' DATA:,'>@"),
  ("css/b.html", "<svg><base href='//a.example'/></svg>@"),
  ("css/b.html", "<svg><title>@</title></svg>"),
  ("css/b.xhtml", "<script><![CDATA[ '<!--<script>' ]]></script>@"),
  ("css/b.xhtml", "<textarea><![CDATA[ </textarea><!-- ]]></textarea>@"),
  ("b.html", `<base href=css/><iframe srcdoc="@">`),
  ("b.html", `<iframe srcdoc="<base href=css/>@">`),
  ("b.html", `<base href=css/more/><iframe srcdoc="<base href=../>@"></iframe>`),
  ("css/b.html", "@<base href=/css/other.html>"),
]

test "every kind of reference is rewritten or refused, whatever surrounds it" {
  (path, page) = each(surroundings)
  for markup in [
    "<img src='@'/>",
    "<image src='@'/>",
    "<a href='@'/>",
    "<p style='a:url(@)'/>",
    "<script>import('@')</script>",
    "<script type='module'>new URL('@', import.meta.url)</script>",
    "<thead background='@'/>",
    "<tbody background='@'/>",
    "<tfoot background='@'/>",
    "<meta http-equiv='refresh' content=' 1.5 @'/>",
    "<meta http-equiv='refresh' content='0 ; @'/>",
  ] {
    text = page.replace("@", markup)
    expect assets_in(path, text.replace("@", "./a.png")) == ["css/a.png"]
    expect assets_in(path, text.replace("@", "./gone.png")) fails Stopped { .. }
  }
}

test "an import map is followed from its page's base" {
  map = `<script type=ImportMap>{"imports": {"@": "./a.png"}}</script>`
  expect assets_in("b.html", "<base href=css/>{map}") == ["css/a.png"]
  expect assets_in("give/b.html", map) fails Stopped { .. }
  expect assets_in("b.html", map.replace("@", "//a.example/a.js")) == ["a.png"]
  expect assets_in("b.html", "<base href=//a.example>{map.replace("@", "/a.js")}").is_empty()
}

// None stands for no <base>.
const bases: List<Text?> = [none, "", "/", "css/", "/css/", "../", "javascript:;", "//a.example/"]

// Writes a <base> before or after some markup.
fn around(markup: Str, base: Text?, is_first: Bool) -> Text {
  url = base else return markup
  if is_first { "<base href='{url}'>{markup}" } else { "{markup}<base href='{url}'>" }
}

test "a reference gets the file that a browser fetches on reaching it, or is refused" {
  site = Catalog.of(["a.png", "css/a.png", "css/css/a.png", "css/css/css/a.png"], [])
  (path, url) = (each("b.html", "css/b.html"), each("./a.png", "/a.png", "../a.png"))
  (outer, is_outer_first) = (each(bases), each(false, true))
  for markup in [
    "<img src='@'>",
    "<a href='@'>",
    "<style>a\{b:url(@)}</style>",
    "<script>import('@')</script>",
  ] {
    for inner in bases {
      for is_inner_first in [false, true] {
        var page = "\n{markup.replace("@", url)}\n"
        if inner is not none {
          page = "<iframe srcdoc=\"{around(page, inner, is_inner_first)}\"></iframe>"
        }

        page = around(page, outer, is_outer_first)

        // A browser knows only the bases that it has passed, but the author may have meant them
        // all.
        var known = Location.local(path), meant = Location.local(path)
        for (base, is_first) in [(outer, is_outer_first), (inner, is_inner_first)] {
          written = base else continue
          meant = meant.with_base(written)
          if is_first { known = known.with_base(written) }
        }

        if meant == :elsewhere {
          expect site.links_in(path, page).is_empty()
        } else if known.follow(url) == meant.follow(url) {
          targets =
            site.links_in(path, page).map(link => Location.local(site.indexes.keys()[link.target]))
          expect targets == [known.follow(url)]
        } else {
          expect reported(site, path, page) == [
            "{path}:2: refers to \"{url}\" before a <base> that changes where it leads. Put <base> first",
          ]
        }
      }
    }
  }
}

test "a late base is blamed, whether the reference leads to a page, a route or nothing" {
  url = each("thanks.html", "api/give", "gone.png")
  messages = reported(catalog(), "b.html", "<a href={url}><base href={each("css/", "api/")}>")
  expect messages.size == 1 and messages[0].ends_with("Put <base> first")
}
