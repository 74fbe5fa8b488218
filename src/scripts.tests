fn urls_in(script: Str) -> List<Text> {
  references_in(script).map(reference => reference.url.utf8_lossy())
}

// @ is the string. A space may be left out, but a ~ stands for one that's needed.
const forms: List<Text> = [
  `import @`,
  `import @ with { type : "./no.js" }`,
  `import~a~from @`,
  `import~from~from @`,
  `import * as~from~from @`,
  `import~defer * as~a~from @`,
  `import { } from @`,
  `import~é , { from , import~as~b , "./no.js" as~c , } from @ assert { type : "css" }`,
  `import~a , * as~b~from @`,
  `import~\u{61} , { \u{62}c , \u0064 } from @`,
  `export * from @`,
  `export * as~default~from @`,
  `export * as "./no.js" from @`,
  `export { a~as "./no.js" , default } from @`,
  `await~import ( @ )`,
  `[ ... import ( @ , ) ]`,
  `import ( @ , { with : { type : "json" } } )`,
  `import ( import ( @ ) )`,
  `new~URL ( @ , import . meta . url ) . href`,
  `new~Worker ( new~URL ( @ , import . meta . url , ) )`,
]

test "each form is found with any quotes, minified or not" {
  form = each(forms)
  for gap in ["", " ", "\r\n", "/* ' */", "// \"\n"] {
    spaced = form.replace(" ", gap).replace("~", if gap == "" { " " } else { gap })
    for quote in ["'", "\"", "`"] {
      script = spaced.replace("@", "{quote}./a.min.js?v=1.2#b{quote}")
      expect urls_in(script) == ["./a.min.js?v=1.2#b"]
      expect references_in(script)[0].stamp_at == script.find_bytes(".js?")
    }
  }
}

test "an import has to begin as a path does, but a new URL needn't" {
  expect urls_in(`import "/a"; import "../b.json"; import "\x2e\/c.js"`)
    == ["/a", "../b.json", "./c.js"]
  expect urls_in(`new URL("img/a%2EPNG?b", import.meta.url)`) == ["img/a%2EPNG?b"]
}

const lookalikes: List<Text> = [
  `import "lit"; import a from "lib/no.js"; import(".no.js"); import " ./no.js"; import ""`,
  `import "https://a.example/no.js"`,
  `import("./no.js" + a); import(a + "./no.js"); import("./no.js".trim())`,
  "import(`./no$\{a}.js`); import(`$\{a}./no.js`); import(tag`./no.js`)",
  `fetch("./no.js"); new Worker("./no.js"); import.meta.resolve("./no.js")`,
  `a.import("./no.js"); a?. import("./no.js"); this.#import("./no.js")`,
  `reimport("./no.js"); $import("./no.js"); éimport("./no.js"); import_("./no.js")`,
  `a = { import: "./no.js", from: "./no.js", import(b = "./no.js") {} }`,
  "export default from\n'./no.js'",
  "export \{ a }; from\n'./no.js'",
  `export { a }`,
  `new URL("./no.js"); new URL("./no.js", base); URL("./no.js", import.meta.url)`,
  `new URL("./no.js", import.meta.url + "/"); new URL("./no.js" + a, import.meta.url)`,
  `new URL("./no.js/", import.meta.url); new URL("no.json?a.png", import.meta.url)`,
  `/* import "./no.js" */ // import "./no.js"`,
  `a = 'import "./no.js"' + /import("..\/no.js")/`,
  "a = `import './no.js' $\{b} import './no.js'`",
]

test "what only looks like a reference is passed over" {
  expect urls_in("{each(lookalikes)}\nimport './real.js'") == ["./real.js"]
}

// Each has a place for statements.
const surroundings: List<Text> = [
  "@",
  "a = `'$\{() => \{ @ }}\"`",
  "a = b / 2; @; c = d / 2",
  `if (a) /["]/.test(b); @`,
  `f(a => { @ }) / 2`,
]

test "a script has just the references that were put in it" (parts: List<(u8, u8, u8)>) {
  var script = "", expected = List<Text>()
  for nth, (form, lookalike, around) in parts {
    script.add("{lookalikes[Int(lookalike) % lookalikes.size]}\n;")
    script.add(forms[Int(form) % forms.size].replace("~", " ").replace("@", "'./{nth}.js'"))
    script = surroundings[Int(around) % surroundings.size].replace("@", script) + ";"
    expected.push("./{nth}.js")
  }

  expect urls_in(script) == expected
}

test "bad syntax doesn't hide the next line" {
  broken = each("import", "import(", "export *", "new URL('a.png',", "a = 'b", "a = /b", ")]}")
  expect urls_in("{broken}\nimport './real.js'") == ["./real.js"]
}

test "a damaged script still gives references that are in order" (edits: List<(u8, u8)>, size: u8) {
  var script = concat([
    `import{a}from"./\u{61}\x2ejs";/**/export*from'/\ud83d\udc96\56js';/[/]/;`,
    "`$\{import(`./c.js`)}`;new URL('d\\\n.png',import.meta.url)",
  ])

  for (at, byte) in edits { script[Int(at) % script.size] = byte }
  script.truncate(size)
  offsets = references_in(script).filter_map(reference => reference.stamp_at)
  expect offsets.is_sorted() and offsets.all(at => at < script.size)
}
