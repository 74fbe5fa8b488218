// Imports in scripts, and import maps.
import server/scenarios { run_command, write_file }
import /src/main { live_page, refusal, release, released, served, stamp_for, with_files }

test "a change renames each script that leads to it, and a missing import is refused"
    with scenarios {
  home = """
    <link rel="modulepreload" href="js/fees.js">
    <script type="module" src="js/app.js"></script>
    <script type="module">import "./js/menu.js";</script>
    """

  with_files(
    [
      ("index.html", home),
      ("js/app.js", "import \{ rate } from \"./fees.js\";\nimport \"./menu.js\";\n"),
      ("js/fees.js", "export * from '../lib/rate.mjs';\n"),
      ("lib/rate.mjs", "export const rate = 2;\n"),
      ("js/menu.js", "export \{};\n"),
    ],
    () => {
      expect run_command("site out") == released("4 assets, 1 other file, 0 carried along")
      first = release()
      write_file("site/lib/rate.mjs", "export const rate = 3;\n")
      expect run_command("site out") == released("4 assets, 1 other file, 3 carried along")
      expect release()["js/menu.js"] == "js/menu.{stamp_for("export \{};\n")}.js"
      expect served(first["js/fees.js"]) == "export * from '../{first["lib/rate.mjs"]}';\n"
      expect served(first["lib/rate.mjs"]) == "export const rate = 2;\n"

      write_file("site/js/menu.js", "export \{};\nconst open = () => import(`./gone.js`);\n")
      expect refusal().starts_with("sitestamp: js/menu.js:2: refers to \"./gone.js\"")
    },
  )
}

test "imported JSON keeps its name, and routes and mentions need no file" with scenarios {
  script = [
    `import "lit";`,
    `import "https://cdn.example/gone.js";`,
    `import "/api/config.js";`,
    `import rates from "./rates.json" with { type: "json" };`,
    `// import "./gone.js"`,
    `const a = 'import "./gone.js"', b = /import("..\/gone.js")/,`,
    "  c = `import \"./gone.js\"`;",
    `loader.import("./gone.js");`,
    `import("./gone.js" + a);`,
    `new URL("./gone/", import.meta.url);`,
  ].join("\n")

  home = """
    <script type="module" src="app.js"></script>
    <script type="text/plain">import "./gone.js";</script>
    """

  with_files([("index.html", home), ("app.js", script), ("rates.json", "\{}\n")], () => {
    expect run_command("site out --route api/*")
      == released("1 asset, 2 other files, 0 carried along")
    expect served("app.{stamp_for(script)}.js") == script
  })
}

test "a loop through a script, a stylesheet and an SVG shares one checksum" with scenarios {
  with_files(
    [
      ("a.js", `import a from "./a.css" with { type: "css" }`),
      ("a.css", "url(a.svg)"),
      ("a.svg", `<svg><script href="a.js"/></svg>`),
    ],
    () => {
      expect Set.of(release().map((_, name) => copy name.cut_last('.').0)).size == 1
    },
  )
}

test "an import map leads to a loop, which is renamed along with its picture" with scenarios {
  home = `<script type="importmap">{"imports":{"a":"./a.js","lib/":"./lib/"}}</script>`
    + `<script type="module">import "a";</script>`

  with_files(
    [
      ("index.html", home),
      ("a.js", "import \"./b.js\";\n"),
      ("b.js", "import \"/a.js\";\nexport const logo = new URL(\"logo.png\", import.meta.url);\n"),
      ("logo.png", "one\n"),
    ],
    () => {
      expect run_command("site out") == released("3 assets, 1 other file, 0 carried along")
      write_file("site/logo.png", "two\n")
      expect run_command("site out") == released("3 assets, 1 other file, 3 carried along")
      expect live_page() == home.replace("a.js", release()["a.js"])
    },
  )
}

test "a local key in an import map stops the release, even if it's a file or a route"
    with scenarios {
  key = each("./a.js", "/api/a.js")
  home = "<script type=importmap>\{\"imports\": \{\n\"{key}\":\n\"./gone.js\"}}</script>"
  with_files([("index.html", home), ("a.js", "")], () => {
    stderr = """
      sitestamp: index.html:2: has an import map whose key "{key}" is a local URL, which renaming would defeat. Use a bare name, or a scope that ends in /
      sitestamp: index.html:3: refers to "./gone.js", but the site has nothing at /gone.js
      sitestamp: nothing was released

      """

    expect refusal("--route api/*") == stderr
  })
}

test "a local key before a base is reported as a key" with scenarios {
  home = """
    <script type="importmap">\{"imports":\{"./a.js":"https://cdn.example/a.js"}}</script>
    <base href="/app/">
    """

  with_files([("index.html", home), ("a.js", "export \{};\n")], () => {
    expect refusal().contains("which renaming would defeat")
  })
}
