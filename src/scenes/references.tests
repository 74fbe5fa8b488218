// What a page's or a stylesheet's references need, for the release to go live.
import io
import server/scenarios { remove_file, run_command, write_file }
import /src/main { live_page, refusal, release, released, served, with_files, with_site }

test "a reference to a missing file stops the release" with scenarios {
  with_site(() => {
    _ = release()
    before = served("index.html")
    write_file("site/index.html", "new")
    remove_file("site/logo.png")
    stderr = """
      sitestamp: css/main.css:1: refers to "../logo.png", but the site has nothing at /logo.png
      sitestamp: nothing was released

      """

    expect refusal() == stderr
    expect served("index.html") == before
  })
}

test "a route needs no file" with scenarios {
  with_site(() => {
    write_file("site/index.html", "<a href=/pay/card>")
    _ = refusal("--route api/*")
    _ = release("--route api/* --route pay/*")
  })
}

test "a URL in an @supports condition is only a mention" with scenarios {
  with_site(() => {
    css = `@supports (mask: url(x.svg)) { a { color: teal } }`
    write_file("site/css/main.css", css)
    expect served(release()["css/main.css"]) == css

    write_file("site/css/x.svg", "<svg/>")
    expect served(release()["css/main.css"]) == css
    expect served("css/x.svg") == "<svg/>"

    write_file("site/css/main.css", css.replace("color: teal", "mask: url(gone.svg)"))
    expect refusal().contains("gone.svg")
  })
}

test "a reference before a base that changes where it leads stops the release" with scenarios {
  link = "<link rel=\"stylesheet\" href=\"m.css\">\n"
  base = "<base href=\"/app/\">\n"
  with_files(
    [
      ("index.html", "<title>Give</title>\n{link}{base}"),
      ("m.css", "a\{}\n"),
      ("app/m.css", "b\{}\n"),
    ],
    () => {
      stderr = """
        sitestamp: index.html:2: refers to "m.css" before a <base> that changes where it leads. Put <base> first
        sitestamp: nothing was released

        """

      expect refusal() == stderr and not io.exists("out/current")

      write_file("site/index.html", "{link.replace("m.css", "/m.css")}{base}{link}")
      write_file("site/thanks.html", "{link}<base href=\"/\">\n")
      expect run_command("site out") == released("2 assets, 2 other files, 0 carried along")
      expect live_page().ends_with(link.replace("m.css", "m.c2e78553799004b5.css"))
      expect served("thanks.html")?.contains("m.bb4263d9ed62ec80.css") == true
    },
  )
}

test "a reference is followed through the escapes of its own language" with scenarios {
  home = """
    <link rel="stylesheet" href="m.css">
    <script src="app.js"></script>
    <img srcset="q&amp;a.png 1x, our%20team.jpg 2x">
    """

  with_files(
    [
      ("index.html", home),
      ("m.css", `a { background: url(l\6f go.png) }`),
      ("app.js", `import("./f\145es.js");`),
      ("fees.js", "export const fee = 2;\n"),
      ("logo.png", "one\n"),
      ("q&a.png", "qa\n"),
      ("our team.jpg", "jpg\n"),
      ("old/banner.png", "banner\n"),
    ],
    () => {
      expect run_command("site out") == released("7 assets, 1 other file, 0 carried along")
      write_file("site/logo.png", "two\n")
      write_file("site/fees.js", "export const fee = 3;\n")
      expect run_command("site out") == released("7 assets, 1 other file, 4 carried along")

      result = run_command("site out --skip ./ol?/")
      expect result.stdout == "released: 6 assets, 1 other file, 1 carried along\n"
      expect result.exit_code == 0 and result.stderr.contains("old/banner.f36c0ad3d642e52c.png")
    },
  )
}

test "a frame's base starts from its page's base" with scenarios {
  home = """
    <base href="/app/">
    <iframe srcdoc="<base href=img/><img src=a.png>
    <img src=b.png>"></iframe>
    """

  with_files([("index.html", home)], () => {
    for path in ["app/img/a.png", "app/b.png", "img/b.png", "b.png"] {
      write_file("site/{path}", "png\n")
    }

    expect refusal().starts_with(
      `sitestamp: index.html:3: refers to "b.png", but the site has nothing at /app/img/b.png`
    )
  })
}
