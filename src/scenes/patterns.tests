// The ways to write a pattern, and the mistake of beginning one with the site's own path.
import io
import server/scenarios { run_command, write_file }
import /src/main { refusal, release, released, served_names, tree_at, with_files }

test "every kind of pattern means the same after / and after ./" with scenarios {
  with_files([("index.html", "<a href=api/give>"), (".a.png", "abc"), (".env", "")], () => {
    top = each("", "/", "./")
    _ = release("--skip {top}.env --keep {top}.a.png --route {top}api/*")
    expect served_names() == [".a.ba7816bf8f01cfea.png", ".a.png", "index.html"]
  })
}

test "a pattern may begin with ./, but not with the site's own path" with scenarios {
  with_files(
    [
      ("index.html", "<a href=\"/api/give\">Give</a>\n"),
      ("drafts/new.html", "Soon\n"),
      ("drafts/new.png", "png\n"),
    ],
    () => {
      expect run_command("site out --skip ./drafts --route ./api/*")
        == released("0 assets, 1 other file, 0 carried along")

      before = tree_at("out/current")
      stderr = """
        sitestamp: site/drafts/: is a --skip pattern that matches nothing. Patterns start at the top of the site, so use "drafts/"
        sitestamp: nothing was released

        """

      expect refusal("--skip site/drafts/ --route api/*") == stderr
      expect tree_at("out/current") == before
    },
  )
}

test "a pattern with the site's path is refused, even if SITE is ./site/" with scenarios {
  with_files([("index.html", "Give\n"), ("notes.md", "x\n")], () => {
    result = run_command("./site/ out --skip site/*.md")
    expect result.exit_code == 1 and result.stderr.starts_with("sitestamp: site/*.md: ")
  })
}

test "however a shell would name a draft, it's skipped or I'm told how to skip it" with scenarios {
  set_time_limit(120s)
  with_files([("web/index.html", "Give"), ("web/drafts/new.html", "Soon")], () => {
    folder = each("site/web", "./site/web", "site/web/", "./site/web/")
    start = each("", "./", "site/web/", "./site/web/", "{folder}/")
    rest = each("drafts", "drafts/", "drafts/new.html", "*/new.html", "d*")

    pattern = "{start}{rest}"
    var result = run_command("{folder} out --skip {pattern}")
    if start is not "" | "./" {
      expect result.exit_code == 1 and not io.exists("out/current")
      expect result.stderr.starts_with("sitestamp: {pattern}: ")
      advice = result.stderr.split('"').get(1) else panic("no pattern is suggested")
      result = run_command("{folder} out --skip {advice}")
    }

    expect result == released("0 assets, 1 other file, 0 carried along")
    expect served_names() == ["index.html"]
  })
}

test "a site may have a folder with its own name, and a pattern may match nothing" with scenarios {
  with_files(
    [
      ("index.html", "Give\n"),
      ("drafts/a.html", "A\n"),
      ("site/drafts/b.html", "B\n"),
      ("site/drafts/c.png", "png\n"),
    ],
    () => {
      expect run_command("site out --skip site/drafts --skip site/none")
        == released("0 assets, 2 other files, 0 carried along")
      expect served_names() == ["drafts/a.html", "index.html"]
    },
  )
}

test "a pattern may match nothing, unless SITE's path is all that's in its way" with scenarios {
  with_files([("index.html", "Give"), ("drafts/new.html", "Soon")], () => {
    option = each(
      "--skip site/none",
      "--skip site/",
      "--skip site/index.html/",
      "--skip sitedrafts",
      "--skip /site/drafts",
      "--skip other/drafts",
      "--keep site/drafts/*",
      "--route site/drafts/*",
    )

    expect run_command("site out {option}") == released("0 assets, 2 other files, 0 carried along")
  })
}

test "each pattern is judged by itself, whatever the others skip" with scenarios {
  with_files([("index.html", "Give"), ("a/b.md", ""), ("site/index.html", "")], () => {
    _ = release("--skip site --skip site/index.html")

    io.make_folders("site/empty")
    report = refusal("--skip a --skip site/a/b.md --skip site/empty/ --skip site/index.html")
    expect report.lines().map(line => copy line.cut_text(": is a --skip").0)
      == ["sitestamp: site/a/b.md", "sitestamp: site/empty/", "sitestamp: nothing was released"]
  })
}

test "a mistaken pattern is reported before the live record is read" with scenarios {
  with_files([("index.html", "Give"), ("drafts/new.html", "Soon")], () => {
    write_file("out/current/release.json", "?")
    expect refusal("--skip site/drafts").starts_with("sitestamp: site/drafts: is a --skip pattern")
  })
}
