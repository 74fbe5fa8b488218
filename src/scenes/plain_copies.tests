// Assets that are published under their own names too.
import server/scenarios { CommandResult, remove_file, run_command, write_file }
import /src/main { refusal, release, released, served, with_files, with_site }

test "an asset that a script names is published under that name too" with scenarios {
  with_site(() => {
    write_file("site/app.js", `new Worker("./js/card.js")`)
    write_file("site/js/card.js", "card()")
    note = "sitestamp: js/card.js: is also published without a checksum, as app.js mentions it\n"
    expect run_command("site out").stderr == note
    expect run_command("site out").stderr == ""
    expect served("js/card.js") == "card()"
    expect served(release()["js/card.js"]) == "card()"

    for contents in ["changed()", "card()"] {
      write_file("site/js/card.js", contents)
      expect run_command("site out").stderr == note
      expect served("js/card.js") == contents
    }

    // The old script still needs it for one more release.
    write_file("site/app.js", "")
    remove_file("site/js/card.js")
    _ = release()
    expect served("js/card.js") == "card()"
  })
}

test "a + stands for a space in a mention, but not in a reference's path" with scenarios {
  with_files(
    [
      ("index.html", "<img src=\"thumb.php?f=our+team.jpg\">\n"),
      ("thumb.php", "<?php readfile(basename($_GET[\"f\"]));\n"),
      ("our team.jpg", "jpg\n"),
    ],
    () => {
      stderr =
        "sitestamp: our team.jpg: is also published without a checksum, as index.html mentions it\n"
      expect run_command("site out")
        == CommandResult { ..released("1 asset, 2 other files, 0 carried along"), stderr }
      expect served("our team.jpg") == "jpg\n"

      write_file("site/index.html", "<img src=\"our+team.jpg\">\n")
      expect refusal().contains("the site has nothing at /our+team.jpg")
    },
  )
}

test "a mention in JSON may escape the % of a URL's escape" with scenarios {
  team = `{"photo": "thumb.php?f=our\u002520team.jpg"}`
  with_files([("index.html", "Give\n"), ("team.json", team), ("our team.jpg", "jpg\n")], () => {
    stderr =
      "sitestamp: our team.jpg: is also published without a checksum, as team.json mentions it\n"
    expect run_command("site out")
      == CommandResult { ..released("1 asset, 2 other files, 0 carried along"), stderr }
  })
}

test "each kind of file that may ask for an asset by name is searched" with scenarios {
  with_site(() => {
    kinds =
      "js mjs json webmanifest xml xsl rss atom php shtml vtt m3u8 gltf html htm xhtml svg css"
    for kind in kinds.words() {
      write_file("site/user.{kind}", "\"for-{kind}.png\"")
      write_file("site/for-{kind}.png", kind)
    }

    _ = release()
    for kind in kinds.words() { expect served("for-{kind}.png") == kind }
  })
}

test "a favicon and what --keep matches are published under their own names too" with scenarios {
  with_site(() => {
    write_file("site/favicon.ico", "icon")
    name_map = release("--keep css/*")
    expect served("favicon.ico") == "icon"
    expect served("css/main.css") == "url(../{name_map["logo.png"]})"
    expect release() == name_map
  })
}

test "each name that's asked for without a reference is kept, at the top only" with scenarios {
  with_site(() => {
    path = each(
      "favicon.ico",
      "apple-touch-icon.png",
      "apple-touch-icon-180x180-precomposed.png",
      ".well-known/bimi/logo.svg",
    )

    write_file("site/{path}", "icon")
    write_file("site/old/{path}", "icon")
    expect served(release()[path]) == "icon"
    expect served(path) == "icon"
    expect served("old/{path}") is none
  })
}

test "a script's plain copy has the rewritten bytes" with scenarios {
  with_files([("app.js", "import './fees.js'"), ("fees.js", "abc")], () => {
    _ = release("--keep app.js")
    expect served("app.js") == "import './fees.ba7816bf8f01cfea.js'"
    expect served("fees.js") is none
  })
}

test "a plain copy can't put other bytes under a checksum name" with scenarios {
  with_site(() => {
    write_file("site/logo.ba7816bf8f01cfea.png", "abc")
    _ = release("--keep logo.*")
    write_file("site/logo.ba7816bf8f01cfea.png", "other")
    write_file("site/logo.png", each("abc", "second"))
    expect refusal("--keep logo.*").contains("is already the published name")
  })
}
