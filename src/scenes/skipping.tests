// What --skip leaves out, and what becomes of a skipped file that's already live.
import io
import server/scenarios { CommandResult, remove_file, run_command, write_file }
import /src/main {
  most_operations, refusal, release, released, run_paused_at_each, served, served_names, tree_at,
  with_files, with_site,
}

test "a library's unbuilt source stops each release that doesn't skip it" with scenarios {
  with_files(
    [
      ("index.html", "<script type=\"module\" src=\"vendor/lib/dist/lib.js\"></script>\n"),
      ("vendor/lib/dist/lib.js", "export const fee = 2;\n"),
      ("vendor/lib/src/index.js", "import \"./factory\";\n"),
      ("vendor/lib/src/factory.js", "export \{};\n"),
    ],
    () => {
      expect run_command("site out --skip vendor/*/src/*")
        == released("1 asset, 1 other file, 0 carried along")
      expect not io.exists("out/current/site/vendor/lib/src")
      expect release("--skip vendor/*/src/*").keys() == ["vendor/lib/dist/lib.js"]
      expect refusal().contains("vendor/lib/src/index.js:1")
    },
  )
}

test "each pattern skips just what it matches, even a .env or an icon" with scenarios {
  with_files(
    [
      ("index.html", "Give\n"),
      (".env", "KEY=1\n"),
      ("node_modules/x/index.js", "export \{};\n"),
      ("node_modules.html", "About\n"),
      ("notes.md", "x\n"),
      ("a/b/todo.md", "x\n"),
      ("favicon.ico", "ico\n"),
    ],
    () => {
      options = "--skip .env --skip node_modules --skip *.md --skip favicon.ico"
      expect run_command("site out {options} --skip no/such/*")
        == released("0 assets, 2 other files, 0 carried along")
      expect served_names() == ["index.html", "node_modules.html"]

      write_file("site/api/.env", "KEY=2\n")
      expect refusal(options).starts_with("sitestamp: api/.env: ")
    },
  )
}

test "skipping every file stops the release" with scenarios {
  with_files([("index.html", "Give\n")], () => {
    expect refusal("--skip *").contains("has no files")
  })
}

test "what's skipped may change at any moment of a release" with scenarios {
  set_time_limit(120s)
  with_files(
    [("index.html", "Give"), ("notes.md", ""), ("todo.md", ""), ("drafts/a/b.css", "")],
    () => {
      // A pattern with the site's own path makes a run look at what's skipped.
      other = each("", " --skip site/none")
      (result, _) = run_paused_at_each(
        "site out --skip drafts/ --skip *.md{other}",
        most_operations,
        () => {
          write_file("site/notes.md", "newer")
          write_file("site/new.md", "")
          remove_file("site/todo.md")
          io.remove_tree("site/drafts")
        },
      )

      expect result == released("0 assets, 1 other file, 0 carried along")
      expect served_names() == ["index.html"]
    },
  )
}

test "skipping a released draft takes it off the site, and then it isn't read" with scenarios {
  with_files(
    [
      ("index.html", "<link rel=\"stylesheet\" href=\"m.css\">\n"),
      ("m.css", "a \{ color: teal }\n"),
      ("drafts/new.html", "<link rel=\"stylesheet\" href=\"../m.css\">\n"),
    ],
    () => {
      expect run_command("site out") == released("1 asset, 2 other files, 0 carried along")
      expect run_command("site out --skip drafts/")
        == released("1 asset, 1 other file, 0 carried along")
      expect not io.exists("out/current/site/drafts")

      before = tree_at("out/current")
      write_file(
        "site/drafts/new.html",
        "<img src=\"gone.png\">\n<script>fetch(\"/m.css\")</script>\n",
      )
      write_file("site/drafts/new.png", "png\n")
      expect run_command("site out --skip /drafts/* --keep drafts/*")
        == CommandResult { stdout: "unchanged: 1 asset, 1 other file, 0 carried along\n" }
      expect tree_at("out/current") == before
    },
  )
}

const draft_picture = "drafts/new.ba7816bf8f01cfea.png"

fn with_released_draft(scene: fn()) {
  with_site(() => {
    write_file("site/drafts/new.html", "<img src=new.png>")
    write_file("site/drafts/new.png", "abc")
    write_file("site/drafts/plan.pdf", "plan")
    _ = release("--keep drafts/*")
    scene()
  })
}

fn served_drafts() -> List<Text> { served_names().filter(name => name.starts_with("drafts/")) }

fn still_carried(name: Str) -> Text {
  "sitestamp: {name}: is skipped, but is still carried along for visitors who have an earlier page. "
    + "To withdraw it now, delete it from the live tree\n"
}

test "a skipped draft's assets stay, with a note, until an asset changes" with scenarios {
  with_released_draft(() => {
    options = each("--skip drafts", "--skip */new.png --skip */new.html --skip *.pdf")
    write_file("site/drafts/new.png", "edited")
    stderr = still_carried(draft_picture) + still_carried("drafts/new.png")
    for verb in ["released", "unchanged"] {
      expect run_command("site out {options}")
        == CommandResult { stdout: "{verb}: 3 assets, 1 other file, 2 carried along\n", stderr }
      expect served_drafts() == [draft_picture, "drafts/new.png"]
      expect served(draft_picture) == "abc" and served("drafts/new.png") == "abc"
    }

    expect not release(options).has("drafts/new.png")
    write_file("site/app.js", "second")
    expect run_command("site out {options}") == released("3 assets, 1 other file, 1 carried along")
    expect not io.exists("out/current/site/drafts")
  })
}

test "deleting skipped assets from the live tree withdraws them at once" with scenarios {
  with_released_draft(() => {
    _ = release("--skip drafts")
    io.remove_tree("out/current/site/drafts")
    result = run_command("site out --skip drafts")
    expect result.stdout == "unchanged: 3 assets, 1 other file, 0 carried along\n"
    expect not result.stderr.contains("still carried") and served_drafts().is_empty()
  })
}
