// Old assets that are carried along for visitors who have an earlier page.
import file_details
import io
import server/scenarios { remove_file, run_command, write_file }
import /src/main {
  live_page, page, refusal, release, released, served, stamp_for, tree_at, with_site,
}

test "old assets stay for one more release, however often that one is repeated" with scenarios {
  with_site(() => {
    first = release()
    write_file("site/logo.png", "second")
    second = release()
    expect second["app.js"] == first["app.js"]
    expect second["css/main.css"] != first["css/main.css"]
    expect run_command("site out").stdout == "unchanged: 3 assets, 1 other file, 2 carried along\n"
    expect served(first["css/main.css"]) == "url(../{first["logo.png"]})"
    expect served(first["logo.png"]) == "abc"

    write_file("site/logo.png", "third")
    _ = release()
    expect served(first["logo.png"]) is none
    expect served(second["logo.png"]) == "second"

    write_file("site/logo.png", "abc")
    expect release() == first
  })
}

test "a film from a phone is renamed when it changes, and carried along" with scenarios {
  with_site(() => {
    write_file("site/index.html", "<video src=appeal.mov>")
    write_file("site/appeal.mov", "abc")
    _ = release()
    write_file("site/appeal.mov", "second")
    _ = release()
    expect served("appeal.ba7816bf8f01cfea.mov") == "abc"
    expect live_page() == "<video src=appeal.16367aacb67a4a01.mov>"
  })
}

test "correcting a page doesn't drop the stylesheet that visitors still need" with scenarios {
  with_site(() => {
    old_name = release()["css/main.css"]
    write_file("site/css/main.css", "")
    _ = release()
    write_file("site/index.html", "{page}!")
    expect run_command("site out") == released("3 assets, 1 other file, 1 carried along")
    expect served(old_name) == "url(../logo.ba7816bf8f01cfea.png)"
  })
}

test "an old asset holds its place for one release, and then gives way" with scenarios {
  with_site(() => {
    first = release()
    write_file("site/index.html", "")
    write_file("site/logo.png", "second")
    io.remove_tree("site/css")
    rival = each("css", "{first["css/main.css"]}/old/index.html")
    write_file("site/{rival}", "rival")
    _ = refusal()

    io.remove_tree("site/css")
    expect run_command("site out") == released("2 assets, 1 other file, 2 carried along")
    write_file("site/{rival}", "rival")
    expect run_command("site out") == released("2 assets, 2 other files, 1 carried along")
    expect served(rival) == "rival"
    expect served(first["logo.png"]) == "abc"
  })
}

test "an old asset that was edited stops the release until it's deleted" with scenarios {
  with_site(() => {
    logo = release()["logo.png"]
    write_file("site/logo.png", "second")
    write_file("out/current/site/{logo}", "abd")
    expect refusal().contains("{logo}: was altered")

    remove_file("out/current/site/{logo}")
    accepted = run_command("site out")
    expect accepted.exit_code == 0 and accepted.stderr.contains("{logo}: isn't carried along")
  })
}

test "an edit to an asset that's still carried stops even a page's release" with scenarios {
  with_site(() => {
    logo = release()["logo.png"]
    write_file("site/logo.png", "second")
    _ = release()
    write_file("site/index.html", "{page}!")
    io.Folder.open_to_edit("out/current/site").save(logo, "abd")
    expect refusal().contains("{logo}: was altered")

    io.Folder.open_to_edit("out/current/site").remove(logo)
    accepted = run_command("site out")
    expect accepted.stdout == "released: 3 assets, 1 other file, 1 carried along\n"
    expect accepted.stderr.contains("{logo}: isn't carried along")
  })
}

test "an old asset that can't be read isn't taken for a deleted one" with scenarios {
  with_site(() => {
    path: Path = "out/current/site/{release()["logo.png"]}"
    old_page = live_page()
    write_file("site/logo.png", "second")
    if each(false, true) {
      file_details.chmod(path, 0)
    } else {
      io.remove(path)
      file_details.make_symlink("index.html", path)
    }

    _ = refusal()
    expect live_page() == old_page
  })
}

type Change =
  | edit_logo(Bool)
  | edit_page(Bool)
  | keep_script(Bool)
  | keep_logo(Bool)
  | skip_script(Bool)
  | lose_logo
  | repeat

type Changes = List<Change> where it.size <= 6

data ModelSite {
  logo: Text = "abc",
  page: Text = page,
  has_script: Bool = true,
  keeps_logo: Bool = false,
  skips_script: Bool = false,
}

// The whole tree for this site, worked out from the README alone.
fn ModelSite.tree(self) -> Map<Text, Text> {
  logo = "logo.{stamp_for(@logo)}.png"
  css = "url(../{logo})"
  var tree = Map<Text, Text>()
  tree["index.html"] = @page.replace("main.css", "main.{stamp_for(css)}.css")
  tree["css/main.{stamp_for(css)}.css"] = css
  tree[logo] = @logo
  if @keeps_logo { tree["logo.png"] = @logo }
  if @has_script and not @skips_script { tree["app.{stamp_for("pay()")}.js"] = "pay()" }
  tree
}

fn assets_in(take tree: Map<Text, Text>) -> Map<Text, Text> {
  tree.retain((name, _) => name != "index.html")
  tree
}

test "the live tree is exactly this release and the assets before its own" (changes: Changes)
    with scenarios {
  set_time_limit(120s)
  with_site(() => {
    var model = ModelSite {}, expected = model.tree()
    _ = release()
    for change in changes {
      before = model.tree()
      match change {
        :edit_logo(is_new) => model.logo = if is_new { "new" } else { "abc" }
        :edit_page(is_new) => model.page = if is_new { "{page}!" } else { page }
        :keep_script(has_script) => model.has_script = has_script
        :keep_logo(is_kept) => model.keeps_logo = is_kept
        :skip_script(is_skipped) => model.skips_script = is_skipped
        :lose_logo | :repeat => {}
      }

      write_file("site/logo.png", model.logo)
      write_file("site/index.html", model.page)
      write_file(
        "site/app.js",
        if model.skips_script { "import './gone.js', 'logo.png'" } else { "pay()" },
      )
      if not model.has_script { remove_file("site/app.js") }
      if change == :lose_logo { remove_file("site/logo.png") }

      if assets_in(model.tree()) != assets_in(before) { expected = before }
      for name, text in model.tree() { expected[name] = text }

      written = tree_at("site")
      var command = "site out"
      if model.keeps_logo { command.add(" --keep logo.png") }
      if model.skips_script { command.add(" --skip app.js") }
      expect run_command(command).exit_code == if change == :lose_logo { 1 } else { 0 }
      expect tree_at("out/current/site") == expected
      expect tree_at("site") == written
    }
  })
}
