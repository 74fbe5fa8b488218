// The helpers for running the real main on a simulated machine, and the tests of a plain release.
// The other tests that run it are in scenes/, with a file for each subject.
import codec
import file_details
import io
import json
import sha256
import sim
import server/scenarios { CommandResult, power_loss, read_file, run_command, write_file }

pub const page = `<link rel=stylesheet href="css/main.css?v=1"><a href="/">Give</a>`

// Runs the scene on a machine that has these files in the folder `site`.
pub fn with_files(files: [(Str, Str)], scene: fn()) {
  scenarios.run(main, autostart: false, () => {
    for (path, text) in files { write_file("site/{path}", text) }
    scene()
  })
}

// The usual site. Its page leads to a stylesheet and so to a logo, and nothing uses its script.
pub fn with_site(scene: fn()) {
  with_files(
    [
      ("index.html", page),
      ("css/main.css", "url(../logo.png)"),
      ("logo.png", "abc"),
      ("app.js", "pay()"),
    ],
    scene,
  )
}

// `read_file` won't do here, as it knows a hard-linked file by only one of its names.
pub fn served(name: Str) -> Text? {
  io.Folder.open_to_read("out/current/site").read_text(name) catch e {
    expect e.reason is :missing
    return none
  }
}

// Makes a release, and returns its name map.
pub fn release(options: Str = "") -> Map<Text, Text> {
  expect run_command("site out {options}".trim()).exit_code == 0
  json.decode<Map<Text, Text>>(read_file("out/current/names.json") else panic("there's no map"))
}

// The result of a release that has nothing to note.
pub fn released(counts: Str) -> CommandResult { CommandResult { stdout: "released: {counts}\n" } }

// Expects a release to be stopped, and returns what it reports.
pub fn refusal(options: Str = "") -> Text {
  result = run_command("site out {options}".trim())
  expect result.exit_code == 1 and result.stdout == ""
  result.stderr
}

// More file operations than a release makes, of the usual site and of one that has just a page.
pub const most_operations = 400
const most_operations_for_page = 130

// Repeats the test, pausing the command before each of its file operations in turn, for `meanwhile`
// to run. Returns both results. The second is none if the command ended before that operation.
pub fn run_paused_at_each<T>(
  command: Str,
  operations: Int,
  meanwhile: concurrent fn() -> T,
) -> (CommandResult, T?) {
  operation = each(1..=operations)
  (result, answer) =
    sim.pause_at_file_operation(operation, 1s, () => run_command(command), _ => meanwhile())
  if operation == operations { expect answer is none }  // So no operation was left untried.
  (result, answer)
}

// The checksums here came from sha256sum.
test "a first release has stamped assets, rewritten references and a name map" with scenarios {
  with_site(() => {
    expect run_command("site out") == released("3 assets, 1 other file, 0 carried along")
    expect served("index.html") == page.replace("main.css", "main.bc3e951e7e726887.css")
    expect served("css/main.bc3e951e7e726887.css") == "url(../logo.ba7816bf8f01cfea.png)"
    expect served("logo.ba7816bf8f01cfea.png") == "abc"
    expect served("logo.png") is none
    expect release()["logo.png"] == "logo.ba7816bf8f01cfea.png"
    expect read_file("site/index.html") == page
  })
}

test "a wrong command line is refused" with scenarios {
  with_site(() => {
    expect run_command(each("site", "site site", "site site/out", "site/css site")).exit_code == 2
    expect run_command("nowhere out").stderr.starts_with("sitestamp: nowhere: no such file")
  })
}

pub fn tree_at(path: Path) -> Map<Text, Text> {
  folder = io.Folder.open_to_read(path)
  files = folder.walk(enter: _ => true).filter(entry => entry.stat.kind == :file)
  Map.of(files, entry => (entry.name, folder.read_text(entry.name)))
}

pub fn stamp_for(text: Str) -> Text { codec.hex(sha256.sha256(text))[..16] }

// Returns the logo that a browser gets by way of this page's stylesheet.
fn logo_seen_from(html: Str) -> Text? {
  stylesheet = try served(try html.split('"').get(1)?.cut('?').0)
  served(stylesheet.trim_prefix("url(../").trim_suffix(")"))
}

pub fn live_page() -> Text { served("index.html") else panic("there's no page") }

test "whatever fails, visitors have a whole release, and a second run finishes" with scenarios {
  set_time_limit(120s)
  with_site(() => {
    _ = release()
    write_file("site/logo.png", "old")
    _ = release()
    old_page = live_page()
    write_file("site/logo.png", "new")

    var exit_code = 1
    simulate(() => exit_code = run_command("site out").exit_code)
    if each(false, true) { power_loss() }

    logo = logo_seen_from(live_page())
    expect logo == "new" or (logo == "old" and exit_code != 0)
    if exit_code == 1 { expect logo == "old" }
    expect logo_seen_from(old_page) == "old"

    _ = release()
    power_loss()
    expect logo_seen_from(live_page()) == "new"
    expect logo_seen_from(old_page) == "old"
  })
}

test "a first release that's cut short can be run again" with scenarios {
  set_time_limit(120s)
  with_site(() => {
    simulate(() => _ = run_command("site out"))
    _ = release()
    power_loss()
    expect logo_seen_from(live_page()) == "abc"
  })
}

test "a release that starts during another waits, and carries its assets" with scenarios {
  set_time_limit(120s)
  with_site(() => {
    (first, second) = run_paused_at_each("site out", most_operations, () => {
      write_file("other/index.html", "other")
      run_command("other out")
    })

    expect first.exit_code == 0 and (second?.exit_code else 0) == 0
    expect live_page() == "other" or logo_seen_from(live_page()) == "abc"
    expect served("logo.ba7816bf8f01cfea.png") == "abc"
  })
}

test "an asset that's edited during a release never goes out under the wrong name" with scenarios {
  set_time_limit(120s)
  with_site(() => {
    (result, _) =
      run_paused_at_each("site out", most_operations, () => write_file("site/logo.png", "second"))

    if result.exit_code == 0 {
      expect (served("logo.ba7816bf8f01cfea.png"), served("logo.16367aacb67a4a01.png")) is (
        some("abc"),
        none,
      ) | (none, some("second"))
    } else {
      expect result.stderr.contains("changed while") and not io.exists("out/current")
    }
  })
}

// As `cp -p` may, this leaves nothing but the bytes to show that the file has changed.
fn edit_unseen(path: Path, text: Str) {
  before = io.stat(path) else panic("there's no such file")
  io.open_to_write(path).write_at(0, text)
  file_details.set_times(path, before.modified, before.modified)
  expect io.stat(path) == before
}

test "an edit that keeps an asset's size and time can't give it the wrong name" with scenarios {
  set_time_limit(120s)
  with_site(() => {
    (result, _) =
      run_paused_at_each("site out", most_operations, () => edit_unseen("site/logo.png", "def"))

    if result.exit_code == 0 {
      logos = (served("logo.ba7816bf8f01cfea.png"), served("logo.cb8379ac2098aa16.png"))
      expect logos is (some("abc"), none) | (none, some("def"))
    } else {
      expect result.stderr.contains("logo.png: changed while") and not io.exists("out/current")
    }
  })
}

pub fn served_names() -> List<Text> { tree_at("out/current/site").keys() }

test "a run whose site is replaced by another folder is stopped" with scenarios {
  set_time_limit(120s)
  with_files([("index.html", "1")], () => {
    write_file("next/index.html", "2")
    (result, was_replaced) = run_paused_at_each("site out", most_operations_for_page, () => {
      // A run opens the site before it makes the output folder, and checks it after drafting.
      is_under_way = io.exists("out") and not io.exists("out/current") and not has_drafted_page()
      if is_under_way {
        io.rename("site", "old")
        io.rename("next", "site")
      }

      is_under_way
    })

    stderr = """
      sitestamp: site: changed while the release was being made
      sitestamp: nothing was released

      """

    if was_replaced == true {
      expect result == CommandResult { exit_code: 1, stderr }
      expect not io.exists("out/current")
    }
  })
}

fn has_drafted_page() -> Bool { io.exists("out/.sitestamp-spare/site/index.html") }

type Update = in_place | new_folder | new_parent | new_link

// The site is build/site, and its page says 1, until an update makes that 2.
fn Update.prepare(self) {
  write_file("next/site/index.html", "2")
  if self is not :new_link { return write_file("build/site/index.html", "1") }

  write_file("build/first/index.html", "1")
  file_details.make_symlink("first", "build/site")
}

fn Update.apply(self) {
  match self {
    :in_place => write_file("build/site/index.html", "2")
    :new_folder => {
      io.rename("build/site", "old")
      io.rename("next/site", "build/site")
    }
    :new_parent => {
      io.rename("build", "old")
      io.rename("next", "build")
    }
    :new_link => {
      io.remove("build/site")
      file_details.make_symlink("../next/site", "build/site")
    }
  }
}

test "however and whenever the site is updated, the newer one ends up live" with scenarios {
  set_time_limit(120s)
  with_files([], () => {
    update = each(Update.all)
    update.prepare()
    (_, second) = run_paused_at_each("build/site out", most_operations_for_page, () => {
      update.apply()
      run_command("build/site out")
    })

    expect (second?.exit_code else 0) == 0
    expect live_page() == if second is none { "1" } else { "2" }
  })
}

test "a run that was still drafting releases the updated site, or changes nothing" with scenarios {
  set_time_limit(120s)
  with_files([("index.html", "0")], () => {
    update = each(Update.all)
    update.prepare()
    _ = release()
    before = tree_at("out/current")
    (result, was_drafting) = run_paused_at_each("build/site out", most_operations_for_page, () => {
      update.apply()
      not has_drafted_page()
    })

    if result.exit_code != 0 {
      expect result.exit_code == 1 and result.stderr.contains("changed while")
      expect tree_at("out/current") == before
    } else if was_drafting == true {
      expect live_page() == "2"
    }
  })
}
