// The helpers for running the real main on a simulated machine, and the tests of a plain release.
// The other tests that run it are in scenes/, with a file for each subject.
import codec
import io
import json
import sha256
import sim
import server/scenarios { CommandResult, read_file, run_command, write_file }

pub const page = `<link rel=stylesheet href="css/main.css?v=1"><a href="/">Give</a>`

// Runs the scene on a machine that has these files in the folder `site`.
pub fn with_files(files: [(Str, Str)], scene: fn()) {
  scenarios.run(main, autostart: false, () => {
    for (path, text) in files { write_file("site/{path}", text) }
    scene()
  })
}

// The usual site. Its page leads to a stylesheet and so to a logo, and nothing uses its script.
pub fn with_site(scene: fn()) {
  with_files(
    [
      ("index.html", page),
      ("css/main.css", "url(../logo.png)"),
      ("logo.png", "abc"),
      ("app.js", "pay()"),
    ],
    scene,
  )
}

// `read_file` won't do here, as it knows a hard-linked file by only one of its names.
pub fn served(name: Str) -> Text? {
  io.Folder.open_to_read("out/current/site").read_text(name) catch e {
    expect e.reason is :missing
    return none
  }
}

// Makes a release, and returns its name map.
pub fn release(options: Str = "") -> Map<Text, Text> {
  expect run_command("site out {options}".trim()).exit_code == 0
  json.decode<Map<Text, Text>>(read_file("out/current/names.json") else panic("there's no map"))
}

// The result of a release that has nothing to note.
pub fn released(counts: Str) -> CommandResult { CommandResult { stdout: "released: {counts}\n" } }

// Expects a release to be stopped, and returns what it reports.
pub fn refusal(options: Str = "") -> Text {
  result = run_command("site out {options}".trim())
  expect result.exit_code == 1 and result.stdout == ""
  result.stderr
}

// More file operations than a release makes, of the usual site and of one that has just a page.
pub const most_operations = 400
pub const most_operations_for_page = 130

// Repeats the test, pausing the command before each of its file operations in turn, for `meanwhile`
// to run. Returns both results. The second is none if the command ended before that operation.
pub fn run_paused_at_each<T>(
  command: Str,
  operations: Int,
  meanwhile: concurrent fn() -> T,
) -> (CommandResult, T?) {
  operation = each(1..=operations)
  (result, answer) =
    sim.pause_at_file_operation(operation, 1s, () => run_command(command), _ => meanwhile())
  if operation == operations { expect answer is none }  // So no operation was left untried.
  (result, answer)
}

pub fn tree_at(path: Path) -> Map<Text, Text> {
  folder = io.Folder.open_to_read(path)
  files = folder.walk(enter: _ => true).filter(entry => entry.stat.kind == :file)
  Map.of(files, entry => (entry.name, folder.read_text(entry.name)))
}

pub fn stamp_for(text: Str) -> Text { codec.hex(sha256.sha256(text))[..16] }

// Returns the logo that a browser gets by way of this page's stylesheet.
pub fn logo_seen_from(html: Str) -> Text? {
  stylesheet = try served(try html.split('"').get(1)?.cut('?').0)
  served(stylesheet.trim_prefix("url(../").trim_suffix(")"))
}

pub fn live_page() -> Text { served("index.html") else panic("there's no page") }

pub fn served_names() -> List<Text> { tree_at("out/current/site").keys() }

// The checksums here came from sha256sum.
test "a first release has stamped assets, rewritten references and a name map" with scenarios {
  with_site(() => {
    expect run_command("site out") == released("3 assets, 1 other file, 0 carried along")
    expect served("index.html") == page.replace("main.css", "main.bc3e951e7e726887.css")
    expect served("css/main.bc3e951e7e726887.css") == "url(../logo.ba7816bf8f01cfea.png)"
    expect served("logo.ba7816bf8f01cfea.png") == "abc"
    expect served("logo.png") is none
    expect release()["logo.png"] == "logo.ba7816bf8f01cfea.png"
    expect read_file("site/index.html") == page
  })
}

test "a wrong command line is refused" with scenarios {
  with_site(() => {
    expect run_command(each("site", "site site", "site site/out", "site/css site")).exit_code == 2
    expect run_command("nowhere out").stderr.starts_with("sitestamp: nowhere: no such file")
  })
}

test "an output inside the site is refused before any pattern is judged" with scenarios {
  with_files([("index.html", "Give\n"), ("drafts/new.html", "Soon\n")], () => {
    result = run_command("site site/www --skip site/drafts")
    expect result.exit_code == 2 and result.stdout == "" and result.stderr.contains("inside")
  })
}
