import file_details
import gzip
import system { FakeDisk }

with Fs, Disk, FileInfo, FileControl = FakeDisk.new()

fn put(path: Str, text: Str) { Fs.write_file("site/{path}", text) }

fn read_site(skipped: [Text] = []) -> Site {
  origin = Origin { folder: io.Folder.open_to_read("site"), path: "site", as_written: "site" }
  Site.read(origin, Patterns { skipped })
}

fn refused_paths(skipped: [Text] = []) -> List<Text> {
  _ = read_site(skipped) catch Stopped(failure) {
    return failure.problems.map(problem => problem.path)
  }

  []
}

test "every file is read, apart from version control's" {
  for path in ["b/c.png", ".htaccess", "a.html", ".git/config", "b/.git", ".hg/a", ".svn/a"] {
    put(path, "")
  }

  expect read_site().sources.map(source => source.path) == [".htaccess", "a.html", "b/c.png"]
}

test "the problems of all the files are reported together" {
  put("a.html", "<img src=gone.png>")
  put("a.html.gz", "")
  put("unused.css", "url(gone.png)")
  file_details.make_symlink("../secret", "site/link.txt")
  expect refused_paths() == ["a.html", "a.html.gz", "link.txt", "unused.css"]
}

test "a compressed page is refused, but not any other compressed file" {
  ending = each("gz", "br", "zst")
  page = "a.{each("html", "htm", "xhtml")}.{ending}"
  put(page, "")
  put("a.tar.{ending}", "")
  expect refused_paths() == [page]
}

test "an empty site is refused" {
  io.make_folders("site/empty")
  expect refused_paths() == ["site"]
}

test "a file that's edited or added after the site was read is noticed" {
  put("a.css", "old")
  site = read_site()
  site.fail_if_changed()
  put(each("a.css", "b.css"), "newer")
  expect site.fail_if_changed() fails Stopped { .. }
}

test "a site that's moved away after it was read is noticed, whatever took its place" {
  put("a.css", "old")
  site = read_site()
  io.rename("site", "old")
  match each(0..3) {
    0 => {}
    1 => Fs.write_file("site", "old")
    else => put("a.css", "old")
  }

  expect site.fail_if_changed() fails Stopped { .. }
}

test "a picture that a server's include names is noticed" {
  put("header.inc", "<img src=logo.png>")
  put("logo.png", "")
  expect read_site().mentioned_by.get("logo.png") == "header.inc"
}

test "a picture that a compressed SVG names is noticed" {
  Fs.write_file("site/map.svgz", gzip.compress(`<svg><image href="logo.png"/></svg>`))
  put("logo.png", "")
  expect read_site().mentioned_by.get("logo.png") == "map.svgz"
}

fn in_utf16(text: Str, is_big_endian: Bool) -> List<u8> {
  var units = List<u16>(), bytes = List<u8>()
  units.extend_utf16("\u{feff}{text}")
  for unit in units {
    if is_big_endian { bytes.put_be16(unit) } else { bytes.put_le16(unit) }
  }

  bytes
}

test "any text is searched, whatever it's called and however it's stored" (
  letters: List<u8>,
  padding: u16,
) {
  var name = "user"
  for nth, letter in letters.first_items(8) {
    if nth == 0 { name.push('.') }
    name.push_char(Char('a' + letter % 26))
  }

  text = "{" ".repeat(padding)}'logo.png'"
  (path, bytes) = match each(0..4) {
    0 => (name, concat([text]))
    1 => ("{name}.js", in_utf16(text, each(false, true)))
    2 => ("{name}.js", concat(["\0{text}"]))
    else => ("{name}.{each("svgz", "css.gz", "xhtml.GZ")}", gzip.compress(text))
  }

  Fs.write_file("site/{path}", bytes)
  put("logo.png", "")
  expect read_site().mentioned_by.get("logo.png") == path
}

test "an import in UTF-16 is only a mention" {
  Fs.write_file("site/app.js", in_utf16("import('./fees.js')", each(false, true)))
  put("fees.js", "")
  site = read_site()
  expect site.sources[0].links().is_empty() and site.mentioned_by.get("fees.js") == "app.js"
}

test "a binary file isn't searched, and one that can't be decompressed stops nothing" {
  put("press.zip", "PK\0 'logo.png'")
  put("a.js.gz", "damaged")
  put("logo.png", "")
  expect read_site().mentioned_by.is_empty()
}

test "a .env is refused in any folder and with any mode, but other hidden files aren't" {
  folder = each("", "a/b/", ".env/")
  secret = "{folder}{each(".env", ".env.", ".env.local", ".env.prod.js")}"
  put(secret, "")
  for name in [".envelope", ".envrc", "a.env", "a.env.js", ".git/.env"] {
    put("{folder}{name}", "")
  }

  file_details.set_metadata(io.Folder.open_to_edit("site"), secret, mode: each(0o644, 0o600, 0))
  file_details.chmod("site", each(0o755, 0o700))
  expect refused_paths() == [secret]
}

data Rights { may_read: Bool, may_write: Bool, may_run: Bool }
data Sharing { group: Rights, others: Rights }

fn Rights.digit(self) -> Int { 4 * Int(@may_read) + 2 * Int(@may_write) + Int(@may_run) }
fn Sharing.is_shared(self) -> Bool { @group.may_read or @others.may_read }
fn Sharing.may_be_entered(self) -> Bool { @group.may_run or @others.may_run }

fn Sharing.apply_to(self, path: Path) {
  file_details.chmod(path, 0o700 + 8 * @group.digit() + @others.digit())
}

test "just the topmost of what's private is refused, unless the whole site is private" (
  top: Sharing,
  outer: Sharing,
  inner: Sharing,
  file: Sharing,
  neighbor: Sharing,
) {
  for path in ["a/b/c.csv", "a/b/d.png", "a/b.txt"] { put(path, "") }
  put("index.html", "<a href=a/b/c.csv><img src=a/b/d.png>")
  top.apply_to("site")
  outer.apply_to("site/a")
  inner.apply_to("site/a/b")
  file.apply_to("site/a/b/c.csv")
  neighbor.apply_to("site/a/b.txt")

  var expected = List<Text>()
  if not file.is_shared() { expected = ["a/b/c.csv"] }
  if not inner.is_shared() { expected = ["a/b"] }
  if not neighbor.is_shared() { expected.push("a/b.txt") }
  if not outer.is_shared() { expected = ["a"] }
  if not top.is_shared() and not top.may_be_entered() { expected = [] }
  expect refused_paths().sorted() == expected.sorted()
}

test "nothing private is taken from a site that anyone else may read or enter" {
  put("a/b.csv", "")
  private = each("a", "a/b.csv")
  file_details.set_metadata(io.Folder.open_to_edit("site"), private, mode: each(0o700, 0o711))

  // Being able to write to a folder is no way into it, and nor is its set-group-ID bit.
  (group, others) = (each(0..8), each(0..8))
  file_details.chmod("site", each(0o700, 0o2700) + 8 * group + others)
  is_closed = group is 0 | 2 and others is 0 | 2
  expect refused_paths() == if is_closed { [] } else { [private] }
}

test "a private site that's opened to others after it was read is noticed" {
  put("a.csv", "")
  file_details.chmod("site/a.csv", 0o600)
  file_details.chmod("site", 0o700)
  site = read_site()
  file_details.chmod("site", each(0o740, 0o710, 0o704, 0o701))
  expect site.fail_if_changed() fails Stopped { .. }
}

test "version control's files and empty folders stop nothing, however private they are" {
  for path in ["a.html", ".git/config", "theme/.hg/store"] { put(path, "") }
  io.make_folders("site/empty/inner")
  private = each(".git", ".git/config", "theme", "empty", "empty/inner")
  file_details.set_metadata(io.Folder.open_to_edit("site"), private, mode: 0o700)
  expect read_site().sources.map(source => source.path) == ["a.html"]
}

test "what's too private for us to read is reported with the other problems" {
  put("a/b/c.csv", "")
  put("index.html", "<img src=gone.png>")
  (path, mode) = each(("a", 0), ("a", 0o600), ("a/b", 0o100), ("a/b/c.csv", 0))
  file_details.set_metadata(io.Folder.open_to_edit("site"), path, mode: mode)
  expect refused_paths() == [path, "index.html"]
}

test "a folder that can't be listed is never just left out" {
  put("a/b.csv", "")
  put("index.html", "")
  (site_mode, mode) = each((0o700, 0), (0o755, 0o055))
  file_details.chmod("site", site_mode)
  file_details.chmod("site/a", mode)
  expect read_site() fails io.Error { reason: :denied, .. }
}

test "what's made private after the site was read is noticed" {
  put("a/b.csv", "")
  site = read_site()
  file_details.set_metadata(io.Folder.open_to_edit("site"), each("a", "a/b.csv"), mode: 0o700)
  expect site.fail_if_changed() fails Stopped { .. }
}

fn paths_in(site: Site) -> List<Text> { site.sources.map(source => source.path) }

test "a skipped file stops nothing, whatever it is" {
  put("index.html", "")
  put("x/.env", "")
  put("x/old.html", "<img src=gone.png>")
  put("x/old.html.gz", "")
  Fs.write_file("site/x/old.css", in_utf16("", false))
  file_details.make_symlink("../../secret", "site/x/link.txt")
  file_details.chmod("site/x/old.html", each(0o644, 0o600, 0))
  file_details.chmod("site/x", each(0o755, 0o700))
  expect paths_in(read_site([each("x", "x/", "x/*", "x/*.*")])) == ["index.html"]
}

test "a skipped folder that we can't look into stops nothing" {
  put("index.html", "")
  put("a/b/c.csv", "")
  file_details.chmod("site", each(0o755, 0o700))
  file_details.chmod("site/a/b", each(0, 0o055, 0o600, 0o100))
  expect paths_in(read_site([each("a", "a/b", "a/b/", "a/b/*")])) == ["index.html"]
}

test "a skipped link to a folder, or to nowhere, stops nothing" {
  put("index.html", "")
  Fs.write_file("elsewhere/a.html", "")
  file_details.make_symlink(each("../elsewhere", "../nowhere"), "site/drafts")
  expect paths_in(read_site([each("drafts", "drafts/", "drafts/*")])) == ["index.html"]
}

test "a .env or a private file that no pattern skips is still refused" {
  for path in [".env", "api/.env", "private/a.md", "private/b.csv", "notes"] { put(path, "") }
  file_details.chmod("site/private", 0o700)
  file_details.chmod("site/notes", 0o600)
  expect refused_paths([".env", "*.md", "notes/"]) == ["api/.env", "notes", "private"]
}

test "a reference to a skipped file is one to a missing file" {
  put("drafts/index.html", "")
  put("drafts/a.png", "")
  put("index.html", each("<img src=drafts/a.png>", "<a href=drafts>", "<a href=drafts/index.html>"))
  expect refused_paths().is_empty()
  expect refused_paths(["drafts"]) == ["index.html"]
}

test "only a change to what isn't skipped is noticed" {
  for path in ["a/index.html", "a/notes.md", "drafts/a.css"] { put(path, "old") }
  site = read_site(["*.md", "drafts/"])
  put("a/notes.md", "newer")
  put("b/notes.md", "")
  io.remove_tree("site/drafts")
  site.fail_if_changed()

  put(each("a/index.html", "drafts"), "newer")
  expect site.fail_if_changed() fails Stopped { .. }
}
