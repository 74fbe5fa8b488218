import file_details
import gzip
import system { FakeDisk }

with Fs, Disk, FileInfo, FileControl = FakeDisk.new()

fn put(path: Str, text: Str) { Fs.write_file("site/{path}", text) }
fn read_site() -> Site { Site.read(io.Folder.open_to_read("site"), []) }

fn refused_paths() -> List<Text> {
  _ = read_site() catch Stopped(failure) { return failure.problems.map(problem => problem.path) }
  []
}

test "every file is read, apart from version control's" {
  for path in ["b/c.png", ".htaccess", "a.html", ".git/config", "b/.git", ".hg/a", ".svn/a"] {
    put(path, "")
  }

  expect read_site().sources.map(source => source.path) == [".htaccess", "a.html", "b/c.png"]
}

test "the problems of all the files are reported together" {
  put("a.html", "<img src=gone.png>")
  put("a.html.gz", "")
  put("unused.css", "url(gone.png)")
  file_details.make_symlink("../secret", "site/link.txt")
  expect refused_paths() == ["a.html", "a.html.gz", "link.txt", "unused.css"]
}

test "a compressed page is refused, but not any other compressed file" {
  ending = each("gz", "br", "zst")
  put("a.html.{ending}", "")
  put("a.tar.{ending}", "")
  expect refused_paths() == ["a.html.{ending}"]
}

test "an empty site is refused" {
  io.make_folders("site/empty")
  expect refused_paths() == ["site"]
}

test "a file that's edited or added after the site was read is noticed" {
  put("a.css", "old")
  site = read_site()
  site.fail_if_changed()
  put(each("a.css", "b.css"), "newer")
  expect site.fail_if_changed() fails Stopped { .. }
}

test "a picture that a server's include names is noticed" {
  put("header.inc", "<img src=logo.png>")
  put("logo.png", "")
  expect read_site().mentioned_by.get("logo.png") == "header.inc"
}

test "so is one that a compressed SVG names" {
  Fs.write_file("site/map.svgz", gzip.compress(`<svg><image href="logo.png"/></svg>`))
  put("logo.png", "")
  expect read_site().mentioned_by.get("logo.png") == "map.svgz"
}
