import file_details
import gzip
import system { FakeDisk }

with Fs, Disk, FileInfo, FileControl = FakeDisk.new()

fn put(path: Str, text: Str) { Fs.write_file("site/{path}", text) }
fn read_site() -> Site { Site.read(io.Folder.open_to_read("site"), []) }

fn refused_paths() -> List<Text> {
  _ = read_site() catch Stopped(failure) { return failure.problems.map(problem => problem.path) }
  []
}

test "every file is read, apart from version control's" {
  for path in ["b/c.png", ".htaccess", "a.html", ".git/config", "b/.git", ".hg/a", ".svn/a"] {
    put(path, "")
  }

  expect read_site().sources.map(source => source.path) == [".htaccess", "a.html", "b/c.png"]
}

test "the problems of all the files are reported together" {
  put("a.html", "<img src=gone.png>")
  put("a.html.gz", "")
  put("unused.css", "url(gone.png)")
  file_details.make_symlink("../secret", "site/link.txt")
  expect refused_paths() == ["a.html", "a.html.gz", "link.txt", "unused.css"]
}

test "a compressed page is refused, but not any other compressed file" {
  ending = each("gz", "br", "zst")
  page = "a.{each("html", "htm", "xhtml")}.{ending}"
  put(page, "")
  put("a.tar.{ending}", "")
  expect refused_paths() == [page]
}

test "an empty site is refused" {
  io.make_folders("site/empty")
  expect refused_paths() == ["site"]
}

test "a file that's edited or added after the site was read is noticed" {
  put("a.css", "old")
  site = read_site()
  site.fail_if_changed()
  put(each("a.css", "b.css"), "newer")
  expect site.fail_if_changed() fails Stopped { .. }
}

test "a picture that a server's include names is noticed" {
  put("header.inc", "<img src=logo.png>")
  put("logo.png", "")
  expect read_site().mentioned_by.get("logo.png") == "header.inc"
}

test "so is one that a compressed SVG names" {
  Fs.write_file("site/map.svgz", gzip.compress(`<svg><image href="logo.png"/></svg>`))
  put("logo.png", "")
  expect read_site().mentioned_by.get("logo.png") == "map.svgz"
}

fn in_utf16(text: Str, is_big_endian: Bool) -> List<u8> {
  var units = List<u16>(), bytes = List<u8>()
  units.extend_utf16("\u{feff}{text}")
  for unit in units {
    if is_big_endian { bytes.put_be16(unit) } else { bytes.put_le16(unit) }
  }

  bytes
}

test "any text is searched, whatever it's called and however it's stored" (
  letters: List<u8>,
  padding: u16,
) {
  var name = "user"
  for nth, letter in letters.first_items(8) {
    if nth == 0 { name.push('.') }
    name.push_char(Char('a' + letter % 26))
  }

  text = "{" ".repeat(padding)}'logo.png'"
  (path, bytes) = match each(0..4) {
    0 => (name, concat([text]))
    1 => ("{name}.js", in_utf16(text, each(false, true)))
    2 => ("{name}.js", concat(["\0{text}"]))
    else => ("{name}.{each("svgz", "css.gz", "xhtml.GZ")}", gzip.compress(text))
  }

  Fs.write_file("site/{path}", bytes)
  put("logo.png", "")
  expect read_site().mentioned_by.get("logo.png") == path
}

test "a binary file isn't searched, and one that can't be decompressed stops nothing" {
  put("press.zip", "PK\0 'logo.png'")
  put("a.js.gz", "damaged")
  put("logo.png", "")
  expect read_site().mentioned_by.is_empty()
}
