import file_details
import system { FakeDisk }

with Fs, Disk, FileInfo, FileControl = FakeDisk.new()

test "a pattern skips the files that it matches, and all that's in the folders that it matches" {
  pattern = each(
    "é/drafts/a/new.html",
    "*.html",
    "é/drafts",
    "é/drafts/",
    "/é/drafts/",
    "./é/drafts/",
    "é/drafts/*",
    "?/*s",
    "*/a/",
    "é",
    "*",
  )

  expect skips_file(["other", pattern], "é/drafts/a/new.html")
}

test "a pattern has to match a whole path from the top of the site" {
  pattern =
    each("drafts", "drafts/", "é/draft", "é/Drafts", "new.html", "./a", "*.htm", "/", "./", "")
  expect not skips_file([pattern], "é/drafts/a/new.html")
}

test "a folder's pattern leaves its neighbors and its parent alone" {
  pattern = each("a/drafts", "a/drafts/", "a/drafts/*")
  expect skips_folder([pattern], each("a/drafts", "a/drafts/old"))
  expect not skips_folder([pattern], each("a", "a/drafts2"))
  expect not skips_file([pattern], "a/drafts.html")
}

test "a pattern that ends in a slash matches no file" {
  expect not skips_file([each("drafts/", "drafts/*", "*/")], "drafts")
}

test "a skipped folder that we can't look into doesn't stop the check of the patterns" {
  Fs.write_file("site/a/b/c.csv", "")
  file_details.chmod("site/a", each(0, 0o055, 0o600, 0o100))
  fail_if_skips_miss(io.Folder.open_to_read("site"), "site", ["a", "site/none"])
}
