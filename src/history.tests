fn files(name: Str, role: Role, digit: Str) -> Files {
  Map.of_pairs([("{name}", Entry { role, digest: digit.repeat(64) })])
}

test "assets are carried along for one release, and pages aren't" {
  first = Release.empty().next(files("a.1.css", :stamped, "1"))
  second = first.next(files("index.html", :fixed, "2"))
  third = second.next(files("a.3.css", :stamped, "3"))
  expect second.served.keys() == ["index.html", "a.1.css"]
  expect second.next(second.own) == second
  expect third.served.keys() == ["a.3.css"]
}

test "a name that's long gone may come back only with the same bytes" {
  release = Release.empty()
    .next(files("a.1.css", :stamped, "1"))
    .next(files("a.2.css", :stamped, "2"))
    .next(files("a.3.css", :stamped, "3"))

  role = each(Role.all)
  expect release.next(files("a.1.css", role, "1")).served.has("a.1.css")
  expect release.next(files("a.1.css", role, "4")) fails problems.Stopped { .. }
}

test "a record that's incomplete, or contradicts itself, can't be read" {
  release = Release.empty().next(files("a.1.css", :stamped, "1"))
  saved = json.encode(release)
  expect json.decode_saved<Release>(saved) == release

  damaged = each(`{}`, saved.replace(`"published":{"a.1`, `"published":{"a.2`))
  expect json.decode_saved<Release>(damaged) fails json.Error { .. }
}

test "a format that an older version didn't know is carried along too" {
  first = Release.empty().next(files("appeal.mov", :fixed, "1"))
  expect first.next(files("appeal.1.mov", :stamped, "1")).served.has("appeal.mov")
}

test "what's still carried gives way just to a file or a folder in its place" {
  asset = "é/b/c.1.css"
  (path, is_in_its_place) = each(
    ("é", true),
    ("é/b", true),
    ("é/b/c.1.css/d", true),
    ("é/b/c.1.css/d/e", true),
    ("b", false),
    ("é/b/c", false),
    ("é/b/c.1.css.map", false),
    ("é/b/c.1.css2/d", false),
  )

  release = Release.empty().next(files(asset, :stamped, "1")).next(files("index.html", :fixed, "2"))
  later = release.next(files("index.html", :fixed, "3")).next(files(path, :fixed, "4"))
  expect later.served.has(asset) != is_in_its_place
  expect later.served.has(path) and not later.served.has("index.html")
}
