test "a pattern may write the top of the site in one way, but not in two" {
  expect matches_any([each("a/b", "/a/b", "./a/b")], "a/b")
  expect not matches_any([each("//a/b", ".//a/b", "/./a/b", "././a/b")], "a/b")
}

test "a ? in a pattern matches any one character" {
  expect matches_any(["a?b"], each("axb", "aéb", "a/b"))
  expect not matches_any(["a?b"], each("ab", "axxb"))
}

test without_site_path {
  "site/drafts", "./site/"      => "drafts"
  "./site/drafts", "site"       => "drafts"
  "/my/site/drafts", "/my/site" => "drafts"
  "/site/drafts", "site"        => none
  "site/drafts", "/site"        => none
}
