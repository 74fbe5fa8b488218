fn urls_in(map: Str) -> List<Text> {
  references_in(map).map(found => {
    (if found.is_map_key { "key " } else { "" }) + found.url.utf8_lossy()
  })
}

test "each address of a file is found, under imports and under any scope" {
  map = [
    `{"scopes": {"/js/": {"a": "/1.js", "b/": "/no/"}, "https://a.example/": {"a": "../2.js"}},`,
    ` "\u0069mports": {"a": "./3.js?v", "b": "no.js", "c": null, "a": ".\/4\u002ejs"}}`,
  ].join("\n")

  expect urls_in(map) == ["/1.js", "../2.js", "./3.js?v", "./4.js"]
  expect references_in(map)[3].stamp_at == map.find_bytes(`\u002e`)
}

test "a string that's neither an address nor a URL key is passed over" {
  map = each(
    `"./a.js"`,
    `{"./a.js": "./a.js", "imports": "./a.js", "other": {"imports": {"./a.js": "./a.js"}}}`,
    `{"imports": {"a": ["./a.js"], "b": {"./a.js": "./a.js"}, "c": -1.5e-3}}`,
    `{"imports": ["./a.js"], "scopes": {"/": "./a.js", "/b/": ["./a.js"]}}`,
    `{"scopes": [{"./a.js": "./a.js"}], "integrity": {"a": "./a.js"}}`,
    `[{"imports": {"a": "./a.js"}}]`,
  )

  expect urls_in(map).is_empty()
}

test "each key that's a URL is found, except a scope that ends in a slash" {
  key = each("./a.js", "../a", "/lib/")
  map = each(`{"imports": {@}}`, `{"scopes": {"./js/": {@}}}`, `{"integrity": {@}}`)
  expect urls_in(map.replace("@", "\"lib/a.js\": \"\", \"{key}\": null")) == ["key {key}"]
  expect urls_in(`{"scopes": {"js/": {}, "js/a.js": {"a": "/b.js"}, "/js": {}}}`)
    == ["key js/a.js", "/b.js", "key /js"]
}

test "a map that isn't JSON has no URLs" {
  ending = each("", "}", ",}}", "}}}", "}} // note")
  expect urls_in(`{"imports": {"./a.js": "./b.js"` + ending).is_empty()
}
