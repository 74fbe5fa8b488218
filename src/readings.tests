fn readings_of(text: Str) -> List<Text> { of(text).map(reading => reading.utf8_lossy()) }

test "a text has a reading for each language whose escapes it has" {
  expect readings_of("a%20b&amp;") == ["a b&amp;", "a%20b&"]
  expect readings_of(`\x61\u0062\u{63}\ud83d\udc96\b\t\n\f\r\/`)[0]
    == "abc\u{1f496}\u{8}\t\n\u{c}\r/"
  expect readings_of("plain").is_empty()
}

test "a mention has no octal escapes, vertical tabs or continued lines" {
  expect readings_of(`\141`) == ["141", "\u{141}"]
  expect readings_of(`\v`) == ["v"]
  expect readings_of("a\\\nb") == ["a\nb"]
}

test "in a mention, a number that's no character is left as letters" {
  expect readings_of(`\u{110000}\u{d83d}\u{dc96}`) == ["u\{110000}u\{d83d}u\{dc96}"]
  expect readings_of(`\ud83d`) == ["ud83d"]
  expect readings_of(`\110000`) == ["110000"]
}

test "half a surrogate pair in a mention is read as JSON reads it, if six bytes follow" {
  expect readings_of(`\ud83dab.png`)[0] == "\u{fffd}ab.png"
}

test "in a mention, a CSS escape ends only at a plain space, and may be a zero" {
  expect readings_of("\\61 b\\61\tb\\0")[1] == "aba\tb\0"
}

test "a mention's entity needs no semicolon, even where an attribute's would" {
  expect readings_of("a&copy=1") == ["a©=1"]
}
