import ./script_tokens { Tokens }

fn decoded(written: Str) -> Decoded {
  script = "'{written}'"
  decode(script, Tokens.new(script).token)
}

test "each kind of escape is read" {
  (written, meaning) = each(
    (`é\xe9\u00E9\u{0000e9}\351\é`, "éééééé"),
    (`\ud83d\udc96\u{d83d}\u{dc96}\u{1f496}`, "\u{1f496}\u{1f496}\u{1f496}"),
    (`\ud83d\x61\udc96`, "\u{fffd}a\u{fffd}"),
    (`\b\t\n\v\f\r\0`, "\u{8}\t\n\u{b}\u{c}\r\0"),
    (`\1411\561\8`, "a1.18"),
    (`\/\.\a\'\\x61`, `/.a'\x61`),
    ("a\\\nb\\\r\nc\\\u{2028}d", "abcd"),
  )

  expect decoded(written).bytes == meaning.bytes
}

test "a broken escape stands for its letters" {
  letters = each("x", "xg1", "u12", "u\{}", "u\{61", "u\{fffffffffffffffff}")
  expect decoded("\\{letters}").bytes == letters.bytes
}

expect decoded(`a\xe9\.b`).offsets == [1, 2, 2, 6, 8]
