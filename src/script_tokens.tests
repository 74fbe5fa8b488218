fn texts_of(kind: Kind, script: [u8]) -> List<Text> {
  var tokens = Tokens.new(script), found = List<Text>()
  while tokens.token.kind != :end {
    if tokens.token.kind == kind { found.push(tokens.text().utf8_lossy()) }
    tokens.advance()
  }

  found
}

test "a word after a dot is a property, but not after a spread or a number" {
  script = "a.b?. /**/ c(...d, 1.\né$_1, #f)"
  expect texts_of(:word, script) == ["a", "d", "é$_1", "#f"]
  expect texts_of(:property, script) == ["b", "c"]
}

test "every kind of space and comment comes between words" {
  gap = each(
    " \t\u{b}\u{c}\r\n",
    "\u{a0}",
    "\u{feff}\u{3000}",
    "/*/ ' \n ` */",
    "// ' no\r",
    "// no\u{2028}",
    "<!-- no\n",
    "\n /**/ --> no\n",
  )

  expect texts_of(:word, "#!/no `\na{gap}b /* no") == ["a", "b"]
}

expect texts_of(:word, "a --> b") == ["a", "b"]

test "a string ends at its own quote, or is broken by the end of its line" {
  string = each(`"a'//"`, `'a\'/*"'`, `"\\"`, "'a\\\r\nb'", "`a\n\\`\\$\{b}$`")
  expect texts_of(:string, "'broken\n{string}+\"broken\\") == [string]
}

test "the code in a template is read, at any depth" {
  script = "`no $\{a(\{b: `no $\{c} no`}, '}', /}/)} no } $\{d /* } */} no` + e"
  expect texts_of(:word, script) == ["a", "b", "c", "d", "e"]
  expect texts_of(:string, script) == ["'}'"]
}

test "a slash divides after a value" {
  values = "a é this of 1 1. .5 'a' `a` `$\{a}` /a/g a[0] f(a) a++ a-- a.return a.if(b) if(f(a)"
  for value in values.words() { expect texts_of(:word, "{value} / yes / 2").has("yes") }
}

test "a slash that follows no value begins a regular expression" {
  before = each(
    "",
    "a =",
    "f(",
    "[a,",
    "a;",
    "a =>",
    "a /",
    "a + ++",
    "a ? b :",
    "!",
    "`$\{",
    "f() \{}",
    "return",
    "typeof",
    "else",
    "export default",
    "for (a of",
    "for (const \{a} of",
    "if (f(a))",
    "while (a)",
    "for await (a of b)",
  )

  regex = each(`/no/g`, `/[/']no/`, `/\/"no\\/`, "/`no/", `/[\]/*]no/`)
  words = texts_of(:word, "{before} /**/ {regex}, yes")
  expect words.last() == "yes" and not words.has("no")
}

test "a slash begins no regular expression if nothing closes it on its line" {
  expect texts_of(:word, "a = \{} / b\nc = /no/") == ["a", "b", "c"]
}

const alphabet = "'\"`$\{}()[]/*\\.-<!># \na1é\u{2028}"

test "any bytes are read to their end, and each token moves on" (picks: List<u8>) {
  script = picks.map(pick => alphabet[Int(pick) % alphabet.size])
  var tokens = Tokens.new(script), end = 0
  while tokens.token.kind != :end {
    expect end <= tokens.token.start < tokens.token.end
    end = tokens.token.end
    tokens.advance()
  }

  expect tokens.token.end == script.size
}
