// Finds the references in CSS, by the tokens of CSS Syntax Level 3.
import ./escapes
import ./references { Decoded, Reference }

const spaces = ascii_set(" \t\n\r\u{c}")

// Returns the URLs in url(), @import and image-set(), in order, apart from those that a browser is
// only asked whether it supports.
pub fn references_in(css: [u8]) -> List<Reference> {
  var reader = Reader { css }, found = List<Reference>()
  var open_calls = List<Bool>()  // For each open parenthesis, whether a string in it is a URL.
  var follows_import = false, is_in_namespace = false
  while reader.next_token() is some(token) {
    url: Reference? = match token {
      :url(text) => text.reference()
      :string(text) if follows_import or open_calls.last() == true => text.reference()
      else => none
    }

    // A namespace is written as a URL, but it's never fetched.
    if url is some(reference) and not is_in_namespace { found.push(reference) }

    follows_import = token is :at_rule("import")
    match token {
      :at_rule("supports") => reader.skip_condition()
      :open("supports") => reader.skip_to_close()
      :at_rule(name) => is_in_namespace = name == "namespace"
      :open(name) => open_calls.push(name is "url" | "src" | "image-set" | "-webkit-image-set")
      :close => _ = open_calls.pop()
      :end_of_statement => is_in_namespace = false
      :url(_) | :string(_) | :other => {}
    }
  }

  found
}

// Names are in lower case. `open` has the name of its function, if there's one.
type Token =
  | url(Decoded)
  | string(Decoded)
  | at_rule(Text)
  | open(Text)
  | close
  | end_of_statement
  | other

type Reader { css: [u8], at: Size = 0 }

fn Reader.peek(self, ahead: Size = 0) -> u8? { @css.get(@at + ahead) }

fn Reader.accept(edit self, text: Str) -> Bool {
  if not @css[@at..].starts_with(text) { return false }
  @at += text.size
  true
}

fn Reader.next_token(edit self) -> Token? {
  @skip_spaces_and_comments()
  byte = try @peek()
  if is_name_byte(byte) or byte == '\\' { return @name_or_call() }

  @at += 1
  match byte {
    '"' | '\'' => @string(byte)
    '@' => :at_rule(@name())
    '(' => :open("")
    ')' => :close
    ';' | '{' | '}' => :end_of_statement
    else => :other
  }
}

// Moves past an @supports rule's condition, and into its block.
fn Reader.skip_condition(edit self) {
  while @next_token() is some(token) and token is not :end_of_statement {
    if token is :open(_) { @skip_to_close() }
  }
}

// Moves past the parenthesis that closes the one just read.
fn Reader.skip_to_close(edit self) {
  var depth = 1
  while depth > 0 and @next_token() is some(token) {
    if token is :open(_) { depth += 1 }
    if token is :close { depth -= 1 }
  }
}

fn Reader.skip_spaces_and_comments(edit self) {
  if @at == 0 { _ = @accept("\u{feff}") }
  loop {
    @at = @css.skip(@at, spaces)
    if not @accept("/*") { return }
    @at = if @css[@at..].find_bytes("*/") is some(end) { @at + end + 2 } else { @css.size }
  }
}

fn is_name_byte(byte: u8) -> Bool {
  byte.is_letter() or byte.is_digit() or byte is '-' | '_' | 0x80..=0xff
}

fn Reader.name(edit self) -> Text {
  var name = Decoded.new()
  while @peek() is some(byte) and (is_name_byte(byte) or byte == '\\') { @read_into(edit name) }
  name.bytes.utf8_lossy().lower_ascii()
}

fn Reader.name_or_call(edit self) -> Token {
  name = @name()
  if not @accept("(") { return :other }
  @at = @css.skip(@at, spaces)
  if name == "url" and @peek() is not some('"' | '\'') { @unquoted_url() } else { :open(name) }
}

// A browser ignores a URL that has a quote, a parenthesis or a space in it and isn't quoted.
fn Reader.unquoted_url(edit self) -> Token {
  var url = Decoded.new(), is_valid = true
  while not @accept(")") and @peek() is some(byte) {
    if spaces.has(byte) {
      @at = @css.skip(@at, spaces)
      if @peek() is some(next) and next != ')' { is_valid = false }
    } else {
      if byte is '"' | '\'' | '(' { is_valid = false }
      @read_into(edit url)
    }
  }

  if is_valid { :url(url) } else { :other }
}

fn Reader.string(edit self, quote: u8) -> Token {
  var text = Decoded.new()
  while @peek() is some(byte) {
    if byte is '\n' | '\r' | 0x0c { return :other }
    if byte == quote {
      @at += 1
      break
    }

    @read_into(edit text)
  }

  :string(text)
}

// Reads one byte, or one escape.
fn Reader.read_into(edit self, edit text: Decoded) {
  start = @at
  if @peek() == '\\' {
    if @hex_escape() is some(character) { return text.add("{character}", start) }
    @at += 1
    if @accept("\r\n") or @accept("\n") or @accept("\r") or @accept("\u{c}") { return }
  }

  byte = @peek() else return
  text.add([byte], start)
  @at += 1
}

// Reads \e9, and the one space of any kind that may end it.
fn Reader.hex_escape(edit self) -> Char? {
  number = try escapes.css_hex(@css[@at..])
  @at += number.size
  if not @accept("\r\n") and @peek() is some(byte) and spaces.has(byte) { @at += 1 }
  if number.code != 0 and Char.of(number.code) is some(character) { character } else { '\u{fffd}' }
}
