// Splits JavaScript into tokens, well enough to tell its code from its comments, strings, templates
// and regular expressions. Any bytes will do, since bad syntax stops nothing.

// - `word`: a name or a keyword. After a dot, it's a `property`.
// - `string`: one in quotes, or a template with no `${`.
// - `literal`: a number, a regular expression, the end of any other template, or a broken string.
// - `mark`: punctuation, or a template's text up to a `${`.
pub type Kind = word | property | string | literal | mark | end

pub data Token { kind: Kind, start: Size, end: Size }

// `head` is the parenthesis after `if`, `for`, `while` or `with`, and `substitution` is a `${`.
type Bracket = head | substitution | other

// `token` is the current one, and `ends_value` says whether a slash after it would divide.
pub type Tokens {
  script: [u8],
  pub readonly token: Token = Token { kind: :mark, start: 0, end: 0 },
  at: Size = 0,
  open_brackets: List<Bracket> = [],
  ends_value: Bool = false,
  expects_head: Bool = false,
  no_regex_before: Size = 0,
}

pub fn Tokens.new(script: [u8]) -> Tokens {
  var tokens = Tokens { script }
  tokens.advance()
  tokens
}

pub fn Tokens.text(self) -> [u8] { @script[@token.start..@token.end] }

// Moves past the current token if it's written like this.
pub fn Tokens.accept(edit self, text: Str) -> Bool {
  if @text() != text.bytes { return false }
  @advance()
  true
}

pub fn Tokens.advance(edit self) {
  @skip_spaces_and_comments()
  start = @at
  kind = @read_token()
  text = @script[start..@at]
  ends_value = match kind {
    :word => @is_value(text)
    :mark => @note_mark(text)
    :property | :string | :literal | :end => true
  }

  @ends_value = ends_value
  @expects_head = kind is :word
    and (text is "if" | "for" | "while" | "with" or (@expects_head and text is "await"))
  @token = Token { kind, start, end: @at }
}

// Whether the word that follows the current token ends a value.
fn Tokens.is_value(self, word: [u8]) -> Bool {
  match word {
    "await" | "break" | "case" | "continue" | "debugger" | "default" | "delete" | "do" => false
    "else" | "extends" | "in" | "instanceof" | "new" | "return" | "throw" | "typeof" => false
    "void" | "yield" => false
    "of" => not @ends_value and @text() is not "}"  // Minifiers use it as a name too.
    else => true
  }
}

// Keeps track of the brackets, and returns whether the mark ends a value.
fn Tokens.note_mark(edit self, mark: [u8]) -> Bool {
  match mark {
    "(" => @open_brackets.push(if @expects_head { :head } else { :other })
    ")" => return @open_brackets.pop() != :head
    "\{" => @open_brackets.push(:other)
    "}" => _ = @open_brackets.pop()
    "]" => return true
    "++" | "--" => return @ends_value
    else => {}
  }

  false
}

fn Tokens.skip_text(edit self, text: Str) -> Bool {
  if not @script[@at..].starts_with(text) { return false }
  @at += text.size
  true
}

fn Tokens.skip_spaces_and_comments(edit self) {
  var begins_line = @at == 0
  loop {
    rest = @script[@at..]
    size = match rest {
      ['/', '*', ..] => if rest[2..].find_bytes("*/") is some(end) { end + 4 } else { rest.size }
      ['/', '/', ..] | ['#', '!', ..] | ['<', '!', '-', '-', ..] => line_size(rest)
      ['-', '-', '>', ..] if begins_line => line_size(rest)
      else => space_size(rest) else return
    }

    begins_line = begins_line or line_size(rest[..size]) < size
    @at += size
  }
}

// The size of the line break that `text` begins with, if it does.
pub fn break_size(text: [u8]) -> Size? {
  match text {
    ['\r', '\n', ..] => 2
    ['\r' | '\n', ..] => 1
    [0xe2, 0x80, 0xa8 | 0xa9, ..] => 3  // U+2028 and U+2029
    else => none
  }
}

fn line_size(text: [u8]) -> Size {
  for at in 0..text.size {
    if break_size(text[at..]) is not none { return at }
  }

  text.size
}

// The size of the space or the line break that `text` begins with, if it does.
fn space_size(text: [u8]) -> Size? {
  (character, size) = try text.decode_char(0)
  match character {
    '\t'..='\r' | ' ' | '\u{a0}' | '\u{1680}' | '\u{2000}'..='\u{200a}' | '\u{2028}' => size
    '\u{2029}' | '\u{202f}' | '\u{205f}' | '\u{3000}' | '\u{feff}' => size
    else => none
  }
}

const word_bytes = ascii_set_where(c => c is 'a'..='z' | 'A'..='Z' | '0'..='9' | '_' | '$' | '#')

const number_bytes = ascii_set_where(c => c is 'a'..='z' | 'A'..='Z' | '0'..='9' | '_' | '.')

fn Tokens.read_token(edit self) -> Kind {
  byte = @script.get(@at) else return :end
  if byte.is_digit() {
    @at = @script.skip(@at, number_bytes)
    return :literal
  }

  if word_bytes.has(byte) or byte is '\\' | 0x80..=0xff { return @read_word() }

  @at += 1
  match byte {
    '"' | '\'' => return @finish_string(byte)
    '`' => return @finish_template(:string)
    '}' if @open_brackets.last() == :substitution => {
      _ = @open_brackets.pop()
      return @finish_template(:literal)
    }
    '/' if not @ends_value and @at >= @no_regex_before => return @finish_regex()
    '.' => _ = @skip_text("..")
    '+' => _ = @skip_text("+")
    '-' => _ = @skip_text("-")
    else => {}
  }

  :mark
}

fn Tokens.read_word(edit self) -> Kind {
  loop {
    @at = @script.skip(@at, word_bytes)
    match @script[@at..] {
      ['\\', 'u', '{', ..] => {
        @at = @script.skip(@at + 3, word_bytes)
        _ = @skip_text("}")
      }
      ['\\' | 0x80..=0xff, ..] if space_size(@script[@at..]) is none => @at += 1
      else => break
    }
  }

  if @text() is "." { :property } else { :word }
}

// A string that isn't closed ends with its line.
fn Tokens.finish_string(edit self, quote: u8) -> Kind {
  while @script.get(@at) is some(byte) and byte is not '\n' | '\r' {
    @at += 1
    if byte == quote { return :string }
    if byte == '\\' { @skip_escaped() }
  }

  :literal
}

// Returns `closed` if the closing backtick comes before any `${`.
fn Tokens.finish_template(edit self, closed: Kind) -> Kind {
  while @script.get(@at) is some(byte) {
    @at += 1
    if byte == '`' { return closed }
    if byte == '\\' { @skip_escaped() }
    if byte == '$' and @skip_text("\{") {
      @open_brackets.push(:substitution)
      return :mark
    }
  }

  :literal
}

fn Tokens.skip_escaped(edit self) {
  if @at < @script.size { @at += break_size(@script[@at..]) else 1 }
}

// A slash that nothing closes on its line is only a mark. So are that line's later ones, which
// saves searching a long line again for each.
fn Tokens.finish_regex(edit self) -> Kind {
  var at = @at, is_in_class = false, is_escaped = false
  while @script.get(at) is some(byte) and break_size(@script[at..]) is none {
    at += 1
    match byte {
      _ if is_escaped => is_escaped = false
      '\\' => is_escaped = true
      '[' => is_in_class = true
      ']' => is_in_class = false
      '/' if not is_in_class => {
        @at = @script.skip(at, word_bytes)
        return :literal
      }
      else => {}
    }
  }

  @no_regex_before = at
  :mark
}
