// Finds the references in JavaScript.
import ./names
import ./references { Decoded, Location, Reference }
import ./script_strings
import ./script_tokens { Tokens }

// Returns the URLs that are imported, and the assets in `new URL(…, import.meta.url)`, in order.
pub fn references_in(script: [u8]) -> List<Reference> {
  var reader = Reader { script, tokens: Tokens.new(script) }, found = List<Reference>()
  while reader.kind() != :end {
    if reader.step() is some(reference) { found.push(reference) }
  }

  found
}

// It's none for a bare name, such as `lib/x.js`, and for a URL with a scheme.
pub fn module_reference(name: Decoded) -> Reference? {
  is_url = name.bytes is ['/', ..] | ['.', '/', ..] | ['.', '.', '/', ..]
  if is_url { name.reference() } else { none }
}

// Each method stops at the first token that doesn't fit, since that may begin another reference.
type Reader { script: [u8], tokens: Tokens }

fn Reader.kind(self) -> script_tokens.Kind { @tokens.token.kind }

fn Reader.step(edit self) -> Reference? {
  if @kind() == :word {
    if @tokens.accept("import") { return @after_import() }
    if @tokens.accept("export") { return @names_and_source() }
    if @tokens.accept("new") { return @after_new() }
  }

  @tokens.advance()
  none
}

fn Reader.string(edit self) -> Decoded? {
  if @kind() != :string { return none }
  text = script_strings.decode(@script, @tokens.token)
  @tokens.advance()
  text
}

fn Reader.module_name(edit self) -> Reference? { module_reference(try @string()) }

fn Reader.after_import(edit self) -> Reference? {
  if @kind() == :string { return @module_name() }
  if @tokens.accept("(") {
    found = @module_name()
    return if @tokens.text() is ")" | "," { found } else { none }
  }

  // The default export may be given any name, even `from`.
  while @kind() == :word and @tokens.text() is not "import" | "export" | "new" {
    is_from = @tokens.text() is "from"
    @tokens.advance()
    if is_from and @kind() == :string { return @module_name() }
  }

  _ = @tokens.accept(",")
  @names_and_source()
}

// Reads `* from "x"`, `* as a from "x"` or `{ a, b as c } from "x"`. A name may be a string.
fn Reader.names_and_source(edit self) -> Reference? {
  if @tokens.accept("*") {
    if @tokens.accept("as") { @tokens.advance() }
  } else {
    if not @tokens.accept("\{") { return none }
    while @kind() is :word | :string or @tokens.text() is "," { @tokens.advance() }
    if not @tokens.accept("}") { return none }
  }

  if @tokens.accept("from") { @module_name() } else { none }
}

fn Reader.after_new(edit self) -> Reference? {
  if not @accept_all(["URL", "("]) { return none }
  url = try @string()
  if not @accept_all([",", "import"]) { return none }
  if not @tokens.accept(".") { return @after_import() }
  if not @accept_all(["meta", ".", "url"]) { return none }
  _ = @tokens.accept(",")
  if not @tokens.accept(")") { return none }

  found = try url.reference()
  :local(path) = Location.local("").follow(found.url) else return none
  if names.is_asset(path) { found } else { none }
}

fn Reader.accept_all(edit self, texts: [Str]) -> Bool {
  for text in texts {
    if not @tokens.accept(text) { return false }
  }

  true
}
