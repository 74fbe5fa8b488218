// The reasons to stop a release that the site's author can do something about.

pub data Problem { path: Text, line: Int? = none, reason: Reason }

pub type Reason =
  | missing(url: Text, target: Text)
  | before_base(url: Text)
  | map_key(key: Text)
  | blocked(target: Text, hash: Text)
  | element_blocked(element: Text, hash: Text)
  | env_file
  | private
  | skip_misses(instead: Text)
  | utf16
  | name_reused
  | not_a_file
  | precompressed
  | empty
  | changed
  | bad_record(why: Text)
  | cannot_swap
  | altered

// A release that was stopped before anything was published.
pub data Stopped { problems: List<Problem> } where problems.size > 0

pub fn stopped(path: Str, take reason: Reason) -> Stopped {
  Stopped { problems: [Problem { path, reason }] }
}

// A reason that was found at an offset in a file.
pub data Flaw { at: Size, reason: Reason }

// Returns a problem for each of a file's flaws, which have to be in order, with its line.
pub fn with_lines(path: Str, bytes: [u8], flaws: [Flaw]) -> List<Problem> {
  claim result.size == flaws.size

  var found = List<Problem>(), line = 1, counted = 0
  for flaw in flaws {
    line += bytes[counted..flaw.at].count(byte => byte == '\n')
    counted = flaw.at
    found.push(Problem { path, line, reason: flaw.reason })
  }

  found
}

pub fn Problem.message(self) -> Text {
  place = if @line is some(line) { "{@path}:{line}" } else { @path }
  "{place}: {@reason.message()}"
}

fn Reason.message(self) -> Text {
  match self {
    :missing(url, target) => "refers to \"{url}\", but the site has nothing at /{target}"
    :before_base(url) =>
      "refers to \"{url}\" before a <base> that changes where it leads. Put <base> first"
    :map_key(key) => "has an import map whose key \"{key}\" is a local URL, which renaming would "
      + "defeat. Use a bare name, or a scope that ends in /"
    :blocked(target, hash) =>
      "has an integrity that may block {target}, which is rewritten. Use just {hash}"
    :element_blocked(element, hash) => "has a {element} that's rewritten, so the page's "
      + "Content-Security-Policy would block it. Have the policy list {hash}"
    :env_file => "is a .env file, which may hold secrets. "
      + "Leave it out with --skip, or move it out of the site"
    :private => "is private, as neither its group nor others may read it. "
      + "Leave it out with --skip, move it out of the site, or make it readable"
    :skip_misses(instead) => "is a --skip pattern that matches nothing. "
      + "Patterns start at the top of the site, so use \"{instead}\""
    :utf16 => "is in UTF-16, so its references can't be rewritten. Save it as UTF-8"
    :name_reused => "is already the published name of an asset with other bytes"
    :not_a_file => "is a link, a pipe or a device. Only files and folders can be published"
    :precompressed => "would be served with its old references. Let the server compress pages"
    :empty => "has no files"
    :changed => "changed while the release was being made"
    :bad_record(why) => "can't be read, so the published names are unknown: {why}"
    :cannot_swap => "is on a file system that can't exchange two folders in one step"
    :altered =>
      "was altered after it was published. Restore it in the live tree, or delete it there"
  }
}
