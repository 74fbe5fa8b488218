// Matches the references in a page, a stylesheet or a script to the site's files.
import ./names
import ./naming { Link }
import ./pages
import ./patterns { matches_any }
import ./problems { Flaw, Stopped, stopped }
import ./referrers { Referrer, Target }
import ./scripts
import ./stylesheets
import ./texts { is_utf16 }

// `indexes` numbers the site's files by their paths. `routes` are patterns for the paths that the
// server answers without a file.
pub data Catalog { indexes: Map<Text, Size>, routes: List<Text> = [] }

pub fn Catalog.of(paths: [Text], routes: [Text]) -> Catalog {
  claim result.routes == routes
  claim every path in paths { result.indexes.has(path) }
  claim every path, index in result.indexes { paths.get(index) == path }

  var indexes = Map<Text, Size>()
  for index, path in paths { indexes[path] = index }
  Catalog { indexes, routes }
}

// Returns the file's references to assets, or fails with all of those that lead to nothing or come
// too early for a <base>, and the local keys in its import maps.
pub fn Catalog.links_in(self, path: Str, bytes: [u8]) -> List<Link> {
  spec is_unreadable = is_utf16(bytes) and names.syntax_of(path) is not :script
  claim fails
    == (is_unreadable or any target in local_targets(path, bytes) {
      target.reference.is_map_key or target.is_too_early or not @serves(target)
    })

  // A picture, a script or a stylesheet is a file of the site, unless a program answers for it.
  claim if succeeds {
    every target in local_targets(path, bytes) {
      if names.is_asset(target.path) and not target.reference.may_be_page {
        @indexes.has(target.path)
          or @has_in_folder(target.path, "index.php")
          or matches_any(@routes, target.path)
      }
    }
  }

  // No reference to an asset is left with its old name.
  claim if succeeds {
    every target in local_targets(path, bytes) {
      if names.is_asset(target.path) and @indexes.get(target.path) is some(index) {
        any link in result {
          link.target == index and target.reference.stamp_at == link.at
        }
      }
    }
  }

  // Nothing else is marked for a stamp, and no reference is marked twice.
  claim if succeeds {
    wanted = local_targets(path, bytes).filter(target => @has_asset(target.path))
    result.size == wanted.size and every nth, link in result {
      wanted[nth].reference.stamp_at == link.at and @indexes.get(wanted[nth].path) == link.target
    }
  }

  // A script in UTF-16 can't be a module, so it's published as it is.
  if is_utf16(bytes) and names.syntax_of(path) is not :script { fail stopped(path, :utf16) }

  targets = local_targets(path, bytes)
  flaws = targets.filter_map(target => {
    Flaw { at: target.reference.at, reason: try @why_refused(target) }
  })

  if not flaws.is_empty() {
    fail Stopped { problems: problems.with_lines(path, bytes, flaws) }
  }

  targets.filter_map(target => @link_to(target))
}

// Returns none for a target that may go live. If several reasons apply, the first is given.
fn Catalog.why_refused(self, target: Target) -> problems.Reason? {
  url = target.reference.url
  if target.reference.is_map_key { return :map_key(url.utf8_lossy()) }
  if target.is_too_early { return :before_base(url.utf8_lossy()) }
  if not @serves(target) { return :missing(url.utf8_lossy(), target.path) }
  none
}

spec fn Catalog.has_asset(self, path: Text) -> Bool { names.is_asset(path) and @indexes.has(path) }

// Returns the file's references that stay on the site, in order.
pub fn local_targets(path: Str, bytes: [u8]) -> List<Target> {
  referrer_of(path, bytes).targets_from(path)
}

fn referrer_of(path: Str, bytes: [u8]) -> Referrer {
  if is_utf16(bytes) { return Referrer {} }  // None of the parsers can read it.

  match names.syntax_of(path) {
    :html => pages.references_in(bytes, is_xml: false).referrer
    :xml => pages.references_in(bytes, is_xml: true).referrer
    :css => Referrer { references: stylesheets.references_in(bytes) }
    :script => Referrer { references: scripts.references_in(bytes) }
    :opaque => Referrer {}
  }
}

fn Catalog.serves(self, target: Target) -> Bool {
  path = target.path
  may_be_page = target.reference.may_be_page
    or (target.reference.url.has('#') and not names.is_asset(path))  // It may be a shape in one.
  @indexes.has(path)
    or @has_in_folder(path, "index.php")
    or (may_be_page and @has_page_for(path))
    or matches_any(@routes, path)
}

// As on most servers, /give may be give.html or the index of the folder give. But a gallery's page
// a.png.html doesn't stand in for its picture.
fn Catalog.has_page_for(self, path: Str) -> Bool {
  (not names.is_asset(path) and @indexes.has("{path}.html"))
    or @has_in_folder(path, "index.html")
    or @has_in_folder(path, "index.htm")
}

fn Catalog.has_in_folder(self, folder: Str, name: Str) -> Bool {
  slash = if folder.is_empty() or folder.ends_with("/") { "" } else { "/" }
  @indexes.has("{folder}{slash}{name}")
}

fn Catalog.link_to(self, target: Target) -> Link? {
  if not names.is_asset(target.path) { return none }
  index = try @indexes.get(target.path)
  Link { at: target.reference.stamp_at else panic("an asset's URL has a dot"), target: index }
}
