// Reads the author's folder. No link in it is followed, so nothing outside it can be published.
import io
import sha256 { Sha256 }
import ./linking { Catalog }
import ./listing { Listed, list_files, secrets_in }
import ./mentions { AssetNames }
import ./names { Digest }
import ./naming { Contents, Document, Source }
import ./patterns { Patterns }
import ./problems { Stopped, stopped }
import ./skipping { is_skipped }
import ./texts

// SITE, as the command line gave it, and the folder that it led to when the run began.
pub data Origin { folder: io.Folder, path: Path, as_written: Text }

// - `mentioned_by`: for each asset's file name that's used but not rewritten, a file that uses it.
// - `skipped`: patterns for the files that are left out, as if they weren't there.
// - `listing`: how the files looked just before they were read.
pub type Site {
  pub readonly origin: Origin,
  pub readonly sources: List<Source>,
  pub readonly mentioned_by: Map<Text, Text>,
  skipped: List<Text>,
  listing: List<Listed>,
}
  // Only sources are published, and none is a .env, with or without an ending.
  claim every source in @sources {
    name = names.file_name(source.path)
    name != ".env" and not name.starts_with(".env.")
  }

// Fails with the problems of all the files, so that their author can mend them in one go.
pub fn Site.read(take origin: Origin, patterns: Patterns) -> Site {
  claim if succeeds { Catalog.links_in never failed }

  // Every page, stylesheet, script and SVG has been checked, against the very files that are
  // returned.
  claim if succeeds {
    catalog = Catalog.of(result.sources.map(source => source.path), patterns.routes)
    every source in result.sources { is_checked(source.path, source.contents, catalog) }
  }

  // No skipped file is read, or becomes a source.
  claim before io.Folder.open(path: path) { not is_skipped(patterns.skipped, path) }
  claim before io.Folder.read(path: path) { not is_skipped(patterns.skipped, path) }
  claim if succeeds {
    every source in result.sources { not is_skipped(patterns.skipped, source.path) }
  }

  folder = origin.folder
  listing = list_files(folder, patterns.skipped)
  if listing.is_empty() { fail stopped(folder.name, :empty) }

  paths = listing.map(file => file.entry.name)
  catalog = Catalog.of(paths, patterns.routes)
  assets = AssetNames.of(paths)
  var sources = List<Source>(), mentioned_by = Map<Text, Text>(), found = secrets_in(listing)
  for done, file in listing {
    // Any secret is among the problems from the start, so a site that's returned has none.
    invariant if found.is_empty() {
      every listed in listing { not listed.is_secret() }
    }

    invariant if found.is_empty() { sources.map(source => source.path) == paths[..done] }
    invariant every source in sources { is_checked(source.path, source.contents, catalog) }

    if file.is_secret() { continue }

    entry = file.entry
    (contents, mentioned) = read_file(folder, entry, catalog, assets) catch Stopped(failure) {
      found.append(failure.problems)
      continue
    }

    sources.push(Source { path: entry.name, contents })
    for name in mentioned { _ = mentioned_by.get_or_insert(name, entry.name) }
  }

  if not found.is_empty() { fail Stopped { problems: found } }
  Site { origin, sources, mentioned_by, skipped: patterns.skipped, listing }
}

spec fn is_checked(path: Text, contents: Contents, catalog: Catalog) -> Bool {
  match contents {
    :opaque(_) => names.syntax_of(path) is :opaque
    :document(document) =>
      catalog.links_in(path, document.bytes) returns links and links == document.links
  }
}

// An edit that's saved during a run could pair a new page with an old stylesheet. And if SITE now
// leads to another folder, a later run may already have released that one.
pub fn Site.fail_if_changed(self) {
  if list_files(@origin.folder, @skipped) != @listing or not @origin.is_in_place() {
    fail stopped(@origin.folder.name, :changed)
  }
}

fn Origin.is_in_place(self) -> Bool {
  @folder.stat() is some(opened) and io.stat(@path) is some(found) and found.is_same_file(opened)
}

// Also returns the assets' names that the file mentions.
fn read_file(
  folder: io.Folder,
  entry: io.Entry,
  catalog: Catalog,
  assets: AssetNames,
) -> (Contents, Set<Text>) {
  claim if succeeds { is_checked(entry.name, result.0, catalog) }

  path = entry.name
  if entry.stat.kind != :file { fail stopped(path, :not_a_file) }
  if is_compressed_page(path) { fail stopped(path, :precompressed) }
  if not texts.is_named_as_text(path) {
    file = folder.open(path)
    if not texts.looks_like_text(sample_of(file)) { return (:opaque(digest_file(file)), Set()) }
  }

  bytes = folder.read(path)
  if names.syntax_of(path) is :opaque {
    digest = names.digest_of(sha256.sha256(bytes))
    return (:opaque(digest), assets.mentioned_in(path, texts.text_of(path, bytes), []))
  }

  links = catalog.links_in(path, bytes)
  text = texts.text_of(path, bytes)  // It differs only for UTF-16, which has no links.
  mentioned = assets.mentioned_in(path, text, links)
  (:document(Document { bytes, links }), mentioned)
}

fn sample_of(file: io.File) -> List<u8> {
  var sample = List<u8>()
  file.read_with(max_bytes: texts.sample_size, chunk => sample.extend(chunk))
  sample
}

// Some servers send index.html.gz in place of index.html.
fn is_compressed_page(path: Str) -> Bool {
  path.cut_last('.') is (page, some("gz" | "br" | "zst"))
    and names.syntax_of(page) is not :opaque
    and not names.is_asset(page)
}

pub fn digest_file(file: io.File) -> Digest {
  var hash = Sha256.new()
  file.read_with(chunk => hash.add(chunk))
  names.digest_of(hash.digest())
}
