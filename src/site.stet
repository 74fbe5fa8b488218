// Reads the author's folder. No link in it is followed, so nothing outside it can be published.
import io
import sha256 { Sha256 }
import ./linking { Catalog }
import ./names { Digest }
import ./naming { Contents, Document, Source }
import ./problems { Problem, Stopped, stopped }

// `listing` is how the files looked just before they were read.
pub type Site {
  pub readonly folder: io.Folder,
  pub readonly sources: List<Source>,
  listing: List<io.Entry>,
}

// Fails with the problems of all the files, so that their author can mend them in one go.
pub fn Site.read(take folder: io.Folder, routes: [Text]) -> Site {
  listing = list_files(folder)
  if listing.is_empty() { fail stopped(folder.name, :empty) }

  var catalog = Catalog { indexes: Map(), routes }
  for index, entry in listing { catalog.indexes[entry.name] = index }

  var sources = List<Source>(), found = List<Problem>()
  for entry in listing {
    contents = read_contents(folder, entry, catalog) catch Stopped(failure) {
      found.append(failure.problems)
      continue
    }

    sources.push(Source { path: entry.name, contents })
  }

  if not found.is_empty() { fail Stopped { problems: found } }
  Site { folder, sources, listing }
}

// An edit that's saved during a run could pair a new page with an old stylesheet.
pub fn Site.fail_if_changed(self) {
  if list_files(@folder) != @listing { fail stopped(@folder.name, :changed) }
}

fn list_files(folder: io.Folder) -> List<io.Entry> {
  folder
    .walk(enter: path => not is_version_control(path))
    .filter(entry => entry.stat.kind != :folder and not is_version_control(entry.name))
}

fn is_version_control(path: Str) -> Bool { names.file_name(path) is ".git" | ".hg" | ".svn" }

fn read_contents(folder: io.Folder, entry: io.Entry, catalog: Catalog) -> Contents {
  path = entry.name
  if entry.stat.kind != :file { fail stopped(path, :not_a_file) }
  if is_compressed_page(path) { fail stopped(path, :precompressed) }
  if names.syntax_of(path) is :opaque { return :opaque(digest_file(folder.open(path))) }

  bytes = folder.read(path)
  links = catalog.links_in(path, bytes)
  :document(Document { bytes, links })
}

// Some servers send index.html.gz in place of index.html.
fn is_compressed_page(path: Str) -> Bool {
  path.cut_last('.') is (page, some("gz" | "br" | "zst")) and names.syntax_of(page) is :html
}

pub fn digest_file(file: io.File) -> Digest {
  var hash = Sha256.new()
  file.read_with(chunk => hash.add(chunk))
  names.digest_of(hash.digest())
}
