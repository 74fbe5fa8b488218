// The steps of a release, from the author's folder to the live one.
import io
import ./history { Entry, Files, Release }
import ./linking { matches_any }
import ./names
import ./naming { Named }
import ./output { Output }
import ./problems { stopped }
import ./site { Site }

// `notes` are what the author should know, though it didn't stop the release.
pub data Summary { release: Release, is_new: Bool, carried: Int, notes: List<Text> }

pub fn publish(take source: io.Folder, out: Output, routes: [Text], kept: [Text]) -> Summary {
  previous = out.live_release() else Release.empty()
  site = Site.read(source, routes)
  files = naming.name_all(site.sources)
  release = previous.next(own_files(files, site, kept))

  out.begin_draft(release, name_map(files))
  for file in files {
    add_own_file(out, site, file, file.name)
    if release.own.get(file.path)?.role == :plain_copy { add_own_file(out, site, file, file.path) }
  }

  lost = carry_along(out, release)

  site.fail_if_changed()
  out.go_live()
  Summary {
    is_new: release.own != previous.own,
    carried: release.served.size - release.own.size - lost.size,
    notes: plain_copy_notes(site, previous, release)
      + lost.map(name => "{name}: isn't carried along, as it was deleted from the live tree"),
    release,
  }
}

fn add_own_file(out: Output, site: Site, file: Named, name: Str) {
  if out.live_digest(name) == file.digest { return out.add_live_file(name, file.digest) }

  match file.rewritten {
    some(bytes) => out.add_bytes(name, bytes)
    none => out.add_copy(name, site.folder.open(file.path), file.digest)
  }
}

// Returns the assets that are gone. Stopping wouldn't bring them back.
fn carry_along(out: Output, release: Release) -> List<Text> {
  var lost = List<Text>()
  for name, entry in release.served {
    if release.own.has(name) { continue }

    match out.live_digest(name) {
      some(digest) if digest == entry.digest => out.add_live_file(name, digest)
      some(_) => fail stopped(name, :altered)
      none => lost.push(name)
    }
  }

  lost
}

fn own_files(files: [Named], site: Site, kept: [Text]) -> Files {
  var own: Files = Map()
  for file in files {
    role: history.Role = if names.is_asset(file.path) { :stamped } else { :fixed }
    own[file.name] = Entry { role, digest: file.digest }
  }

  for file in files {
    if not needs_plain_copy(file.path, site, kept) { continue }

    // The site may have a file whose own name is another's checksum name.
    entry = own.get_or_insert(file.path, Entry { role: :plain_copy, digest: file.digest })
    if entry.digest != file.digest { fail stopped(file.path, :name_reused) }
  }

  own
}

// Browsers and other sites ask for these without being referred to them.
const well_known: List<Text> = ["favicon.ico", "apple-touch-icon*.png", ".well-known/*"]

fn needs_plain_copy(path: Str, site: Site, kept: [Text]) -> Bool {
  if not names.is_asset(path) { return false }
  site.mentioned_by.has(names.file_name(path))
    or matches_any(well_known, path)
    or matches_any(kept, path)
}

// A browser may remember an old plain copy, so the author hears of each that's new or has changed.
fn plain_copy_notes(site: Site, previous: Release, release: Release) -> List<Text> {
  release.own.filter_map((path, entry) => {
    if entry.role != :plain_copy or previous.own.get(path) == entry { return none }
    user = try site.mentioned_by.get(names.file_name(path))
    "{path}: is also published without a checksum, as {user} mentions it"
  })
}

fn name_map(files: [Named]) -> Map<Text, Text> {
  var map = Map<Text, Text>()
  for file in files {
    if names.is_asset(file.path) { map[file.path] = file.name }
  }

  map
}

pub fn Summary.line(self) -> Text {
  assets = @release.own.count((_, entry) => entry.role == :stamped)
  others = @release.own.count((_, entry) => entry.role == :fixed)
  verb = if @is_new { "released" } else { "unchanged" }
  "{verb}: {assets.with_noun("asset", "assets")}, {others.with_noun("other file", "other files")}, "
    + "{@carried} carried along"
}
