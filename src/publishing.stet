// The steps of a release, from the author's folder to the live one.
import io
import ./history { Entry, Files, Release }
import ./names
import ./naming { Named }
import ./output { Output }
import ./site { Site }

pub data Summary { release: Release, is_new: Bool }

pub fn publish(take source: io.Folder, out: Output, routes: [Text]) -> Summary {
  previous = out.live_release() else Release.empty()
  site = Site.read(source, routes)
  files = naming.name_all(site.sources)
  release = previous.next(own_files(files))

  out.begin_draft(release, name_map(files))
  for file in files {
    match file.rewritten {
      some(bytes) => out.add_bytes(file.name, bytes)
      none => out.add_copy(file.name, site.folder.open(file.path), file.digest)
    }
  }

  for name, entry in release.served {
    if not release.own.has(name) { out.add_copy(name, out.open_live_file(name), entry.digest) }
  }

  site.fail_if_changed()
  out.go_live()
  Summary { is_new: release.own != previous.own, release }
}

fn own_files(files: [Named]) -> Files {
  var own: Files = Map()
  for file in files {
    role: history.Role = if names.is_asset(file.path) { :stamped } else { :fixed }
    own[file.name] = Entry { role, digest: file.digest }
  }

  own
}

fn name_map(files: [Named]) -> Map<Text, Text> {
  var map = Map<Text, Text>()
  for file in files {
    if names.is_asset(file.path) { map[file.path] = file.name }
  }

  map
}

pub fn Summary.line(self) -> Text {
  assets = @release.own.count((_, entry) => entry.role == :stamped)
  others = @release.own.count((_, entry) => entry.role == :fixed)
  carried = @release.served.size - @release.own.size
  verb = if @is_new { "released" } else { "unchanged" }
  "{verb}: {assets.with_noun("asset", "assets")}, {others.with_noun("other file", "other files")}, "
    + "{carried} carried along"
}
