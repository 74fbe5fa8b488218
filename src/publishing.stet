// The steps of a release, from the author's folder to the live one.
import ./history { Entry, Files, Release }
import ./integrity
import ./names
import ./naming { Named }
import ./output { Output }
import ./patterns { Patterns, matches_any }
import ./problems { stopped }
import ./site { Origin, Site }
import ./skipping
import ./summary { Summary }

pub fn publish(take origin: Origin, out: Output, patterns: Patterns) -> Summary {
  claim before Release.next(earlier, _) {
    last Output.live_release returned live and identical(earlier, live else Release.empty())
  }

  // The record lists each of the site's files under its new name.
  claim before Release.next(_, own) {
    last naming.name_all returned files and lists_just(files, own)
  }

  // Each file is drafted with the digest that the record gives it.
  claim before Output.add_bytes(_, name, bytes) { is_recorded(name, names.sha256_in_hex(bytes)) }
  claim before Output.add_copy(_, name, _, digest) { is_recorded(name, digest) }
  claim before Output.add_live_file(_, name, digest) {
    is_recorded(name, digest) and is_live(name, digest)
  }

  // None is left out, unless it's an old asset that had been deleted from the live tree.
  claim before Output.go_live(_) {
    last Release.next returned release and every name, _ in release.served {
      is_drafted(name)
        or (not release.own.has(name) and Output.live_digest(name: name) returned none)
    }
  }

  skipping.fail_if_skips_miss(origin.folder, origin.as_written, patterns.skipped)
  previous = out.live_release() else Release.empty()
  site = Site.read(origin, patterns)
  files = naming.name_all(site.sources)
  integrity.fail_if_blocked(site.sources, files)
  release = previous.next(own_files(files, site, patterns.kept))

  out.begin_draft(release, name_map(files))
  add_own_files(out, site, files, release.own)
  lost = carry_along(out, release)

  out.sync_draft()
  site.fail_if_changed()
  out.go_live()
  Summary.of(site, previous, release, lost, patterns)
}

// Whether `own` lists each of the files, and nothing else but plain copies of them.
spec fn lists_just(files: [Named], own: Files) -> Bool {
  opaque

  (every file in files { is_listed(file, own) })
    and (every file in files {
      if own.get(file.path) is some(entry) and entry.role == :plain_copy {
        entry.digest == file.digest
      }
    })
    and every name, entry in own { has_source(files, name, entry.role) }
}

spec fn is_listed(file: Named, own: Files) -> Bool {
  own.get(file.name) is some(entry)
    and entry.digest == file.digest
    and entry.role == if names.is_asset(file.path) { :stamped } else { :fixed }
}

spec fn has_source(files: [Named], name: Text, role: history.Role) -> Bool {
  opaque

  any file in files {
    name == if role == :plain_copy { file.path } else { file.name }
  }
}

spec fn is_recorded(name: Str, digest: Str) -> Bool {
  last Release.next returned release and has_digest(release.served, name, digest)
}

spec fn has_digest(files: Files, name: Str, digest: Str) -> Bool {
  files.get(name) is some(entry) and entry.digest == digest
}

spec fn is_live(name: Str, digest: Str) -> Bool {
  last Output.live_digest(name: name) returned found and found == digest
}

spec fn is_drafted(name: Str) -> Bool {
  Output.add_bytes(name: name) returned _
    or Output.add_copy(name: name) returned _
    or Output.add_live_file(name: name) returned _
}

fn add_own_files(out: Output, site: Site, files: [Named], own: Files) {
  proved require lists_just(files, own)
  proved require every file in files {
    if file.rewritten is some(bytes) { file.digest == names.sha256_in_hex(bytes) }
  }

  claim before Output.add_bytes(_, name, bytes) {
    has_digest(own, name, names.sha256_in_hex(bytes))
  }

  claim before Output.add_copy(_, name, _, digest) { has_digest(own, name, digest) }
  claim before Output.add_live_file(_, name, digest) {
    has_digest(own, name, digest) and is_live(name, digest)
  }

  claim if succeeds {
    every name, _ in own { is_drafted(name) }
  }

  for done, file in files {
    invariant every added in files[..done] {
      is_drafted(added.name)
        and (own.get(added.path)?.role != :plain_copy or is_drafted(added.path))
    }

    add_own_file(out, site, file, file.name)
    if own.get(file.path)?.role == :plain_copy { add_own_file(out, site, file, file.path) }
  }
}

fn add_own_file(out: Output, site: Site, file: Named, name: Str) {
  claim before Output.add_bytes(_, added, bytes) {
    added == name and file.rewritten is some(own) and own == bytes
  }

  claim before Output.add_copy(_, added, _, digest) { added == name and digest == file.digest }
  claim before Output.add_live_file(_, added, digest) {
    added == name and digest == file.digest and is_live(added, digest)
  }

  if out.live_digest(name) == file.digest { return out.add_live_file(name, file.digest) }

  match file.rewritten {
    some(bytes) => out.add_bytes(name, bytes)
    none => out.add_copy(name, site.origin.folder.open(file.path), file.digest)
  }
}

// Returns the assets that are gone. Stopping wouldn't bring them back.
fn carry_along(out: Output, release: Release) -> List<Text> {
  claim before Output.add_copy(_, name, _, digest) { has_digest(release.served, name, digest) }
  claim before Output.add_live_file(_, name, digest) {
    has_digest(release.served, name, digest) and is_live(name, digest)
  }

  claim if succeeds {
    every name, _ in release.served {
      release.own.has(name) or is_drafted(name) or Output.live_digest(name: name) returned none
    }
  }

  var lost = List<Text>()
  for name, entry in release.served {
    if release.own.has(name) { continue }

    match out.live_digest(name) {
      some(digest) if digest == entry.digest => out.add_live_file(name, digest)
      some(_) => fail stopped(name, :altered)
      none => lost.push(name)
    }
  }

  lost
}

fn own_files(files: [Named], site: Site, kept: [Text]) -> Files {
  claim if succeeds { lists_just(files, result) }

  var own: Files = Map()
  for done, file in files {
    invariant every k in 0..done { is_listed(files[k], own) }
    invariant every name, entry in own {
      entry.role != :plain_copy and has_source(files, name, entry.role)
    }

    role: history.Role = if names.is_asset(file.path) { :stamped } else { :fixed }
    if own.has(file.name) { panic("files with different paths get different names") }
    own[file.name] = Entry { role, digest: file.digest }
  }

  for done, file in files {
    invariant every name, entry in own {
      entry.role != :plain_copy or needs_plain_copy(name, site, kept)
    }

    invariant every seen in files[..done] {
      if needs_plain_copy(seen.path, site, kept) { own.get(seen.path)?.digest == seen.digest }
    }

    invariant every listed in files { is_listed(listed, own) }
    invariant every name, entry in own { has_source(files, name, entry.role) }

    if not needs_plain_copy(file.path, site, kept) { continue }

    // The site may have a file whose own name is another's checksum name.
    entry = own.get_or_insert(file.path, Entry { role: :plain_copy, digest: file.digest })
    if entry.digest != file.digest { fail stopped(file.path, :name_reused) }
  }

  own
}

// Browsers and other sites ask for these without being referred to them.
const well_known: List<Text> = ["favicon.ico", "apple-touch-icon*.png", ".well-known/*"]

fn needs_plain_copy(path: Str, site: Site, kept: [Text]) -> Bool {
  if not names.is_asset(path) { return false }
  site.mentioned_by.has(names.file_name(path))
    or matches_any(well_known, path)
    or matches_any(kept, path)
}

fn name_map(files: [Named]) -> Map<Text, Text> {
  claim every file in files { result.has(file.path) == names.is_asset(file.path) }
  claim every path, name in result {
    any file in files { file.path == path and file.name == name }
  }

  var map = Map<Text, Text>()
  for file in files {
    if names.is_asset(file.path) { map[file.path] = file.name }
  }

  map
}
