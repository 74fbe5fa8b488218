// Fills a draft's tree, with the site's own files and with the assets that are carried along.
import ./history { Files, Release }
import ./layout { lists_just }
import ./names
import ./naming { Named }
import ./output { Output }
import ./problems { stopped }
import ./site { Site }

pub fn add_own_files(out: Output, site: Site, files: [Named], own: Files) {
  proved require lists_just(files, own)
  proved require every file in files {
    if file.rewritten is some(bytes) { file.digest == names.sha256_in_hex(bytes) }
  }

  claim before Output.add_bytes(_, name, bytes) {
    has_digest(own, name, names.sha256_in_hex(bytes))
  }

  claim before Output.add_copy(_, name, _, digest) { has_digest(own, name, digest) }
  claim before Output.add_live_file(_, name, digest) {
    has_digest(own, name, digest) and is_live(name, digest)
  }

  claim if succeeds {
    every name, _ in own { is_drafted(name) }
  }

  for done, file in files {
    invariant every added in files[..done] {
      is_drafted(added.name)
        and (own.get(added.path)?.role != :plain_copy or is_drafted(added.path))
    }

    add_own_file(out, site, file, file.name)
    if own.get(file.path)?.role == :plain_copy { add_own_file(out, site, file, file.path) }
  }
}

fn add_own_file(out: Output, site: Site, file: Named, name: Str) {
  claim before Output.add_bytes(_, added, bytes) {
    added == name and file.rewritten is some(own) and own == bytes
  }

  claim before Output.add_copy(_, added, _, digest) { added == name and digest == file.digest }
  claim before Output.add_live_file(_, added, digest) {
    added == name and digest == file.digest and is_live(added, digest)
  }

  if out.live_digest(name) == file.digest { return out.add_live_file(name, file.digest) }

  match file.rewritten {
    some(bytes) => out.add_bytes(name, bytes)
    none => out.add_copy(name, site.origin.folder.open(file.path), file.digest)
  }
}

// Returns the assets that are gone. Stopping wouldn't bring them back.
pub fn carry_along(out: Output, release: Release) -> List<Text> {
  claim before Output.add_copy(_, name, _, digest) { has_digest(release.served, name, digest) }
  claim before Output.add_live_file(_, name, digest) {
    has_digest(release.served, name, digest) and is_live(name, digest)
  }

  claim if succeeds {
    every name, _ in release.served {
      release.own.has(name) or is_drafted(name) or Output.live_digest(name: name) returned none
    }
  }

  var lost = List<Text>()
  for name, entry in release.served {
    if release.own.has(name) { continue }

    match out.live_digest(name) {
      some(digest) if digest == entry.digest => out.add_live_file(name, digest)
      some(_) => fail stopped(name, :altered)
      none => lost.push(name)
    }
  }

  lost
}

pub spec fn has_digest(files: Files, name: Str, digest: Str) -> Bool {
  files.get(name) is some(entry) and entry.digest == digest
}

pub spec fn is_live(name: Str, digest: Str) -> Bool {
  last Output.live_digest(name: name) returned found and found == digest
}

pub spec fn is_drafted(name: Str) -> Bool {
  Output.add_bytes(name: name) returned _
    or Output.add_copy(name: name) returned _
    or Output.add_live_file(name: name) returned _
}
