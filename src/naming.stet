// Chooses each asset's stamp, and writes the stamps into the references.
import sha256
import ./grouping { Group, groups_in }
import ./names { Digest, Stamp }

// A reference to the asset whose index is `target`. Its stamp goes in at the offset `at`.
pub data Link { at: Size, target: Size }

// A file that may refer to others. Its links are in the order of their offsets.
pub data Document { bytes: List<u8>, links: List<Link> }

// An opaque file may be huge, and is copied as it is, so only its digest is held.
pub type Contents = document(Document) | opaque(Digest)

pub data Source { path: Text, contents: Contents }

pub fn Source.links(self) -> [Link] {
  if @contents is :document(document) { document.links } else { [] }
}

// A source as it's published. `rewritten` is none if its bytes are the source's own.
pub data Named { path: Text, name: Text, digest: Digest, rewritten: List<u8>? }

// Stands in for a loop's own stamp while that's being worked out.
const pending: Stamp = "????????????????"

// Returns the sources in the same order. An asset's name depends only on the paths and bytes of
// the assets that it leads to, itself included.
pub fn name_all(sources: [Source]) -> List<Named> {
  claim result.size == sources.size
  claim every index, file in result { file.path == sources[index].path }

  // An asset's name and every reference to it get the same stamp. No other file is renamed.
  claim every index, file in result {
    if names.is_asset(file.path) {
      file.name == names.stamped(file.path, stamp_all(sources)[index])
    } else {
      file.name == file.path
    }
  }

  claim every index, file in result {
    match sources[index].contents {
      :opaque(digest) => file.rewritten is none and file.digest == digest
      :document(document) => file.rewritten is some(bytes)
        and bytes == with_stamps(document.bytes, document.links, stamp_all(sources))
    }
  }

  // A document's digest is that of the bytes that are published, and not of those that were read.
  claim every file in result {
    if file.rewritten is some(bytes) { file.digest == names.sha256_in_hex(bytes) }
  }

  stamps = stamp_all(sources)
  List.filled_by(sources.size, index => {
    path = sources[index].path
    name = if names.is_asset(path) { names.stamped(path, stamps[index]) } else { path }
    match sources[index].contents {
      :opaque(digest) => Named { path, name, digest, rewritten: none }
      :document(document) => {
        bytes = rewrite(document, stamps)
        Named { path, name, digest: names.digest_of(sha256.sha256(bytes)), rewritten: bytes }
      }
    }
  })
}

fn stamp_all(sources: [Source]) -> List<Stamp> {
  var stamps: List<Stamp> = List.filled(sources.size, pending)
  for group in groups_in(sources) {
    stamp = names.stamp_of(digest_group(sources, group, stamps))
    for member in group.members { stamps[member] = stamp }
  }

  stamps
}

fn digest_file(source: Source, stamps: [Stamp]) -> Digest {
  match source.contents {
    :opaque(digest) => digest
    :document(document) => names.digest_of(sha256.sha256(rewrite(document, stamps)))
  }
}

// No file in a loop can hold a checksum of its own final bytes, so the members share one that
// covers them all.
fn digest_group(sources: [Source], group: Group, stamps: [Stamp]) -> Digest {
  if not group.is_loop { return digest_file(sources[group.members[0]], stamps) }

  var listing = ""
  for member in group.members {
    listing.add("{sources[member].path}\0{digest_file(sources[member], stamps)}\n")
  }

  names.digest_of(sha256.sha256(listing))
}

fn rewrite(document: Document, stamps: [Stamp]) -> List<u8> {
  claim result == with_stamps(document.bytes, document.links, stamps)

  var output = List<u8>(), copied = 0
  for done, link in document.links {
    invariant every end in copied..=document.bytes.size {
      output + document.bytes[copied..end]
        == with_stamps(document.bytes[..end], document.links[..done], stamps)
    }

    output.extend(document.bytes[copied..link.at])
    output.push('.')
    output.extend(stamps[link.target])
    copied = link.at
  }

  output.extend(document.bytes[copied..])
  output
}

// The same bytes, with a dot and its target's stamp put in at each link.
spec fn with_stamps(bytes: [u8], links: [Link], stamps: [Stamp]) -> [u8] {
  last = links.last() else return bytes
  if last.at > bytes.size or last.target >= stamps.size { return bytes }
  with_stamps(bytes[..last.at], links[..links.size - 1], stamps)
    + ['.']
    + stamps[last.target].bytes
    + bytes[last.at..]
}
