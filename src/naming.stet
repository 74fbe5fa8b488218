// Chooses each asset's stamp, and writes the stamps into the references.
import sha256
import ./grouping {
  Group, are_groups_of, groups_in, has_distinct_paths, has_each_file_once, index_of, leads_to,
  path_at, rank, targets,
}
import ./names { Digest, Stamp }

part renaming, proofs/naming, proofs/renaming

// A reference to the asset whose index is `target`. Its stamp goes in at the offset `at`.
pub data Link { at: Size, target: Size }

// A file that may refer to others. Its links are in the order of their offsets.
pub data Document { bytes: List<u8>, links: List<Link> }

// An opaque file may be huge, and is copied as it is, so only its digest is held.
pub type Contents = document(Document) | opaque(Digest)

pub data Source { path: Text, contents: Contents }

pub fn Source.links(self) -> [Link] {
  if @contents is :document(document) { document.links } else { [] }
}

// A source as it's published. `rewritten` is none if its bytes are the source's own.
pub data Named { path: Text, name: Text, digest: Digest, rewritten: List<u8>? }

// Stands in for a loop's own stamp while that's being worked out.
const pending: Stamp = "????????????????"

// Returns the sources in the same order. An asset's name depends only on the paths and bytes of
// the assets that it leads to, itself included.
pub fn name_all(sources: [Source]) -> List<Named> {
  claim result.size == sources.size
  claim every index, file in result { file.path == sources[index].path }

  // An asset's name and every reference to it get the same stamp. No other file is renamed.
  claim every index, file in result {
    if names.is_asset(file.path) {
      file.name == names.stamped(file.path, stamp_all(sources)[index])
    } else {
      file.name == file.path
    }
  }

  claim every index, file in result {
    match sources[index].contents {
      :opaque(digest) => file.rewritten is none and file.digest == digest
      :document(document) => file.rewritten is some(bytes)
        and links_fit(document.bytes, document.links, sources.size)
        and bytes == with_stamps(document.bytes, document.links, stamp_all(sources))
    }
  }

  // A document's digest is that of the bytes that are published, and not of those that were read.
  claim every file in result {
    if file.rewritten is some(bytes) { file.digest == names.sha256_in_hex(bytes) }
  }

  stamps = stamp_all(sources)
  List.filled_by(sources.size, index => {
    path = sources[index].path
    name = if names.is_asset(path) { names.stamped(path, stamps[index]) } else { path }
    match sources[index].contents {
      :opaque(digest) => Named { path, name, digest, rewritten: none }
      :document(document) => {
        bytes = rewrite(document, stamps)
        Named { path, name, digest: names.digest_of(sha256.sha256(bytes)), rewritten: bytes }
      }
    }
  })
}

// The files in a loop share a stamp. Any other file's is the start of its published digest.
pub proof fn stamps_are_checksums(sources: [Source], file: Size) {
  require name_all(sources) returns _, stamp_all(sources) returns _
  require file < sources.size, are_groups_of(sources, groups_in(sources))

  spec groups = groups_in(sources)
  spec stamps = stamp_all(sources)
  spec group = groups[rank(groups, file)]
  claim every member in group.members { stamps[member] == stamps[file] }
  claim group.is_loop or stamps[file] == first_digits(name_all(sources)[file].digest)

  stamps_are_final(sources, groups, groups.size)
  if not group.is_loop { lone_stamp(sources, groups, file) }
}

fn stamp_all(sources: [Source]) -> List<Stamp> {
  claim result == stamps_after(sources, groups_in(sources), groups_in(sources).size)

  groups = groups_in(sources)
  var stamps: List<Stamp> = List.filled(sources.size, pending)
  for done, group in groups {
    invariant stamps == stamps_after(sources, groups, done)

    stamp = names.stamp_of(digest_group(sources, group, stamps))
    spec earlier = stamps
    prove stamp == first_digits(group_digest(sources, group, earlier))
    for nth, member in group.members {
      invariant every file in 0..sources.size {
        stamps[file] == if group.members[..nth].has(file) { stamp } else { earlier[file] }
      }

      stamps[member] = stamp
    }
  }

  stamps
}

fn digest_member(sources: [Source], file: Int, stamps: [Stamp]) -> Digest {
  claim result == file_digest(sources, file, stamps)

  match sources[file].contents {
    :opaque(digest) => digest
    :document(document) => names.digest_of(sha256.sha256(rewrite(document, stamps)))
  }
}

// No file in a loop can hold a checksum of its own final bytes, so the members share one that
// covers them all.
fn digest_group(sources: [Source], group: Group, stamps: [Stamp]) -> Digest {
  claim result == group_digest(sources, group, stamps)

  if not group.is_loop { return digest_member(sources, group.members[0], stamps) }

  var listing = ""
  for done, member in group.members {
    invariant listing.bytes == listing_of(sources, group.members[..done], stamps)

    listing.add("{sources[member].path}\0{digest_member(sources, member, stamps)}\n")
  }

  names.digest_of(sha256.sha256(listing))
}

fn rewrite(document: Document, stamps: [Stamp]) -> List<u8> {
  claim result == with_stamps(document.bytes, document.links, stamps)
  claim links_fit(document.bytes, document.links, stamps.size)

  var output = List<u8>(), copied = 0
  for done, link in document.links {
    // The output so far is right for the links that are done, wherever the file might end.
    invariant every end in copied..=document.bytes.size {
      output + document.bytes[copied..end]
        == with_stamps(document.bytes[..end], document.links[..done], stamps)
    }

    output.extend(document.bytes[copied..link.at])
    output.push('.')
    output.extend(stamps[link.target])
    copied = link.at
  }

  output.extend(document.bytes[copied..])
  output
}

// The same bytes, with a dot and its target's stamp put in at each link.
spec fn with_stamps(bytes: [u8], links: [Link], stamps: [Stamp]) -> [u8] {
  last = links.last() else return bytes
  if last.at > bytes.size or last.target >= stamps.size { return bytes }
  with_stamps(bytes[..last.at], links[..links.size - 1], stamps)
    + ['.']
    + stamps[last.target].bytes
    + bytes[last.at..]
}

// Whether the links are in order and in range, so that `with_stamps` leaves none of them out.
spec fn links_fit(bytes: [u8], links: [Link], file_count: Int) -> Bool {
  every nth, link in links {
    link.at <= bytes.size
      and link.target < file_count
      and every k in 0..nth { links[k].at <= link.at }
  }
}
