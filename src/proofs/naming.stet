// What the stamps are at each step of `stamp_all`, and the lemmas about that.
part of naming

// The stamps once the first `done` groups have been given theirs.
spec fn stamps_after(sources: [Source], groups: [Group], done: Int) -> [Stamp] {
  decreases done
  claim result.size == sources.size

  group = groups.get(done - 1) else return sources.map(_ => pending)
  earlier = stamps_after(sources, groups, done - 1)
  stamp = first_digits(group_digest(sources, group, earlier))
  range_list(0, sources.size)
    .map(file => if group.members.has(file) { stamp } else { earlier[file] })
}

// A digest is in hex, so the cut is never inside a character, but its type doesn't say that.
spec fn first_digits(digest: Text) -> Stamp {
  opaque

  if digest.size >= 16 and is_utf8(digest.bytes[..16]) { digest[..16] } else { pending }
}

spec fn group_digest(sources: [Source], group: Group, stamps: [Stamp]) -> Text {
  if group.is_loop {
    return names.sha256_in_hex(listing_of(sources, group.members, stamps))
  }

  file_digest(sources, group.members.first() else 0, stamps)
}

spec fn listing_of(sources: [Source], members: [Int], stamps: [Stamp]) -> [u8] {
  last = members.last() else return []
  listing_of(sources, members[..members.size - 1], stamps)
    + path_at(sources, last).bytes
    + [0]
    + file_digest(sources, last, stamps).bytes
    + ['\n']
}

spec fn file_digest(sources: [Source], file: Int, stamps: [Stamp]) -> Text {
  source = sources.get(file) else return ""
  match source.contents {
    :opaque(digest) => digest
    :document(document) => names.sha256_in_hex(with_stamps(document.bytes, document.links, stamps))
  }
}

// A file's stamp is worked out when its group's turn comes, and never changes afterward.
proof fn stamps_are_final(sources: [Source], groups: [Group], done: Int) {
  require has_each_file_once(sources, groups), 0 <= done <= groups.size
  decreases done
  claim every file in 0..sources.size {
    stamps_after(sources, groups, done)[file]
      == if rank(groups, file) < done {
        group_stamp(sources, groups, rank(groups, file))
      } else {
        pending
      }
  }

  if done > 0 { stamps_are_final(sources, groups, done - 1) }
}

spec fn group_stamp(sources: [Source], groups: [Group], nth: Int) -> Stamp {
  opaque

  group = groups.get(nth) else return pending
  first_digits(group_digest(sources, group, stamps_after(sources, groups, nth)))
}

// Outside a loop, all of a file's targets have their final stamps when its turn comes.
proof fn lone_stamp(sources: [Source], groups: [Group], file: Int) {
  require are_groups_of(sources, groups), 0 <= file < sources.size
  require not groups[rank(groups, file)].is_loop

  spec stamps = stamps_after(sources, groups, groups.size)
  claim stamps[file] == first_digits(file_digest(sources, file, stamps))

  turn = rank(groups, file)
  stamps_are_final(sources, groups, groups.size)
  stamps_are_final(sources, groups, turn)
  same_digest(sources, file, stamps_after(sources, groups, turn), sources, file, stamps)
}

// Whether two files have the same bytes, and links at the same offsets.
spec fn has_same_bytes(a: Contents, b: Contents) -> Bool {
  match a {
    :opaque(_) => a == b
    :document(first) => b is :document(second)
      and first.bytes == second.bytes
      and first.links.size == second.links.size
      and every nth, link in first.links { link.at == second.links[nth].at }
  }
}

proof fn same_digest(
  a: [Source],
  i: Int,
  a_stamps: [Stamp],
  b: [Source],
  j: Int,
  b_stamps: [Stamp],
) {
  require 0 <= i < a.size, 0 <= j < b.size, has_same_bytes(a[i].contents, b[j].contents)
  require every nth, target in targets(a, i) {
    a_stamps.get(target) == b_stamps.get(targets(b, j)[nth])
  }

  claim file_digest(a, i, a_stamps) == file_digest(b, j, b_stamps)

  if a[i].contents is :document(first) and b[j].contents is :document(second) {
    same_rewriting(first.bytes, first.links, a_stamps, second.links, b_stamps)
  }
}

proof fn same_rewriting(bytes: [u8], a: [Link], a_stamps: [Stamp], b: [Link], b_stamps: [Stamp]) {
  require a.size == b.size
  require every nth, link in a {
    link.at == b[nth].at and a_stamps.get(link.target) == b_stamps.get(b[nth].target)
  }

  decreases a.size
  claim with_stamps(bytes, a, a_stamps) == with_stamps(bytes, b, b_stamps)

  if a.last() is some(last) and last.at <= bytes.size {
    same_rewriting(bytes[..last.at], a[..a.size - 1], a_stamps, b[..b.size - 1], b_stamps)
  }
}

// Each stamp can be read back from the rewritten bytes.
proof fn stamps_show(
  bytes: [u8],
  a: [Link],
  a_stamps: [Stamp],
  b: [Link],
  b_stamps: [Stamp],
  nth: Int,
) {
  require links_fit(bytes, a, a_stamps.size), links_fit(bytes, b, b_stamps.size)
  require a.size == b.size, 0 <= nth < a.size, every k, link in a { link.at == b[k].at }
  decreases a.size
  claim if with_stamps(bytes, a, a_stamps) == with_stamps(bytes, b, b_stamps) {
    a_stamps[a[nth].target] == b_stamps[b[nth].target]
  }

  last = a.size - 1
  start = bytes[..a[last].at]
  if nth < last {
    stamps_show(start, a[..last], a_stamps, b[..last], b_stamps, nth)
  }
}
